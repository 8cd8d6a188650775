# Reviews

## 2027-01-08, of bc2b52d

Three bugs, all of them at large sizes within the quotas. No answer with status 200 or 201 was wrong, and no data was lost. Times are from `stet build` on four cores. Day n is n days from now.

### Bugs, worst first

**1. A bad authority can stop a site from listing its jobs, even after it's been banned and its endorsement withdrawn.**

Input:
- Site S trusts the root R. R endorses /cern/ada until day 30, /fnal/bo until day 1, and another member's authority, /cern/bad, for /cern with `max_length` 32.
- Start a job of Ada's to day 40, and then one of Bo's to day 5.
- That member registers /cern/x0 to /cern/x13, and Y, whose name is `/cern/` and 250 `y`s. /cern/bad endorses each x 30 times for /cern, with `max_length` 2, 3 and so on to 31. Each x endorses Y 1,000 times, with Y's name as the prefix and `max_length` 1. That's 14,420 endorsements, none of a person. They end on day 100, as does R's of /cern/bad.

Right answer: Ada has her one-link chain from R and can start jobs (rules 3 and 13 in NOTES.md). Both lists have both jobs, with `expiry` (rules 5 and 10). README.md allows for a tangle seven times this size, and gives only 5 minutes as a page's limit.

What it did, each time in about 1 s:

| | Ada's chain | A start for Ada | `jobs` and `endangered-jobs` |
|-|-|-|-|
| As above | 507 `over_memory` | 500 `unsure` | 507 `full` |
| S then bans /cern/bad | 507 `over_memory` | 500 `unsure` | 507 `full` |
| R then withdraws its endorsement of /cern/bad | right | 201 | 507 `full` |
| After a restart | right | 201 | 507 `full` |

- The lists say "there's no room to save it", though the store has room. `limit=1` gets the same, so there's no `next`, and the site is never warned of Bo's job while Ada's runs.
- The endangered list also gets 507 if all 14,420 are recorded **after** the withdrawal, when nobody trusts that member any more.
- After the withdrawal, /cern/cy, whose endorsement by R ended on day -1, gets 507 in place of `lapsed`.

**2. Finding the endangered jobs of a large grid with no tangle takes two minutes.**

Input: a site trusts 100 roots, /c0/ca to /c99/ca. Each endorses 80 labs, such as /c0/lab0/ca for /c0/lab0 with `max_length` 1, and has recorded a year of monthly renewals for each (960 endorsements a root). 100,000 people, spread evenly over the labs, have one endorsement each, until day 300, and one job each, to day 2. So each person has just one chain, of two links.

Right answer: an empty list in seconds. No job reaches a renewal, and without the renewals the list takes 3.6 s.

What it did: 26 empty pages, in 128 s. A request for one chain went from 0.02 s to 0.27 s.

**3. Valid starts get 500 when several slow ones come together.**

Input: the tangle of `build_tangle` in test/calls.stet, with 99,900 endorsements. Four members each have a site that trusts it, and each sends four starts for its person at once. That's within the four searches that NOTES.md allows a member.

Right answer: 16 jobs. One such start gets 201 in 1.7 s, and 16 requests at once for the same chain all get 200. NOTES.md gives a wait or a 429 for too many searches.

What it did: 8 got 201. The other 8 got 500 `unsure`, "this needs more CPU time than a request's limit of 250 ms: it may have been done", and weren't saved. With ten members, 27 of 40 got 500. Another member's quick start wasn't held up.

### For the owner to decide

README.md or NOTES.md names each of these gaps. Each was seen, and could hurt a user.
- **Any member can work out whom a site has banned, and until when.** `why` tells them `ban`, and 42 requests with different `at`s gave the ban's `ends_at` to the microsecond. Leaving out their `why` wouldn't stop this, since the chain comes back at that moment. Should only a site's operator be able to ask for its chains?
- **A ban that looks right can shut nobody out.** Names are compared exactly. A ban on /cern/bo with a pasted zero-width space (U+200B) after it gets 201, and so does Bo's next start. The same goes for /cern/josé, banned with a combining accent. Should such spellings be refused?
- **One member can fill the store, with no quota in the way,** by recording endorsements that ended over 30 days ago. With `STET_MEMORY=128M`, one authority did it in 55 s, and then a start got 507. README.md says that members are trusted not to.
- **One very slow job hides those after it.** A job that spans 600 renewals of the tangle got its page 504 after 300 s. This was settled as it stands.

### What else was tried

- 300 random histories of 110 steps, against a brute-force model written for this review. Endorsements and bans ran out in real time. It compared chains, ties, each `why` (also 1 µs either side of an end and of the 30 days), starts, and every danger's cause and ids, in pages of 1, 3 and 100. All agreed.
- Odd names and the longest ones, leap seconds, offsets, the earliest and latest times, unknown and repeated fields, and bad or borrowed cursors.
- Another member, and a caller with no token, on a site's jobs, bans and roots, and on a withdrawal. Join codes. A logout and a changed password, across a restart.
- A start repeated with its idempotency key, also after a withdrawal and a restart. 1,740 starts racing bans and withdrawals.
- Five kills during writes, each data file cut in half, the data reached through a link, and a second copy on the same data. On a full store: logging in, withdrawing, banning, removing a root, and listing, revising and finishing a job.
- Not tried: setting the clock back.
