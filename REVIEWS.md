# Reviews

## 2027-01-08, of bc2b52d

Three bugs, all of them at large sizes within the quotas. No answer with status 200 or 201 was wrong, and no data was lost. Times are from `stet build` on four cores. Day n is n days from now.

### Bugs, worst first

**1. A bad authority can stop a site from listing its jobs, even after it's been banned and its endorsement withdrawn.**

Input:
- Site S trusts the root R. R endorses /cern/ada until day 30, /fnal/bo until day 1, and another member's authority, /cern/bad, for /cern with `max_length` 32.
- Start a job of Ada's to day 40, and then one of Bo's to day 5.
- That member registers /cern/x0 to /cern/x13, and Y, whose name is `/cern/` and 250 `y`s. /cern/bad endorses each x 30 times for /cern, with `max_length` 2, 3 and so on to 31. Each x endorses Y 1,000 times, with Y's name as the prefix and `max_length` 1. That's 14,420 endorsements, none of a person. They end on day 100, as does R's of /cern/bad.

Right answer: Ada has her one-link chain from R and can start jobs (rules 3 and 13 in NOTES.md). Both lists have both jobs, with `expiry` (rules 5 and 10). README.md allows for a tangle seven times this size, and gives only 5 minutes as a page's limit.

What it did, each time in about 1 s:

| | Ada's chain | A start for Ada | `jobs` and `endangered-jobs` |
|-|-|-|-|
| As above | 507 `over_memory` | 500 `unsure` | 507 `full` |
| S then bans /cern/bad | 507 `over_memory` | 500 `unsure` | 507 `full` |
| R then withdraws its endorsement of /cern/bad | right | 201 | 507 `full` |
| After a restart | right | 201 | 507 `full` |

- The lists say "there's no room to save it", though the store has room. `limit=1` gets the same, so there's no `next`, and the site is never warned of Bo's job while Ada's runs.
- The endangered list also gets 507 if all 14,420 are recorded **after** the withdrawal, when nobody trusts that member any more.
- After the withdrawal, /cern/cy, whose endorsement by R ended on day -1, gets 507 in place of `lapsed`.

**2. Finding the endangered jobs of a large grid with no tangle takes two minutes.**

Input: a site trusts 100 roots, /c0/ca to /c99/ca. Each endorses 80 labs, such as /c0/lab0/ca for /c0/lab0 with `max_length` 1, and has recorded a year of monthly renewals for each (960 endorsements a root). 100,000 people, spread evenly over the labs, have one endorsement each, until day 300, and one job each, to day 2. So each person has just one chain, of two links.

Right answer: an empty list in seconds. No job reaches a renewal, and without the renewals the list takes 3.6 s.

What it did: 26 empty pages, in 128 s. A request for one chain went from 0.02 s to 0.27 s.

**3. Valid starts get 500 when several slow ones come together.**

Input: the tangle of `build_tangle` in test/calls.stet, with 99,900 endorsements. Four members each have a site that trusts it, and each sends four starts for its person at once. That's within the four searches that NOTES.md allows a member.

Right answer: 16 jobs. One such start gets 201 in 1.7 s, and 16 requests at once for the same chain all get 200. NOTES.md gives a wait or a 429 for too many searches.

What it did: 8 got 201. The other 8 got 500 `unsure`, "this needs more CPU time than a request's limit of 250 ms: it may have been done", and weren't saved. With ten members, 27 of 40 got 500. Another member's quick start wasn't held up.

### For the owner to decide

README.md or NOTES.md names each of these gaps. Each was seen, and could hurt a user.
- **Any member can work out whom a site has banned, and until when.** `why` tells them `ban`, and 42 requests with different `at`s gave the ban's `ends_at` to the microsecond. Leaving out their `why` wouldn't stop this, since the chain comes back at that moment. Should only a site's operator be able to ask for its chains?
- **A ban that looks right can shut nobody out.** Names are compared exactly. A ban on /cern/bo with a pasted zero-width space (U+200B) after it gets 201, and so does Bo's next start. The same goes for /cern/josé, banned with a combining accent. Should such spellings be refused?
- **One member can fill the store, with no quota in the way,** by recording endorsements that ended over 30 days ago. With `STET_MEMORY=128M`, one authority did it in 55 s, and then a start got 507. README.md says that members are trusted not to.
- **One very slow job hides those after it.** A job that spans 600 renewals of the tangle got its page 504 after 300 s. This was settled as it stands.

### What else was tried

- 300 random histories of 110 steps, against a brute-force model written for this review. Endorsements and bans ran out in real time. It compared chains, ties, each `why` (also 1 µs either side of an end and of the 30 days), starts, and every danger's cause and ids, in pages of 1, 3 and 100. All agreed.
- Odd names and the longest ones, leap seconds, offsets, the earliest and latest times, unknown and repeated fields, and bad or borrowed cursors.
- Another member, and a caller with no token, on a site's jobs, bans and roots, and on a withdrawal. Join codes. A logout and a changed password, across a restart.
- A start repeated with its idempotency key, also after a withdrawal and a restart. 1,740 starts racing bans and withdrawals.
- Five kills during writes, each data file cut in half, the data reached through a link, and a second copy on the same data. On a full store: logging in, withdrawing, banning, removing a root, and listing, revising and finishing a job.
- Not tried: setting the clock back.

## 2027-01-08, second review, of 23292bc

The code is the same as above, so those three bugs stand. This review looked elsewhere, and found four more. Nobody got in without a valid chain, and no data was lost. Times are from `stet build` on four cores, and day n is n days from now.

### Bugs, worst first

**1. A large, honest site can't list its endangered jobs at all.**

Input:
- Site S trusts the root R. R endorses 20 labs, such as /lab0/ca for /lab0 with `max_length` 1, until day 1000.
- 100,000 people, such as /lab0/users/person0, are spread evenly over the labs. Each has nine endorsements, recorded ahead: until day 30, from day 30 to day 60, and so on. That's 45,000 for each lab, under half of its quota.
- 99,999 of them have one job each, to day 2. R endorses /fnal/bo until day 1, and Bo's job, to day 5, starts last.

Right answer: Bo's job, with `expiry`, over as many pages as it takes (rules 5 and 10 in NOTES.md). There's no tangle and no bad authority. With eight endorsements each, that's the answer, in 1.8 s.

What it did: the first page of `endangered-jobs` got 507 `full`, "there's no room to save it", in 3 s, on a machine with 24 GiB. There's no `next`, so that list never warns of Bo's job.
- With twelve endorsements each, `limit=1` gets 507 too, while `jobs` lists all 100,000 in 3.7 s.
- 10,000 people with 104 weekly endorsements each get the same, also after a restart.
- Lists that overlap fail sooner. Take `STET_MEMORY=512M` and 50,000 people with six endorsements each, where the idle server holds 110 MB. One or two lists at a time all got 200. With four at a time, which NOTES.md allows, 8 of 24 got 507, and so did one of 332 starts at **another member's site**.

**2. Banning a bad authority can stop an innocent person's jobs from starting.**

Input:
- S trusts R. R endorses `tangled_person` of test/calls.stet directly, with 30 daily endorsements: until day 1, from day 1 to day 2, and so on.
- Another member has the tangle of `build_tangle`, with 99,900 endorsements. R endorses its first authority for / with `max_length` 32, until day 1000.
- S bans that authority. Then start one job for that person, to day 14, with the server otherwise idle.

Right answer: 201 with no danger, since R's own endorsements cover the job and no ban blocks them (rules 3 and 13). Before the ban it gets 201 in 1.4 s.

What it did: 500 `unsure` after 10 s, "this needs more CPU time than a request's limit of 250 ms: it may have been done". The job wasn't saved, and a retry got the same. So did revising a running job to day 15. A start to day 5 got 201 in 4.8 s, and the list of jobs got 200 in 20 s. Only R's withdrawal cured it, which S may have no way to get. Unlike bug 3 above, this takes just one request.

**3. A danger can blame the expiry of a withdrawn endorsement, even one that was never in force.**

Input, which was run with seconds in place of days: S trusts R, and R endorses Main and Spare for /cern until day 100. Spare endorses Ada and Cy until day 3. Main endorses Ada until day 6, and Cy from day 4.5 until day 6. Start a job of each, to day 10. Then at once withdraw both of Main's endorsements. List the endangered jobs after day 6.

Right answer: `expiry`, with Spare's endorsement, for each. NOTES.md gives "the expiry of the last chain before the cut-off", and a withdrawn endorsement never counts again (rule 7). Both people's last chain was through Spare, and ended on day 3.

What it did: `expiry`, with the id of Main's withdrawn endorsement, for each. That tells the site to have something renewed which its issuer took back. The model in src/model.tests agrees with the program, so this may be meant. If so, NOTES.md is wrong, and so is README.md's "`expiry` names the links that end the last chain before the cut-off", which it calls proved in part.

**4. Another member's bans can get a ban refused on a full store.**

Input: with `STET_MEMORY=128M`, a member records endorsements until one gets 507, and then bans /cern/person0, /cern/person1 and so on at their own site, one at a time. When one of those is refused, another member makes a ban at another site.

Right answer: 201. NOTES.md says that a ban can be made even when the store is full.

What it did: both got 507 `memory`, after 5,679 bans, or about 1,600 with the longest prefixes and reasons. It's a small bug: a retry 5 s later got 201, withdrawals kept working, and with `STET_MEMORY=1G` all 10,000 bans were made.

### For the owner to decide

README.md or NOTES.md names each of these gaps, or gives the rule that leads to it. Each was seen.
- **A withdrawal comes to look like an ordinary expiry.** Bo's only endorsement is withdrawn while his job runs, and the danger says `withdrawal`. Once that endorsement's `ends_at` has passed, it says `expiry`. With short-lived endorsements, a site that looks once a day may never see that a job's credentials were revoked. Should it stay `withdrawal`?
- **After the clock is set back, a withdrawal can be blamed on a root.** In a scenario test, a job started, the clock went back an hour, and its only endorsement was withdrawn. The danger said `root_removed` with no ids, though no root was removed, and still did a day later. A step of 30 s gave the right answer.
- **A member whom nobody trusts can slow one person's starts at any site.** Ten untrusted authorities each endorsed /cern/ada 100,000 times. Her start then took 0.8 s. 50 at once took 10 s in place of 0.1 s, and 4 of them got 500. With twenty authorities, 11 got 429.
- **A person recorded by the first release, with a no-break space at the end of their name, can't be banned alone.** A ban on that name gets 400. One without the space gets 201, and so does their next start. Banning their authority works, but shuts out others too.

### What else was tried

Nothing new went wrong here.
- Data written by the first release (aaaa232), opened by this one: tokens, passwords, jobs, dangers and a cursor. Going back is refused once there's a ban.
- Clients that hang up during slow lists, chains and starts, and starts that run out of time. The member got their four turns back.
- Pages cut short by dangers that name 10,000 bans, and finishing each page's jobs before asking for the next.
- Revising a job as it's finished, 300 times. Adding and removing roots at once, and racing the quota of authorities.
- A clock that was two days fast and was then put right. Every endangered job was still listed, though a withdrawal got `root_removed` as above.
- X.509-style names, and names with `+`, `%`, `&`, quotes, and Persian or Japanese text, in a chain's query and in a start. Misspelled fields in a body, and years outside 0 to 9999.
- A banned authority with 100,000 endorsements of a person whose job spans 720 renewals (2 s).
- 20,000 wrong join codes, and the right one in the URL, which is refused and isn't logged. The commands in README.md.
- Not tried: a full disk.
