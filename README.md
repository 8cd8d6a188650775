# Grid Trust Paths

An HTTP service for a computing grid. Authorities record endorsements of other authorities and of people, and each site chooses which authorities it trusts at the root, and whom it bans. The service finds a person's longest-lasting valid chain at a site, or says why there's none, and lists the running jobs that will outlast their credentials.

## Running it

    stet build
    tmp/main

It listens on `HOST` and `PORT` (127.0.0.1:8080), and keeps its data in the folder `DATA` (data/). Set `HOSTS` to the names that it's deployed under.

**If you deploy it in public, set `JOIN_CODE`** to a random secret, and give that only to those who should join. Members are trusted not to fill the store, after which no job could start. A missing or wrong `code` gets 403 `not_invited`. The code is never logged or sent, and changing it leaves accounts and sessions alone. If it has under 16 bytes, or is set and empty, the service doesn't start. If it isn't set, anyone can join, as below.

In another shell, with curl and Python:

```sh
field() { python3 -c "import json, sys; print(json.load(sys.stdin)['$1'])"; }
token=$(curl -s 127.0.0.1:8080/join --json '{"name":"ann","password":"a long password"}' | field token)
api() { route=$1; shift; curl -s "127.0.0.1:8080$route" -H "Authorization: Bearer $token" "$@"; }

root=$(api /authorities --json '{"name":"/grid/root"}' | field id)
cern=$(api /authorities --json '{"name":"/cern/ca"}' | field id)
site=$(api /sites --json '{"name":"Tier 1"}' | field id)
api /sites/$site/roots/$root -X PUT

# The root lets CERN endorse people under /cern, and CERN endorses Ada.
api /authorities/$root/endorsements --json '{"ends_at":"2040-01-01T00:00:00Z",
  "subject":{"type":"authority","authority":"'$cern'","prefix":"/cern","max_length":1}}'
api /authorities/$cern/endorsements --json '{"ends_at":"2041-01-01T00:00:00Z",
  "subject":{"type":"person","name":"/cern/ada"}}'

# Her chain ends as 2040 begins, so a job that runs into February is endangered.
api "/sites/$site/chain?person=/cern/ada"
api /sites/$site/jobs --json '{"person":"/cern/ada","expected_end":"2040-02-01T00:00:00Z"}'
api /sites/$site/endangered-jobs
```

To shut Ada out of this site, and let her back in:

```sh
ban=$(api /sites/$site/bans --json '{"subject":{"type":"people","prefix":"/cern/ada"},
  "reason":"stolen laptop"}' | field id)

# She has no chain here, and a new job gets 409 `banned`. Her running job is listed as cut off.
api "/sites/$site/chain?person=/cern/ada"
api /sites/$site/endangered-jobs

api /sites/$site/bans/$ban -X DELETE
```

A ban doesn't stop a job that's running. That's for the site to do.

When there's no chain, the answer says why. While Ada is banned, it's:

```json
{"person":"/cern/ada","at":"2027-03-01T09:05:00.000Z","chain":null,
 "why":{"cause":"ban","endorsements":[],"bans":[
   {"id":"…","subject":{"type":"people","prefix":"/cern/ada"},"ends_at":null,
    "reason":"stolen laptop","created_at":"2027-03-01T09:00:00.000Z"}]}}
```

With the ban lifted, this gets `lapsed`, and the id of the root's endorsement of CERN:

```sh
api "/sites/$site/chain?person=/cern/ada&at=2040-01-15T00:00:00Z"
```

## The API

- **A name** is a path, compared exactly. A prefix matches whole parts, so /cern covers /cern and /cern/ada but not /cernish. The prefix / covers every name.
- **An endorsement** is in force from `starts_at` until just before `ends_at`, unless it's withdrawn. Times are RFC 3339.
- **An endorsement of an authority** has two limits. Every later link has to endorse a name under its `prefix`, and there may be at most `max_length` later links, counting the person's.
- **A ban** blocks chains at one site. With the `subject` `{"type":"people","prefix":…}` it blocks those to any person whose name the prefix covers. With `{"type":"authority","authority":ID}` it blocks those in which that authority issues a link, even as a root. It counts at every time before its `ends_at`, if it has one, unless it's lifted. A blocked chain isn't valid, but the person's other chains still are.
- **A `why`** is null if there's a chain. Otherwise it has a `cause` and two lists, `endorsements` and `bans`, which are empty except as given here. The cause is the first of these that fits, at the time asked for. Ties between chains go to one with the fewest links.
  - `ban`: there would be a chain but for the site's bans. `bans` has all that block the longest-lasting such chain, whole and oldest first. **Only the site's operator is shown them.** Other members get the same `cause` and `endorsements` as the operator, with `bans` empty.
  - `lapsed`: there would be a chain, which no ban blocks, if ended and withdrawn endorsements still counted. That leaves out any that ended or was withdrawn 30 days or more before. Of such chains, the one whose earliest `ends_at` is latest is taken, and `endorsements` has the ids of its links that had ended or are withdrawn, from the root down.
  - `other`: anything else, such as no endorsement, a broken limit or an endorsement that hasn't started.
- **A job's `danger`** is null if the person has some valid chain at every moment from now until its `expected_end`. Otherwise it has `cut_off_at`, the first moment from now without one, a `cause` (`expiry`, `withdrawal`, `root_removed` or `ban`), and two lists of ids. `endorsements` has those responsible for an expiry or a withdrawal. An endorsement that was withdrawn before it ended is never blamed for expiring, even once its end has passed. `bans` is for the cause `ban`, where there would be a chain but for bans made since the job started, and has all that block one such chain, oldest first.

| Route | Takes (`?` is optional) | Does |
|-|-|-|
| `POST /join` | `name`, `password`, and `code` if `JOIN_CODE` is set | Makes an account, and returns the `token` that the routes below need |
| `POST /login` | `name`, `password` | Returns another `token`, and needs none |
| `POST /logout` | | Ends the session |
| `POST /password` | `old_password`, `new_password` | Changes your password, ends all of your sessions and returns a new `token`. A forgotten password can't be reset |
| `POST /authorities`, `POST /sites` | `name` | Registers one, with you as its operator |
| `GET /authorities`, `GET /sites` | | Lists your own |
| `GET /authorities/:id`, `GET /sites/:id`, `GET /endorsements/:id` | | Shows anyone's |
| `POST /authorities/:id/endorsements` | `subject`, `starts_at?`, `ends_at` | Records an endorsement |
| `GET /authorities/:id/endorsements` | | Lists those that it has issued |
| `POST /endorsements/:id/withdraw` | | Withdraws it, at once and for good |
| `PUT` or `DELETE /sites/:id/roots/:authority` | | Adds or removes a root |
| `GET /sites/:id/chain` | `person`, `at?` | Returns `chain`, with its `ends_at` and its `links` from the root down, and `why`. Just one of the two is null |
| `POST /sites/:id/jobs` | `person`, `expected_end`, `label?` | Starts a job and returns it with its `danger`, or 409: `banned` if there would be a chain but for the site's bans, and otherwise `no_valid_chain` |
| `GET /sites/:id/jobs`, `GET /sites/:id/endangered-jobs` | | Lists the running jobs, or just those with a `danger` |
| `PATCH /sites/:id/jobs/:job` | `expected_end` | Revises the estimate |
| `DELETE /sites/:id/jobs/:job` | | Says that the job has finished |
| `POST /sites/:id/bans` | `subject`, `ends_at?`, `reason?` | Makes a ban, which counts at once. A `reason` has 1 to 256 bytes |
| `GET /sites/:id/bans` | | Lists the site's bans, including those that have ended |
| `DELETE /sites/:id/bans/:ban` | | Lifts a ban and forgets it |

A list has `items`, oldest first, and `next`, to pass as `?from=` until it's null. `?limit=` is 100 by default, and at most 1,000.

A page of either list of jobs is sent once it has been worked on for about 5 s, with the jobs found so far, and a `next` that goes on from the first job that wasn't checked. It always checks at least one. So **a page may be short, or even empty, and only a null `next` means that the list is over.** A page is also short if its dangers name thousands of bans, or if its jobs' searches don't fit in memory together.

**A search gets 5 minutes and 1 GiB of memory,** or less memory if the server has less to spare. That goes for a request for a chain, a start, a revision and a page, each of which waits for its search.
- One that runs out of memory gets 503 `search_too_large`. What counts is the endorsements that could be in that one person's chains: their own, and those of authorities whose prefixes cover them. 1 GiB is enough for about 250,000 of those with the longest names, and usually for several times as many. The size of the rest of the site doesn't matter.
- One that runs out of time gets 504, or 503 `search_too_slow` for a start or a revision. That takes hundreds of searches of a deliberate tangle, as when a job spans that many renewals while the tangle is trusted.
- A start or a revision that gets either 503 isn't saved. A page gets such an error only from a job that can't be checked, and the jobs after that one can't be listed until it has finished or its chain is mended.
- What lies behind a banned authority or a withdrawn endorsement isn't searched to find a chain, to start a job that has one, or to find a job safe. It's still searched to explain a refusal, or the danger to a job that started before the ban or the withdrawal.

`GET /healthz` needs no token. NOTES.md has the quotas, and what was decided where the spec is silent.

## Known limits

- Names are compared byte for byte. A ban with a pasted zero-width space, a soft hyphen or a differently composed accent is accepted, and misses the person it was meant for. So after making a ban, ask for that person's chain.
- A name that the first release stored with a no-break space at its end can't be banned alone. A ban on their authority or on a shorter prefix works, but shuts out others too.
- On a full store, after thousands of bans, another ban can get 507 for a few seconds.
- If the clock is set back an hour after a job starts, a withdrawal made then can be reported as `root_removed`, even once the clock has caught up.

## What's proved, and what's tested

The proofs trust the library's store, its indexes and its sign-in, and that later ids sort after earlier ones.

**They show that a search's answer is right, but not that it will give one.** A search can run out of memory or time, at the limits above. Then a person who has a valid chain gets an error, and so does the page of a list that checks their job. A trusted authority can cause that on purpose. Once it's banned or its endorsement is withdrawn, it can only do so to the explanation of a refusal or of an older job's danger.

Proved of the searches, for any stored endorsements, roots and bans. This includes loading them, and the shortcuts by which one person's jobs share a search.
- A chain that's returned runs from a root to the person. Each link is a stored endorsement that's in force, and respects all the name and length limits above it. None of the site's bans blocks it.
- It ends exactly when its earliest link does.
- If there's a valid chain then one is returned, and no other lasts longer. All three hold for any `at`.
- Withdrawing an endorsement takes it out of every chain, and never cuts off someone who has another valid chain.
- A new ban takes away the chains that it blocks at its own site. It never cuts off someone who has another valid chain, or anyone at another site.
- A refusal's `why` has the first cause that fits, and the ids of just the bans or endorsements that are described above, with bans oldest first.
- If those bans are lifted, or those endorsements are issued afresh to cover that time, the person has a valid chain then.
- An answer has a `chain` exactly when there's a valid one, and a `why` exactly when there isn't. A refusal is only explained once there's known to be no chain, so that can't give anyone a chain or change theirs.
- The search for a new job admits it exactly when its person has a valid chain, and says `banned` exactly when only bans stand in the way.
- A job has a danger exactly when it will be without a valid chain, and `cut_off_at` is the first such moment.
- A danger's `cause` is the one that NOTES.md gives, going by the site's record of the roots that it removed. This isn't proved if the clock has been set back to before the job's start.
- A danger never blames the expiry of an endorsement that was withdrawn before it ended.
- After its first job, a page begins another job's search only if its deadline says that there's time.

Proved of every route, including any that's added later:
- A job starts only if, as it's saved, its person has a valid chain that none of the site's bans blocks. Its person and its start never change.
- An authority is endorsed under the name that it registered, which is the one that prefixes are checked against.
- No search is part of a change, where it would hold up other writers.
- A withdrawal changes no other endorsement, and no site, job or ban.
- A ban is never altered. Making or lifting one changes no other ban, and no endorsement, site or job.
- An endorsement is never removed or altered, except to be withdrawn once.
- Only an authority's operator records or withdraws its endorsements. Only a site's operator changes the site, makes or lifts its bans, or starts, revises or finishes its jobs.

Proved in part:
- A danger names the right endorsements and bans. That's proved of one job's search, among the endorsements that it loaded. It's only tested for jobs that share a search.
  - `withdrawal` names the withdrawn links of a chain that would have been valid at the cut-off. Or else it names the links of one of the last chains before the cut-off that were withdrawn before that chain's end.
  - `expiry` names the links that end one of the last chains before the cut-off, which lost no link before its end. If that's still to come, no ban blocks that chain.
  - `ban` names, oldest first, all the bans that block one chain that would have been valid but for bans made since the job started.
- Only `POST /join` makes accounts, and only once its check has passed. If there's a join code, that check accepts the exact code and nothing else. That the check is given `JOIN_CODE` and the request's `code` is only tested.
- Only a site's operator can read a ban's `reason`, and nobody else's `why` lists any ban. It's only tested that other members aren't shown its id, its subject, its end or when it was made. **Any member can still work out who is banned and until when,** by asking for chains at different times.
- Only a site's operator can read a job's person, label and expected end. Anyone else who tries to list, revise or finish its jobs is refused in the same way, whatever jobs it has. It's only tested that no other reply shows that a job exists or when it started, and nothing checks whether a reply's timing does.

Only tested:
- That each route accepts a valid request, saves or searches for just what was asked, and sends the search's answer, and that a list leaves out no job. The server is compared with a slow model through random histories of endorsements, withdrawals, roots, bans and jobs.
- Recording when a root was removed, the choice between chains that end together, and that a search finishes.
- That the pages of a list have each job once, in order and with its danger, wherever they end, and that the deadline comes after 5 s.
- When an endorsement stops counting toward quotas, changing a password, and keeping the join code out of logs and replies.
- Other paging, a job's start racing a withdrawal, a ban or a root's removal, and surviving a crash or a bad disk.
- That a start searches again if its chain is lost, and that replacing an endorsement leaves no gap.
- That an authority which is banned, or whose endorsement is withdrawn, can't stop the jobs of someone who has a chain without it.
- That a page's memory doesn't grow with the endorsements of the people that it has checked, that a page which runs out still lists its first jobs, and the errors for a search that can't be finished.
- That a person's search loads only what authorities that are trusted for them have issued, and nothing for other prefixes. It still skims anyone's endorsements of that person, at about 0.05 s for 100,000.
- Size. Checking 100,000 jobs of 10,000 people under 100 authorities takes about 0.1 s. For 100,000 people it takes about 1 s, whether each has nine renewals recorded ahead or each of their 8,000 labs has eleven. A list makes one search for each person and each renewal, and a job that spans 100,000 renewals takes 0.5 s. One search of a deliberate tangle of 100,000 endorsements between authorities takes 1 to 2 s. Explaining a danger takes a few more searches, which may go through what was withdrawn or removed since the job started. A page makes them once for the jobs that share them, so 100 jobs behind a withdrawn tangle are listed in about 3 s.
- Size with bans. They're looked up by subject, so their number hardly matters. With 10,000, a start takes as long as with none, and checking those 100,000 jobs takes about 0.03 s more.
- Size of a `why`. It takes up to two more searches, and one of them goes through what ended or was withdrawn in the 30 days before. So a refusal behind that tangle takes up to 6 s, or 2 s once the tangle's endorsement is withdrawn. Showing 10,000 bans takes about 0.1 s.
- That one member's slow searches don't hold up another's (crowding), that a list which needs a minute of searches gets through in pages (many_people), that a page, a revision and a start wait for searches that take up to 40 s (one_slow_job), that a start gives up after 5 minutes (endless_search), and those two sites of 100,000 people (many_renewals, many_labs). The gate leaves these out. After `stet build`, run:

      for script in slow/*.stet; do
        PROGRAM=$PWD/tmp/main PORT=8081 URL=http://127.0.0.1:8081 DATA=$(mktemp -d) stet run $script
      done

Names, dates and quotas are checked at run time.
