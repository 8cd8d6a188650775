# Grid Trust Paths

This is an HTTP service for a computing grid, where researchers run jobs at sites that have never met them. It tells a site whether to trust a person, and warns it of the running jobs that will outlast that trust.

An *authority*, such as a lab, records *endorsements* of people and of other authorities. Each *site* chooses the authorities that it trusts outright, which are its *roots*, and it can ban people or authorities. A *chain* is a series of endorsements that leads from a root to a person, and each of those is a *link*. The service finds a person's longest-lasting valid chain at a site, or says why there's none. Endorsements are plain records, with no cryptography.

## Running it

Build the server and start it:

    stet build
    tmp/main

It listens on 127.0.0.1:8080, and keeps its data in the folder data/. Anyone who can reach it can join, so read [Deploying it](#deploying-it) before you make it public.

## An example

Run these commands in another shell, on a server that has no data yet. They need curl 7.82 and Python 3.9, or later. The replies below have their ids and the current time replaced with `…`.

First make an account. `api` calls a route as that member and prints the reply, and `field` picks one field out of a reply.

```sh
field() { python3 -c "import json, sys; print(json.load(sys.stdin)['$1'])"; }
token=$(curl -s 127.0.0.1:8080/join --json '{"name":"ann","password":"a long password"}' | field token)
api() {
  route=$1; shift
  reply=$(curl -s "127.0.0.1:8080$route" -H "Authorization: Bearer $token" "$@")
  if [ -n "$reply" ]; then printf '%s' "$reply" | python3 -m json.tool --indent 2; fi
}
```

Register two authorities, and a site that trusts the first as its root. The root lets CERN endorse people under /cern until 2040, and CERN endorses Ada until 2041.

```sh
root=$(api /authorities --json '{"name":"/grid/root"}' | field id)
cern=$(api /authorities --json '{"name":"/cern/ca"}' | field id)
site=$(api /sites --json '{"name":"Tier 1"}' | field id)
api /sites/$site/roots/$root -X PUT

api /authorities/$root/endorsements --json '{"ends_at":"2040-01-01T00:00:00Z",
  "subject":{"type":"authority","authority":"'$cern'","prefix":"/cern","max_length":1}}' > /dev/null
api /authorities/$cern/endorsements --json '{"ends_at":"2041-01-01T00:00:00Z",
  "subject":{"type":"person","name":"/cern/ada"}}' > /dev/null
```

### Find a chain

Ada's chain has those two links, and ends when the earlier of them does.

```sh
api "/sites/$site/chain?person=/cern/ada"
```

```json
{
  "person": "/cern/ada",
  "at": "…",
  "chain": {
    "ends_at": "2040-01-01T00:00:00.000Z",
    "links": [
      {
        "id": "…",
        "issuer": "…",
        "subject": {
          "type": "authority",
          "authority": "…",
          "name": "/cern/ca",
          "prefix": "/cern",
          "max_length": 1
        },
        "starts_at": "…",
        "ends_at": "2040-01-01T00:00:00.000Z",
        "withdrawn_at": null
      },
      {
        "id": "…",
        "issuer": "…",
        "subject": {
          "type": "person",
          "name": "/cern/ada"
        },
        "starts_at": "…",
        "ends_at": "2041-01-01T00:00:00.000Z",
        "withdrawn_at": null
      }
    ]
  },
  "why": null
}
```

### Find the endangered jobs

Start a job of Ada's that will run into February 2040. She has a chain now, so it may start, but it's listed as endangered. The id in `endorsements` is that of the root's endorsement of CERN, which is the one to renew.

```sh
api /sites/$site/jobs --json '{"person":"/cern/ada","label":"run 7",
  "expected_end":"2040-02-01T00:00:00Z"}' > /dev/null
api /sites/$site/endangered-jobs
```

```json
{
  "items": [
    {
      "id": "…",
      "label": "run 7",
      "person": "/cern/ada",
      "started_at": "…",
      "expected_end": "2040-02-01T00:00:00.000Z",
      "danger": {
        "cut_off_at": "2040-01-01T00:00:00.000Z",
        "cause": "expiry",
        "endorsements": [
          "…"
        ],
        "bans": []
      }
    }
  ],
  "next": null
}
```

### Ban someone

Once the site bans Ada, she has no chain there, and the reply says why.

```sh
ban=$(api /sites/$site/bans --json '{"subject":{"type":"people","prefix":"/cern/ada"},
  "reason":"stolen laptop"}' | field id)
api "/sites/$site/chain?person=/cern/ada"
```

```json
{
  "person": "/cern/ada",
  "at": "…",
  "chain": null,
  "why": {
    "cause": "ban",
    "endorsements": [],
    "bans": [
      {
        "id": "…",
        "subject": {
          "type": "people",
          "prefix": "/cern/ada"
        },
        "ends_at": null,
        "reason": "stolen laptop",
        "created_at": "…"
      }
    ]
  }
}
```

A new job of hers now gets 409 `banned`, and her running job is listed as cut off. The service doesn't stop a running job, which is for the site to do. To let her back in, lift the ban:

```sh
api /sites/$site/bans/$ban -X DELETE
```

## Deploying it

`HOST` and `PORT` say where the server listens, and `DATA` names the folder for its data. Set `HOSTS` to the names that it's deployed under.

**If you deploy it in public, set `JOIN_CODE`** to a random secret, and give that only to those who should join. Members are trusted not to fill the store, after which no job could start. A missing or wrong `code` gets 403 `not_invited`. The code is never logged or sent, and changing it leaves accounts and sessions alone. If it has under 16 bytes, or is set and empty, the service doesn't start.

## The API

- **A name** is a path, such as /cern/ada. A prefix matches whole parts, so /cern covers /cern and /cern/ada but not /cernish. The prefix / covers every name.
- **An endorsement** is in force from `starts_at` until just before `ends_at`, unless it's withdrawn. Times are RFC 3339.
- **An endorsement of an authority** has two limits. Every later link has to endorse a name under its `prefix`, and there may be at most `max_length` later links, counting the person's.
- **A chain** is valid if every link is in force and respects the limits above it, and no ban blocks it. Of the chains that last longest, the service takes one with the fewest links.
- **A ban** blocks chains at one site. With the `subject` `{"type":"people","prefix":…}` it blocks those to any person whose name the prefix covers. With `{"type":"authority","authority":ID}` it blocks those in which that authority issues a link, even as a root. It counts at every time before its `ends_at`, if it has one, unless it's lifted. A blocked chain isn't valid, but the person's other chains still are.
- **A `why`** is null if there's a chain. Otherwise it has a `cause` and two lists, `endorsements` and `bans`, which are empty except as given here. The cause is the first of these that fits, at the time asked for.
  - `ban`: there would be a chain but for the site's bans. `bans` has all that block the longest-lasting such chain, whole and oldest first. **Only the site's operator is shown them.** Other members get the same `cause` and `endorsements` as the operator, with `bans` empty.
  - `lapsed`: there would be a chain, which no ban blocks, if ended and withdrawn endorsements still counted. That leaves out any that ended or was withdrawn 30 days or more before. Of such chains, the one whose earliest `ends_at` is latest is taken, and `endorsements` has the ids of its links that had ended or are withdrawn, from the root down.
  - `other`: anything else, such as no endorsement, a broken limit or an endorsement that hasn't started.
- **A job's `danger`** is null if the person has some valid chain at every moment from now until its `expected_end`. Otherwise it has `cut_off_at`, the first moment from now without one, a `cause` (`expiry`, `withdrawal`, `root_removed` or `ban`), and two lists of ids. `endorsements` has those responsible for an expiry or a withdrawal. `bans` is for the cause `ban`, where there would be a chain but for bans made since the job started, and has all that block one such chain, oldest first. NOTES.md says how the cause is chosen.

| Route | Takes (`?` is optional) | Does |
|-|-|-|
| `POST /join` | `name`, `password`, and `code` if `JOIN_CODE` is set | Makes an account, and returns the `token` that the routes below need |
| `POST /login` | `name`, `password` | Returns another `token`, and needs none |
| `POST /logout` | | Ends the session |
| `POST /password` | `old_password`, `new_password` | Changes your password, ends all of your sessions and returns a new `token`. A forgotten password can't be reset |
| `POST /authorities`, `POST /sites` | `name` | Registers one, with you as its operator |
| `GET /authorities`, `GET /sites` | | Lists your own |
| `GET /authorities/:id`, `GET /sites/:id`, `GET /endorsements/:id` | | Shows anyone's |
| `POST /authorities/:id/endorsements` | `subject`, `starts_at?`, `ends_at` | Records an endorsement |
| `GET /authorities/:id/endorsements` | | Lists those that it has issued |
| `POST /endorsements/:id/withdraw` | | Withdraws it, at once and for good |
| `PUT` or `DELETE /sites/:id/roots/:authority` | | Adds or removes a root |
| `GET /sites/:id/chain` | `person`, `at?` | Returns `chain`, with its `ends_at` and its `links` from the root down, and `why`. Just one of the two is null |
| `POST /sites/:id/jobs` | `person`, `expected_end`, `label?` | Starts a job and returns it with its `danger`, or 409: `banned` if there would be a chain but for the site's bans, and otherwise `no_valid_chain` |
| `GET /sites/:id/jobs`, `GET /sites/:id/endangered-jobs` | | Lists the running jobs, or just those with a `danger` |
| `PATCH /sites/:id/jobs/:job` | `expected_end` | Revises the estimate |
| `DELETE /sites/:id/jobs/:job` | | Says that the job has finished |
| `POST /sites/:id/bans` | `subject`, `ends_at?`, `reason?` | Makes a ban, which counts at once. A `reason` has 1 to 256 bytes |
| `GET /sites/:id/bans` | | Lists the site's bans, including those that have ended |
| `DELETE /sites/:id/bans/:ban` | | Lifts a ban and forgets it |

A list has `items`, oldest first, and `next`, to pass as `?from=` until it's null. `?limit=` is 100 by default, and at most 1,000.

A page of either list of jobs is sent once it has been worked on for about 5 s, with the jobs found so far, and a `next` that goes on from the first job that wasn't checked. It always checks at least one. So **a page may be short, or even empty, and only a null `next` means that the list is over.** A page is also short if its dangers name thousands of bans, or if its jobs' searches don't fit in memory together.

`GET /healthz` needs no token. NOTES.md has the quotas, and what was decided where the spec is silent.

## Known limits

- Names are compared byte for byte. A ban with a pasted zero-width space, a soft hyphen or a differently composed accent is accepted, and misses the person it was meant for. So after making a ban, ask for that person's chain.
- A name that the first release stored with a no-break space at its end can't be banned alone. A ban on their authority or on a shorter prefix works, but shuts out others too.
- On a full store, after thousands of bans, another ban can get 507 for a few seconds.
- If the clock is set back an hour after a job starts, a withdrawal made then can be reported as `root_removed`, even once the clock has caught up.
- Any member can work out whom a site has banned and until when, by asking for chains at different times.

### Searches that can't be finished

A trusted authority can make a search slow on purpose, by building a *tangle*: many authorities that all endorse each other, many times over. So **a search gets 5 minutes and 1 GiB of memory,** or less memory if the server has less to spare. That goes for a request for a chain, a start, a revision and a page, each of which waits for its search.
- One that runs out of memory gets 503 `search_too_large`. What counts is the endorsements that could be in that one person's chains: their own, and those of authorities whose prefixes cover them. 1 GiB is enough for about 250,000 of those with the longest names, and usually for several times as many. The size of the rest of the site doesn't matter.
- One that runs out of time gets 504, or 503 `search_too_slow` for a start or a revision. That takes hundreds of searches of a tangle, as when a job spans that many renewals while the tangle is trusted.
- A start or a revision that gets either 503 isn't saved. A page gets such an error only from a job that can't be checked, and the jobs after that one can't be listed until it has finished or its chain is mended.
- The cure is to ban the authority, or to withdraw its endorsement. What lies behind it then isn't searched to find a chain, to start a job that has one, or to find a job safe. It's still searched to explain a refusal, or the danger to a job that started before the ban or the withdrawal.

## What's proved, and what's tested

What's *proved* has been checked by the compiler for every possible input. What's *tested* has only been tried on examples and random cases. The proofs trust the library's store, its indexes and its sign-in, and that later ids sort after earlier ones.

**The proofs show that a search's answer is right, but not that it will give one.** Past the limits above, a person who has a valid chain gets an error, and so does the page that checks their job.

### Proved

These hold of the searches, whatever endorsements, roots and bans are stored.
- A chain that's returned runs from a root to the person. Each link is a stored endorsement that's in force, and respects all the name and length limits above it. None of the site's bans blocks it.
- A chain ends exactly when its earliest link does.
- If there's a valid chain at the time asked for, then one is returned, and no other lasts longer.
- Withdrawing an endorsement takes it out of every chain, and never cuts off someone who has another valid chain.
- A new ban takes away the chains that it blocks at its own site. It never cuts off someone who has another valid chain, or anyone at another site.
- An answer has a `chain` exactly when there's a valid one, and a `why` exactly when there isn't. So explaining a refusal can't give anyone a chain.
- A `why` has the first cause that fits, and names just the bans or endorsements that are described above, with bans oldest first. If those bans are lifted, or those endorsements are issued afresh to cover that time, the person has a valid chain then.
- The search for a new job admits it exactly when its person has a valid chain, and says `banned` exactly when only bans stand in the way.
- A job has a danger exactly when it will be without a valid chain, and `cut_off_at` is the first such moment.
- A danger's `cause` is the one that NOTES.md gives, going by the recorded times of starts, withdrawals and removals of roots. This isn't proved while the clock is set back to before the job's start.
- A danger never blames the expiry of an endorsement that was withdrawn before it ended.

These hold of every route, including any that's added later.
- A job starts only if, as it's saved, its person has a valid chain that none of the site's bans blocks. Its person and its start never change.
- An authority is endorsed under the name that it registered, which is the one that prefixes are checked against.
- An endorsement is never removed or altered, except to be withdrawn once. A withdrawal changes no other endorsement, and no site, job or ban.
- A ban is never altered. Making or lifting one changes no other ban, and no endorsement, site or job.
- Only an authority's operator records or withdraws its endorsements. Only a site's operator changes the site, makes or lifts its bans, or starts, revises or finishes its jobs.
- No search runs while a change is being saved, where other writers would have to wait for it.

### Proved in part

- A danger names the right endorsements and bans, as below. That's proved among the endorsements that a job's own search has read. It's only tested that they're right for the whole store, and for a job that reuses another's search.
  - `withdrawal` names the withdrawn links of a chain that would have been valid at the cut-off. Or else it names the links of one of the last chains before the cut-off that were withdrawn before that chain's end.
  - `expiry` names the links that end one of the last chains before the cut-off, which lost no link before its end. If that's still to come, no ban blocks that chain.
  - `ban` names, oldest first, all the bans that block one chain that would have been valid but for bans made since the job started.
- After its first job, a page of jobs asks whether it may go on before it searches for another, and doesn't search if it's refused. It's only tested that it's refused after 5 s.
- Only `POST /join` makes accounts, and only once its check has passed. If there's a join code, that check accepts the exact code and nothing else. It's only tested that the check is given `JOIN_CODE` and the request's `code`.
- Only a site's operator can read a ban's `reason`, and nobody else's `why` lists any ban. It's only tested that other members aren't shown its id, its subject, its end or when it was made.
- Only a site's operator can read a job's person, label and expected end. Anyone else who tries to list, revise or finish its jobs is refused in the same way, whatever jobs it has. It's only tested that no other reply shows that a job exists or when it started, and nothing checks whether a reply's timing does.

### Only tested

- Each route accepts a valid request, saves or searches for just what was asked, and sends the search's answer. The server is compared with a slow, simple model through random histories of endorsements, withdrawals, roots, bans and jobs.
- A list leaves nothing out. The pages of a list of jobs have each job once, in order and with its danger, wherever they end.
- A site records when it removed a root, a tie between chains goes to the shortest, and a search finishes.
- A job's start is safe when it races a withdrawal, a ban or a root's removal, and it searches again if its chain is lost. Replacing an endorsement leaves no gap.
- What was acknowledged survives a crash or a bad disk.
- An endorsement stops counting toward quotas when it should, changing a password or logging out ends the right sessions, and the join code stays out of logs and replies.
- An authority that's banned, or whose endorsement is withdrawn, can't stop the jobs of someone who has a chain without it.
- A person's search keeps only what was issued by authorities that are trusted for them, and nothing for other prefixes.
- A page's memory doesn't grow with the endorsements of the people that it has checked, and a page that runs out still lists its first jobs. A search that can't be finished gets the errors above.
- One member's slow searches don't hold up another's.

Names, dates and quotas are checked as each request runs.

## How fast it is

These times were measured on four cores. A list makes one search for each person and each renewal.

| Task | About |
|-|-|
| Check 100,000 jobs of 10,000 people under 100 authorities | 0.1 s, or 0.03 s more with 10,000 bans |
| Check the jobs of 100,000 people, with nine renewals each or eleven for each of 8,000 labs | 1 s |
| Check a job that spans 100,000 renewals | 0.5 s |
| Pass over 100,000 endorsements of one person by untrusted authorities | 0.05 s |
| Show 10,000 bans in a `why` | 0.1 s |
| Search a tangle of 100,000 endorsements | 1 to 2 s |
| Explain a refusal behind that tangle | Up to 6 s, or 2 s once its endorsement is withdrawn |
| List 100 jobs of one person behind that tangle, once its endorsement is withdrawn | 3 s |

## Checking a change

AGENTS.md says where things go. These two commands check the proofs and run the tests, and both have to pass before a change lands:

    stet prove --thorough
    stet test --thorough --scripts

They leave out the scripts in slow/, which take minutes or need a quiet machine. Each script begins by saying what it checks. To run them, first `stet build`, and then:

    for script in slow/*.stet; do
      PROGRAM=$PWD/tmp/main PORT=8081 URL=http://127.0.0.1:8081 DATA=$(mktemp -d) stet run $script
    done
