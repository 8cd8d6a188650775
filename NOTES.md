# Notes

## Open questions about the spec
None.

## Rules that must always hold
1. Nobody gets into my site except by a valid chain. It starts at one of my roots, and every link is in force and respects all the name and length limits above it. None of my bans blocks it, even one that I made while their start was under way.
2. A chain ends exactly when its earliest link does.
3. If I have a valid chain, I'm given one, and no other lasts longer.
4. Neither a withdrawal nor a ban cuts me off while I have another valid chain, and a ban has no effect at any other site.
5. An authority that I've banned, or whose endorsement is withdrawn, can't stop the jobs of someone who has a chain without it.
6. I'm warned of every running job that will outlast its credentials, and of no other. Following `next` to the end gives me each job that belongs in a list exactly once, in order and with its right danger, wherever the pages end and however large my site is within its quotas. README.md gives the limit on a single job's search.
7. A danger never blames the expiry of an endorsement that was withdrawn before it ended.
8. If I lift the bans that a `why` names, or the endorsements that it names are issued afresh to cover that time, the person has a chain then.
9. Nobody else can speak for my authority, choose my site's roots, or see or change its jobs or its bans.
10. An endorsement is never altered or lost, and once I've withdrawn it, it never counts again.
11. Withdrawing an endorsement, or making or lifting a ban, changes no other endorsement or ban, and no site or job.
12. A running job's person and start never change.
13. While a join code is set, nobody gets an account without it.

## Other rules
### Members
- The join code is checked before the name and the password. One that isn't text, or is in a body that can't be read, counts as missing.
- In changing a password, a wrong old one gets 403 `bad_password`, and an unfit new one 400. After five wrong tries, one is allowed every 30 s.
- Every member can list any authority's endorsements, and ask for any site's chains.
- A person is just a name, and needs no account.
- Accounts, authorities and sites can't be deleted or handed over.

### Names, endorsements and chains
- A name has at most 16 parts and 256 bytes. No part may be empty, `.` or `..`, begin or end with a space, or have a control character. Spaces outside ASCII are refused only as a name or a prefix is recorded, which includes a ban's prefix.
- An authority is trusted, endorsed or banned by its id, because authorities choose their own names and two may share one.
- A prefix limits authorities' names as well as people's, as in X.509. So an authority that's limited to /cern can't pass its trust to one named /fnal/ca, even for people under /cern.
- `prefix` and `max_length` are required when endorsing an authority, and `max_length` is from 1 to 32.
- A root is trusted without limits or dates. A site that wants limits can register an authority of its own as its root, and endorse others from it.
- A site's roots are in the order that they were added, and adding one that it already has changes nothing. Removing one that it doesn't have gets 404.
- An endorsement starts now unless it says otherwise, and may be dated in the past or the future. It has to end after it starts, as does a job.
- Withdrawing an endorsement again changes nothing.
- Times are sent in UTC. One that falls outside the years 0 to 9999 is compared as it was given, but is sent as the nearest time inside them.
- A chain for another time (`at`) goes by today's records, so a withdrawn endorsement doesn't count even for a time before its withdrawal.
- An endorsement that hasn't started by the time asked for never makes a `why` say `lapsed`, even if it's withdrawn. Nor does a chain from a root that the site has removed.

### Jobs
- A job's `label` has 1 to 256 bytes.
- A job runs until its site says that it has finished, and is then forgotten. One that overruns its expected end is still watched.
- If a job's chain is lost between its search and its start, the search is repeated. After three such searches the start gets 503 `chain_changed`, and can be sent again.
- The `danger` in the reply to starting or revising a job may miss a change that's made at the same time. The next list has it.
- A page's 5 s begin with its turn. After them it finishes the job that it's checking, and goes on through any jobs that need no further search. A page that runs out of memory is begun again with fewer jobs, up to three times, and gets 5 s each time.

### The cause of a danger
It's the first of these that fits. All but the first count the bans from before the job, and disregard newer ones.
1. `ban`, if there would be a chain at the cut-off but for bans made since the job started.
2. `withdrawal`, if there would be a chain at the cut-off but for withdrawals made since the job started.
3. `root_removed`, if today's roots have given no chain since the job started. Or if a root that was removed since then would give a chain at the cut-off, even if a shorter chain remains. The danger doesn't say which root it was, and a site remembers the last 1,000 that it removed.
4. `expiry`, if one of the last chains had no link withdrawn before its end. The last chains are those that would have ended last before the cut-off, counting endorsements withdrawn since the job started, even if the job had been through an earlier gap. If the expiry is still to come, it's that of a chain which no ban blocks.
5. `withdrawal` otherwise. It names the links of one of the last chains that were withdrawn before its end.

A ban was made since a job started if it was saved after the job was, whatever the clock said. All else goes by the server's clock, so a withdrawal or a removal that's made while the clock is set back can count as older than the job. If the clock is set back to before a running job's chain began, the job is listed as cut off, with `root_removed`, until the clock catches up.

### Quotas
- A member may have 100 authorities and 100 sites. A site may have 1,000 roots, 100,000 running jobs and 10,000 bans that haven't ended. An authority may issue 100,000 endorsements, 1,000 of them of authorities. Going over gets 409.
- An endorsement stops counting toward both of its issuer's quotas 30 days after it ends or is withdrawn, whichever is earlier, by the server's clock. One that ended that long ago can be recorded even when they're full.
- A member has at most 4 searches under way, counting requests for a chain and those that start, revise or list jobs. Others wait their turn, and get 429 after 10 s.
- A full store keeps some room for making and lifting bans. README.md says when that runs out.
