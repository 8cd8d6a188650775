# Notes

## Open questions about the spec
None.

## Rules that must always hold
1. Nobody gets into my site except by a chain from one of my roots, in which every link is in force and respects all the name and length limits above it.
2. A chain ends exactly when its earliest link does.
3. If I have a valid chain, I'm given one, and no other lasts longer. A chain that a site's ban blocks isn't valid there.
4. Withdrawing one endorsement never cuts me off while I have another valid chain.
5. I'm warned of every running job that will outlast its credentials, and of no other.
6. Nobody else can speak for my authority, choose my site's roots, or see or change its jobs.
7. An endorsement is never altered or lost, and once I've withdrawn it, it never counts again.
8. A withdrawal changes no other endorsement, and no site, job or ban.
9. A running job's person and start never change.
10. Following `next` to the end gives me each job that belongs in the list exactly once, in order and with its right danger, wherever the pages end.
11. While a join code is set, nobody gets an account without it.
12. Nobody gets into my site by a chain that one of my bans blocks, even if their start was under way as I made it.
13. A ban never cuts off someone who still has an unblocked chain, and has no effect at any other site.
14. Nobody else can make, lift or read my site's bans.
15. Making or lifting a ban changes no other ban, and no endorsement, site or job.
16. If I lift the bans that a `why` names, or the endorsements that it names are issued afresh to cover that time, the person has a chain then.
17. Explaining a refusal never gives anyone a chain, or changes which chain they get.
18. Following `next` to the end warns me of every endangered job, however large my site is within its quotas. README.md gives the limit on a single job's search.
19. An authority that I've banned, or whose endorsement is withdrawn, can't stop the jobs of someone who has a chain without it.
20. A danger never blames the expiry of an endorsement that was withdrawn before it ended.

## Other rules
- Any member can register an authority or a site. An authority counts for nothing until a site trusts it or a trusted authority endorses it. Both do that by its id, because authorities choose their own names and two may share one.
- The join code is checked before the name and the password. One that isn't text, or is in a body that can't be read, counts as missing.
- Changing a password ends all of the member's earlier sessions, including the one that asked. A wrong old password gets 403 `bad_password`, and an unfit new one 400. After five wrong tries, one is allowed every 30 s.
- Every member can read authorities, endorsements, sites and chains, as they could certificates. Only a site's operator can see its jobs and bans.
- A prefix limits authorities' names as well as people's, as in X.509. So an authority that's limited to /cern can't pass its trust to one named /fnal/ca, even for people under /cern.
- Of the chains that last equally long, one with the fewest links is returned.
- A root is trusted without limits or dates. A site that wants limits can register an authority of its own as its root, and endorse others from it.
- A person is just a name, and needs no account.
- A name has at most 16 parts and 256 bytes. No part may be empty, `.` or `..`, begin or end with a space, or have a control character. Spaces outside ASCII are refused only as a name or a prefix is recorded, which includes a ban's prefix.
- `prefix` and `max_length` are required when endorsing an authority, and `max_length` is from 1 to 32.
- An endorsement starts now unless it says otherwise, and may be dated in the past or the future. It has to end after it starts, as does a job.
- Times are sent in UTC. One that falls outside the years 0 to 9999 is compared as it was given, but is sent as the nearest time inside them.
- A chain for another time (`at`) goes by today's records, so a withdrawn endorsement doesn't count even for a time before its withdrawal. A ban counts at every time before its end, and a lifted one never does.
- An endorsement that hasn't started by the time asked for never makes a `why` say `lapsed`, even if it's withdrawn. Nor does a chain from a root that the site has removed.
- Withdrawing an endorsement again changes nothing. Removing a root that the site doesn't have gets 404.
- A job that will outlast its credentials may still start. A gap in the past doesn't endanger a job whose person has a chain again.
- A job isn't endangered by the end of a chain if a renewal is already recorded and leaves no gap, or if a ban on another chain ends by then.
- A job runs until its site says that it has finished. One that overruns its expected end is still watched.
- A ban is new to a job if it was saved after the job was, whatever the clock said. The cause of a danger is `ban` if there would be a chain at the cut-off but for new bans. The next three causes count older bans, and disregard new ones.
- Failing that, the cause is `withdrawal` if one was made since the job started, and there would otherwise be a chain at the cut-off.
- Failing that, the cause is `root_removed` if a root that was removed since the job started would give a chain at the cut-off, even if a shorter chain remains. The danger doesn't say which root it was. A site remembers the last 1,000 roots that it removed.
- Failing that, take the chains that would have ended last before the cut-off, counting endorsements withdrawn since the job started, even if the job had been through an earlier gap. If one of them had no link withdrawn before its end, the cause is that chain's `expiry`. If that's still to come, it's a chain that no ban blocks. Otherwise the cause is `withdrawal`, and names the links of one of them that were withdrawn before its end. If today's roots have given no chain since the job started, it's `root_removed`.
- Dangers go by the server's clock. If it's set back to before a running job's chain began, the job is listed as cut off, with `root_removed`, until the clock catches up.
- If a job's chain is lost between its search and its start, the search is repeated. After three such searches the start gets 503 `chain_changed`, and can be sent again.
- The `danger` in the reply to starting or revising a job may miss a change that's made at the same time. The next list has it.
- A finished job is forgotten. Accounts, authorities and sites can't be deleted or handed over.
- A member may have 100 authorities and 100 sites. A site may have 1,000 roots, 100,000 running jobs and 10,000 bans that haven't ended. An authority may issue 100,000 endorsements, 1,000 of them of authorities. Going over gets 409.
- An endorsement stops counting toward both of its issuer's quotas 30 days after it ends or is withdrawn, whichever is earlier, by the server's clock. One that ended that long ago can be recorded even when they're full. Either way it's still stored, shown and listed.
- A member has at most 4 searches under way, counting requests for a chain and those that start, revise or list jobs. Others wait their turn, and get 429 after 10 s.
- A ban can be made or lifted even when the store is full.
- A page's 5 s begin with its turn. After them it finishes the job that it's checking, and goes on through any jobs that need no further search. A page that runs out of memory is begun again with fewer jobs, up to three times, and gets 5 s each time.
