# Notes

## Open questions about the spec
- **Who may be an authority or a site?** The spec doesn't say. Anyone can join and register either. An authority counts for nothing until a site trusts it or a trusted authority endorses it. Both do that by its id, because authorities choose their own names and two may share one.
- **Does a prefix limit authorities' names, or only people's?** "Every link" is read as both, as in X.509. So an authority that's limited to /cern can't pass its trust to one named /fnal/ca, even for people under /cern.
- **Is a job endangered if its chain ends but a renewal takes over?** It isn't, as long as the renewal is already recorded and leaves no gap.
- **When does a job stop running?** Only when its site says so. A job that overruns its expected end is still watched.
- **Who may see what?** Every member can read authorities, endorsements, sites and chains, as they could certificates. Only a site's operator can see its jobs.

## Rules that must always hold
1. Nobody gets into my site except by a chain from one of my roots, in which every link is in force and respects all the name and length limits above it.
2. A chain ends exactly when its earliest link does.
3. If I have a valid chain, I'm given one, and no other lasts longer.
4. Withdrawing one endorsement never cuts me off while I have another valid chain.
5. I'm warned of every running job that will outlast its credentials, and of no other.
6. Nobody else can speak for my authority, choose my site's roots, or see or change its jobs.
7. An endorsement is never altered or lost, and once I've withdrawn it, it never counts again.

## Other rules
