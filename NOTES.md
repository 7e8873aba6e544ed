# Notes

## Open questions about the spec
- **What is a revision?** Here it's a number that counts the commits of one branch, so every number between two measured revisions is a revision that could be run. Hashes and branches aren't supported.
- **What is a machine?** Here it's the name that a run is sent with. If a machine's hardware changes and it keeps its name, the server can't tell, and blames a revision. New hardware needs a new name.
- **How large and how long is a lasting step?** Here it's at least 2%, clear of the noise, and holds for at least three measured revisions on each side.
- **Who may connect?** The spec names no users, so there's no sign-in. Anyone who can reach the port can read everything, and send runs under any name.

## Rules that must always hold
1. One outlying run never gives me a slowdown to chase, even if my machine sends it again.
2. Moving my benchmark to a slower machine is never blamed on a revision.
3. The range that I'm given includes every untested revision between the last good measurement and the first bad one.
4. The revision that I'm told to run next is in that range, and is untested as long as any there is.
5. The order in which runs arrive makes no difference to what I read.
6. A run that the server has confirmed is never lost or changed.

## Other rules
- One run isn't enough to end a range. Where revisions have a single run each, a range reaches one more measured revision on each side, until further runs confirm them.
- A revision whose runs are between the two levels stays in the range. It's suggested again until it has 20 runs, so a settled range may have several revisions.
- A step's levels are the medians of up to 64 measured revisions on each side. The median of an even number of timings is halfway between the middle two.
- A stretch that returns to its old level needs about five measured revisions to count. It's then listed as a slowdown and a later speedup, and `NEXT` still narrows the slowdown.
- A group is of one machine and one direction, and its ranges all share a revision. A range that could go in two groups is listed in just one.
- Machines are listed by name, their groups in revision order, and a group's steps largest first.
- `NEXT` reserves nothing, and gives the same answer until more runs arrive. The server doesn't know that a revision fails to build, so a machine that meets one has to pick another in the range itself.
- A connection is closed after six hours of silence, or after a blank line, which isn't a command.
