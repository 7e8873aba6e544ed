# Notes

## Open questions about the spec
- **What is a revision?** Here it's a number that counts the commits of one branch, so every number between two measured revisions is a revision that could be run. Hashes and branches aren't supported.
- **What is a machine?** Here it's the name that a run is sent with. If a machine's hardware changes and it keeps its name, the server can't tell, and blames a revision. New hardware needs a new name.
- **How large and how long is a lasting step?** Here it's at least 2%, clear of the noise, and holds for at least three measured revisions on each side.
- **Who may connect?** The spec names no users, so there's no sign-in. Anyone who can reach the port can read everything, and send runs under any name.

## Rules that must always hold
1. One outlying run never gives me a slowdown to chase, even if my machine sends it again.
2. Moving my benchmark to a slower machine is never blamed on a revision.
3. The range that I'm given includes every untested revision between the last good measurement and the first bad one.
4. The revision that I'm told to run next is in that range, and is untested as long as any there is.
5. The order in which runs arrive makes no difference to what I read.
6. A run that the server has confirmed is never lost or changed.
