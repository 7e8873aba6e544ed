# Notes

## Open questions about the spec
- **May one outlier be the last straw?** The spec says that a single outlying run never establishes a slowdown. Here that means that it can't make one by itself, since each level needs three revisions. But if noise or other outliers have already made two revisions look slow, one more outlier beside them can complete a step, as a real slow run there would. That's rare in a flat series, and ruling it out would take a fourth revision, which only moves the edge and hides short steps. It's less rare in one that's creeping up: there an outlier in the worst place tipped up to 3 in 10 simulated series of 40 revisions.
- **Should a creep be listed?** The spec asks for steps, so a gradual change is meant to be left out. In practice it's sometimes listed, with a wide range: a 10% creep over 200 revisions in 3% noise was, about 4 times in 10. One that rises at 15 or more measured revisions in a row may be listed as two steps, with its middle in neither range. Testing again that a step is abrupt, once its levels are final, removes most false steps in a faster creep. But it also loses real ones, such as 1 in 5 of the 15% slowdowns in a creep while they're being narrowed, so it isn't done. The other way would be to list creeps as a kind of their own.
- **What should happen at a revision that doesn't build?** A machine can't say so, and rule 4 has `NEXT` ask for it for as long as it's untested. If it's beside the culprit, `NEXT` never moves on to that machine's smaller slowdowns, which then have to be narrowed from `SLOWDOWNS`. A `SKIP` command would end that, and the range would keep the skipped revision.
- **Does a revision that overshoots belong in the range?** With 1000, then 3000 at one revision, then 2000, that revision is at neither level. Here it stays in the range, like one between the levels, because rule 3 reaches to the first measurement at the new level. So the range also has the revision that won some of the time back.

## Rules that must always hold
1. One outlying run never gives me a slowdown to chase, even if my machine sends it again.
2. Moving my benchmark to a slower machine is never blamed on a revision.
3. The range that I'm given includes every untested revision between the last measurement at the old level and the first at the new one.
4. The revision that I'm told to run next is in that range, and is untested as long as any there is.
5. The order in which runs arrive makes no difference to what I read.
6. A run that the server has confirmed is never lost or changed.

## Other rules
- One run isn't enough to end a range. Where revisions have a single run each, a range reaches one more measured revision on each side, until further runs confirm them.
- If a short level has too few runs that are at it to end a range, the step is still listed, and its range reaches across that level's revisions.
- A revision in the changeover that's at neither level is suggested again until it has 20 runs, so a settled range may have several revisions.
- If one ID is sent with two timings, the first is kept and the second is refused. That's the one case where the order of arrival shows.
- A machine is the name that its runs are sent with. New hardware needs a new name, or it's blamed on a revision.
- A step's levels are the medians of up to 64 measured revisions on each side, or of as few as 8 where the benchmark drifts. The drift over those still counts toward the percentage. The median of an even number of timings is halfway between the middle two.
- A stretch that returns to its old level needs about five measured revisions to count. It's then listed as a slowdown and a later speedup, and `NEXT` still narrows the slowdown.
- A group is of one machine and one direction, and its ranges all share a revision. A range that could go in two groups is listed in just one.
- Machines are listed by name, their groups in revision order, and a group's steps largest first.
- `NEXT` works on the group that has the largest unsettled step. Within it, any step's untested revision goes before a rerun.
- Every line of `NEXT` has the same revision, which is its group's advice. If that's `untested`, a benchmark that already has a run there is left out, and gets its turn later.
- `NEXT` reserves nothing, and gives the same answer until more runs arrive.
- A connection is closed after six hours of silence, or after a blank line, which isn't a command.
