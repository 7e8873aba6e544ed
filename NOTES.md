# Notes

## Open questions about the spec
None.

## Rules that must always hold
1. One stray run neither gives me a slowdown to chase nor takes one away, even if my machine sends it again, so long as the series has no other stray before or after it's added. README.md says which runs are strays.
2. Moving my benchmark to a slower machine is never blamed on a revision. A machine is the name that its runs are sent with.
3. The range that I'm given includes every untested revision between the last measurement at the old level and the first at the new one.
4. The revision that I'm told to run next is in that range. `NEXT` has work while any slowdown's range has a revision that's untested and not skipped, and a step gets no rerun until its range has none.
5. The order in which runs arrive makes no difference to what I read.
6. A run that the server has confirmed is never lost or changed.
7. I'm never told to run a benchmark at a revision that's skipped for it.
8. Skipping never hides a slowdown or takes a revision out of a range, and one machine's marks never affect another.
9. A confirmed `SKIP` or `UNSKIP` holds, through crashes too, until I change it.
10. A span of all revisions gives exactly the full listing.
11. With a span, I'm shown every step of the full listing that came from those revisions, and none that can't have.
12. When my benchmark holds one level and then a clearly slower one, a few odd measured revisions between the two don't hide the slowdown.
13. One odd revision, however many runs it has, doesn't outweigh the levels that hold on both sides of it.
14. When a level lasts, and is clearly apart from the levels before and after it, I'm shown the step into it and the step out of it, even if one is much the larger.

## Other rules
- A revision whose runs are all strays doesn't count toward a level's three, and never ends a range. Inside a range, it can be suggested as a rerun.
- One run isn't enough to end a range. Where revisions have a single run each, a range reaches one more measured revision on each side, until further runs confirm them.
- Where most revisions have cold and warm runs that lean toward different levels, each such pair counts as one run. If the cold runs are over about 40 times the warm ones, no revision is at the slower level, and the range reaches across it.
- If an odd revision has just one ordinary revision between it and the change, either may be the odd one, so the range has both.
- If a short level has too few runs that are at it to end a range, the step is still listed, and its range reaches across that level's revisions.
- A level of just three or four revisions may pass for the odd revisions of rule 12, and then it's inside one step rather than between two.
- A revision in the changeover that's at neither level is suggested again until it has 20 runs, so a settled range may have several revisions.
- If one ID is sent with two timings, the first is kept and the second is refused. That's the one case where the order of arrival shows.
- A step's levels are the medians of up to 64 measured revisions on each side, or of as few as 8 where the benchmark drifts. They leave out strays, and the odd revisions between two plateaus, so they can differ from what `MEDIANS` shows. The drift over those still counts toward the percentage. The median of an even number of timings is halfway between the middle two.
- A stretch that returns to its old level needs about five measured revisions to count. It's then listed as a slowdown and a later speedup, and `NEXT` still narrows the slowdown. One revision at the old level isn't a return.
- A group is of one machine and one direction, and its ranges all share a revision. A range that could go in two groups is listed in just one.
- A step can have come from a span if its range has any of the span's revisions, tested, skipped or not. So a range that straddles two releases is listed for both, whole, until runs narrow it.
- A span picks steps, not groups. Those that it picks are grouped afresh, so a group's range and advice come from just them, and may be outside the span.
- Machines are listed by name, their groups in revision order, and a group's steps largest first.
- A step suggests the untested revision that isn't skipped and is nearest to the middle of its likeliest gap, the lower on a tie. Marks don't move that middle.
- `NEXT` works on the group that has the largest step that's neither settled nor blocked. Within it, any step's untested revision goes before a rerun.
- Every line of `NEXT` has the same revision, which is its group's advice. A benchmark is left out if that's skipped for it, or if it's `untested` and the benchmark already has a run there. It gets its turn later.
- `NEXT` reserves nothing, and gives the same answer until more runs arrive or the marks change.
- As with a run, a `SKIP` or `UNSKIP` that gets `ERR down` or no reply may still have been saved, whole, if the disk failed while it was written. Sending it again is safe. Every other error changes nothing.
- A request with several bad arguments gets the error for the first of them.
- In `SLOWDOWNS IN x` and `SPEEDUPS IN x`, x is always read as a span, so `SLOWDOWNS IN IN` gets `ERR revision`. A wrong word in the place of `IN` gets `ERR arguments`, whatever else is bad.
- A connection is closed after six hours of silence, or after a blank line, which isn't a command.
