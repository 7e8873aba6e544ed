# Notes

## Open questions about the spec
None.

## Rules that must always hold
1. **Strays.** One stray run neither gives me a slowdown to chase nor takes one away, even if my machine sends it again, so long as the series has no other stray before or after it's added. README.md says which runs are strays.
2. **Machines.** Moving my benchmark to a slower machine is never blamed on a revision. A machine is the name that its runs are sent with.
3. **Ranges.** The range that I'm given includes every untested revision between the last measurement at the old level and the first at the new one.
4. **Advice.** The revision that I'm told to run next is in that range, and isn't skipped for that benchmark. `NEXT` has work while any slowdown's range has a revision that's untested and not skipped, and a step gets no rerun until its range has none.
5. **Order of arrival.** The order in which runs arrive makes no difference to what I read, except that if one ID is sent with two timings, the first is kept.
6. **Confirmations.** What the server has confirmed holds, through crashes too. A run is never lost or changed, and a `SKIP` or `UNSKIP` lasts until I change it.
7. **Skips.** Skipping never hides a slowdown or takes a revision out of a range, and one machine's marks never affect another.
8. **Spans.** With a span, I'm shown every step of the full listing that came from those revisions, and none that can't have. A span of all revisions gives exactly the full listing.
9. **Odd revisions.** When my benchmark holds one level and then a clearly slower one, a few odd measured revisions between the two don't hide the slowdown. Nor does one odd revision, however many runs it has, outweigh the levels that hold on both sides of it.
10. **Lasting levels.** When a level lasts, and is clearly apart from the levels before and after it, I'm shown the step into it and the step out of it, even if one is much the larger.

## Other rules
- A step's levels are the medians of up to 64 measured revisions on each side, or of as few as 8 where the benchmark drifts. They leave out strays and the changeover, but not the drift over those revisions, so they can differ from what `MEDIANS` shows. The median of an even number of timings is halfway between the middle two, rounded down.
- One revision at the old level isn't a return to it. A level that the benchmark keeps flipping to doesn't last.
- A range reaches further where its ends are in doubt. Where revisions have a single run each, it has one more measured revision on each side. If just one ordinary revision is between an odd one and the change, it has both. If a short level has too few runs at it to end a range, it reaches across that level.
- Where most revisions have cold and warm runs that lean toward different levels, each such pair counts as one run. If the cold runs are over about 40 times the warm ones, no revision is at the slower level, and the range reaches across it.
- A group is of one machine and one direction, and its ranges all share a revision. A range that could go in two groups is listed in just one.
- Machines are listed by name, their groups in revision order, and a group's steps largest first. Equal steps whose ranges end together go by name, capitals first.
- A step suggests the untested revision that isn't skipped and is nearest to the middle of its likeliest gap, the lower on a tie. After those, a revision in its range that's at neither level, or has only strays, is suggested again until it has 20 runs. So a settled range may have several revisions.
- `NEXT` works on the group with the largest slowdown that's neither settled nor blocked, the earlier on a tie, and there any step's untested revision goes before a rerun. It reserves nothing, so its answer only changes with the runs or the marks.
- Every line of `NEXT` has the same revision, which is its group's advice. A benchmark waits its turn if that's skipped for it, or if it's `untested` and the benchmark already has a run there.
- A `RUN`, `SKIP` or `UNSKIP` that gets `ERR down` or no reply may still have been saved, whole, and sending it again is safe. Every other error changes nothing.
- A request with several bad arguments gets the error for the first of them, but a wrong word in the place of `IN` always gets `ERR arguments`. In `SLOWDOWNS IN x` and `SPEEDUPS IN x`, x is always read as a span, so `SLOWDOWNS IN IN` gets `ERR revision`.
- A connection is closed after six hours of silence, or after a blank line, which isn't a command.
