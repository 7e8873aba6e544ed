# Reviews

## 2027-01-07, second review, of f44f26b
Four more bugs, each seen on the built server. The code hasn't changed since the review below, so its three are still open. Every run is of one benchmark on one machine, with an ID of its own, and has no noise unless that's said. "Nothing" means that `SLOWDOWNS`, `SPEEDUPS` and `NEXT` all give `OK 0`.

### Bugs, worst first
**1. If each revision has one cold run and one warm run, a clean step in the medians isn't listed.**
- Input: two runs at each of 10, 20 and so on to 1000. They're 1500 and 1000 through 500, and then 1800 and 1200.
- Right: a slowdown from 1250 to 1500, +20%, whose range includes 501..510. `MEDIANS` shows exactly 1250 for 50 revisions and then exactly 1500 for 50, and SPEC.md has the server find lasting steps in the medians. The cold runs alone give the step, and so do the warm runs alone.
- Did: nothing. In 1% noise, 100 of 100 such series listed nothing, and in 3% noise 73.
- It's the same with ten runs of each kind a revision, for 1100 and 1000 going to 1155 and 1050, and for a doubling from 3000 and 1000 to 6000 and 2000. With one cold run and two warm, the step is listed.

**2. A slowdown that's partly fixed in two stages isn't listed, though what's left of it lasts.**
- Input: two runs at each of 10, 20 and so on to 2040: 1000 through 1000, 2000 at 1010 and 1020, 1500 at 1030 and 1040, and 1200 from 1050 on.
- Right: a slowdown whose range includes 1001..1010. The benchmark held 1000 for 100 measured revisions, and has held 1200 for the last 100. README.md says that an overshoot, and a level of one or two revisions, stay inside one step's range. With 2000, 1800, 1600 and 1400 at those four, it's `STEP parse 1001..1050 1000 1200 +20.0%`.
- Did: nothing, even with 1,000 revisions at 1200. In 1% noise, 86 of 100 such series listed nothing.
- It can read as good news. With 3600, 3300, 3000, 2600 and 2200 at 1010 to 1050, and then 2000 for good, the benchmark has doubled. The only step listed is a speedup, `STEP parse 1041..1060 2400 2000 -16.7%`.

**3. Doing as `NEXT` says can erase the slowdown that it was narrowing.**
- Input: README.md's first session, with 2000 for 1200: two runs at each of 10, 20 and so on to 60. It gives `STEP parse 31..40 1000 2000 +100.0%`. `NEXT` asks for 35, so send two runs of 1600. It asks for 32, so send two of 1300.
- Right: the step stays, and `NEXT` goes on. Three revisions still hold each level, every run agrees with the doubling, and README.md keeps a revision that's at neither level inside the range.
- Did: nothing, so the machine stops, and the doubling is no longer shown to anyone.
- Of the 120 ways to place rises to 1300, 1600 and 2000 in that gap, 113 end with no slowdown listed. With four revisions on each side 28 do, and with six none. An overshoot can do it to a longer history. Send three runs at each of 20, 40 and so on to 1200, 1000 through 600 and then 1200. Answer `NEXT` with three of 2000 at 610 and at 605, and three of 1500 at 602 and at 601, and the step is gone.

**4. One stray run gives a slowdown, or takes one away, in a series that had no stray.**
- Input: one run at each of 10, 20 and so on to 130: 1000 through 80, and then 1200, 1200, 1600, 1600 and 1200. No run is a stray, and it gives `STEP parse 71..100 1000 1200 +20.0%`. Add one run of 5000 at 115.
- Right: the step stays, by rule 1 in NOTES.md. The exception there, that a wild run can keep another from being a stray, doesn't apply.
- Did: nothing.
- The other way: one run at each of 10, 20 and so on to 120, 1000 through 60, and then 1200, 1000, 1200, 1200, 900 and 1200, gives nothing. One more run, of 5000 at 85, gives `STEP parse 51..100 1000 1200 +20.0%`. SPEC.md says that a single outlying run never establishes a slowdown. Both series are on the edge, but README.md's "Limits" excuses that only for outliers that aren't strays.

### For the owner to decide
- **Should new hardware under an old name be blamed on a revision?** NOTES.md says that it is. Twenty benchmarks that all got 30% slower at once were listed as one group to bisect, with no hint that the machine may have changed.
- **Should a creep be listed as steps?** README.md says that it often is. A smooth doubling over 48 measured revisions, between two long levels, gives steps of +43.4% and +39.5% that meet at 1434, a level that the benchmark never held.
- **Should the server notice that its data folder was swapped?** With the folder renamed and a copy put in its place, ten more runs got `OK recorded`, and were missing after a restart on that path. Deleting the folder, or replacing its files, rightly gives `ERR down`.
- **Should README.md warn against sending without reading?** A client that sent 200,000 runs and closed without reading a reply had 33,488 saved. No rule is broken, since it saw none confirmed.

### Tried, with nothing wrong
- 200 machines with two to eight benchmarks, each with its own culprit, doing as `NEXT` says and skipping broken revisions by both kinds of mark. Every range kept its culprit, and nothing skipped was asked for.
- 6,000 random series with timings from 1 to 10^15, at the lowest and highest revisions: no panic. Names that are prefixes of each other, non-ASCII text, leading zeros, and steps of just 2% and just under.
- Going from 1,000 runs a revision to one at the step, and from one to 100. Two culprits in a gap of 10,000 revisions took about 25 rounds of `NEXT`, and at most 102 in 2% noise.
- `kill -9`, SIGTERM and SIGINT during streams of a million runs, and a file size limit that gave `ERR full`: no confirmed run was lost. A data folder from before `SKIP` existed loads, and takes marks.
- A half-close behind 400,000 runs, and a blank line amid a stream, lost no reply. Writes took under 4 ms during a query of 4.5 million runs.

## 2027-01-07, of 1b4ae85
Three bugs, each seen on the built server. Every run below is of one benchmark on one machine, with an ID of its own, and has no noise unless that's said. "The base" is two runs at each of 10, 20 and so on to 120: 1000 through 60, then 1200. By itself it rightly gives `STEP parse 61..70 1000 1200 +20.0%`.

### Bugs, worst first
**1. A slowdown that lands, is reverted and lands again for good isn't listed at all.**
- Input: two runs at each of 0, 10 and so on to 1270: 1000 through 190, 1500 from 200 to 230, 1000 from 240 to 270, and 1500 from 280 on.
- Right: a slowdown of +50% whose range includes 271..280. The benchmark held 1000 for 20 measured revisions, and has held 1500 for the last 100. SPEC.md has the server find lasting steps. NOTES.md lets the short stretch go unlisted, but not the lasting one. With 1000 from 200 to 230, it's listed as 271..280.
- Did: `SLOWDOWNS`, `SLOWDOWNS m IN 271..280`, `SPEEDUPS` and `NEXT` all give `OK 0`.
- It's the same if both short stretches have three revisions, for a step of 10%, for one or three runs a revision, and with 1,000 revisions at the new level. In 1% noise, 66 of 100 such series listed nothing. Stretches of unequal length did give a step, and so did a step to 3000.

**2. One odd revision with many runs takes the blame for a slowdown, and the real culprit is in no range.**
- Input: the base, and ten runs of 1200 at 25, as when a revision is measured again and again on a bad day.
- Right: a range that includes 61..70. The revisions 30 to 60 are all at 1000, so the last good measurement is 60, and SPEC.md keeps the untested revisions after it in the range.
- Did: `STEP parse 21..25 1000 1200 +20.0%`, and `SLOWDOWNS m IN 61..120` gives `OK 0`. After two runs of 1000 at each of 22, 23 and 24, as `NEXT` asks, it's `GROUP m 25..25 settled`, and `NEXT` gives `OK 0`.
- It goes the other way too: the base and ten runs of 1000 at 105 give `106..110`, which settles on 106, though 70 to 100 are already slow.
- Three runs can be enough. Send one run at each of 10, 20 and so on to 2000, 1000 through 1000 and then 1200, and three of 1200 at 995. The range is `981..995`, and settles on 995, though revision 1000 is good.

**3. One odd revision with many runs, at either end of a series, erases a slowdown.**
- Input: the base, and eleven runs of 1200 at 5.
- Right: the step at 61..70 stays. Six revisions hold each level, where README.md asks for three, and the benchmark is still 20% slower at its newest revision.
- Did: `SLOWDOWNS`, `SPEEDUPS` and `NEXT` all give `OK 0`. With ten runs at 5, the step is listed. With twenty there and 1% noise, it was missed in 100 of 100 series.
- The base and eleven runs of 1000 at 130, as when a fix is measured with care, also give `OK 0` to all three. With one run a revision in the base, five runs at 130 are enough.

### For the owner to decide
These look deliberate, and README.md or NOTES.md names all but the first. Each was tried, and could hurt.
- **Should noise long ago, or long after, hide a clean step?** A step from 100000 to 103000, with 100 noiseless revisions on each side, is listed. After 800 more revisions in 10% noise, it was gone in 30 of 30 series. A 5% step in 0.2% noise, 100 revisions after 1,000 noisy ones and with 20 after it, was missed too.
- **Should a second stray take a slowdown away?** One run at each of 0, 10 and so on to 110, 1000 through 80 and then 1200, and a run of 2000 at 100, give a step. One more run, of 3000 at 70, gives `OK 0`. Rule 1 in NOTES.md says without condition that one stray can't do that, and a later line there allows it.
- **Should a staircase be silent?** Six levels of three revisions each, doubling from 1000 to 32000, give `OK 0`. Five such levels give four steps.
- **Should a short revert hide the second landing from its release?** Take bug 1's input, with the revert lasting only from 240 to 260. The one step is `191..200`, and `SLOWDOWNS m IN 261..270` gives `OK 0`, though the lasting slowdown came in there. A doubling that's fixed after four measured revisions isn't listed at all.
- **Should a large creep be silent?** A benchmark that doubles smoothly over 140 revisions gives `OK 0`.
- **Is it all right that anyone can change any machine's data?** A second client's `SKIP m 0..1000000000000` stopped that machine's `NEXT`. It can send runs under that name too, which can never be removed, and bugs 2 and 3 show what a few can do.

### Tried, with nothing wrong
- 1,500 random series of one to four steps, with levels of six revisions or more, up to 1% noise and one to ten runs a revision, before and after doing as `NEXT` says. A random span of each agreed with the full listing. Bisections in a drift, and over 10^12 revisions.
- The edges of numbers, names, spans and line length, a machine called `IN`, tabs and CRLF, and a line cut off by a close, which isn't saved.
- 1,500 random `SKIP`s and `UNSKIP`s against a model, with `kill -9` between rounds. Six clients sending the same runs at once.
- A second server on the same folder, and a journal that's cut short, emptied or overwritten: each refuses to start. A restart through a link has every run.
- 20,000 benchmarks, 10,000 machines, 25,000 steps in one series, 60,000 runs a revision and 3,000 marks. No query took half a second.
