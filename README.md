# Benchmark Step Finder

A TCP server that collects noisy benchmark timings from lab machines, in any revision order. It finds the lasting steps in each machine's medians, groups the benchmarks that shifted together, and says which revision to run next.

    stet build
    tmp/main --listen 127.0.0.1:7070 --data data

There's no sign-in, so listen only on a network that you trust. Runs and marks are saved in the data folder, and runs are never removed.

## A first session
In another bash shell, send two runs each of six revisions, and ask what happened:

    exec 3<> /dev/tcp/127.0.0.1/7070
    for revision in 60 10 40 20 50 30; do
      for id in a b; do
        echo "RUN ada parse $revision $id $((revision < 37 ? 1000 : 1200))" >&3
      done
    done
    echo 'SLOWDOWNS' >&3
    echo 'NEXT ada' >&3
    head -n 17 <&3 | tail -n 5

The culprit is one of the revisions 31 to 40, and the machine `ada` should run `parse` at 35:

    OK 2
    GROUP ada 31..40 untested 35
    STEP parse 31..40 1000 1200 +20.0%
    OK 1
    parse 35

## Past a broken revision
Say that 35 to 37 don't build on `ada`. It skips them, and runs what it's told to instead:

    > SKIP ada 35..37
    OK skipped
    > NEXT ada
    OK 1
    parse 34

After two runs of 1000 at 34, `NEXT` gives `parse 38`. After two of 1200 there, only skipped revisions are left to try:

    > SLOWDOWNS ada
    OK 2
    GROUP ada 35..38 blocked
    STEP parse 35..38 1000 1200 +20.0%
    > NEXT ada
    OK 0

Any of 35 to 38 may be the culprit, and `NEXT` would now move on to any other slowdown. If 36 can be built after all, `UNSKIP ada 36` has it asked for. To stop `NEXT` chasing a slowdown that was fixed long ago, skip its whole range.

## Checking a release
Say that the last release was cut at revision 100, and the next will be cut at 200. `parse` has slowed down twice on `ada`, at 61..70 and at 121..130. Ask for just what came in since the last release, on any machine:

    > SLOWDOWNS IN 101..200
    OK 2
    GROUP ada 121..130 untested 125
    STEP parse 121..130 1200 1800 +50.0%

A step is listed if any revision of its range is in the span, since that one may be the culprit. So the merge at 123 is a suspect too, and `SLOWDOWNS ada IN 123` gives the same lines until more runs clear it. The range, levels and percentage are always those of the full listing.

`OK 0` means that no step has been found there, and not that the span was measured. A slowdown only shows once three revisions are measured at its new level, so see `MEDIANS` for how far the runs go.

## The protocol
A request is one line of words. Replies come in order, so a client needn't wait for each one. It may send 64 MB before it reads any, or less if the server is short of memory. Beyond that it has to read as it sends, or it's cut off after a minute. A listing is `OK n`, followed by n lines.

| Request | Reply |
|-|-|
| `RUN machine benchmark revision id nanoseconds` | `OK recorded` once it's on disk, or `OK duplicate` if it already was |
| `SLOWDOWNS [machine] [IN span]`, `SPEEDUPS [machine] [IN span]` | A listing. Each `GROUP machine first..last advice` is followed by its members, as `STEP benchmark first..last before after change`. With a span, only the steps whose ranges overlap it are grouped and listed |
| `NEXT machine` | A listing of `benchmark revision`, to narrow that machine's largest slowdown that's neither settled nor blocked. It's empty if there's none |
| `MEDIANS machine benchmark` | A listing of `revision median runs` |
| `SKIP machine span [benchmark]` | `OK skipped` once it's on disk that those revisions aren't to be run on that machine: for that benchmark, or else for all, present and future |
| `UNSKIP machine span [benchmark]` | `OK unskipped` once their marks are off, on disk. It touches only that benchmark's marks, or else only the machine-wide ones |
| `SKIPS machine` | A listing of `first..last` for the machine-wide marks, and then of `first..last benchmark`, by name. Each kind is in revision order, with spans that overlap or touch joined |

- A **revision** is a commit's position on the branch, as `git rev-list --count --first-parent` gives it, from 0 to 10^12. A range includes both of its ends.
- A **span** is `first..last`, with both ends included, or a single revision.
- A revision is **skipped** for a benchmark if it has either kind of mark. That changes the advice and `NEXT`, and nothing else: it stays in its ranges, and runs there count as any others.
- An **id** tells apart one machine's runs of a benchmark at a revision. Give each run a new one, and keep it when you retry. Names and ids are 1 to 200 printable ASCII characters, without spaces.
- A **timing** is a whole number from 1 to 10^15.
- The **advice** is `untested N`, or `rerun N` once the whole range has been measured or skipped, and N is never skipped for the step that it's from. Otherwise it's `blocked` if a skipped revision could narrow one of the group's steps, or `settled` when more runs wouldn't help.

| Error | Meaning |
|-|-|
| `ERR arguments`, `name`, `revision`, `timing` | That part of the request is malformed. A span that's malformed, out of range or backward gets `ERR revision` |
| `ERR conflict` | That id already has a different timing |
| `ERR missing` | That machine or benchmark has no runs. For `SKIPS`, it has no marks either |
| `ERR full`, `down` | The disk or memory is full, or the store failed. Send it again later, as you should if no reply comes |
| `ERR unknown`, `too_long`, `busy` | It isn't a command, it's over 1,024 bytes, or there are too many clients. The connection is closed |

## How steps are found
Each machine's timings of each benchmark are searched on their own. `src/strays.stet` sets the stray runs aside, and `src/plateaus.stet` and `src/cuts.stet` propose changes of level. `src/shifts.stet` keeps those that are at least 2%, clear of the noise, abrupt, and held by three measured revisions on each side. If the benchmark drifts, `src/drift.stet` has the levels taken from nearer the change. `src/evidence.stet` then weighs which level each nearby run leans toward, `src/levels.stet` decides which revisions are really at one, and `src/ranges.stet` keeps every revision that the evidence doesn't rule out.

A run is compared with the other runs of its machine and benchmark, at its own revision and at the three nearest measured revisions on each side, or as many as there are. It's a **stray** if it's over 5/4 of every one of them, or under 4/5 of every one. A run with nothing to compare it with isn't one.

A stray has no say in whether a step is listed, or in its levels or range. It's still saved, it counts in `MEDIANS`, and its revision counts as tested. It stops being a stray once other runs bear it out, in whatever order they arrive.

A **plateau** is three measured revisions in a row that agree, perhaps with one odd one among them. Two plateaus that are far apart for their own noise give a step, whatever up to twelve revisions between them do. Those may be at neither level, overshoot, or be a first landing and its revert. But if five of them hold a level, with a clear step into it and another out of it, both steps are listed, however much larger one is. A level that the benchmark only visits, or keeps flipping to, isn't a plateau.

A range runs from just after a **good** revision, which is at the old level, to a **bad** one, at the new level. A revision in the changeover that's at neither stays in the range, however much nearer it is to one, or if it overshoots, and so do the untested revisions on both sides of it.

- **How near counts as at a level.** A timing is near a level if they're less than 2% apart, or less than three standard deviations of that level's noise. A revision is at the level if its median and more than half of its runs are near it. Those that are beyond it, away from the other level, count too, so long as one run is near.
- **How long a middle level has to last.** It gives two steps once it holds for three measured revisions, and may need more in noise. A staircase of such levels gives all of its steps. A level of one or two revisions stays inside one step's range. So two culprits that are fewer than three revisions apart settle as one range that has both.
- **How much one revision counts.** With two clear runs it can end a range, and more runs give it no more say. So one revision that's measured again and again on a bad day can't overrule its neighbors.

Nothing is cached. A query takes 0.3 to 1.5 s for each million runs that it covers, and other clients carry on meanwhile. `IN` doesn't change that, since each series is still searched whole. Four million runs took about 20 s to stream, at most 550 MB of memory, and 6 s to load at a restart. A query copies the series that it's searching, so if they're four million revisions of one benchmark, that's 700 MB.

A `SKIP`'s or `UNSKIP`'s span costs the same however long it is, apart from the earlier marks that it joins or takes off. A query looks up only the marks that are in the way of a suggestion. With 300 slowdowns and 5,000 marks in their range, `NEXT` took about 20 ms. Each `SKIP` or `UNSKIP` waits for the disk by itself.

## Limits
- **An outlier that isn't a stray may still be the last straw,** and make a step or hide one in a series that's on the edge. That goes for milder outliers, and for those that bear each other out.
- **A stray can make or unmake another stray,** since each run is compared with the strays around it too. That can also tip a series that's on the edge.
- **A creep isn't a step,** and has no listing of its own. It may be listed as several steps, or as none, however large it is. A sudden rise in noise can raise a false alarm too. The last table says how often.
- **Heavy noise elsewhere in a history can hide a small, clean step.**
- **A small step can be lost when it's under ten measured revisions from a large one.** Only the large one is then listed, and its range may not have the small one's culprit. The last table gives the rates at ten and at eight, and they fall quickly below that.
- **Short levels need a larger step.** With just three revisions at a level, odd revisions can still hide a step that's under about 20 times the noise, or 50 times with one run a revision. A staircase needs as much. More than twelve odd revisions in a row can hide any step.
- **After a short revert, a slowdown may be listed at only one of its landings,** so the other's release doesn't show it.
- **New hardware needs a new machine name,** or it's blamed on a revision. Any client can send runs and marks under any name.
- **The data folder mustn't be moved while the server runs,** or runs that it confirms afterward may be missing at a restart.
- **A client that closes without reading its replies may lose unconfirmed runs.**

## What's proved
The proofs are about the steps that the search finds. **That it finds a real step, and that the range has the real culprit, is only tested.** The rates are below.

Every rule here also relies on code that's only tested: reading a request, keeping the replies in step with the requests, listing the machines and benchmarks to search, and telling whether a machine is known. The proofs take the store's word for what it holds and the order of its keys. They cover the calls that return, and don't rule out a panic.

A **series** is one machine's runs of one benchmark. A step's **stretch** is the measured revisions that its two levels were taken from, which are its two **sides**, and any between them. Choosing those is only tested. What's said of levels and of a range's ends leaves out strays.

- **Strays.** The search uses every run but the strays. Adding one stray changes no step, level or range, so long as the series has no other stray before or after it's added. That the code picks strays by the rule above is only tested.
- **Outliers.** One revision can't set a level, in any noise. That a step is clear of the noise and abrupt is only tested, so a run that isn't a stray can still tip a series that's on the edge, especially if it drifts.
  - Each level has three revisions on its side of the stretch where at least half of the runs are nearer to it than to the other level. Half of that side's revisions are at or above it, and half at or below.
  - If every revision but one has most of its runs between two timings, both levels are between those too. If the two are under 2% apart, there's no step, whether or not strays are counted.
- **Machines.** A series has each of its runs just once, in revision order, and nothing else. Every listed step was found in a series of the machine that it's listed under.
- **Ranges.** A range starts just after a measured revision and ends at one, so it never stops in an untested gap. A group's range is exactly the revisions in its members' ranges, and each range is printed whole.
  - A range runs from just after a good revision to a bad one. So if the stretch's good revisions all come before its bad ones, it has every revision between the last good one and the first bad one.
  - Say that the stretch's runs are all nearer to the old level up to a gap, as a ratio, and all nearer to the new one after it. Then the range has that gap, whatever runs one odd revision has, unless that's just beside the gap. That the step is still listed is only tested.
  - **If good and bad revisions are more mixed than that, it isn't proved which change the range is around.**
  - Where a short level has too few runs at it, the range may end on a revision that isn't at that level. That only happens if no revision further out in the stretch has all of its runs nearer to that level, as a ratio, than to the other.
  - That a range is no wider than it needs to be is only tested, and so is the logarithm behind "three standard deviations".
- **Spans.** A step that was found is listed just when its range has a revision in the span, so a span of all revisions leaves none out. Its levels and range don't depend on the span. That a request with no span covers all revisions is only tested.
- **Suggestions.** Each line of `NEXT` names a revision that's in the range of one of that benchmark's slowdowns, and isn't skipped for it. It's only a rerun once every revision in that range is tested or skipped. That it's the most useful revision is only tested.
  - `NEXT` isn't empty while a slowdown's range has a revision that's untested and not skipped. A group's advice is `untested` just when a member's range has such a revision, and then it names one.
  - A group is never `settled` while a member's range has an untested revision, skipped or not. The rest of the rule for `blocked` is only tested.
- **Marks.** A `SKIP` marks just its span, for just its machine and kind of mark, and an `UNSKIP` takes off just that. Either is only confirmed once the store has said that it's on disk. Skipping changes no step, level or range. What `SKIPS` lists is only tested.
- **Confirmed runs.** A run is only confirmed if it's saved with that timing, and the store has said that it's on disk. A run that's sent again adds nothing. No write changes or removes a saved run, which is also checked on every write.
- **Order of arrival.** Two runs leave the same saved runs whichever comes first, unless they conflict, and a series depends on nothing but its saved runs. That whole replies are the same is only tested.

## What's only tested
Everything else: which steps are grouped, which group `NEXT` picks, the percentages, `MEDIANS`, the protocol, and that confirmed runs and marks survive crashes and power failures.

That a clear step is listed despite an odd revision, an odd changeover, a revert, cold and warm runs or a staircase is tested on drawn series without noise. An example or more of each is also right in at least 90 of 100 copies in 1% noise. That a lasting level gets both of its steps is tested on drawn series whose runs are up to 3% off by turns.

Finding steps is statistical. These rates are from simulated machines on which one run in twenty is an outlier, and the noise is 5% unless it's given. Each holds for one, two and three runs a revision, and for a mix of those, unless it says otherwise:

| Case | Outcome |
|-|-|
| No step, in 1% or 10% noise | At most 0.3% of series raise a false alarm |
| No step or drift in 6 or 12 revisions of 1% to 10% noise, and one more outlier in the worst place | At most 0.5% of series list a slowdown |
| A 25% step with 10 measured revisions on each side, or 8% with 60 | At least 93% are found, or about 89% with one run a revision |
| A step of 12% to 50% with 30 on each side | About 1% of ranges miss the culprit, or fewer |
| A 10% step that's 10 or 12 measured revisions from one of 25% to 200%, with 30 beyond each, in 3% noise with one run a revision and no outliers | At least 95% list both, each with its own culprit in its range, or 90% if they're 8 apart. Either may come first, and either may be a speedup |
| Steps of 10% and 50% that are 10 apart, with 30 beyond each, in 3% noise | At least 89% list both in that way |
| Steps of 3% and 20% that are 10 apart, with 30 beyond each, in 1% noise with two runs a revision and no outliers | At least 98% list both in that way |
| Following the advice for a 25% step | At least 98% end on exactly the culprit, and at most 1% leave it out |
| Following the advice for a doubling in two stages, ten revisions apart, in 1% noise | At least 95% end on exactly both culprits, and at most 1% leave one out |
| A 15% slowdown amid 100 or 200 measured revisions, in 1% noise and a drift of up to 0.3% for each | At least 93% are found, and under 0.1% are listed as a speedup |
| A steady drift of 20% over 100 measured revisions | Up to 20% are mistaken for a step |
| A creep of 10% over 200 measured revisions, in 3% noise | About a third are mistaken for a step |
| No step in 200 measured revisions, but the noise suddenly rises from 1% to 10% | Up to 8% raise a false alarm, most often with one run a revision and soon after the rise |
