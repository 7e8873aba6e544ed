# Benchmark Step Finder

This server tells a compiler team which revision made a benchmark slower. Lab machines send it noisy timings over TCP, in any revision order. It finds the lasting steps in each machine's timings, groups the benchmarks that changed together, and says which revision to run next.

## Finding a slowdown
Build the server and start it. It saves what it's sent in the folder `data`. There's no sign-in, so listen only on a network that you trust.

    stet build
    tmp/main --listen 127.0.0.1:7070 --data data

In another bash shell, send two runs each of six revisions, and ask what happened:

    exec 3<> /dev/tcp/127.0.0.1/7070
    for revision in 60 10 40 20 50 30; do
      for id in a b; do
        echo "RUN ada parse $revision $id $((revision < 37 ? 1000 : 1200))" >&3
      done
    done
    echo 'SLOWDOWNS' >&3
    echo 'NEXT ada' >&3
    head -n 17 <&3 | tail -n 5

On the machine `ada`, the benchmark `parse` got 20% slower at one of the revisions 31 to 40, and it should be run next at 35:

    OK 2
    GROUP ada 31..40 untested 35
    STEP parse 31..40 1000 1200 +20.0%
    OK 1
    parse 35

Keep running what `NEXT` asks for, and the range narrows until the group is `settled`. If some revisions don't build, skip them. You can also ask for just the slowdowns that may have come in with one release, such as revisions 38 to 60:

    printf '%s\n' 'SKIP ada 35..37' 'SLOWDOWNS IN 38..60' >&3
    head -n 4 <&3

The skipped revisions stay in the range, but the advice goes around them:

    OK skipped
    OK 2
    GROUP ada 31..40 untested 34
    STEP parse 31..40 1000 1200 +20.0%

To stop `NEXT` chasing a slowdown that was fixed long ago, skip its whole range.

## The protocol
A request is one line of words. Replies come in order, so a client needn't wait for each one. It may send 64 MB before it reads any, or less if the server is short of memory. Beyond that it has to read as it sends, or it's cut off after a minute. A listing is `OK n`, followed by n lines.

| Request | Reply |
|-|-|
| `RUN machine benchmark revision id nanoseconds` | `OK recorded` once it's on disk, or `OK duplicate` if it already was |
| `SLOWDOWNS [machine] [IN span]`, `SPEEDUPS [machine] [IN span]` | A listing. Each `GROUP machine first..last advice` is followed by its members, as `STEP benchmark first..last before after change`. With a span, only the steps whose ranges overlap it are grouped and listed, so a group's range and advice come from just those, and may be outside the span |
| `NEXT machine` | A listing of `benchmark revision`, to narrow that machine's largest slowdown that's neither settled nor blocked. It's empty if there's none |
| `MEDIANS machine benchmark` | A listing of `revision median runs` |
| `SKIP machine span [benchmark]` | `OK skipped` once it's on disk that those revisions aren't to be run on that machine: for that benchmark, or else for all, present and future |
| `UNSKIP machine span [benchmark]` | `OK unskipped` once their marks are off, on disk. It touches only that benchmark's marks, or else only the machine-wide ones |
| `SKIPS machine` | A listing of `first..last` for the machine-wide marks, and then of `first..last benchmark`, by name. Each kind is in revision order, with spans that overlap or touch joined |

- A **revision** is a commit's position on the branch, as `git rev-list --count --first-parent` gives it, from 0 to 10^12. A range includes both of its ends.
- A **span** is `first..last`, with both ends included, or a single revision.
- A revision is **skipped** for a benchmark if it has either kind of mark. That changes the advice and `NEXT`, and nothing else: it stays in its ranges, and runs there count as any others.
- An **id** tells apart one machine's runs of a benchmark at a revision. Give each run a new one, and keep it when you retry. Names and ids are 1 to 200 printable ASCII characters, without spaces.
- A **timing** is a whole number from 1 to 10^15.
- The **advice** is `untested N`, or `rerun N` once the whole range has been measured or skipped, and N is never skipped for the step that it's from. Otherwise it's `blocked` if a skipped revision could narrow one of the group's steps, or `settled` when more runs wouldn't help.

| Error | Meaning |
|-|-|
| `ERR arguments`, `name`, `revision`, `timing` | That part of the request is malformed. A span that's malformed, out of range or backward gets `ERR revision` |
| `ERR conflict` | That id already has a different timing |
| `ERR missing` | That machine or benchmark has no runs. For `SKIPS`, it has no marks either |
| `ERR full`, `down` | The disk or memory is full, or the store failed. Send it again later, as you should if no reply comes |
| `ERR unknown`, `too_long`, `busy` | It isn't a command, it's over 1,024 bytes, or there are too many clients. The connection is closed |

## How steps are found
A **series** is one machine's runs of one benchmark, and each is searched by itself. A **step** is a change in its medians from one **level** to another. It has to be at least 2%, abrupt, clear of the noise, and held by three measured revisions on each side. So `OK 0` doesn't mean that the newest revisions are fine, and `MEDIANS` shows how far the runs go.

A run is a **stray** if it's over 5/4 of every run that it's compared with, or under 4/5 of every one. Those are the series' other runs at its own revision and at up to three measured revisions on each side, and there has to be at least one. The search leaves a stray out until other runs bear it out, but it counts in `MEDIANS`, and its revision counts as tested.

A step's **range** is the revisions that could have caused it. It runs from just after a **good** revision, which is at the old level, to a **bad** one, which is at the new. A timing is near a level if it's under 2% or three standard deviations away. A revision is at the level if one of its runs is near it, and its median and most of its runs are near it or beyond it, away from the other level. Two clear runs let a revision end a range, and more give it no more say.

Up to twelve odd revisions may come between two steady levels, such as stages, an overshoot, or a first landing and its revert. They're the step's **changeover**, and they stay in its range. A level in between that's clearly apart from both gets two steps of its own, if it lasts for five measured revisions, and often if it lasts for three. Two culprits that are under three revisions apart share one range.

## What's proved
Stet's prover has checked these for every input. They're about the steps that the search finds, and whether it finds the right ones is only tested.

- **A confirmed run is saved.** The server confirms a run only once its store has said that it's on disk. Sending it again adds nothing, and no later write changes or removes it.
- **Machines are never mixed.** Every step that's listed under a machine was found in that machine's own runs of that benchmark, with each run counted once.
- **Two runs leave the same series whichever arrives first,** unless they give one id two timings.
- **One stray changes no step, level or range,** so long as the series has no other stray before or after it's added.
- **One revision can't make a level.** Each level has at least three revisions behind it. If all revisions but one have most of their runs within one band under 2% wide, there's no step.
- **A range reaches from the old level to the new,** and never stops in an untested gap. It starts just after a good revision and ends at a bad one. An end falls on some other measured revision only if that side of the step has none further out whose runs all lean toward its level. A group's range is exactly the revisions in its steps' ranges.
- **A clean change is in the range.** If the runs around a step all lean toward the old level up to some gap, and toward the new one after it, the range has that gap. One odd revision can't change that, unless it's just beside the gap.
- **`NEXT` asks only for revisions in a slowdown's range,** and never for one that's skipped for that benchmark. It has work while such a range has a revision that's untested and not skipped, and it asks for a rerun only in a range that has none. A group isn't `settled` while its range has an untested revision.
- **Skipping hides nothing.** It changes no step, level or range. A `SKIP` or `UNSKIP` changes just the marks that it names, and is confirmed only once it's on disk.
- **A span lists exactly the steps whose ranges overlap it,** with the same levels and ranges as in the full listing.

Here a run leans toward the level that it's nearer to, as a ratio, and strays don't count toward a level or a range. The proofs take the store's word for what it holds, and they don't rule out a panic.

## What's only tested
- **That a real step is found, that noise isn't taken for one, and that the range has the real culprit.** The rates are below. Steps amid odd revisions, reverts, staircases, and cold and warm runs are also tested on generated series without noise, and on examples in 1% noise.
- **The search's judgments.** These are which runs are strays, which revisions a level is taken from, the logarithm behind a standard deviation, how narrow a range is, and which change it's around when good and bad revisions are mixed.
- **The rest of each reply.** That covers which steps are grouped, which revision is the most useful, which group `NEXT` picks, when a group is `blocked`, the percentages, `MEDIANS` and `SKIPS`. It also covers whole replies being the same in any order of arrival.
- **The code around the proofs,** which they all rely on. It reads requests, keeps the replies in order, tells whether a machine is known, and lists the machines and benchmarks to search.
- **That confirmed runs and marks survive crashes and power failures.**

Run the proofs with `stet prove`, and the tests with `stet test --thorough --scripts`.

### Rates
Finding steps is statistical. These rates are from simulated machines on which one run in twenty is an outlier, and the noise is 5% unless it's given. Each holds for one, two and three runs a revision, and for a mix of those, unless it says otherwise:

| Case | Outcome |
|-|-|
| No step, in 1% or 10% noise | At most 0.3% of series raise a false alarm |
| No step or drift in 6 or 12 revisions of 1% to 10% noise, and one more outlier in the worst place | At most 0.5% of series list a slowdown |
| A 25% step with 10 measured revisions on each side, or 8% with 60 | At least 93% are found, or about 89% with one run a revision |
| A step of 12% to 50% with 30 on each side | About 1% of ranges miss the culprit, or fewer |
| A 10% step that's 10 or 12 measured revisions from one of 25% to 200%, with 30 beyond each, in 3% noise with one run a revision and no outliers | At least 95% list both, each with its own culprit in its range, or 90% if they're 8 apart. Either may come first, and either may be a speedup |
| Steps of 10% and 50% that are 10 apart, with 30 beyond each, in 3% noise | At least 89% list both in that way |
| Steps of 3% and 20% that are 10 apart, with 30 beyond each, in 1% noise with two runs a revision and no outliers | At least 98% list both in that way |
| Following the advice for a 25% step | At least 98% end on exactly the culprit, and at most 1% leave it out |
| Following the advice for a doubling in two stages, ten revisions apart, in 1% noise | At least 95% end on exactly both culprits, and at most 1% leave one out |
| A 15% slowdown amid 100 or 200 measured revisions, in 1% noise and a drift of up to 0.3% for each | At least 93% are found, and under 0.1% are listed as a speedup |
| A steady drift of 20% over 100 measured revisions | Up to 20% are mistaken for a step |
| A creep of 10% over 200 measured revisions, in 3% noise | About a third are mistaken for a step |
| No step in 200 measured revisions, but the noise suddenly rises from 1% to 10% | Up to 8% raise a false alarm, most often with one run a revision and soon after the rise |

## Limits
The search can miss a step, or list one that isn't there:
- **A creep isn't a step.** However large it is, it may not be listed at all, or it may be listed as steps between levels that the benchmark never held. A sudden rise in noise can raise a false alarm too.
- **One run can still tip a series that's on the edge,** and make a step or hide one. It can be an outlier that isn't a stray, or a stray that makes or unmakes another.
- **Heavy noise elsewhere in a series can hide a small, clean step.**
- **A small step can be lost when it's under ten measured revisions from a large one,** whose range may not have the small one's culprit. The rates fall quickly below eight.
- **Short levels need a larger step.** With just three revisions at a level, or in a staircase, a step that's under about 20 times the noise can be hidden, or 50 times with one run a revision. A level of three or four revisions may pass for a changeover, and more than twelve odd revisions in a row can hide any step.
- **A slowdown that's soon fixed isn't listed.** A stretch that returns to its old level needs about five measured revisions, and is then listed as a slowdown and a later speedup.
- **After a short revert, a slowdown may be listed at only one of its landings,** so the other's release doesn't show it.

The server trusts its clients and its disk:
- **New hardware needs a new machine name,** or it's blamed on a revision, even if every benchmark changes at once.
- **Any client can send runs and marks under any name,** and runs can never be removed.
- **A client that closes without reading its replies may lose unconfirmed runs.**
- **The data folder mustn't be moved while the server runs,** or runs that it confirms afterward may be missing at a restart.

Nothing is cached, so a query takes 0.3 to 1.5 s for each million runs of the machines that it asks about, with or without a span. Other clients carry on meanwhile. Four million runs took about 20 s to stream, 6 s to load at a restart, and at most 550 MB of memory, or 700 MB if they're all in one series.

Each `SKIP` or `UNSKIP` waits for the disk by itself, and a long span costs no more than a short one, apart from the marks that it joins or takes off. With 300 slowdowns and 5,000 marks in their range, `NEXT` took about 20 ms.
