#!/usr/bin/env python3
"""Checks that the built server's queries don't drag with thousands of marks in every range.

For more marks, pass their number.
"""
import sys
import time

from harness import ask, running_server, stream

MARKS = int(sys.argv[1]) if len(sys.argv) > 1 else 5_000
MACHINE = "m" * 200
BENCHMARKS = [f"{number:0200}" for number in range(300)]
GAP = 10**11  # Between measured revisions. Every benchmark slows down from the third to the fourth.
MIDDLE = 7 * GAP // 2
EVERYTHING = f"0..{10**12}"


def time_next(expected):
    times = []
    for _ in range(5):
        started = time.monotonic()
        assert ask(f"NEXT {MACHINE}") == expected
        times.append(time.monotonic() - started)
    print(f"NEXT: {min(times):.3f} s")
    return min(times)


def main():
    runs = [
        f"RUN {MACHINE} {benchmark} {i * GAP} {run} {1000 if i <= 3 else 1200}"
        for benchmark in BENCHMARKS
        for i in range(1, 7)
        for run in "ab"
    ]
    stream(runs, "OK recorded")
    unmarked = time_next([f"{benchmark} {MIDDLE}" for benchmark in BENCHMARKS])
    limit = 3 * unmarked + 20e-6 * MARKS  # A query may visit each mark, but not for each benchmark.

    # Every other revision around the middle is skipped. The first benchmark has the rest too.
    marked = range(MIDDLE - MARKS // 4 * 2, MIDDLE + MARKS // 4 * 2, 2)
    stream([f"SKIP {MACHINE} {revision}" for revision in marked], "OK skipped")
    assert time_next([f"{benchmark} {MIDDLE - 1}" for benchmark in BENCHMARKS]) < limit
    stream([f"SKIP {MACHINE} {revision + 1} {BENCHMARKS[0]}" for revision in marked], "OK skipped")
    assert time_next([f"{benchmark} {marked.stop}" for benchmark in BENCHMARKS]) < limit
    assert len(ask(f"SKIPS {MACHINE}")) == 2 * len(marked)

    stream([f"SKIP {MACHINE} {EVERYTHING}"], "OK skipped")
    assert time_next([]) < limit
    stream([f"UNSKIP {MACHINE} {EVERYTHING} {BENCHMARKS[0]}"], "OK unskipped")
    assert ask(f"SKIPS {MACHINE}") == [EVERYTHING]


with running_server():
    main()
