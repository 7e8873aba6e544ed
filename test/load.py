#!/usr/bin/env python3
"""Streams a lab's shuffled history to the built server, and checks the slowdowns that it reports.

For a larger lab, pass the number of benchmarks.
"""
import random
import sys
from concurrent.futures import ThreadPoolExecutor

from harness import ask, running_server, stream, timed

BENCHMARKS = int(sys.argv[1]) if len(sys.argv) > 1 else 50
REVISIONS = range(0, 5000, 10)
CULPRIT = 2345  # It makes every fifth benchmark 30% slower.
MACHINE_SLOWNESS = {"ada": 1, "bob": 2, "cy": 3, "dee": 4}


def history(machine):
    rng = random.Random(machine)
    lines = []
    for benchmark in range(BENCHMARKS):
        for revision in REVISIONS:
            slowness = 1.3 if benchmark % 5 == 0 and revision >= CULPRIT else 1
            for run in range(2):
                noise = rng.gauss(1, 0.03) * (3 if rng.random() < 0.02 else 1)
                nanos = int(1e6 * MACHINE_SLOWNESS[machine] * slowness * noise)
                lines.append(f"RUN {machine} bench{benchmark} {revision} {run} {nanos}")
    rng.shuffle(lines)
    return lines


def check_slowdowns(machine):
    found = set()
    with timed(f"SLOWDOWNS {machine}"):
        lines = ask(f"SLOWDOWNS {machine}")
    for kind, name, span, *_ in map(str.split, lines):
        first, last = map(int, span.split(".."))
        assert first <= CULPRIT <= last, (machine, kind, name, span)
        found.add((kind, name))
    expected = {("STEP", f"bench{number}") for number in range(0, BENCHMARKS, 5)}
    expected.add(("GROUP", machine))
    assert found == expected, found ^ expected


def check_spans():
    with timed("SLOWDOWNS"):
        full = ask("SLOWDOWNS")
    assert ask(f"SLOWDOWNS IN 0..{10**12}") == full
    with timed("SLOWDOWNS IN"):
        assert ask(f"SLOWDOWNS IN {CULPRIT}") == full
    assert ask("SLOWDOWNS IN 0..2000") == []
    assert ask(f"SLOWDOWNS IN 3000..{10**12}") == []


def main():
    histories = [history(machine) for machine in MACHINE_SLOWNESS]
    with timed(f"{sum(map(len, histories))} runs in all"), ThreadPoolExecutor() as pool:
        list(pool.map(lambda lines: stream(lines, "OK recorded"), histories))

    for machine in MACHINE_SLOWNESS:
        check_slowdowns(machine)
    assert ask("SPEEDUPS") == []
    check_spans()


with running_server():
    main()
