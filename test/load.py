#!/usr/bin/env python3
"""Streams a lab's shuffled history to the built server, and checks the slowdowns that it reports.

For a larger lab, pass the number of benchmarks.
"""
import os
import random
import socket
import subprocess
import sys
import time
from concurrent.futures import ThreadPoolExecutor

BENCHMARKS = int(sys.argv[1]) if len(sys.argv) > 1 else 50
REVISIONS = range(0, 5000, 10)
CULPRIT = 2345  # It makes every fifth benchmark 30% slower.
MACHINE_SLOWNESS = {"ada": 1, "bob": 2, "cy": 3, "dee": 4}
ADDRESS = ("127.0.0.1", int(os.environ["PORT"]))


def history(machine):
    rng = random.Random(machine)
    lines = []
    for benchmark in range(BENCHMARKS):
        for revision in REVISIONS:
            slowness = 1.3 if benchmark % 5 == 0 and revision >= CULPRIT else 1
            for run in range(2):
                noise = rng.gauss(1, 0.03) * (3 if rng.random() < 0.02 else 1)
                nanos = int(1e6 * MACHINE_SLOWNESS[machine] * slowness * noise)
                lines.append(f"RUN {machine} bench{benchmark} {revision} {run} {nanos}\n")
    rng.shuffle(lines)
    return lines


def stream(lines):
    with socket.create_connection(ADDRESS, timeout=120) as lab, ThreadPoolExecutor() as pool:
        pool.submit(lab.sendall, "".join(lines).encode())
        replies = lab.makefile()
        for _ in lines:
            reply = replies.readline()
            assert reply == "OK recorded\n", reply


def ask(query):
    started = time.monotonic()
    with socket.create_connection(ADDRESS, timeout=120) as engineer:
        engineer.sendall(f"{query}\n".encode())
        replies = engineer.makefile()
        status, count = replies.readline().split()
        assert status == "OK", count
        lines = [replies.readline().split() for _ in range(int(count))]
    print(f"{query}: {time.monotonic() - started:.2f} s")
    return lines


def check_slowdowns(machine):
    found = set()
    for kind, name, span, *_ in ask(f"SLOWDOWNS {machine}"):
        first, last = map(int, span.split(".."))
        assert first <= CULPRIT <= last, (machine, kind, name, span)
        found.add((kind, name))
    expected = {("STEP", f"bench{number}") for number in range(0, BENCHMARKS, 5)}
    expected.add(("GROUP", machine))
    assert found == expected, found ^ expected


def check_spans():
    full = ask("SLOWDOWNS")
    assert ask(f"SLOWDOWNS IN 0..{10**12}") == full
    assert ask(f"SLOWDOWNS IN {CULPRIT}") == full
    assert ask("SLOWDOWNS IN 0..2000") == []
    assert ask(f"SLOWDOWNS IN 3000..{10**12}") == []


def main():
    histories = [history(machine) for machine in MACHINE_SLOWNESS]
    started = time.monotonic()
    with ThreadPoolExecutor() as pool:
        list(pool.map(stream, histories))
    print(f"{sum(map(len, histories))} runs: {time.monotonic() - started:.2f} s")

    for machine in MACHINE_SLOWNESS:
        check_slowdowns(machine)
    assert ask("SPEEDUPS") == []
    check_spans()


command = [os.environ["PROGRAM"], "--listen", "%s:%d" % ADDRESS]
with subprocess.Popen(command, stdout=subprocess.PIPE) as server:
    try:
        assert server.stdout.readline(), "the server didn't start"
        main()
    finally:
        server.terminate()
assert server.returncode == 0
