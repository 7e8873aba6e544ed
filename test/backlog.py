#!/usr/bin/env python3
"""Sends the built server the largest backlog that README.md allows before reading any reply."""
import os
import socket
import subprocess

MAX_UNREAD_BYTES = 64_000_000
ADDRESS = ("127.0.0.1", int(os.environ["PORT"]))


def run_line(number):
    return f"RUN lab-machine-1 benchmark-{number % 100:02} {number // 100:06} first-run 1000000\n"


def main():
    count = MAX_UNREAD_BYTES // len(run_line(0))
    with socket.create_connection(ADDRESS, timeout=120) as lab:
        lab.sendall("".join(map(run_line, range(count))).encode())
        lab.shutdown(socket.SHUT_WR)
        replies = lab.makefile().read()
    assert replies == "OK recorded\n" * count, (count, len(replies), replies[-100:])


command = [os.environ["PROGRAM"], "--listen", "%s:%d" % ADDRESS]
with subprocess.Popen(command, stdout=subprocess.PIPE) as server:
    try:
        assert server.stdout.readline(), "the server didn't start"
        main()
    finally:
        server.terminate()
assert server.returncode == 0
