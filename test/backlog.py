#!/usr/bin/env python3
"""Sends the built server the largest backlog that README.md allows before reading any reply."""
import socket

from harness import connect, running_server

MAX_UNREAD_BYTES = 64_000_000


def run_line(number):
    return f"RUN lab-machine-1 benchmark-{number % 100:02} {number // 100:06} first-run 1000000\n"


def main():
    count = MAX_UNREAD_BYTES // len(run_line(0))
    with connect() as lab:
        lab.sendall("".join(map(run_line, range(count))).encode())
        lab.shutdown(socket.SHUT_WR)
        replies = lab.makefile().read()
    assert replies == "OK recorded\n" * count, (count, len(replies), replies[-100:])


with running_server():
    main()
