"""Starts the built server for the scripts beside this file, and talks to it."""
import os
import socket
import subprocess
import time
from concurrent.futures import ThreadPoolExecutor
from contextlib import contextmanager

ADDRESS = ("127.0.0.1", int(os.environ["PORT"]))


@contextmanager
def running_server():
    """Runs the server until the block ends, and checks that it then stops cleanly."""
    command = [os.environ["PROGRAM"], "--listen", "%s:%d" % ADDRESS]
    with subprocess.Popen(command, stdout=subprocess.PIPE) as server:
        try:
            assert server.stdout.readline(), "the server didn't start"
            yield
        finally:
            server.terminate()
    assert server.returncode == 0


@contextmanager
def timed(label):
    started = time.monotonic()
    yield
    print(f"{label}: {time.monotonic() - started:.2f} s")


def connect():
    return socket.create_connection(ADDRESS, timeout=120)


def stream(lines, expected):
    """Sends the lines while it reads their replies, each of which has to be `expected`."""
    with timed(f"{len(lines)} times {expected}"), connect() as lab, ThreadPoolExecutor() as pool:
        pool.submit(lab.sendall, "".join(f"{line}\n" for line in lines).encode())
        replies = lab.makefile()
        for _ in lines:
            reply = replies.readline()
            assert reply == f"{expected}\n", reply


def ask(query):
    """Returns the lines of a listing, without its count."""
    with connect() as engineer:
        engineer.sendall(f"{query}\n".encode())
        replies = engineer.makefile()
        status, count = replies.readline().split()
        assert status == "OK", count
        return [replies.readline().strip() for _ in range(int(count))]
