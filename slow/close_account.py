#!/usr/bin/env python3
"""Closes the largest account on the built server, while another member goes on working.

This takes several minutes, so the gate leaves it out. Run `stet build`, and then this script.
"""
import os
import socket
import subprocess
import sys
import tempfile
import time
from concurrent.futures import ThreadPoolExecutor

sys.path.insert(0, os.path.join(os.path.dirname(__file__), "../test"))
from harness import PASSWORD, Client, connect, join, running

PIECES = 1_000
CHANNELS = 256


def on_one_connection(member):
    """A new one for each of so many requests would use up the machine's ports."""
    return Client(member.token, connect())


def publish_widest_piece(member):
    composer = on_one_connection(member)
    piece = composer.add_piece("Swarm")
    for channel in range(CHANNELS):
        composer.call("PUT", f"/pieces/{piece}/channels/{channel}?azimuth=0&offset=0", b"ab")
    composer.call("POST", f"/pieces/{piece}/publish")


def work_until(member, is_done, seconds, what):
    """Makes a write every moment, none of which may be held up, until `is_done()`."""
    deadline = time.monotonic() + seconds
    while not is_done():
        started = time.monotonic()
        assert started < deadline, f"{what} are still there after {seconds} s"
        member.call("DELETE", f"/pieces/{member.add_piece('Swarm')}")
        waited = time.monotonic() - started
        assert waited < 2, f"another member's writes waited {waited:.1f} s"
        time.sleep(0.2)


def is_empty(folder):
    with os.scandir(folder) as files:
        return next(files, None) is None


def check(data):
    bo = join("bo")
    sketch = bo.add_piece("Swarm")
    bo.call("PUT", f"/pieces/{sketch}/channels/solo?azimuth=0&offset=0", b"bo")
    [sketch_file] = os.scandir(f"{data}/channels")

    ann = join("ann")
    with ThreadPoolExecutor(32) as pool:
        list(pool.map(publish_widest_piece, [ann] * PIECES))

    bo = on_one_connection(bo)
    ann.call("DELETE", "/me", {"password": PASSWORD})
    closed = time.monotonic()
    work_until(bo, lambda: not bo.call("GET", "/pieces")["items"], 120, "the pieces")
    print(f"The pieces were gone after {time.monotonic() - closed:.0f} s.")
    bo.call("DELETE", f"/pieces/{sketch}")
    work_until(bo, lambda: not os.path.exists(sketch_file), 5, "another member's deleted samples")
    work_until(bo, lambda: is_empty(f"{data}/channels"), 900, "the files")
    print(f"The files were gone after {time.monotonic() - closed:.0f} s.")


with socket.create_server(("127.0.0.1", 0)) as spare:
    port = spare.getsockname()[1]

with tempfile.TemporaryDirectory() as data:
    os.environ.setdefault("PROGRAM", "tmp/main")
    os.environ.update(PORT=str(port), DATA=data)
    with running(log=subprocess.DEVNULL):
        check(data)
