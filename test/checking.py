#!/usr/bin/env python3
"""What checking for damage costs on the built server, in bytes read and in time."""
import os
import shutil
import time

from harness import join, running, skip

MIB = 1 << 20


def add_piece(channels):
    """Returns the address of its raw file, on a venue that has a speaker for each channel."""
    piece = ann.add_piece("Swarm")
    for n, samples in enumerate(channels):
        assert ann.send("PUT", f"/pieces/{piece}/channels/{n}?azimuth={n}&offset=0", samples).status == 201
    venue = ann.add_venue([{"name": f"{n}", "azimuth": n} for n in range(len(channels))])
    return ann.call("GET", f"/pieces/{piece}/venues/{venue}")["raw"]["path"]


def bytes_read():
    with open(f"/proc/{server.pid}/io") as counts:
        return int(counts.readline().split()[1])


def small_range(path):
    """Returns its status, and how many whole MiB the server read for it."""
    before = bytes_read()
    status = ann.send("GET", path, range="bytes=0-999").status
    return status, (bytes_read() - before) // MIB


def damage(name):
    with open(f"data/channels/{name}", "r+b") as samples:
        samples.write(b"XX")


if not os.path.exists("/proc/self/io"):
    skip("it needs Linux's counts of the bytes that a process reads")

with running() as server:
    ann = join("ann")
    damaged = add_piece([bytes(32 * MIB)])
    [damaged_file] = os.listdir("data/channels")
    sound = add_piece([bytes(32 * MIB)])
    damage(damaged_file)
    assert (small_range(sound), small_range(damaged)) == ((206, 0), (500, 0))

    # This takes about 1 s, so it leaves room for a slow and busy machine.
    seconds = 10
    widest = add_piece([os.urandom(2 * 48000 * seconds)] * 256)
    started = time.monotonic()
    assert len(ann.call("GET", widest)) == 256 * 2 * 48000 * seconds
    assert time.monotonic() - started < seconds, "256 channels came more slowly than they play"

# Older versions' data has no checksums. Each channel is read through once, and never again.
shutil.rmtree("data/checksums")
with running() as server:
    assert (small_range(sound), small_range(damaged)) == ((206, 32), (500, 32))
    assert (small_range(sound), small_range(damaged)) == ((206, 0), (500, 0))
with running() as server:
    assert (small_range(sound), small_range(damaged)) == ((206, 0), (500, 0))
shutil.rmtree("data")
