#!/usr/bin/env python3
"""What checking for damage costs on the built server, in bytes read and in time."""
import http.client
import json
import os
import shutil
import subprocess
import sys
import time
from contextlib import contextmanager

MIB = 1 << 20
headers = {}


@contextmanager
def running():
    global server
    server = subprocess.Popen([os.environ["PROGRAM"]], stdout=subprocess.PIPE)
    try:
        server.stdout.readline()
        yield
    finally:
        server.kill()
        server.wait()


def call(method, path, body=None, more_headers={}):
    connection = http.client.HTTPConnection("127.0.0.1", int(os.environ["PORT"]), timeout=120)
    connection.request(method, path, body, headers | more_headers)
    return connection.getresponse()


def post(path, value):
    return json.load(call("POST", path, json.dumps(value), {"content-type": "application/json"}))


def add_piece(channels):
    """Returns the address of its raw file, on a venue that has a speaker for each channel."""
    piece = post("/pieces", {"title": "Swarm", "sample_rate": 48000, "sample_format": "s16le"})["id"]
    for n, samples in enumerate(channels):
        assert call("PUT", f"/pieces/{piece}/channels/{n}?azimuth={n}&offset=0", samples).status == 201
    speakers = [{"name": f"{n}", "azimuth": n} for n in range(len(channels))]
    venue = post("/venues", {"name": "Hall", "outputs": speakers})["id"]
    return json.load(call("GET", f"/pieces/{piece}/venues/{venue}"))["raw"]["path"]


def bytes_read():
    with open(f"/proc/{server.pid}/io") as counts:
        return int(counts.readline().split()[1])


def small_range(path):
    """Returns its status, and how many whole MiB the server read for it."""
    before = bytes_read()
    status = call("GET", path, None, {"range": "bytes=0-999"}).status
    return status, (bytes_read() - before) // MIB


def damage(name):
    with open(f"data/channels/{name}", "r+b") as samples:
        samples.write(b"XX")


if not os.path.exists("/proc/self/io"):
    with open(os.environ["SKIP_FILE"], "w") as reason:
        reason.write("it needs Linux's counts of the bytes that a process reads")
    sys.exit(0)

with running():
    headers["authorization"] = "Bearer " + post("/join", {"name": "ann", "password": "a long password"})["token"]
    damaged = add_piece([bytes(32 * MIB)])
    [damaged_file] = os.listdir("data/channels")
    sound = add_piece([bytes(32 * MIB)])
    damage(damaged_file)
    assert (small_range(sound), small_range(damaged)) == ((206, 0), (500, 0))

    # This takes about 1 s, so it leaves room for a slow and busy machine.
    seconds = 10
    widest = add_piece([os.urandom(2 * 48000 * seconds)] * 256)
    started = time.monotonic()
    assert len(call("GET", widest).read()) == 256 * 2 * 48000 * seconds
    assert time.monotonic() - started < seconds, "256 channels came more slowly than they play"

# Older versions' data has no checksums. Each channel is read through once, and never again.
shutil.rmtree("data/checksums")
with running():
    assert (small_range(sound), small_range(damaged)) == ((206, 32), (500, 32))
    assert (small_range(sound), small_range(damaged)) == ((206, 0), (500, 0))
with running():
    assert (small_range(sound), small_range(damaged)) == ((206, 0), (500, 0))
shutil.rmtree("data")
