#!/usr/bin/env python3
"""Backs up and restores the built server's data as README.md says, and then loses a file of the copy."""
import os
import shutil
import signal
import subprocess
from pathlib import Path

from harness import join, running, wait_until


def serving():
    return running(log=open("log", "w"), stop_with=signal.SIGTERM)


def missing_lines():
    return [line for line in Path("log").read_text().splitlines() if "missing" in line and piece in line]


with serving():
    ann = join("ann")
    piece = ann.add_piece("Film")
    ann.call("PUT", f"/pieces/{piece}/channels/left?azimuth=30&offset=0", b"L1")
    [left] = os.listdir("data/channels")
    ann.call("PUT", f"/pieces/{piece}/channels/right?azimuth=-30&offset=0", b"R1")
    venue = ann.add_venue([{"name": "L", "azimuth": 30}, {"name": "R", "azimuth": -30}])

subprocess.run("cp -RLp data backup && mv data data.old && cp -Rp backup data", shell=True, check=True)
shutil.rmtree("data.old")
with serving():
    assert ann.call("GET", f"/pieces/{piece}/venues/{venue}/file.raw") == b"L1R1"
assert missing_lines() == []

os.remove(f"data/channels/{left}")
with serving():
    wait_until(missing_lines, "the missing channel is logged")
    assert len(ann.call("GET", f"/pieces/{piece}")["channels"]) == 2
[line] = missing_lines()
assert left in line
