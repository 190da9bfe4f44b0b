#!/usr/bin/env python3
"""What the real wget and curl save from the built server."""
import os
import shutil
import signal
import subprocess
from pathlib import Path

from harness import join, running, skip, wait_until

REPEATS = 10_000_000


def publish(title, repeats=1):
    piece = "/pieces/" + ann.add_piece(title)
    ann.call("PUT", f"{piece}/channels/left?azimuth=30&offset=0", b"L1" * repeats)
    ann.call("PUT", f"{piece}/channels/right?azimuth=-30&offset=0", b"R1" * repeats)
    ann.call("POST", f"{piece}/publish")
    return piece


def replace_left(piece, sample):
    """Returns once the replaced file has left the disk."""
    file_count = len(os.listdir("data/channels"))
    ann.call("POST", f"{piece}/withdraw")
    ann.call("PUT", f"{piece}/channels/left?azimuth=30&offset=0", sample * REPEATS)
    ann.call("POST", f"{piece}/publish")
    wait_until(lambda: len(os.listdir("data/channels")) == file_count, "the replaced file is gone", 60)


def start(client, path, *options):
    quiet = {"wget": ["-q", "--no-proxy"], "curl": ["-s", "--noproxy", "*"]}[client]
    return subprocess.Popen([client, *quiet, "--header", f"Authorization: Bearer {tom.token}", *options, os.environ["URL"] + path])


def check_resuming():
    piece = publish("Film", REPEATS)
    for path in [f"{piece}/venues/{hall}/file.wav", f"{piece}/channels/left"]:
        old, saved = tom.call("GET", path), Path("saved")
        wget = start("wget", path, "--limit-rate=8m", "-O", saved)
        wait_until(lambda: saved.exists() and saved.stat().st_size > 0, "wget has begun", 60)

        # It's paused, so that it can't finish first on a busy machine.
        wget.send_signal(signal.SIGSTOP)
        try:
            replace_left(piece, b"L2")
        finally:
            wget.send_signal(signal.SIGCONT)
        assert wget.wait() == 8, f"wget exited with {wget.returncode}"
        assert saved.stat().st_size < len(old) and old.startswith(saved.read_bytes())

        saved.write_bytes(tom.call("GET", path))
        replace_left(piece, b"L1")
        assert start("curl", path, "-f", "-C", "-", "-o", saved).wait() == 22
        saved.unlink()


def check_names():
    os.mkdir("downloads")
    for title, ending in [("Дождь", "wav"), ("Ветер", "wav"), ("Ann's Study #1", "raw"), ("Film", "wav")]:
        path = f"{publish(title)}/venues/{hall}/file.{ending}"
        assert start("curl", path, "-fOJ", "--output-dir", "downloads").wait() == 0, title
        if title == "Дождь":
            assert start("wget", path, "--content-disposition", "-P", "downloads").wait() == 0
    assert set(os.listdir("downloads")) == {
        "_____ - Hall-3719db.wav",
        "_____ - Hall-368480.wav",
        "Ann_s Study _1 - Hall-3e6950.raw",
        "Film - Hall.wav",
        "Дождь - Hall.wav",
    }, os.listdir("downloads")


if not (shutil.which("wget") and shutil.which("curl")):
    skip("it needs wget and curl")

try:
    with running():
        ann, tom = join("ann"), join("tom")
        hall = tom.add_venue([{"name": "L", "azimuth": 30}, {"name": "R", "azimuth": -30}])
        check_resuming()
        check_names()
finally:
    shutil.rmtree("data")
