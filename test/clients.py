#!/usr/bin/env python3
"""What the real wget and curl save from the built server."""
import http.client
import json
import os
import shutil
import signal
import subprocess
import sys
import time
from pathlib import Path

REPEATS = 10_000_000


def call(member, method, path, body=None):
    """Sends a dict as JSON, and returns the body of a reply that has to be a success."""
    headers = {"authorization": member} if member else {}
    if isinstance(body, dict):
        body, headers["content-type"] = json.dumps(body), "application/json"
    connection = http.client.HTTPConnection("127.0.0.1", int(os.environ["PORT"]), timeout=120)
    connection.request(method, path, body, headers)
    response = connection.getresponse()
    assert response.status < 300, f"{method} {path}: {response.status}"
    return response.read()


def join(name):
    reply = call(None, "POST", "/join", {"name": name, "password": "a long password"})
    return "Bearer " + json.loads(reply)["token"]


def publish(title, repeats=1):
    new = {"title": title, "sample_rate": 48000, "sample_format": "s16le"}
    piece = "/pieces/" + json.loads(call(ann, "POST", "/pieces", new))["id"]
    call(ann, "PUT", f"{piece}/channels/left?azimuth=30&offset=0", b"L1" * repeats)
    call(ann, "PUT", f"{piece}/channels/right?azimuth=-30&offset=0", b"R1" * repeats)
    call(ann, "POST", f"{piece}/publish")
    return piece


def wait_until(is_true):
    deadline = time.monotonic() + 60
    while not is_true():
        assert time.monotonic() < deadline
        time.sleep(0.02)


def replace_left(piece, sample):
    """Returns once the replaced file has left the disk."""
    file_count = len(os.listdir("data/channels"))
    call(ann, "POST", f"{piece}/withdraw")
    call(ann, "PUT", f"{piece}/channels/left?azimuth=30&offset=0", sample * REPEATS)
    call(ann, "POST", f"{piece}/publish")
    wait_until(lambda: len(os.listdir("data/channels")) == file_count)


def start(client, path, *options):
    quiet = {"wget": ["-q", "--no-proxy"], "curl": ["-s", "--noproxy", "*"]}[client]
    return subprocess.Popen([client, *quiet, "--header", f"Authorization: {tom}", *options, os.environ["URL"] + path])


def check_resuming():
    piece = publish("Film", REPEATS)
    for path in [f"{piece}/venues/{hall}/file.wav", f"{piece}/channels/left"]:
        old, saved = call(tom, "GET", path), Path("saved")
        wget = start("wget", path, "--limit-rate=8m", "-O", saved)
        wait_until(lambda: saved.exists() and saved.stat().st_size > 0)

        # It's paused, so that it can't finish first on a busy machine.
        wget.send_signal(signal.SIGSTOP)
        try:
            replace_left(piece, b"L2")
        finally:
            wget.send_signal(signal.SIGCONT)
        assert wget.wait() == 8, f"wget exited with {wget.returncode}"
        assert saved.stat().st_size < len(old) and old.startswith(saved.read_bytes())

        saved.write_bytes(call(tom, "GET", path))
        replace_left(piece, b"L1")
        assert start("curl", path, "-f", "-C", "-", "-o", saved).wait() == 22
        saved.unlink()


def check_names():
    os.mkdir("downloads")
    for title, ending in [("Дождь", "wav"), ("Ветер", "wav"), ("Ann's Study #1", "raw"), ("Film", "wav")]:
        path = f"{publish(title)}/venues/{hall}/file.{ending}"
        assert start("curl", path, "-fOJ", "--output-dir", "downloads").wait() == 0, title
        if title == "Дождь":
            assert start("wget", path, "--content-disposition", "-P", "downloads").wait() == 0
    assert set(os.listdir("downloads")) == {
        "_____ - Hall-3719db.wav",
        "_____ - Hall-368480.wav",
        "Ann_s Study _1 - Hall-3e6950.raw",
        "Film - Hall.wav",
        "Дождь - Hall.wav",
    }, os.listdir("downloads")


if not (shutil.which("wget") and shutil.which("curl")):
    Path(os.environ["SKIP_FILE"]).write_text("it needs wget and curl")
    sys.exit(0)

server = subprocess.Popen([os.environ["PROGRAM"]], stdout=subprocess.PIPE)
try:
    server.stdout.readline()
    ann, tom = join("ann"), join("tom")
    speakers = [{"name": "L", "azimuth": 30}, {"name": "R", "azimuth": -30}]
    hall = json.loads(call(tom, "POST", "/venues", {"name": "Hall", "outputs": speakers}))["id"]
    check_resuming()
    check_names()
finally:
    server.kill()
    server.wait()
    shutil.rmtree("data")
