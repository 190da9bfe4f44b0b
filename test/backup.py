#!/usr/bin/env python3
"""Backs up and restores the built server's data as README.md says, and then loses a file of the copy."""
import http.client
import json
import os
import shutil
import subprocess
import time
from contextlib import contextmanager
from pathlib import Path

headers = {}


@contextmanager
def running():
    with open("log", "w") as log:
        server = subprocess.Popen([os.environ["PROGRAM"]], stdout=subprocess.PIPE, stderr=log)
    try:
        server.stdout.readline()
        yield
    finally:
        server.terminate()
        server.wait()


def call(method, path, body=None):
    """Sends bytes as they are, and anything else as JSON. Replies are read likewise."""
    is_json = isinstance(body, dict)
    connection = http.client.HTTPConnection("127.0.0.1", int(os.environ["PORT"]), timeout=120)
    content_type = {"content-type": "application/json"} if is_json else {}
    connection.request(method, path, json.dumps(body) if is_json else body, headers | content_type)
    response = connection.getresponse()
    return json.load(response) if "json" in response.getheader("content-type", "") else response.read()


def missing_lines():
    return [line for line in Path("log").read_text().splitlines() if "missing" in line and piece in line]


with running():
    headers["authorization"] = "Bearer " + call("POST", "/join", {"name": "ann", "password": "a long password"})["token"]
    piece = call("POST", "/pieces", {"title": "Film", "sample_rate": 48000, "sample_format": "s16le"})["id"]
    call("PUT", f"/pieces/{piece}/channels/left?azimuth=30&offset=0", b"L1")
    [left] = os.listdir("data/channels")
    call("PUT", f"/pieces/{piece}/channels/right?azimuth=-30&offset=0", b"R1")
    speakers = [{"name": "L", "azimuth": 30}, {"name": "R", "azimuth": -30}]
    address = f"/pieces/{piece}/venues/{call('POST', '/venues', {'name': 'Hall', 'outputs': speakers})['id']}/file.raw"

subprocess.run("cp -RLp data backup && mv data data.old && cp -Rp backup data", shell=True, check=True)
shutil.rmtree("data.old")
with running():
    assert call("GET", address) == b"L1R1"
assert missing_lines() == []

os.remove(f"data/channels/{left}")
with running():
    deadline = time.monotonic() + 30
    while not missing_lines():
        assert time.monotonic() < deadline, "the missing channel wasn't logged"
        time.sleep(0.05)
    assert len(call("GET", f"/pieces/{piece}")["channels"]) == 2
[line] = missing_lines()
assert left in line
