#!/usr/bin/env python3
"""Starts the built server on data from before there were kinds and pins.

The build of commit fe1e083 wrote data/before_kinds.tar.gz, and gave the addresses and bytes below.
It has one member, her piece and her venue. Two of the channels face the same way, to make a tie.
"""
import http.client
import json
import os
import subprocess
import tarfile

PIECE = "0664a40dbeacf0530f2fa04d43da76d9"
VENUE = "0664a40dbf02e0affd43505cd64a6f40"
RAW = f"/pieces/{PIECE}/files/{VENUE}-605e7d0993b1d18f041aaf10e5d8c985.raw"
WAV = f"/pieces/{PIECE}/files/{VENUE}-912aa8c0d4cd4fb4e770e58fa05bd22b.wav"
SAMPLES = b"B1R1E1C1\0\0L1"
headers = {}


def call(method, path, body=None):
    """Sends bytes as they are, and anything else as JSON. Replies are read likewise."""
    is_json = isinstance(body, dict)
    connection = http.client.HTTPConnection("127.0.0.1", int(os.environ["PORT"]), timeout=120)
    content_type = {"content-type": "application/json"} if is_json else {}
    connection.request(method, path, json.dumps(body) if is_json else body, headers | content_type)
    response = connection.getresponse()
    reply = response.read()
    assert response.status < 300, f"{method} {path}: {response.status} {reply}"
    return json.loads(reply) if "json" in response.getheader("content-type", "") else reply


def check_older_data():
    channels = call("GET", f"/pieces/{PIECE}")["channels"]
    speakers = [output for output in call("GET", f"/venues/{VENUE}")["outputs"] if output]
    assert [each["kind"] for each in channels + speakers] == ["main"] * 10

    plan = call("GET", f"/pieces/{PIECE}/venues/{VENUE}")
    assert (plan["raw"]["path"], plan["wav"]["path"]) == (RAW, WAV)
    assert call("GET", RAW) == SAMPLES and call("GET", WAV)[80:] == SAMPLES


with tarfile.open(os.path.join(os.path.dirname(__file__), "data/before_kinds.tar.gz")) as older:
    older.extractall("data")

server = subprocess.Popen([os.environ["PROGRAM"]], stdout=subprocess.PIPE)
try:
    server.stdout.readline()
    token = call("POST", "/login", {"name": "ann", "password": "ann password"})["token"]
    headers["authorization"] = f"Bearer {token}"
    check_older_data()
finally:
    server.kill()
    server.wait()
