#!/usr/bin/env python3
"""Starts the built server on data from before there were kinds and pins, and then pins the most it can.

The build of commit fe1e083 wrote data/before_kinds.tar.gz, and gave the addresses and bytes below.
It has one member, her piece and her venue. Two of the channels face the same way, to make a tie.
"""
import http.client
import json
import os
import subprocess
import tarfile
from urllib.parse import quote

PIECE = "0664a40dbeacf0530f2fa04d43da76d9"
VENUE = "0664a40dbf02e0affd43505cd64a6f40"
RAW = f"/pieces/{PIECE}/files/{VENUE}-605e7d0993b1d18f041aaf10e5d8c985.raw"
WAV = f"/pieces/{PIECE}/files/{VENUE}-912aa8c0d4cd4fb4e770e58fa05bd22b.wav"
SAMPLES = b"B1R1E1C1\0\0L1"
headers = {}


def call(method, path, body=None):
    """Sends bytes as they are, and anything else as JSON. Replies are read likewise."""
    is_json = isinstance(body, dict)
    connection = http.client.HTTPConnection("127.0.0.1", int(os.environ["PORT"]), timeout=120)
    content_type = {"content-type": "application/json"} if is_json else {}
    connection.request(method, path, json.dumps(body) if is_json else body, headers | content_type)
    response = connection.getresponse()
    reply = response.read()
    assert response.status < 300, f"{method} {path}: {response.status} {reply}"
    return json.loads(reply) if "json" in response.getheader("content-type", "") else reply


def check_older_data():
    channels = call("GET", f"/pieces/{PIECE}")["channels"]
    speakers = [output for output in call("GET", f"/venues/{VENUE}")["outputs"] if output]
    assert [each["kind"] for each in channels + speakers] == ["main"] * 10

    plan = call("GET", f"/pieces/{PIECE}/venues/{VENUE}")
    assert (plan["raw"]["path"], plan["wav"]["path"]) == (RAW, WAV)
    assert call("GET", RAW) == SAMPLES and call("GET", WAV)[80:] == SAMPLES
    assert call("GET", f"/pieces/{PIECE}/venues/{VENUE}/file.raw") == SAMPLES
    assert not any(output["pinned"] for output in plan["outputs"])
    assert call("GET", f"/pieces/{PIECE}/venues/{VENUE}/pins") == {"pins": []}


def long_name(number):
    """Each character is sent as 12 bytes of JSON, and names only differ in the last."""
    return "\N{VIOLIN}" * 99 + chr(0x20000 + number)


def check_most_pins():
    piece = call("POST", "/pieces", {"title": "Swarm", "sample_rate": 48000, "sample_format": "s16le"})["id"]
    speakers = [{"name": long_name(n), "azimuth": n / 4, "kind": ["main", "sub"][n % 2]} for n in range(1024)]
    venue = call("POST", "/venues", {"name": long_name(0), "outputs": speakers})["id"]
    pins, names, frame = [], [None] * 1024, [bytes(2)] * 1024
    for channel in range(256):
        output = (1023 - 397 * channel) % 1024
        names[output], frame[output] = long_name(channel), bytes([channel, 1])
        call("PUT", f"/pieces/{piece}/channels/{quote(names[output])}?azimuth=0&offset=0", frame[output])
        pins.append({"channel": names[output], "speaker": long_name(output)})

    path = f"/pieces/{piece}/venues/{venue}"
    assert call("PUT", f"{path}/pins", {"pins": pins}) == call("GET", f"{path}/pins") == {"pins": pins}
    plan = call("GET", path)
    assert [(each["channel"], each["pinned"]) for each in plan["outputs"]] == [(n, n is not None) for n in names]
    assert call("GET", plan["raw"]["path"]) == call("GET", f"{path}/file.raw") == b"".join(frame)


with tarfile.open(os.path.join(os.path.dirname(__file__), "data/before_kinds.tar.gz")) as older:
    older.extractall("data")

server = subprocess.Popen([os.environ["PROGRAM"]], stdout=subprocess.PIPE)
try:
    server.stdout.readline()
    token = call("POST", "/login", {"name": "ann", "password": "ann password"})["token"]
    headers["authorization"] = f"Bearer {token}"
    check_older_data()
    check_most_pins()
finally:
    server.kill()
    server.wait()
