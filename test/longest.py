#!/usr/bin/env python3
"""Sends the largest channel through the built server, at no offset and at the largest one."""
import http.client
import json
import os
import shutil
import struct
import subprocess
import sys
import time

CHANNEL_SIZE = 4 << 30
MAX_OFFSET = 100_000_000_000
BLOCK = os.urandom(1 << 20)
headers = {}


def call(method, path, body=None, **more_headers):
    connection = http.client.HTTPConnection("127.0.0.1", int(os.environ["PORT"]), timeout=120)
    more_headers = {name.replace("_", "-"): value for name, value in more_headers.items()}
    connection.request(method, path, body, headers | more_headers)
    return connection.getresponse()


def post(path, value):
    return json.load(call("POST", path, json.dumps(value), content_type="application/json"))


def channel_blocks():
    for number in range(CHANNEL_SIZE // len(BLOCK)):
        yield struct.pack("<I", number) + BLOCK[4:]


def wav_for(piece, speaker_count):
    speakers = [{"name": f"{n}", "azimuth": n / 4} for n in range(speaker_count)]
    venue = post("/venues", {"name": "Hall", "outputs": speakers})["id"]
    path = f"/pieces/{piece}/venues/{venue}"
    return json.load(call("GET", path))["wav"] | {"current": f"{path}/file.wav"}


def wait_until_freed():
    for _ in range(300):
        usage = subprocess.run(["du", "-sk", "data"], capture_output=True).stdout
        if int(usage.split()[0]) * 1024 < CHANNEL_SIZE // 2:
            return
        time.sleep(0.1)
    raise AssertionError("the replaced channel is still on the disk")


def check():
    token = post("/join", {"name": "ann", "password": "a long password"})["token"]
    headers["authorization"] = f"Bearer {token}"
    piece = post("/pieces", {"title": "Drone", "sample_rate": 48000, "sample_format": "f32le"})["id"]
    drone = f"/pieces/{piece}/channels/drone?azimuth=0&offset=0"
    assert call("PUT", drone, b"", content_length=CHANNEL_SIZE + 4).status == 413
    for _ in ["the upload", "its repeat"]:
        assert call("PUT", drone, channel_blocks(), content_length=CHANNEL_SIZE, idempotency_key="a").status == 201

    # On one speaker, the file is an RF64 header and then the channel.
    wav = wav_for(piece, 1)
    download = call("GET", wav["path"])
    header = download.read(wav["size"] - CHANNEL_SIZE)
    assert struct.unpack_from("<4s4x8s4xQQ", header) == (b"RF64", b"WAVEds64", wav["size"] - 8, CHANNEL_SIZE)
    assert all(download.read(len(block)) == block for block in channel_blocks())
    assert download.read() == b""
    start = header + next(channel_blocks())
    assert call("GET", wav["current"]).read(len(start)) == start

    # A file of 400 TB has a size and an end, without being assembled.
    coda = f"/pieces/{piece}/channels/coda?azimuth=0.25&offset={MAX_OFFSET}"
    assert call("PUT", coda, b"last").status == 201
    wav = wav_for(piece, 1024)
    assert wav["size"] == len(header) + (MAX_OFFSET + 1) * 4096
    assert call("HEAD", wav["path"]).getheader("content-length") == str(wav["size"])
    assert call("GET", wav["path"], range="bytes=-4096").read() == bytes(4) + b"last" + bytes(4088)
    head = call("HEAD", wav["current"])
    assert head.getheader("content-length") == str(wav["size"])
    end = call("GET", wav["current"], range="bytes=-4096", if_range=head.getheader("etag"))
    assert end.status == 206 and end.read() == bytes(4) + b"last" + bytes(4088)

    # A download whose channel is replaced meanwhile breaks off, and has none of the new samples.
    assert call("DELETE", f"/pieces/{piece}/channels/coda").status == 204
    download = call("GET", wav_for(piece, 1)["path"])
    download.read(len(header))
    assert call("PUT", drone, b"new!").status == 200
    wait_until_freed()
    for block in channel_blocks():
        received = download.read(len(block))
        assert block.startswith(received)
        if len(received) < len(block):
            return
    raise AssertionError("the download didn't break off")


if shutil.disk_usage(".").free < 2 * CHANNEL_SIZE:
    with open(os.environ["SKIP_FILE"], "w") as reason:
        reason.write("it needs 8 GiB of free disk")
    sys.exit(0)

server = subprocess.Popen([os.environ["PROGRAM"]], stdout=subprocess.PIPE)
try:
    server.stdout.readline()
    check()
finally:
    server.kill()
    server.wait()
    shutil.rmtree("data")
