#!/usr/bin/env python3
"""Sends the largest channel through the built server, at no offset and at the largest one."""
import os
import shutil
import struct
import subprocess

from harness import join, running, skip, wait_until

CHANNEL_SIZE = 4 << 30
MAX_OFFSET = 100_000_000_000
BLOCK = os.urandom(1 << 20)


def channel_blocks():
    for number in range(CHANNEL_SIZE // len(BLOCK)):
        yield struct.pack("<I", number) + BLOCK[4:]


def wav_for(piece, speaker_count):
    venue = ann.add_venue([{"name": f"{n}", "azimuth": n / 4} for n in range(speaker_count)])
    path = f"/pieces/{piece}/venues/{venue}"
    return ann.call("GET", path)["wav"] | {"current": f"{path}/file.wav"}


def is_freed():
    usage = subprocess.run(["du", "-sk", "data"], capture_output=True).stdout
    return int(usage.split()[0]) * 1024 < CHANNEL_SIZE // 2


def check():
    piece = ann.add_piece("Drone", "f32le")
    drone = f"/pieces/{piece}/channels/drone?azimuth=0&offset=0"
    assert ann.send("PUT", drone, b"", content_length=CHANNEL_SIZE + 4).status == 413
    for _ in ["the upload", "its repeat"]:
        assert ann.send("PUT", drone, channel_blocks(), content_length=CHANNEL_SIZE, idempotency_key="a").status == 201

    # On one speaker, the file is an RF64 header and then the channel.
    wav = wav_for(piece, 1)
    download = ann.send("GET", wav["path"])
    header = download.read(wav["size"] - CHANNEL_SIZE)
    assert struct.unpack_from("<4s4x8s4xQQ", header) == (b"RF64", b"WAVEds64", wav["size"] - 8, CHANNEL_SIZE)
    assert all(download.read(len(block)) == block for block in channel_blocks())
    assert download.read() == b""
    start = header + next(channel_blocks())
    assert ann.send("GET", wav["current"]).read(len(start)) == start

    # A file of 400 TB has a size and an end, without being assembled.
    coda = f"/pieces/{piece}/channels/coda?azimuth=0.25&offset={MAX_OFFSET}"
    assert ann.send("PUT", coda, b"last").status == 201
    wav = wav_for(piece, 1024)
    assert wav["size"] == len(header) + (MAX_OFFSET + 1) * 4096
    assert ann.send("HEAD", wav["path"]).getheader("content-length") == str(wav["size"])
    assert ann.send("GET", wav["path"], range="bytes=-4096").read() == bytes(4) + b"last" + bytes(4088)
    head = ann.send("HEAD", wav["current"])
    assert head.getheader("content-length") == str(wav["size"])
    end = ann.send("GET", wav["current"], range="bytes=-4096", if_range=head.getheader("etag"))
    assert end.status == 206 and end.read() == bytes(4) + b"last" + bytes(4088)

    # A download whose channel is replaced meanwhile breaks off, and has none of the new samples.
    assert ann.send("DELETE", f"/pieces/{piece}/channels/coda").status == 204
    download = ann.send("GET", wav_for(piece, 1)["path"])
    download.read(len(header))
    assert ann.send("PUT", drone, b"new!").status == 200
    wait_until(is_freed, "the replaced channel has left the disk")
    for block in channel_blocks():
        received = download.read(len(block))
        assert block.startswith(received)
        if len(received) < len(block):
            return
    raise AssertionError("the download didn't break off")


if shutil.disk_usage(".").free < 2 * CHANNEL_SIZE:
    skip("it needs 8 GiB of free disk")

try:
    with running():
        ann = join("ann")
        check()
finally:
    shutil.rmtree("data")
