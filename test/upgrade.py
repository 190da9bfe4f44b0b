#!/usr/bin/env python3
"""Starts the built server on data from before there were kinds and pins.

The build of commit fe1e083 wrote data/before_kinds.tar.gz, and gave the addresses and bytes below.
It has one member, her piece and her venue. Two of the channels face the same way, to make a tie.
"""
import os
import tarfile

from harness import Client, running

PIECE = "0664a40dbeacf0530f2fa04d43da76d9"
VENUE = "0664a40dbf02e0affd43505cd64a6f40"
RAW = f"/pieces/{PIECE}/files/{VENUE}-605e7d0993b1d18f041aaf10e5d8c985.raw"
WAV = f"/pieces/{PIECE}/files/{VENUE}-912aa8c0d4cd4fb4e770e58fa05bd22b.wav"
SAMPLES = b"B1R1E1C1\0\0L1"


def check_older_data():
    channels = ann.call("GET", f"/pieces/{PIECE}")["channels"]
    speakers = [output for output in ann.call("GET", f"/venues/{VENUE}")["outputs"] if output]
    assert [each["kind"] for each in channels + speakers] == ["main"] * 10

    plan = ann.call("GET", f"/pieces/{PIECE}/venues/{VENUE}")
    assert (plan["raw"]["path"], plan["wav"]["path"]) == (RAW, WAV)
    assert ann.call("GET", RAW) == SAMPLES and ann.call("GET", WAV)[80:] == SAMPLES
    assert ann.call("GET", f"/pieces/{PIECE}/venues/{VENUE}/file.raw") == SAMPLES
    assert not any(output["pinned"] for output in plan["outputs"])
    assert ann.call("GET", f"/pieces/{PIECE}/venues/{VENUE}/pins") == {"pins": []}


def check_takes_edits():
    piece = ann.add_piece("Film")
    ann.call("PUT", f"/pieces/{piece}/channels/lfe?azimuth=0&offset=0&kind=sub", b"B1")
    venue = ann.add_venue([{"name": "Sub", "azimuth": 0, "kind": "sub"}, {"name": "C", "azimuth": 0}])
    path = f"/pieces/{piece}/venues/{venue}"
    ann.call("PUT", f"{path}/pins", {"pins": [{"channel": "lfe", "speaker": "C"}]})
    assert ann.call("GET", f"{path}/file.raw") == b"\0\0B1"


with tarfile.open(os.path.join(os.path.dirname(__file__), "data/before_kinds.tar.gz")) as older:
    older.extractall("data")

with running():
    ann = Client(Client().call("POST", "/login", {"name": "ann", "password": "ann password"})["token"])
    check_older_data()
    check_takes_edits()
