#!/usr/bin/env python3
"""Pins every channel of the widest piece in the largest venue, all with the longest names."""
from urllib.parse import quote

from harness import join, running


def long_name(number):
    """Each character is sent as 12 bytes of JSON, and names only differ in the last."""
    return "\N{VIOLIN}" * 99 + chr(0x20000 + number)


with running():
    ann = join("ann")
    piece = ann.add_piece("Swarm")
    speakers = [{"name": long_name(n), "azimuth": n / 4, "kind": ["main", "sub"][n % 2]} for n in range(1024)]
    venue = ann.add_venue(speakers, long_name(0))
    pins, names, frame = [], [None] * 1024, [bytes(2)] * 1024
    for channel in range(256):
        output = (1023 - 397 * channel) % 1024
        names[output], frame[output] = long_name(channel), bytes([channel, 1])
        ann.call("PUT", f"/pieces/{piece}/channels/{quote(names[output])}?azimuth=0&offset=0", frame[output])
        pins.append({"channel": names[output], "speaker": long_name(output)})

    path = f"/pieces/{piece}/venues/{venue}"
    assert ann.call("PUT", f"{path}/pins", {"pins": pins}) == ann.call("GET", f"{path}/pins") == {"pins": pins}
    plan = ann.call("GET", path)
    assert [(each["channel"], each["pinned"]) for each in plan["outputs"]] == [(n, n is not None) for n in names]
    assert ann.call("GET", plan["raw"]["path"]) == ann.call("GET", f"{path}/file.raw") == b"".join(frame)
