#!/usr/bin/env python3
"""Closes the largest account on the built server, while another member goes on working.

This takes several minutes, so the gate leaves it out. Run `stet build`, and then this script.
"""
import http.client
import json
import os
import socket
import subprocess
import tempfile
import time
from concurrent.futures import ThreadPoolExecutor

PIECES = 1_000
CHANNELS = 256
NEW_PIECE = json.dumps({"title": "Swarm", "sample_rate": 48000, "sample_format": "s16le"})


class Client:
    def __init__(self, token=None):
        self.connection = http.client.HTTPConnection("127.0.0.1", port, timeout=120)
        self.headers = {"authorization": f"Bearer {token}"} if token else {}

    def call(self, method, path, body=None):
        headers = {"content-type": "application/json"} if isinstance(body, str) else {}
        self.connection.request(method, path, body, self.headers | headers)
        response = self.connection.getresponse()
        reply = response.read()
        assert response.status < 300, f"{method} {path}: {response.status} {reply}"
        return json.loads(reply) if reply else None


def join(name):
    return Client().call("POST", "/join", json.dumps({"name": name, "password": "a long password"}))["token"]


def publish_widest_piece(token):
    composer = Client(token)
    piece = composer.call("POST", "/pieces", NEW_PIECE)["id"]
    for channel in range(CHANNELS):
        composer.call("PUT", f"/pieces/{piece}/channels/{channel}?azimuth=0&offset=0", b"ab")
    composer.call("POST", f"/pieces/{piece}/publish")


def work_until(member, is_done, seconds, what):
    """Makes a write every moment, none of which may be held up, until `is_done()`."""
    deadline = time.monotonic() + seconds
    while not is_done():
        started = time.monotonic()
        assert started < deadline, f"{what} are still there after {seconds} s"
        member.call("DELETE", f"/pieces/{member.call('POST', '/pieces', NEW_PIECE)['id']}")
        waited = time.monotonic() - started
        assert waited < 2, f"another member's writes waited {waited:.1f} s"
        time.sleep(0.2)


def is_empty(folder):
    with os.scandir(folder) as files:
        return next(files, None) is None


def check(data):
    bo = Client(bo_token := join("bo"))
    sketch = bo.call("POST", "/pieces", NEW_PIECE)["id"]
    bo.call("PUT", f"/pieces/{sketch}/channels/solo?azimuth=0&offset=0", b"bo")
    [sketch_file] = os.scandir(f"{data}/channels")

    ann = join("ann")
    with ThreadPoolExecutor(32) as pool:
        list(pool.map(publish_widest_piece, [ann] * PIECES))

    bo = Client(bo_token)  # The first connection has been idle for too long.
    Client(ann).call("DELETE", "/me", json.dumps({"password": "a long password"}))
    closed = time.monotonic()
    work_until(bo, lambda: not bo.call("GET", "/pieces")["items"], 120, "the pieces")
    print(f"The pieces were gone after {time.monotonic() - closed:.0f} s.")
    bo.call("DELETE", f"/pieces/{sketch}")
    work_until(bo, lambda: not os.path.exists(sketch_file), 5, "another member's deleted samples")
    work_until(bo, lambda: is_empty(f"{data}/channels"), 900, "the files")
    print(f"The files were gone after {time.monotonic() - closed:.0f} s.")


with socket.create_server(("127.0.0.1", 0)) as spare:
    port = spare.getsockname()[1]

with tempfile.TemporaryDirectory() as data:
    server = subprocess.Popen(
        [os.environ.get("PROGRAM", "tmp/main")],
        env=os.environ | {"PORT": str(port), "DATA": data},
        stdout=subprocess.PIPE,
        stderr=subprocess.DEVNULL,
    )
    try:
        server.stdout.readline()
        check(data)
    finally:
        server.kill()
        server.wait()
