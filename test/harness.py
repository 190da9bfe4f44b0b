"""Starts the built server and calls it, for the scripts in test/ and slow/."""
import http.client
import json
import os
import signal
import subprocess
import sys
import time
from contextlib import contextmanager
from pathlib import Path

PASSWORD = "a long password"


@contextmanager
def running(log=None, stop_with=signal.SIGKILL):
    """Gives the server's process once it's ready. `log` is a file for what it logs."""
    server = subprocess.Popen([os.environ["PROGRAM"]], stdout=subprocess.PIPE, stderr=log)
    try:
        assert server.stdout.readline(), "the server didn't start"
        yield server
    finally:
        server.send_signal(stop_with)
        server.wait()


def connect():
    return http.client.HTTPConnection("127.0.0.1", int(os.environ["PORT"]), timeout=120)


class Client:
    """Each request has a connection of its own, unless one is given for them all."""

    def __init__(self, token=None, connection=None):
        self.token, self.connection = token, connection

    def send(self, method, path, body=None, **more_headers):
        """Returns the response unread, whatever its status. A dict is sent as JSON."""
        headers = {name.replace("_", "-"): value for name, value in more_headers.items()}
        if self.token:
            headers["authorization"] = f"Bearer {self.token}"
        if isinstance(body, dict):
            body, headers["content-type"] = json.dumps(body), "application/json"
        connection = self.connection or connect()
        connection.request(method, path, body, headers)
        return connection.getresponse()

    def call(self, method, path, body=None):
        """Returns the JSON or the bytes of a reply, which has to be a success."""
        response = self.send(method, path, body)
        reply = response.read()
        assert response.status < 300, f"{method} {path}: {response.status} {reply}"
        return json.loads(reply) if "json" in response.getheader("content-type", "") else reply

    def add_piece(self, title, sample_format="s16le"):
        return self.call("POST", "/pieces", {"title": title, "sample_rate": 48000, "sample_format": sample_format})["id"]

    def add_venue(self, speakers, name="Hall"):
        return self.call("POST", "/venues", {"name": name, "outputs": speakers})["id"]


def join(name):
    return Client(Client().call("POST", "/join", {"name": name, "password": PASSWORD})["token"])


def wait_until(is_true, what, seconds=30):
    deadline = time.monotonic() + seconds
    while not is_true():
        assert time.monotonic() < deadline, f"after {seconds} s, it's still not true that {what}"
        time.sleep(0.02)


def skip(reason):
    Path(os.environ["SKIP_FILE"]).write_text(reason)
    sys.exit(0)
