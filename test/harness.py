"""Starts the built server and talks to it, for the scripts in this folder."""
import json
import os
import socket
import subprocess
from contextlib import contextmanager

PORT = int(os.environ["PORT"])
TOKEN = os.urandom(16).hex()
MONTH = "2026-12"


def start_server(data="data", **settings):
    server = subprocess.Popen(
        [os.environ["PROGRAM"], "--listen", f"127.0.0.1:{PORT}", "--data", data],
        env={**os.environ, "TOKENS": f"finance:{TOKEN}", **settings},
        stdout=subprocess.PIPE,
    )
    assert server.stdout.readline().startswith(b"listening")
    return server


@contextmanager
def running_server(data="data", **settings):
    server = start_server(data, **settings)
    try:
        yield
    finally:
        server.kill()
        server.wait()


class Caller:
    def __init__(self, timeout=300):
        self.socket = socket.create_connection(("127.0.0.1", PORT), timeout=timeout)
        self.replies = self.socket.makefile("rb")
        assert self.ask(op="sign_in", token=TOKEN)["type"] == "signed_in"

    def send(self, *requests):
        self.socket.sendall("".join(json.dumps({"id": "1", **r}) + "\n" for r in requests).encode())

    def receive(self):
        return json.loads(self.replies.readline())

    def ask(self, **request):
        self.send(request)
        return self.receive()

    def load(self, **request):
        reply = self.ask(month=MONTH, **request)
        assert reply["type"] == "loaded", reply
