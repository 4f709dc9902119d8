"""What the scripts in this folder share: the built server, its callers, requests and timing."""
import json
import os
import re
import signal
import socket
import subprocess
import threading
import time
from pathlib import Path

PORT = int(os.environ["PORT"])
TOKEN = os.urandom(16).hex()
MONTH = "2026-12"


def commands_after(words):
    """The first block of bash that follows these words in README.md."""
    readme = (Path(__file__).resolve().parent.parent / "README.md").read_text()
    shown = re.search(rf"{re.escape(words)}.*?```bash\n(.*?)```", readme, re.DOTALL)
    assert shown, f"README.md has no commands after {words!r}"
    return shown[1]


# Requests


def tree(head, links=(), month=MONTH):
    """Each link is a subsidiary's name, its parent's name and the parent's share."""
    subsidiaries = [{"company": company, "parent": parent, "share": share} for company, parent, share in links]
    return {"op": "ownership", "month": month, "companies": [{"company": head}] + subsidiaries}


def numbered_tree(size, parent_of, share, month=MONTH):
    """The companies are c0, c1 and so on, and `parent_of` goes from one's number to its parent's."""
    return tree("c0", [(f"c{c}", f"c{parent_of(c)}", share) for c in range(1, size)], month)


def rates(by_currency, month=MONTH):
    return {"op": "rates", "month": month, "rates": by_currency}


def line(account, amount):
    return {"account": account, "amount": amount}


def trade(account, amount, partner, reference):
    return {**line(account, amount), "trade": {"partner": partner, "reference": reference}}


def figures(company, lines, month=MONTH, currency="EUR"):
    return {"op": "figures", "month": month, "company": company, "currency": currency, "lines": lines}


def sales(company, amount, month=MONTH):
    return figures(company, [line("sales", amount)], month)


def report(company, month=MONTH, currency="EUR", **more):
    return {"op": "report", "month": month, "company": company, "currency": currency, **more}


def expand(total, **more):
    return {"op": "expand", "handle": total["handle"], **more}


def flags(total):
    return {"op": "flags", "handle": total["handle"]}


# The server and its callers


class Server:
    """Starts the built server. Use it in a `with`, whose end sends the signal and waits for the exit."""

    def __init__(self, data="data", stopped_by=signal.SIGKILL, **settings):
        self.stopped_by = stopped_by
        self.process = subprocess.Popen(
            [os.environ["PROGRAM"], "--listen", f"127.0.0.1:{PORT}", "--data", data],
            env={**os.environ, "TOKENS": f"finance:{TOKEN}", **settings},
            stdout=subprocess.PIPE,
        )
        assert self.process.stdout.readline().startswith(b"listening")

    def __enter__(self):
        return self

    def __exit__(self, *_):
        try:
            self.process.send_signal(self.stopped_by)
            self.exit_code = self.process.wait(timeout=30)
        finally:
            self.process.kill()


class Caller:
    def __init__(self, timeout=300):
        self.socket = socket.create_connection(("127.0.0.1", PORT), timeout=timeout)
        self.replies = self.socket.makefile("rb")
        assert self.ask({"op": "sign_in", "token": TOKEN})["type"] == "signed_in"

    def send(self, *requests):
        self.socket.sendall("".join(json.dumps({"id": "1", **r}) + "\n" for r in requests).encode())

    def receive(self):
        return json.loads(self.replies.readline())

    def ask(self, request):
        self.send(request)
        return self.receive()

    def load(self, request):
        """Returns the revision."""
        reply = self.ask(request)
        assert reply["type"] == "loaded", reply
        return reply["revision"]

    def close(self):
        self.replies.close()
        self.socket.close()


def load_all(loaders, loads):
    """Shares the loads out among the loaders, which go on sending while their replies are read."""
    shares = [(loader, loads[at :: len(loaders)]) for at, loader in enumerate(loaders)]
    senders = [threading.Thread(target=loader.send, args=share) for loader, share in shares]
    for sender in senders:
        sender.start()
    assert all(loader.receive()["type"] == "loaded" for loader, share in shares for _ in share)
    for sender in senders:
        sender.join()


# Timing


def timed(work, *arguments):
    """Returns what the work returns, and how many seconds it took."""
    started = time.monotonic()
    return work(*arguments), time.monotonic() - started


def show_time(name, work, *arguments):
    result, seconds = timed(work, *arguments)
    print(f"{name}: {seconds:.2f} s", flush=True)
    return result


def check_ratio(name, limit, measure):
    """`measure` returns two times, and the first has to be less than `limit` times the second.

    The machine may be busy with something else, so this has three tries.
    """
    for _ in range(3):
        seconds, baseline = measure()
        print(f"{name}: {seconds:.4f} s, against {baseline:.4f} s", flush=True)
        if seconds < limit * baseline:
            return
    raise AssertionError(f"{name}: the ratio is never under {limit:.2f}")
