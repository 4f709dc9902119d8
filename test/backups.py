#!/usr/bin/env python3
"""Makes and restores backups by the commands in README.md, just as they're shown there."""
import re
import signal
import subprocess
from contextlib import contextmanager
from pathlib import Path

from harness import MONTH, Caller, start_server

README = (Path(__file__).resolve().parent.parent / "README.md").read_text()


def follow(step):
    """Runs the commands that come after a step's title, and returns whether they succeeded."""
    shown = re.search(rf"\*\*{step},\*\*.*?```bash\n(.*?)```", README, re.DOTALL)
    assert shown, f"README.md doesn't say how {step.lower()}"
    return subprocess.run(["bash", "-c", shown[1]]).returncode == 0


@contextmanager
def serving(stopped_by=signal.SIGTERM):
    server = start_server()
    try:
        yield Caller()
        server.send_signal(stopped_by)
        server.wait(timeout=30)
    finally:
        server.kill()


def load_tree(caller):
    caller.load(op="ownership", companies=[{"company": "hq"}, {"company": "us", "parent": "hq", "share": 80}])


def send_sales(caller, amount):
    lines = [{"account": "sales", "amount": amount}]
    return caller.ask(op="figures", month=MONTH, company="us", currency="EUR", lines=lines)["revision"]


def total(caller):
    return caller.ask(op="report", month=MONTH, company="us", currency="EUR")["total"]


def check_a_restore():
    with serving() as caller:
        load_tree(caller)
        send_sales(caller, 500)
        first = total(caller)
    assert follow("To make a backup")

    with serving() as caller:
        assert send_sales(caller, 450) == 2
        second = total(caller)
    assert follow("To restore one")

    with serving() as caller:
        assert total(caller)["amount"] == "500.00"
        assert caller.ask(op="expand", handle=first["handle"])["total"] == first
        assert caller.ask(op="expand", handle=second["handle"])["error"] == "unknown_handle"
        assert send_sales(caller, 475) == 2
    with serving() as caller:
        assert total(caller)["amount"] == "475.00"
        assert caller.ask(op="expand", handle=second["handle"])["error"] == "unknown_handle"


check_a_restore()
