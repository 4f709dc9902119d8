#!/usr/bin/env python3
"""Makes and restores backups by the commands in README.md, just as they're shown there."""
import re
import shutil
import signal
import subprocess
from contextlib import contextmanager
from pathlib import Path

from harness import MONTH, Caller, start_server

README = (Path(__file__).resolve().parent.parent / "README.md").read_text()


def follow(step):
    """Runs the commands that come after a step's title, and returns whether they succeeded."""
    shown = re.search(rf"\*\*{step},\*\*.*?```bash\n(.*?)```", README, re.DOTALL)
    assert shown, f"README.md doesn't say how {step.lower()}"
    return subprocess.run(["bash", "-c", shown[1]]).returncode == 0


@contextmanager
def serving(stopped_by=signal.SIGTERM, data="data"):
    server = start_server(data)
    try:
        yield Caller()
        server.send_signal(stopped_by)
        server.wait(timeout=30)
    finally:
        server.kill()


def load_tree(caller):
    caller.load(op="ownership", companies=[{"company": "hq"}, {"company": "us", "parent": "hq", "share": 80}])


def send_sales(caller, amount):
    lines = [{"account": "sales", "amount": amount}]
    return caller.ask(op="figures", month=MONTH, company="us", currency="EUR", lines=lines)["revision"]


def total(caller):
    return caller.ask(op="report", month=MONTH, company="us", currency="EUR")["total"]


def check_a_restore():
    with serving() as caller:
        load_tree(caller)
        send_sales(caller, 500)
        first = total(caller)
    assert follow("To make a backup")

    with serving() as caller:
        assert send_sales(caller, 450) == 2
        second = total(caller)
    assert follow("To restore one")

    with serving() as caller:
        assert total(caller)["amount"] == "500.00"
        assert caller.ask(op="expand", handle=first["handle"])["total"] == first
        assert caller.ask(op="expand", handle=second["handle"])["error"] == "unknown_handle"
        assert send_sales(caller, 475) == 2
    with serving() as caller:
        assert total(caller)["amount"] == "475.00"
        assert caller.ask(op="expand", handle=second["handle"])["error"] == "unknown_handle"


def check_no_step_loses_a_load(stopped_by):
    """However the server was stopped, and even if a step is taken too soon or twice."""
    shutil.rmtree("data")
    shutil.rmtree("backups")
    with serving(stopped_by) as caller:
        load_tree(caller)
        send_sales(caller, 1)
    assert not follow("To restore one"), "there's no backup yet"
    assert follow("To make a backup")

    with serving(stopped_by) as caller:
        assert send_sales(caller, 2) == 2
    assert not follow("To make a backup"), "that name is taken"
    assert follow("To restore one")

    [replaced] = Path("backups").glob("replaced.*")
    with serving(stopped_by, replaced) as caller:
        assert total(caller)["amount"] == "2.00"

    shutil.rmtree("data")
    assert follow("To restore one")
    with serving(stopped_by) as caller:
        assert total(caller)["amount"] == "1.00"


check_a_restore()
for how in [signal.SIGTERM, signal.SIGINT, signal.SIGKILL]:
    check_no_step_loses_a_load(how)
