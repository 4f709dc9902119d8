#!/usr/bin/env python3
"""Makes and restores backups by the commands in README.md, just as they're shown there."""
import re
import shutil
import signal
import subprocess
from pathlib import Path

from harness import Caller, Server, expand, report, sales, tree

README = (Path(__file__).resolve().parent.parent / "README.md").read_text()


def follow(step):
    """Runs the commands that come after a step's title, and returns whether they succeeded."""
    shown = re.search(rf"\*\*{step},\*\*.*?```bash\n(.*?)```", README, re.DOTALL)
    assert shown, f"README.md doesn't say how {step.lower()}"
    return subprocess.run(["bash", "-c", shown[1]]).returncode == 0


def load_tree(caller):
    caller.load(tree("hq", [("us", "hq", 80)]))


def total(caller):
    return caller.ask(report("us"))["total"]


def check_a_restore():
    with Server(stopped_by=signal.SIGTERM):
        caller = Caller()
        load_tree(caller)
        caller.load(sales("us", 500))
        first = total(caller)
    assert follow("To make a backup")

    with Server(stopped_by=signal.SIGTERM):
        caller = Caller()
        assert caller.load(sales("us", 450)) == 2
        second = total(caller)
    assert follow("To restore one")

    with Server(stopped_by=signal.SIGTERM):
        caller = Caller()
        assert total(caller)["amount"] == "500.00"
        assert caller.ask(expand(first))["total"] == first
        assert caller.ask(expand(second))["error"] == "unknown_handle"
        assert caller.load(sales("us", 475)) == 2
    with Server(stopped_by=signal.SIGTERM):
        caller = Caller()
        assert total(caller)["amount"] == "475.00"
        assert caller.ask(expand(second))["error"] == "unknown_handle"


def check_no_step_loses_a_load(stopped_by):
    """However the server was stopped, and even if a step is taken too soon or twice."""
    shutil.rmtree("data")
    shutil.rmtree("backups")
    with Server(stopped_by=stopped_by):
        caller = Caller()
        load_tree(caller)
        caller.load(sales("us", 1))
    assert not follow("To restore one"), "there's no backup yet"
    assert follow("To make a backup")

    with Server(stopped_by=stopped_by):
        caller = Caller()
        assert caller.load(sales("us", 2)) == 2
    assert not follow("To make a backup"), "that name is taken"
    assert follow("To restore one")

    [replaced] = Path("backups").glob("replaced.*")
    with Server(replaced, stopped_by):
        caller = Caller()
        assert total(caller)["amount"] == "2.00"

    shutil.rmtree("data")
    assert follow("To restore one")
    with Server(stopped_by=stopped_by):
        caller = Caller()
        assert total(caller)["amount"] == "1.00"


check_a_restore()
for how in [signal.SIGTERM, signal.SIGINT, signal.SIGKILL]:
    check_no_step_loses_a_load(how)
