#!/usr/bin/env python3
"""Makes and restores backups by the commands in README.md, just as they're shown there."""
import shutil
import signal
import subprocess
from pathlib import Path

from harness import Caller, Server, commands_after, expand, report, sales, tree


def follow(step):
    """Runs the commands that come after a step's title, and returns whether they succeeded."""
    return subprocess.run(["bash", "-c", commands_after(f"**{step},**")]).returncode == 0


def load_tree(caller):
    caller.load(tree("hq", [("us", "hq", 80)]))


def total(caller):
    return caller.ask(report("us"))["total"]


def check_a_restore():
    with Server(stopped_by=signal.SIGTERM):
        caller = Caller()
        load_tree(caller)
        caller.load(sales("us", 500))
        first = total(caller)
    assert follow("To make a backup")

    with Server(stopped_by=signal.SIGTERM):
        caller = Caller()
        assert caller.load(sales("us", 450)) == 2
        second = total(caller)
    assert follow("To restore one")

    with Server(stopped_by=signal.SIGTERM):
        caller = Caller()
        assert total(caller)["amount"] == "500.00"
        assert caller.ask(expand(first))["total"] == first
        assert caller.ask(expand(second))["error"] == "unknown_handle"
        assert caller.load(sales("us", 475)) == 2
    with Server(stopped_by=signal.SIGTERM):
        caller = Caller()
        assert total(caller)["amount"] == "475.00"
        assert caller.ask(expand(second))["error"] == "unknown_handle"


def check_no_step_loses_a_load(stopped_by):
    """However the server was stopped, and even if a step is taken too soon or twice."""
    shutil.rmtree("data")
    shutil.rmtree("backups")
    with Server(stopped_by=stopped_by):
        caller = Caller()
        load_tree(caller)
        caller.load(sales("us", 1))
    assert not follow("To restore one"), "there's no backup yet"
    assert follow("To make a backup")

    with Server(stopped_by=stopped_by):
        caller = Caller()
        assert caller.load(sales("us", 2)) == 2
    assert not follow("To make a backup"), "that name is taken"
    assert follow("To restore one")

    [replaced] = Path("backups").glob("replaced.*")
    with Server(replaced, stopped_by):
        caller = Caller()
        assert total(caller)["amount"] == "2.00"

    shutil.rmtree("data")
    assert follow("To restore one")
    with Server(stopped_by=stopped_by):
        caller = Caller()
        assert total(caller)["amount"] == "1.00"


check_a_restore()
for how in [signal.SIGTERM, signal.SIGINT, signal.SIGKILL]:
    check_no_step_loses_a_load(how)
