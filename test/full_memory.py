#!/usr/bin/env python3
"""Sends loads until the server has no memory for more, and checks that it works after a restart."""
from harness import MONTH, Caller, running_server

MEMORY = "128M"


def figures(size, revision):
    lines = [{"account": "sales", "amount": revision}] * size
    return {"op": "figures", "company": "other", "currency": "EUR", "lines": lines}


def fill(caller, load):
    for revision in range(1, 100_000):
        reply = caller.ask(month="2027-01", **load(revision))
        if reply["type"] != "loaded":
            assert reply["error"] == "not_saved" and revision > 1, reply
            return
    raise AssertionError("the memory never filled up")


def check_restart(name, load):
    print(name, flush=True)
    with running_server(name, STET_MEMORY=MEMORY):
        caller = Caller()
        caller.load(op="ownership", companies=[{"company": "hq"}])
        caller.load(op="figures", company="hq", currency="EUR", lines=[{"account": "sales", "amount": 7}])
        total = caller.ask(op="report", month=MONTH, company="hq", currency="EUR")["total"]
        fill(caller, load)

    with running_server(name, STET_MEMORY=MEMORY):
        assert Caller(timeout=30).ask(op="expand", handle=total["handle"])["total"] == total


check_restart("the largest figures", lambda revision: figures(10_000, revision))
