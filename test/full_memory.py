#!/usr/bin/env python3
"""Whatever the server accepted has to fit in the same memory after a restart.

For each kind of load, this sends revisions until there's no memory for more, restarts the server,
and opens a handle from before. The sizes are the largest, and some just over a power of two, where
a collection that grows by doubling has the most room to spare.
"""
from itertools import product
from string import ascii_uppercase

from harness import MONTH, Caller, running_server

MEMORY = "128M"
CURRENCIES = ["".join(letters) for letters in product(ascii_uppercase, repeat=3)]


def figures(size, revision):
    lines = [{"account": "sales", "amount": revision}] * size
    return {"op": "figures", "company": "other", "currency": "EUR", "lines": lines}


def trades(size, revision):
    lines = [
        {"account": "sales", "amount": revision, "trade": {"partner": "hq", "reference": f"{at:033}"}}
        for at in range(size)
    ]
    return {"op": "figures", "company": "other", "currency": "EUR", "lines": lines}


def tree(size, revision):
    head = f"hq{revision}"
    subsidiaries = [{"company": f"c{at}", "parent": head, "share": 80} for at in range(1, size)]
    return {"op": "ownership", "companies": [{"company": head}] + subsidiaries}


def rates(size, revision):
    return {"op": "rates", "rates": dict.fromkeys(CURRENCIES[:size], revision)}


def fill(caller, load):
    for revision in range(1, 100_000):
        reply = caller.ask(month="2027-01", **load(revision))
        if reply["type"] != "loaded":
            assert reply["error"] == "not_saved" and revision > 1, reply
            return
    raise AssertionError("the memory never filled up")


def check_restart(name, load):
    print(name, flush=True)
    with running_server(name, STET_MEMORY=MEMORY):
        caller = Caller()
        caller.load(op="ownership", companies=[{"company": "hq"}])
        caller.load(op="figures", company="hq", currency="EUR", lines=[{"account": "sales", "amount": 7}])
        total = caller.ask(op="report", month=MONTH, company="hq", currency="EUR")["total"]
        fill(caller, load)

    with running_server(name, STET_MEMORY=MEMORY):
        assert Caller(timeout=30).ask(op="expand", handle=total["handle"])["total"] == total


for kind, sizes in [
    (figures, [129, 1_025, 8_193, 10_000]),
    (trades, [1_025, 10_000]),
    (tree, [1_025, 2_000]),
    (rates, [1_025, len(CURRENCIES)]),
]:
    for size in sizes:
        check_restart(f"{kind.__name__}-{size}", lambda revision: kind(size, revision))
