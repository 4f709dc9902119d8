#!/usr/bin/env python3
"""Whatever the server accepted has to fit in the same memory after a restart.

For each kind of load, this sends revisions until there's no memory for more, restarts the server,
and opens a handle from before. The sizes are the largest, and some just over a power of two, where
a collection that grows by doubling has the most room to spare.
"""
from itertools import product
from string import ascii_uppercase

from harness import Caller, Server, expand, figures, line, rates, report, sales, trade, tree

MEMORY = "128M"
CURRENCIES = ["".join(letters) for letters in product(ascii_uppercase, repeat=3)]
OTHER_MONTH = "2027-01"


def many_lines(size, revision):
    return figures("other", [line("sales", revision)] * size, OTHER_MONTH)


def many_trades(size, revision):
    return figures("other", [trade("sales", revision, "hq", f"{at:033}") for at in range(size)], OTHER_MONTH)


def many_companies(size, revision):
    head = f"hq{revision}"
    return tree(head, [(f"c{at}", head, 80) for at in range(1, size)], OTHER_MONTH)


def many_rates(size, revision):
    return rates(dict.fromkeys(CURRENCIES[:size], revision), OTHER_MONTH)


def fill(caller, load):
    for revision in range(1, 100_000):
        reply = caller.ask(load(revision))
        if reply["type"] != "loaded":
            assert reply["error"] == "not_saved" and revision > 1, reply
            return
    raise AssertionError("the memory never filled up")


def check_restart(name, load):
    print(name, flush=True)
    with Server(name, STET_MEMORY=MEMORY):
        caller = Caller()
        caller.load(tree("hq"))
        caller.load(sales("hq", 7))
        total = caller.ask(report("hq"))["total"]
        fill(caller, load)

    with Server(name, STET_MEMORY=MEMORY):
        assert Caller(timeout=30).ask(expand(total))["total"] == total


for kind, sizes in [
    (many_lines, [129, 1_025, 8_193, 10_000]),
    (many_trades, [1_025, 10_000]),
    (many_companies, [1_025, 2_000]),
    (many_rates, [1_025, len(CURRENCIES)]),
]:
    for size in sizes:
        check_restart(f"{kind.__name__}-{size}", lambda revision: kind(size, revision))
