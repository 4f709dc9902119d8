#!/usr/bin/env python3
"""While one connection's waiting reports are being tried again, other callers are still answered."""
import select

from harness import Caller, Server, figures, report, tree

COMPANIES, MAX_WAITING = 2_000, 5_000


def flat_tree(leaves):
    return tree("hq", [(name, "hq", 80) for name in leaves])


def report_of(company):
    return report(company, id=company)


with Server():
    waiter, other = Caller(), Caller()
    kept = [f"c{at}" for at in range(COMPANIES - 3)]
    other.load(flat_tree(kept + ["first", "last"]))
    for company in kept:
        other.load(figures(company, []))

    waiter.send(report_of("first"), *[report_of("hq")] * (MAX_WAITING - 2), report_of("last"))
    assert all(waiter.receive()["type"] == "waiting" for _ in range(MAX_WAITING))

    # Two companies are sold, so their reports are refused. That shows when the tries begin and end.
    # The reports in between go on waiting for hq.
    other.load(flat_tree(kept))
    assert waiter.receive()["id"] == "first"
    assert other.ask(report_of("c0"))["type"] == "report"
    has_ended = select.select([waiter.socket], [], [], 0.1)[0]
    assert not has_ended, "the other caller had to wait for all of the tries"
    assert waiter.receive()["id"] == "last"
