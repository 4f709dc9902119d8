#!/usr/bin/env python3
"""While one connection's waiting reports are being tried again, other callers are still answered."""
import select

from harness import MONTH, Caller, running_server

COMPANIES, MAX_WAITING = 2_000, 5_000


def tree(leaves):
    return [{"company": "hq"}] + [{"company": name, "parent": "hq", "share": 80} for name in leaves]


def report_of(company):
    return {"id": company, "op": "report", "month": MONTH, "company": company, "currency": "EUR"}


with running_server():
    waiter, other = Caller(), Caller()
    kept = [f"c{at}" for at in range(COMPANIES - 3)]
    other.load(op="ownership", companies=tree(kept + ["first", "last"]))
    for company in kept:
        other.load(op="figures", company=company, currency="EUR", lines=[])

    waiter.send(report_of("first"), *[report_of("hq")] * (MAX_WAITING - 2), report_of("last"))
    assert all(waiter.receive()["type"] == "waiting" for _ in range(MAX_WAITING))

    # Two companies are sold, so their reports are refused. That shows when the tries begin and end.
    # The reports in between go on waiting for hq.
    other.load(op="ownership", companies=tree(kept))
    assert waiter.receive()["id"] == "first"
    assert other.ask(**report_of("c0"))["type"] == "report"
    has_ended = select.select([waiter.socket], [], [], 0.1)[0]
    assert not has_ended, "the other caller had to wait for all of the tries"
    assert waiter.receive()["id"] == "last"
