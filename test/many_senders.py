#!/usr/bin/env python3
"""Counting a month's unused figures mustn't be done again for each of many reports."""
import time

from harness import MONTH, Caller, running_server

STRAYS, REPORTS, CALLERS = 20_000, 200, 20
REPORT = {"op": "report", "month": MONTH, "company": "hq", "currency": "EUR"}


def figures(company, amount):
    lines = [{"account": "sales", "amount": amount}]
    return {"op": "figures", "month": MONTH, "company": company, "currency": "EUR", "lines": lines}


def load_strays(names):
    callers = [Caller() for _ in range(CALLERS)]
    for at, caller in enumerate(callers):
        caller.send(*[figures(name, 1) for name in names[at::CALLERS]])
    for at, caller in enumerate(callers):
        assert all(caller.receive()["warning"] == "not_in_tree" for _ in names[at::CALLERS])


def time_report(caller, unused):
    started = time.monotonic()
    assert caller.ask(**REPORT)["unused"] == unused
    return time.monotonic() - started


def check_later_reports_are_cheap(unused):
    """The machine may be busy with something else, so this has three tries."""
    for _ in range(3):
        caller = Caller()
        first = time_report(caller, unused)
        later = sum(time_report(caller, unused) for _ in range(REPORTS)) / REPORTS
        print(f"{first:.4f} s, and then {later:.4f} s a report", flush=True)
        if later < first / 3:
            return
    raise AssertionError("later reports cost about as much as the first")


with running_server():
    loader = Caller()
    loader.load(op="ownership", companies=[{"company": "hq"}])
    loader.load(op="figures", company="hq", currency="EUR", lines=[])
    strays = [f"c{at}" for at in range(STRAYS)]
    load_strays(strays)
    check_later_reports_are_cheap({"count": STRAYS, "companies": sorted(strays)[:1_000]})
