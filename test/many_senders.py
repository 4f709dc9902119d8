#!/usr/bin/env python3
"""A month's unused figures mustn't hold up its reports, even if they fill the server's memory."""
import time

from harness import MONTH, Caller, running_server

MEMORY, REPORTS, CALLERS, BATCH = "128M", 200, 20, 250
REPORT = {"op": "report", "month": MONTH, "company": "hq", "currency": "EUR"}


def figures(company, amount):
    lines = [{"account": "sales", "amount": amount}]
    return {"op": "figures", "month": MONTH, "company": company, "currency": "EUR", "lines": lines}


def fill_with_strays():
    """Sends figures under new names until there's no memory for more. Returns those accepted."""
    callers, accepted = [Caller() for _ in range(CALLERS)], []
    for batch in range(1_000):
        for at, caller in enumerate(callers):
            names = [f"{batch}.{at}.{each}".ljust(40, "_") for each in range(BATCH)]
            caller.send(*[{**figures(name, 1), "id": name} for name in names])
        replies = [caller.receive() for caller in callers for _ in range(BATCH)]
        assert all(r.get("warning") == "not_in_tree" or r["error"] == "not_saved" for r in replies)
        accepted += [reply["id"] for reply in replies if reply["type"] == "loaded"]
        if any(reply["type"] == "error" for reply in replies):
            return accepted
    raise AssertionError("the memory never filled up")


def time_report(caller, unused):
    started = time.monotonic()
    assert caller.ask(**REPORT)["unused"] == unused
    return time.monotonic() - started


def check_later_reports_are_cheap(unused):
    """The machine may be busy with something else, so this has three tries."""
    for _ in range(3):
        caller = Caller()
        first = time_report(caller, unused)
        later = sum(time_report(caller, unused) for _ in range(REPORTS)) / REPORTS
        print(f"{first:.4f} s, and then {later:.4f} s a report", flush=True)
        if later < first / 3:
            return
    raise AssertionError("later reports cost about as much as the first")


with running_server(STET_MEMORY=MEMORY):
    loader = Caller()
    loader.load(op="ownership", companies=[{"company": "hq"}])
    loader.load(op="figures", company="hq", currency="EUR", lines=[])
    strays = fill_with_strays()
    check_later_reports_are_cheap({"count": len(strays), "companies": sorted(strays)[:1_000]})
