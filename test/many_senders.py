#!/usr/bin/env python3
"""A month's unused figures mustn't hold up its reports, even if they fill the server's memory."""
from harness import Caller, Server, check_ratio, figures, report, sales, timed, tree

MEMORY, REPORTS, CALLERS, BATCH = "128M", 200, 20, 250


def fill_with_strays():
    """Sends figures under new names until there's no memory for more. Returns those accepted."""
    callers, accepted = [Caller() for _ in range(CALLERS)], []
    for batch in range(1_000):
        for at, caller in enumerate(callers):
            names = [f"{batch}.{at}.{each}".ljust(40, "_") for each in range(BATCH)]
            caller.send(*[{**sales(name, 1), "id": name} for name in names])
        replies = [caller.receive() for caller in callers for _ in range(BATCH)]
        assert all(r.get("warning") == "not_in_tree" or r["error"] == "not_saved" for r in replies)
        accepted += [reply["id"] for reply in replies if reply["type"] == "loaded"]
        if any(reply["type"] == "error" for reply in replies):
            return accepted
    raise AssertionError("the memory never filled up")


def time_report(caller, unused):
    reply, seconds = timed(caller.ask, report("hq"))
    assert reply["unused"] == unused
    return seconds


def check_later_reports_are_cheap(unused):
    def later_and_first():
        caller = Caller()
        first = time_report(caller, unused)
        return sum(time_report(caller, unused) for _ in range(REPORTS)) / REPORTS, first

    check_ratio("a later report", 1 / 3, later_and_first)


with Server(STET_MEMORY=MEMORY):
    loader = Caller()
    loader.load(tree("hq"))
    loader.load(figures("hq", []))
    strays = fill_with_strays()
    check_later_reports_are_cheap({"count": len(strays), "companies": sorted(strays)[:1_000]})
