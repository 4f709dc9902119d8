#!/usr/bin/env python3
"""Runs the built server through the longest period, with the largest tree in every month.

Each month has other parents, shares and rates. Each company has LINES_EACH lines, or 20 by default.
"""
import os
import select
import time
from fractions import Fraction

from harness import Caller, running_server

COMPANIES, LEVELS, LOADERS = 2_000, 50, 20
LINES = int(os.environ.get("LINES_EACH", 20))
MONTHS = [f"{year}-{month:02}" for year in (2025, 2026) for month in range(1, 13)]
REPORT = {"op": "report", "company": "c0", "currency": "EUR"}
PERIOD = {**REPORT, "month": MONTHS[0], "through": MONTHS[-1]}
SMALL_REPORT = {**REPORT, "month": "2030-01"}


def parent_of(company, at):
    """The first companies make one long chain, and the rest move along its links."""
    return company - 1 if company < LEVELS else (company + at) % (LEVELS - 1)


def share_of(at):
    return f"99.99{99 - 2 * at}"


def euro_in_dollars(at):
    return f"1.{90_000_000_007 + at * 1_234_567_891:012}"


def lines_of(company, at):
    """A quarter of the lines are trades, which the buyer books in the following month."""
    is_seller = company % 2 == 0
    trades = [
        {
            "account": "internal",
            "amount": 100 if is_seller else -100,
            "trade": {"partner": f"c{company ^ 1}", "reference": f"{at if is_seller else at - 1}/{line}"},
        }
        for line in range(LINES // 4)
    ]
    return trades + [
        {"account": f"account-{line}", "amount": (company * 7919 + line * 104729 + at) % 999983}
        for line in range(len(trades), LINES)
    ]


def load_all(loaders, loads):
    for at, loader in enumerate(loaders):
        loader.send(*loads[at::LOADERS])
    for at, loader in enumerate(loaders):
        assert all(loader.receive()["type"] == "loaded" for _ in loads[at::LOADERS])


def tree_and_rates(at):
    subsidiaries = [
        {"company": f"c{c}", "parent": f"c{parent_of(c, at)}", "share": share_of(at)} for c in range(1, COMPANIES)
    ]
    return [
        {"op": "ownership", "month": MONTHS[at], "companies": [{"company": "c0"}] + subsidiaries},
        {"op": "rates", "month": MONTHS[at], "rates": {"USD": 1, "EUR": euro_in_dollars(at)}},
    ]


def load_figures(loaders, at):
    """Returns the month's result in euros, which is just the lines that aren't internal."""
    loads = [
        {"op": "figures", "month": MONTHS[at], "company": f"c{c}", "currency": "USD", "lines": lines_of(c, at)}
        for c in range(COMPANIES)
    ]
    load_all(loaders, loads)
    dollars = sum(line["amount"] for load in loads for line in load["lines"] if "trade" not in line)
    return dollars / Fraction(euro_in_dollars(at))


def close_period():
    loaders, reader = [Caller() for _ in range(LOADERS)], Caller()
    load_all(loaders, [load for at in range(len(MONTHS)) for load in tree_and_rates(at)])
    assert len(reader.ask(**PERIOD)["missing"]) == len(MONTHS) * COMPANIES

    results = [load_figures(loaders, at) for at in range(len(MONTHS))]
    report = reader.receive()
    for total, exact in zip([report["total"], *report["by_month"]["parts"]], [sum(results), *results], strict=True):
        assert abs(Fraction(total["amount"]) - exact) <= Fraction(1, 200), total

    # The first month's costs have no sale in the period, and the last month's sales have no cost.
    assert report["flagged"]["count"] == len(MONTHS) * COMPANIES * (LINES // 4)
    for flag in report["flagged"]["flags"]:
        assert flag["clears"] == (flag["sides"][0]["booked"] == "100.00"), flag
    return report["total"]


def seconds_for(caller, request):
    started = time.monotonic()
    assert caller.ask(**request)["type"] != "error"
    return time.monotonic() - started


def check_time_against_the_months():
    """The machine may be busy with something else, so this has three tries."""
    for _ in range(3):
        caller = Caller()
        months = sum(seconds_for(caller, {**REPORT, "month": month}) for month in MONTHS)
        period = seconds_for(Caller(), PERIOD)
        print(f"the months: {months:.2f} s, and the period: {period:.2f} s", flush=True)
        if period < 2 * months:
            return
    raise AssertionError("the period takes much longer than its months together")


def check_others_are_answered(request):
    other = Caller()
    for _ in range(3):
        caller, waits, started = Caller(), [], time.monotonic()
        caller.send(request)
        while not select.select([caller.socket], [], [], 0.001)[0]:
            waits.append(seconds_for(other, SMALL_REPORT))
        taken = time.monotonic() - started
        assert caller.receive()["type"] != "error"
        print(f"{request['op']}: {taken:.2f} s, and others waited {max(waits):.3f} s at most", flush=True)
        if max(waits) < taken / 3:
            return
    raise AssertionError("another caller was held up")


def drill_down(total):
    """Follows each total's last subsidiary, or its last part, down to a line."""
    caller, started = Caller(), time.monotonic()
    while (reply := caller.ask(op="expand", handle=total["handle"]))["type"] == "parts":
        assert reply["total"] == total, reply
        if "next" not in reply:
            parts = sum(Fraction(part["amount"]) for part in reply["parts"])
            assert parts + Fraction(reply["rounding"]) == Fraction(total["amount"])
        total = [part for part in reply["parts"] if part["kind"] != "eliminations"][-1]
    assert reply["type"] == "source" and reply["total"] == total, reply
    print(f"down to a line: {time.monotonic() - started:.2f} s", flush=True)


with running_server():
    small = Caller()
    small.ask(op="ownership", month=SMALL_REPORT["month"], companies=[{"company": "c0"}])
    small.ask(op="figures", month=SMALL_REPORT["month"], company="c0", currency="EUR", lines=[])
    period_total = close_period()
    check_time_against_the_months()
    check_others_are_answered(PERIOD)
    check_others_are_answered({"op": "expand", "handle": period_total["handle"]})
    check_others_are_answered({"op": "flags", "handle": period_total["handle"]})

with running_server():
    drill_down(period_total)
