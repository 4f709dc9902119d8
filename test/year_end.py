#!/usr/bin/env python3
"""Runs the built server through the longest period, with the largest tree in every month.

Each month has other parents, shares and rates. Each company has LINES_EACH lines, or 20 by default.
"""
import os
import select
import time
from fractions import Fraction

from harness import (
    Caller, Server, check_ratio, expand, figures, flags, line, load_all, numbered_tree, rates, report, show_time,
    timed, trade, tree,
)

COMPANIES, LEVELS, LOADERS = 2_000, 50, 20
LINES = int(os.environ.get("LINES_EACH", 20))
MONTHS = [f"{year}-{month:02}" for year in (2025, 2026) for month in range(1, 13)]
PERIOD = report("c0", MONTHS[0], through=MONTHS[-1])
SMALL_MONTH = "2030-01"


def parent_of(company, at):
    """The first companies make one long chain, and the rest move along its links."""
    return company - 1 if company < LEVELS else (company + at) % (LEVELS - 1)


def share_of(at):
    return f"99.99{99 - 2 * at}"


def euro_in_dollars(at):
    return f"1.{90_000_000_007 + at * 1_234_567_891:012}"


def lines_of(company, at):
    """A quarter of the lines are trades, which the buyer books in the following month."""
    is_seller = company % 2 == 0
    amount, sold_in = (100, at) if is_seller else (-100, at - 1)
    trades = [trade("internal", amount, f"c{company ^ 1}", f"{sold_in}/{number}") for number in range(LINES // 4)]
    return trades + [
        line(f"account-{number}", (company * 7919 + number * 104729 + at) % 999983)
        for number in range(len(trades), LINES)
    ]


def tree_and_rates(at):
    return [
        numbered_tree(COMPANIES, lambda company: parent_of(company, at), share_of(at), MONTHS[at]),
        rates({"USD": 1, "EUR": euro_in_dollars(at)}, MONTHS[at]),
    ]


def load_figures(loaders, at):
    """Returns the month's result in euros, which is just the lines that aren't internal."""
    loads = [figures(f"c{c}", lines_of(c, at), MONTHS[at], "USD") for c in range(COMPANIES)]
    load_all(loaders, loads)
    dollars = sum(each["amount"] for load in loads for each in load["lines"] if "trade" not in each)
    return dollars / Fraction(euro_in_dollars(at))


def close_period():
    loaders, reader = [Caller() for _ in range(LOADERS)], Caller()
    load_all(loaders, [load for at in range(len(MONTHS)) for load in tree_and_rates(at)])
    assert len(reader.ask(PERIOD)["missing"]) == len(MONTHS) * COMPANIES

    results = [load_figures(loaders, at) for at in range(len(MONTHS))]
    period = reader.receive()
    for total, exact in zip([period["total"], *period["by_month"]["parts"]], [sum(results), *results], strict=True):
        assert abs(Fraction(total["amount"]) - exact) <= Fraction(1, 200), total

    # The first month's costs have no sale in the period, and the last month's sales have no cost.
    assert period["flagged"]["count"] == len(MONTHS) * COMPANIES * (LINES // 4)
    for flag in period["flagged"]["flags"]:
        assert flag["clears"] == (flag["sides"][0]["booked"] == "100.00"), flag
    return period["total"]


def seconds_for(caller, request):
    reply, seconds = timed(caller.ask, request)
    assert reply["type"] != "error"
    return seconds


def check_time_against_the_months():
    def period_and_months():
        caller = Caller()
        months = sum(seconds_for(caller, report("c0", month)) for month in MONTHS)
        return seconds_for(Caller(), PERIOD), months

    check_ratio("the period against its months", 2, period_and_months)


def check_others_are_answered(request):
    other = Caller()

    def longest_wait_and_whole():
        caller, waits, started = Caller(), [], time.monotonic()
        caller.send(request)
        while not select.select([caller.socket], [], [], 0.001)[0]:
            waits.append(seconds_for(other, report("c0", SMALL_MONTH)))
        taken = time.monotonic() - started
        assert caller.receive()["type"] != "error"
        return max(waits), taken

    check_ratio(f"another caller's longest wait during {request['op']}", 1 / 3, longest_wait_and_whole)


def drill_down(total):
    """Follows each total's last subsidiary, or its last part, down to a line."""
    caller = Caller()
    while (reply := caller.ask(expand(total)))["type"] == "parts":
        assert reply["total"] == total, reply
        if "next" not in reply:
            parts = sum(Fraction(part["amount"]) for part in reply["parts"])
            assert parts + Fraction(reply["rounding"]) == Fraction(total["amount"])
        total = [part for part in reply["parts"] if part["kind"] != "eliminations"][-1]
    assert reply["type"] == "source" and reply["total"] == total, reply


with Server():
    small = Caller()
    small.load(tree("c0", month=SMALL_MONTH))
    small.load(figures("c0", [], SMALL_MONTH))
    period_total = close_period()
    check_time_against_the_months()
    check_others_are_answered(PERIOD)
    check_others_are_answered(expand(period_total))
    check_others_are_answered(flags(period_total))

with Server():
    show_time("down to a line", drill_down, period_total)
