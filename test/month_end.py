#!/usr/bin/env python3
"""Runs the built server through a month's end at full size, over real sockets.

The tree has as many companies and levels as it may, a connection has as many waiting reports as it
may, and one company has as many lines as it may. The others have LINES_EACH, or 20 by default.
"""
import os
import signal
from fractions import Fraction

from harness import Caller, Server, expand, figures, flags, line, numbered_tree, rates, report, show_time, trade

COMPANIES, LEVELS, MAX_LINES, MAX_WAITING = 2_000, 50, 10_000, 5_000
LINES = int(os.environ.get("LINES_EACH", 20))
RATES = {"EUR": "1", "USD": "0.917431192661", "JPY": "0.006172839506"}


def parent_of(company):
    """The first companies make one long chain, and the rest hang from its links."""
    return company - 1 if company < LEVELS else company % (LEVELS - 1)


def currency_of(company):
    return list(RATES)[company // 2 % len(RATES)]


def lines_of(company):
    """A quarter of the lines are trades with a neighbor, and the first of those disagrees."""
    count = MAX_LINES if company == 0 else LINES
    sign = 1 if company % 2 == 0 else -1
    lines = [
        trade("internal", sign * (100 + at) + (1 if at == 0 else 0), f"c{company ^ 1}", f"invoice {at}")
        for at in range(LINES // 4)
    ]
    for at in range(len(lines), count):
        lines.append(line(f"account-{at}", (company * 7919 + at * 104729) % 999983))
    return lines


def report_of(company):
    return report(f"c{company}", currency="USD")


def check_expansion(caller, total, by):
    parts, offset = [], 0
    while offset is not None:
        reply = caller.ask(expand(total, by=by, offset=offset))
        assert reply["total"] == total, reply
        parts += reply["parts"]
        offset = reply.get("next")
    assert sum(Fraction(p["amount"]) for p in parts) + Fraction(reply["rounding"]) == Fraction(total["amount"])
    return parts


def load_figures(caller):
    """Returns the group's result in euros, which is just the lines that aren't internal."""
    result = 0
    for company in range(COMPANIES):
        lines, currency = lines_of(company), currency_of(company)
        caller.load(figures(f"c{company}", lines, currency=currency))
        result += sum(each["amount"] for each in lines if "trade" not in each) * Fraction(RATES[currency])
    return result


def close_month():
    loader, reader = Caller(), Caller()
    loader.load(numbered_tree(COMPANIES, parent_of, "99.9999"))
    loader.load(rates(RATES))

    # Every request is sent before any reply is read, and the last is one too many.
    small_reports = [report_of(COMPANIES - 1 - at % 1_000) for at in range(MAX_WAITING)]
    reader.send({**report_of(0), "id": "group"}, *small_reports)
    assert all(reader.receive()["type"] == "waiting" for _ in range(MAX_WAITING))
    assert reader.receive()["error"] == "too_many_waiting"

    expected = show_time("loading", load_figures, loader) / Fraction(RATES["USD"])
    answers = show_time("waiting reports", lambda: [reader.receive() for _ in range(MAX_WAITING)])
    assert all(answer["type"] == "report" for answer in answers)

    group = show_time("the group's report", reader.ask, report_of(0))
    assert [group] == [{**answer, "id": "1"} for answer in answers if answer["id"] == "group"]
    assert abs(Fraction(group["total"]["amount"]) - expected) <= Fraction(1, 200)
    assert group["flagged"]["count"] == COMPANIES // 2
    assert show_time("flags", reader.ask, flags(group["total"]))["flags"] == group["flagged"]["flags"]

    loader.load(figures("c0", []))
    loader.socket.sendall(b" " * (4 << 20) + b"{}\n")
    assert loader.receive()["error"] == "invalid"
    return group["total"]


def drill_down(total):
    caller = Caller()
    show_time("expanding by owner", check_expansion, caller, total, "owner")
    show_time("expanding by account", check_expansion, caller, total, "account")
    parts = show_time("expanding by company", check_expansion, caller, total, "company")
    assert len(show_time("expanding a company", check_expansion, caller, parts[0], "company")) == MAX_LINES


with Server():
    group_total = close_month()
with show_time("restarting", lambda: Server(stopped_by=signal.SIGTERM)) as server:
    drill_down(group_total)
assert server.exit_code == 0
