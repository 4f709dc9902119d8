#!/usr/bin/env python3
"""Runs the built server through a month's end at full size, over real sockets.

The tree has as many companies and levels as it may, a connection has as many waiting reports as it
may, and one company has as many lines as it may. The others have LINES_EACH, or 20 by default.
"""
import os
import time
from fractions import Fraction

from harness import MONTH, Caller, start_server

COMPANIES, LEVELS, MAX_LINES, MAX_WAITING = 2_000, 50, 10_000, 5_000
LINES = int(os.environ.get("LINES_EACH", 20))
RATES = {"EUR": "1", "USD": "0.917431192661", "JPY": "0.006172839506"}


def parent_of(company):
    """The first companies make one long chain, and the rest hang from its links."""
    return company - 1 if company < LEVELS else company % (LEVELS - 1)


def currency_of(company):
    return list(RATES)[company // 2 % len(RATES)]


def lines_of(company):
    """A quarter of the lines are trades with a neighbor, and the first of those disagrees."""
    count = MAX_LINES if company == 0 else LINES
    sign = 1 if company % 2 == 0 else -1
    lines = [
        {
            "account": "internal",
            "amount": sign * (100 + at) + (1 if at == 0 else 0),
            "trade": {"partner": f"c{company ^ 1}", "reference": f"invoice {at}"},
        }
        for at in range(LINES // 4)
    ]
    for at in range(len(lines), count):
        lines.append({"account": f"account-{at}", "amount": (company * 7919 + at * 104729) % 999983})
    return lines


def report_of(company):
    return {"op": "report", "month": MONTH, "company": f"c{company}", "currency": "USD"}


def check_expansion(caller, total, by):
    parts, offset = [], 0
    while offset is not None:
        reply = caller.ask(op="expand", handle=total["handle"], by=by, offset=offset)
        assert reply["total"] == total, reply
        parts += reply["parts"]
        offset = reply.get("next")
    assert sum(Fraction(p["amount"]) for p in parts) + Fraction(reply["rounding"]) == Fraction(total["amount"])
    return parts


def timed(name, work):
    started = time.monotonic()
    result = work()
    print(f"{name}: {time.monotonic() - started:.2f} s", flush=True)
    return result


def load_figures(caller):
    """Returns the group's result in euros, which is just the lines that aren't internal."""
    result = 0
    for company in range(COMPANIES):
        lines, currency = lines_of(company), currency_of(company)
        caller.load(op="figures", company=f"c{company}", currency=currency, lines=lines)
        result += sum(line["amount"] for line in lines if "trade" not in line) * Fraction(RATES[currency])
    return result


def close_month():
    loader, reader = Caller(), Caller()
    subsidiaries = [
        {"company": f"c{c}", "parent": f"c{parent_of(c)}", "share": "99.9999"} for c in range(1, COMPANIES)
    ]
    loader.load(op="ownership", companies=[{"company": "c0"}] + subsidiaries)
    loader.load(op="rates", rates=RATES)

    # Every request is sent before any reply is read, and the last is one too many.
    small_reports = [report_of(COMPANIES - 1 - at % 1_000) for at in range(MAX_WAITING)]
    reader.send({**report_of(0), "id": "group"}, *small_reports)
    assert all(reader.receive()["type"] == "waiting" for _ in range(MAX_WAITING))
    assert reader.receive()["error"] == "too_many_waiting"

    expected = timed("loading", lambda: load_figures(loader)) / Fraction(RATES["USD"])
    answers = timed("waiting reports", lambda: [reader.receive() for _ in range(MAX_WAITING)])
    assert all(answer["type"] == "report" for answer in answers)

    report = timed("the group's report", lambda: reader.ask(**report_of(0)))
    assert [report] == [{**answer, "id": "1"} for answer in answers if answer["id"] == "group"]
    assert abs(Fraction(report["total"]["amount"]) - expected) <= Fraction(1, 200)
    assert report["flagged"]["count"] == COMPANIES // 2
    flags = timed("flags", lambda: reader.ask(op="flags", handle=report["total"]["handle"]))
    assert flags["flags"] == report["flagged"]["flags"]

    loader.load(op="figures", company="c0", currency="EUR", lines=[])
    loader.socket.sendall(b" " * (4 << 20) + b"{}\n")
    assert loader.receive()["error"] == "invalid"
    return report["total"]


def drill_down(total):
    caller = Caller()
    timed("expanding by owner", lambda: check_expansion(caller, total, "owner"))
    timed("expanding by account", lambda: check_expansion(caller, total, "account"))
    parts = timed("expanding by company", lambda: check_expansion(caller, total, "company"))
    assert len(timed("expanding a company", lambda: check_expansion(caller, parts[0], "company"))) == MAX_LINES


server = start_server()
try:
    group_total = close_month()
    server.kill()
    server.wait()
    server = timed("restarting", start_server)
    drill_down(group_total)
    server.terminate()
    assert server.wait(timeout=30) == 0
finally:
    server.kill()
