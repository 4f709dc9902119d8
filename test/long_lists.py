#!/usr/bin/env python3
"""Reading a long list page by page mustn't work the whole list out again for each page."""
import time
from statistics import mean

from harness import MONTH, Caller, running_server

COMPANIES, LINES = 2_000, 500


def load_group(caller):
    """Every line is a trade whose sides disagree, as when they're booked at each day's rate."""
    subsidiaries = [{"company": f"c{c}", "parent": "c0", "share": 80} for c in range(1, COMPANIES)]
    caller.load(op="ownership", companies=[{"company": "c0"}] + subsidiaries)
    for company in range(COMPANIES):
        lines = [
            {
                "account": f"account-{company % 10}-{at}",
                "amount": 100 if company % 2 == 0 else -101,
                "trade": {"partner": f"c{company ^ 1}", "reference": f"invoice {at}"},
            }
            for at in range(LINES)
        ]
        caller.load(op="figures", company=f"c{company}", currency="EUR", lines=lines)


def page_times(request):
    """How long each of the first ten pages takes, on a new connection."""
    caller, offset, times = Caller(), 0, []
    while offset is not None and len(times) < 10:
        started = time.monotonic()
        reply = caller.ask(**request, offset=offset)
        times.append(time.monotonic() - started)
        offset = reply.get("next")
    return times


def check_later_pages_are_cheap(**request):
    """The machine may be busy with something else, so this has three tries."""
    for _ in range(3):
        first, *later = page_times(request)
        print(f"{request}: {first:.3f} s, and then {mean(later):.3f} s a page", flush=True)
        if mean(later) < first / 3:
            return
    raise AssertionError("later pages cost about as much as the first")


with running_server():
    caller = Caller()
    load_group(caller)
    group = caller.ask(op="report", month=MONTH, company="c0", currency="EUR")["total"]["handle"]
    check_later_pages_are_cheap(op="flags", handle=group)
    check_later_pages_are_cheap(op="expand", handle=group, by="account")
    check_later_pages_are_cheap(op="expand", handle=group, by="company")

    eliminations = caller.ask(op="expand", handle=group, offset=COMPANIES)["parts"][0]
    assert eliminations["kind"] == "eliminations", eliminations
    check_later_pages_are_cheap(op="expand", handle=eliminations["handle"], by="company")
