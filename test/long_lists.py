#!/usr/bin/env python3
"""Reading a long list page by page mustn't work the whole list out again for each page."""
from statistics import mean

from harness import Caller, Server, check_ratio, expand, figures, flags, numbered_tree, report, timed, trade

COMPANIES, LINES = 2_000, 500


def load_group(caller):
    """Every line is a trade whose sides disagree, as when they're booked at each day's rate."""
    caller.load(numbered_tree(COMPANIES, lambda _: 0, 80))
    for company in range(COMPANIES):
        amount, partner = 100 if company % 2 == 0 else -101, f"c{company ^ 1}"
        lines = [trade(f"account-{company % 10}-{at}", amount, partner, f"invoice {at}") for at in range(LINES)]
        caller.load(figures(f"c{company}", lines))


def page_times(request):
    """How long each of the first ten pages takes, on a new connection."""
    caller, offset, times = Caller(), 0, []
    while offset is not None and len(times) < 10:
        reply, seconds = timed(caller.ask, {**request, "offset": offset})
        times.append(seconds)
        offset = reply.get("next")
    return times


def check_later_pages_are_cheap(request):
    def later_and_first():
        first, *later = page_times(request)
        return mean(later), first

    check_ratio(f"a later page of {request}", 1 / 3, later_and_first)


with Server():
    caller = Caller()
    load_group(caller)
    group = caller.ask(report("c0"))["total"]
    check_later_pages_are_cheap(flags(group))
    check_later_pages_are_cheap(expand(group, by="account"))
    check_later_pages_are_cheap(expand(group, by="company"))

    eliminations = caller.ask(expand(group, offset=COMPANIES))["parts"][0]
    assert eliminations["kind"] == "eliminations", eliminations
    check_later_pages_are_cheap(expand(eliminations, by="company"))
