#!/usr/bin/env python3
"""Reports that are asked for before their figures take at most about twice as long as afterwards.

The year that each company asks for has COMPANIES companies, or 500 by default.
"""
import os
import random
import resource
import tempfile
import time
from contextlib import contextmanager

from harness import Caller, Server, check_ratio, expand, figures, line, load_all, numbered_tree, report, sales

YEAR = [f"2025-{month:02}" for month in range(1, 13)]


def parent_of(company):
    return (company - 1) // 10


def group_tree(month, companies):
    return numbered_tree(companies, parent_of, "80.5", month)


def all_sales(months, companies):
    return [sales(f"c{c}", 1, month) for month in months for c in range(companies)]


def report_of(company, months):
    through = {"through": months[-1]} if len(months) > 1 else {}
    return report(f"c{company}", months[0], id=f"c{company}", **through)


def results(months, companies):
    """Each company's result, by its report's id."""
    sizes = [1] * companies
    for company in reversed(range(1, companies)):
        sizes[parent_of(company)] += sizes[company]
    return {f"c{company}": f"{size * len(months)}.00" for company, size in enumerate(sizes)}


@contextmanager
def new_group(months, companies):
    """Starts an empty server, gives it the trees, and yields a connection to load figures on."""
    with tempfile.TemporaryDirectory(dir=".") as folder, Server(folder):
        loader = Caller()
        load_all([loader], [group_tree(month, companies) for month in months])
        yield loader


def ask_early(asked):
    for caller, request in asked:
        assert caller.ask(request)["type"] == "waiting"


def check_nothing_more_came(callers):
    """Replies come in order, so any that's unread would come before this refusal."""
    for caller in callers:
        assert caller.ask({"op": "flags", "handle": ""})["error"] == "unknown_handle"


def seconds_to_close(is_early, months, companies, loads, heads, connections):
    """Times the loads and a report on each of `heads`, which are shared out among the connections."""
    with new_group(months, companies) as loader:
        callers = [Caller() for _ in range(connections)]
        asked = [(callers[at % connections], report_of(head, months)) for at, head in enumerate(heads)]
        started = time.monotonic()
        if is_early:
            ask_early(asked)
        load_all([loader], loads)
        if not is_early:
            for caller, request in asked:
                caller.send(request)
        heard = [(id(caller), caller.receive()) for caller, _ in asked]
        taken = time.monotonic() - started

        expected = results(months, companies)
        assert sorted((to, reply["id"], reply["total"]["amount"]) for to, reply in heard) == sorted(
            (id(caller), request["id"], expected[request["id"]]) for caller, request in asked
        )
        check_nothing_more_came(callers)
        return taken


def check_time(name, factor, seconds):
    """Compares `seconds(True)` with `seconds(False)`."""
    check_ratio(name, factor, lambda: (seconds(True), seconds(False)))


def check_each_company_asks_for_its_year(companies):
    loads = all_sales(YEAR, companies)
    check_time(
        f"{companies} companies' years",
        2,
        lambda is_early: seconds_to_close(is_early, YEAR, companies, loads, range(companies), companies),
    )


def check_any_way_of_waiting():
    """Whoever asks for what, and in whatever order the figures come.

    These take about a second, so the factor leaves more room for a busy machine.
    """
    for name, months, companies, heads, connections in [
        ("each company's month", YEAR[:1], 2_000, range(2_000), 2_000),
        ("the group's month", YEAR[:1], 2_000, [0] * 200, 200),
        ("the group's quarter", YEAR[:3], 500, [0] * 200, 200),
        ("ten years on each connection", YEAR, 500, range(500), 50),
    ]:
        loads = all_sales(months, companies)
        orders = {"in order": loads, "in reverse": loads[::-1], "shuffled": random.Random(1).sample(loads, len(loads))}
        for order, sent in orders.items():
            check_time(
                f"{name}, {order}",
                3,
                lambda is_early: seconds_to_close(is_early, months, companies, sent, heads, connections),
            )


def check_bystanders_cost_nothing():
    """A load takes no longer for the connections that don't need it, whatever they're doing."""

    def seconds_to_load(has_bystanders):
        with new_group(YEAR, 500) as loader:
            lines = [line(f"a{at}", 1) for at in range(1_001)]
            loader.load(figures("c499", lines, YEAR[0]))
            total = loader.ask(report_of(499, YEAR[:1]))["total"]

            # They're idle, or partway through a list, or waiting for c498, which sends nothing.
            callers = [Caller() for _ in range(2_000 if has_bystanders else 0)]
            ask_early((caller, report_of(498, YEAR[:1])) for caller in callers[0::4])
            ask_early((caller, report_of(498, YEAR)) for caller in callers[1::4])
            for caller in callers[2::4]:
                assert "next" in caller.ask(expand(total, by="account"))

            started = time.monotonic()
            load_all([loader], all_sales(YEAR, 498))
            return time.monotonic() - started

    check_time("loads among bystanders", 2, seconds_to_load)


def check_one_company_is_late():
    with new_group(YEAR, 500) as loader:
        callers = {f"c{company}": Caller() for company in range(500)}
        ask_early((caller, report_of(company, YEAR)) for company, caller in enumerate(callers.values()))
        load_all([loader], all_sales(YEAR, 500)[:-1])
        held_up = {name: callers.pop(name) for name in ["c499", "c49", "c4", "c0"]}
        expected = results(YEAR, 500)
        assert all(caller.receive()["total"]["amount"] == expected[name] for name, caller in callers.items())

        leaver = held_up.pop("c49")
        check_nothing_more_came([leaver, *held_up.values()])
        leaver.close()
        loader.load(group_tree(YEAR[-1], 499))
        assert held_up["c499"].receive()["error"] == "unknown_company"
        assert held_up["c4"].receive()["total"]["amount"] == "1199.00"
        assert held_up["c0"].receive()["total"]["amount"] == "5999.00"
        check_nothing_more_came([*callers.values(), *held_up.values()])


_, most_files = resource.getrlimit(resource.RLIMIT_NOFILE)
resource.setrlimit(resource.RLIMIT_NOFILE, (most_files, most_files))

assert [results(YEAR, 500)[name] for name in ["c0", "c1", "c499"]] == ["6000.00", "1332.00", "12.00"]
assert results(YEAR, 2_000)["c0"] == "24000.00"
check_one_company_is_late()
check_each_company_asks_for_its_year(int(os.environ.get("COMPANIES", 500)))
check_bystanders_cost_nothing()
check_any_way_of_waiting()
