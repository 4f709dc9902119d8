#!/usr/bin/env python3
"""Reports that are asked for before their figures take at most about twice as long as afterwards.

The year that each company asks for has COMPANIES companies, or 500 by default.
"""
import os
import random
import resource
import tempfile
import threading
import time
from contextlib import contextmanager

from harness import Caller, running_server

YEAR = [f"2025-{month:02}" for month in range(1, 13)]


def parent_of(company):
    return (company - 1) // 10


def tree(month, companies):
    subsidiaries = [{"company": f"c{c}", "parent": f"c{parent_of(c)}", "share": "80.5"} for c in range(1, companies)]
    return {"op": "ownership", "month": month, "companies": [{"company": "c0"}] + subsidiaries}


def figures(months, companies):
    load = {"op": "figures", "currency": "EUR", "lines": [{"account": "sales", "amount": 1}]}
    return [{**load, "month": month, "company": f"c{c}"} for month in months for c in range(companies)]


def report_of(company, months):
    through = {"through": months[-1]} if len(months) > 1 else {}
    return {"op": "report", "id": f"c{company}", "company": f"c{company}", "currency": "EUR", "month": months[0], **through}


def results(months, companies):
    """Each company's result, by its report's id."""
    sizes = [1] * companies
    for company in reversed(range(1, companies)):
        sizes[parent_of(company)] += sizes[company]
    return {f"c{company}": f"{size * len(months)}.00" for company, size in enumerate(sizes)}


@contextmanager
def new_group(months, companies):
    """Starts an empty server, gives it the trees, and yields a connection to load figures on."""
    with tempfile.TemporaryDirectory(dir=".") as folder, running_server(folder):
        loader = Caller()
        load_all(loader, [tree(month, companies) for month in months])
        yield loader


def load_all(loader, loads):
    """Doesn't wait for the replies, and reads them as they come."""
    sender = threading.Thread(target=loader.send, args=loads)
    sender.start()
    assert all(loader.receive()["type"] == "loaded" for _ in loads)
    sender.join()


def ask_early(asked):
    for caller, request in asked:
        assert caller.ask(**request)["type"] == "waiting"


def check_nothing_more_came(callers):
    """Replies come in order, so any that's unread would come before this refusal."""
    for caller in callers:
        assert caller.ask(op="flags", handle="")["error"] == "unknown_handle"


def seconds_to_close(is_early, months, companies, loads, heads, connections):
    """Times the loads and a report on each of `heads`, which are shared out among the connections."""
    with new_group(months, companies) as loader:
        callers = [Caller() for _ in range(connections)]
        asked = [(callers[at % connections], report_of(head, months)) for at, head in enumerate(heads)]
        started = time.monotonic()
        if is_early:
            ask_early(asked)
        load_all(loader, loads)
        if not is_early:
            for caller, request in asked:
                caller.send(request)
        heard = [(id(caller), caller.receive()) for caller, _ in asked]
        taken = time.monotonic() - started

        expected = results(months, companies)
        assert sorted((to, reply["id"], reply["total"]["amount"]) for to, reply in heard) == sorted(
            (id(caller), request["id"], expected[request["id"]]) for caller, request in asked
        )
        check_nothing_more_came(callers)
        return taken


def check_time(name, factor, seconds):
    """Compares `seconds(True)` with `seconds(False)`. The machine may be busy, so this has three tries."""
    for _ in range(3):
        early, late = seconds(True), seconds(False)
        print(f"{name}: {early:.2f} s, against {late:.2f} s", flush=True)
        if early < factor * late:
            return
    raise AssertionError(f"{name}: waiting made it much slower")


def check_each_company_asks_for_its_year(companies):
    loads = figures(YEAR, companies)
    check_time(
        f"{companies} companies' years",
        2,
        lambda is_early: seconds_to_close(is_early, YEAR, companies, loads, range(companies), companies),
    )


def check_any_way_of_waiting():
    """Whoever asks for what, and in whatever order the figures come.

    These take about a second, so the factor leaves more room for a busy machine.
    """
    for name, months, companies, heads, connections in [
        ("each company's month", YEAR[:1], 2_000, range(2_000), 2_000),
        ("the group's month", YEAR[:1], 2_000, [0] * 200, 200),
        ("the group's quarter", YEAR[:3], 500, [0] * 200, 200),
        ("ten years on each connection", YEAR, 500, range(500), 50),
    ]:
        loads = figures(months, companies)
        orders = {"in order": loads, "in reverse": loads[::-1], "shuffled": random.Random(1).sample(loads, len(loads))}
        for order, sent in orders.items():
            check_time(
                f"{name}, {order}",
                3,
                lambda is_early: seconds_to_close(is_early, months, companies, sent, heads, connections),
            )


def check_bystanders_cost_nothing():
    """A load takes no longer for the connections that don't need it, whatever they're doing."""

    def seconds_to_load(has_bystanders):
        with new_group(YEAR, 500) as loader:
            lines = [{"account": f"a{at}", "amount": 1} for at in range(1_001)]
            load_all(loader, [{**figures(YEAR[:1], 500)[-1], "lines": lines}])
            handle = loader.ask(**report_of(499, YEAR[:1]))["total"]["handle"]

            # They're idle, or partway through a list, or waiting for c498, which sends nothing.
            callers = [Caller() for _ in range(2_000 if has_bystanders else 0)]
            ask_early((caller, report_of(498, YEAR[:1])) for caller in callers[0::4])
            ask_early((caller, report_of(498, YEAR)) for caller in callers[1::4])
            for caller in callers[2::4]:
                assert "next" in caller.ask(op="expand", handle=handle, by="account")

            started = time.monotonic()
            load_all(loader, figures(YEAR, 498))
            return time.monotonic() - started

    check_time("loads among bystanders", 2, seconds_to_load)


def check_one_company_is_late():
    with new_group(YEAR, 500) as loader:
        callers = {f"c{company}": Caller() for company in range(500)}
        ask_early((caller, report_of(company, YEAR)) for company, caller in enumerate(callers.values()))
        load_all(loader, figures(YEAR, 500)[:-1])
        held_up = {name: callers.pop(name) for name in ["c499", "c49", "c4", "c0"]}
        expected = results(YEAR, 500)
        assert all(caller.receive()["total"]["amount"] == expected[name] for name, caller in callers.items())

        leaver = held_up.pop("c49")
        check_nothing_more_came([leaver, *held_up.values()])
        leaver.replies.close()
        leaver.socket.close()
        load_all(loader, [tree(YEAR[-1], 499)])
        assert held_up["c499"].receive()["error"] == "unknown_company"
        assert held_up["c4"].receive()["total"]["amount"] == "1199.00"
        assert held_up["c0"].receive()["total"]["amount"] == "5999.00"
        check_nothing_more_came([*callers.values(), *held_up.values()])


_, most_files = resource.getrlimit(resource.RLIMIT_NOFILE)
resource.setrlimit(resource.RLIMIT_NOFILE, (most_files, most_files))

assert [results(YEAR, 500)[name] for name in ["c0", "c1", "c499"]] == ["6000.00", "1332.00", "12.00"]
assert results(YEAR, 2_000)["c0"] == "24000.00"
check_one_company_is_late()
check_each_company_asks_for_its_year(int(os.environ.get("COMPANIES", 500)))
check_bystanders_cost_nothing()
check_any_way_of_waiting()
