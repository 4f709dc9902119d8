#!/usr/bin/env python3
"""Closing just the sending side cancels a connection's waiting reports. A scene can't do that."""
import socket

from harness import Caller, Server, report, sales, tree

with Server():
    stayer, leaver, loader = Caller(), Caller(timeout=30), Caller()
    loader.load(tree("hq", [("us", "hq", 80), ("de", "hq", 80)]))
    for caller in [stayer, stayer, leaver]:
        assert caller.ask(report("us"))["type"] == "waiting"

    leaver.socket.shutdown(socket.SHUT_WR)
    assert leaver.replies.read() == b""

    # Both of the other connection's reports come, though they have the same id.
    loader.load(sales("us", 500))
    assert [stayer.receive()["total"]["amount"] for _ in range(2)] == ["500.00", "500.00"]
