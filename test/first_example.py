#!/usr/bin/env python3
"""Runs README.md's example as it's shown, but on this script's own port."""
import json
import re
import subprocess

from harness import PORT, Server, commands_after

starting = commands_after("Build the server and start it")
with Server(TOKENS=re.search(r"TOKENS=(\S+)", starting)[1]):
    address = re.search(r"--listen (\S+)", starting)[1].replace(":", "/")
    example = commands_after("In a second terminal")
    assert address in example
    printed = subprocess.check_output(["bash", "-c", example.replace(address, f"127.0.0.1/{PORT}")], timeout=60)

*first, group, opened = map(json.loads, printed.splitlines())
assert [reply["type"] for reply in first] == ["signed_in", "loaded", "loaded", "loaded", "waiting", "loaded"]
assert first[4]["missing"] == ["us"]
assert (group["id"], group["total"]["amount"], group["by_owner"]["parts"][1]["amount"]) == ("5", "450.00", "72.00")
assert [part["amount"] for part in opened["parts"]] == ["90.00", "360.00", "0.00"]
