#!/usr/bin/env python3
# Prints a chart far larger than a whiteboard, whose races can be counted by hand.
import json
import os
import subprocess

CLIENTS, EACH = 20, 50
COUNT = CLIENTS * EACH

processes = [{"id": 0, "name": "server"}]
processes += [{"id": n, "name": f"client{n}"} for n in range(1, CLIENTS + 1)]
messages = [
    {"label": f"m{n}", "kind": "queued", "from": 1 + n % CLIENTS, "to": 0,
     "send_row": 1_000_000 * n, "arrival_row": 1_000_000 * n + n % 2}
    for n in range(COUNT)
]
with open("large.json", "w") as file:
    json.dump({"processes": processes, "messages": messages}, file)

# Two messages race unless they come from the same client.
races = COUNT * (COUNT - EACH) // 2
command = [os.environ["PROGRAM"], "large.json", "--print", "--race", str(races)]
page = subprocess.run(command, check=True, capture_output=True, timeout=60).stdout.decode()
assert f"Findings: {races:,} races, 0 circles" in page
assert page.count("◆ Race ") == races
assert f"the other way: m{COUNT - 1} reaches server before m{COUNT - 2}" in page
assert page.count("●") == 2 * COUNT
