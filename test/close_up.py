#!/usr/bin/env python3
# Ten clients take turns to send to one server. Closing that up is about as quick as adding a row,
# however many blank rows there are.
import json
import os

import charts
from program import cpu_seconds, start, wait_for, write_chart

CLIENTS, COUNT = 10, 2000


# Returns the chart that's saved after the key, and the time for a session that uses it five times.
def edited(drawn, key):
    write_chart("c.json", drawn)
    began = cpu_seconds()
    editor, terminal = start("c.json", ".")
    os.write(terminal, b"u".join([key] * 5) + b"q")
    wait_for(terminal, b"\x1b[?1049l")  # It has left the full screen.
    assert editor.wait(timeout=20) == 0
    with open("c.json") as file:
        return json.load(file), cpu_seconds() - began


_, usual_seconds = edited(charts.turns(CLIENTS, COUNT), b"o")
for spacing, drop in [(3, 1), (500_000, 1), (1, COUNT)]:
    closed, seconds = edited(charts.turns(CLIENTS, COUNT, spacing, drop), b"z")
    assert closed == charts.turns(CLIENTS, COUNT, spacing=1, drop=0)
    assert seconds < 3 * usual_seconds, (seconds, usual_seconds)
