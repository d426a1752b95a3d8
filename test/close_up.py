#!/usr/bin/env python3
# Ten clients take turns to send to one server. Closing that up is about as quick as adding a row,
# however many blank rows there are.
import json
import os
import resource

from on_terminal import start, wait_for

CLIENTS, COUNT = 10, 2000


# A message is sent every `spacing` rows, and arrives `drop` rows lower.
def chart(spacing, drop):
    processes = [{"id": n, "name": f"p{n}"} for n in range(CLIENTS + 1)]
    messages = [
        {"label": f"m{n}", "kind": "queued", "from": 1 + n % CLIENTS, "to": 0,
         "send_row": spacing * n, "arrival_row": spacing * n + drop}
        for n in range(COUNT)
    ]
    return {"processes": processes, "messages": messages}


def cpu_seconds():
    usage = resource.getrusage(resource.RUSAGE_CHILDREN)
    return usage.ru_utime + usage.ru_stime


# Returns the chart that's saved after the key, and the time for a session that uses it five times.
def edited(drawn, key):
    with open("c.json", "w") as file:
        json.dump(drawn, file)

    began = cpu_seconds()
    editor, terminal = start("c.json", ".")
    os.write(terminal, b"u".join([key] * 5) + b"q")
    wait_for(terminal, b"\x1b[?1049l")  # It has left the full screen.
    assert editor.wait(timeout=20) == 0
    with open("c.json") as file:
        return json.load(file), cpu_seconds() - began


_, usual_seconds = edited(chart(3, 1), b"o")
for straggling in [chart(3, 1), chart(500_000, 1), chart(1, COUNT)]:
    closed, seconds = edited(straggling, b"z")
    assert closed == chart(1, 0)
    assert seconds < 3 * usual_seconds, (seconds, usual_seconds)
