#!/usr/bin/env python3
# Ten clients take turns to call one server. That's about as quick to print as blocking messages are.
import json
import os
import resource
import subprocess

CLIENTS, CALLS = 10, 1000


def cpu_seconds():
    usage = resource.getrusage(resource.RUSAGE_CHILDREN)
    return usage.ru_utime + usage.ru_stime


# Returns the findings, and the least time that it took to print them.
def printed(request, response):
    processes = [{"id": n, "name": f"p{n}"} for n in range(CLIENTS + 1)]
    arrows = []
    for n in range(CALLS):
        client = 1 + n % CLIENTS
        arrows += [(request, client, 0), (response, 0, client)]
    messages = [
        {"label": f"m{row}", "kind": kind, "from": sender, "to": receiver,
         "send_row": row, "arrival_row": row}
        for row, (kind, sender, receiver) in enumerate(arrows)
    ]
    with open("calls.json", "w") as file:
        json.dump({"processes": processes, "messages": messages}, file)

    command = [os.environ["PROGRAM"], "calls.json", "--print"]
    times = []
    for _ in range(3):
        start = cpu_seconds()
        page = subprocess.run(command, check=True, capture_output=True, timeout=60).stdout.decode()
        times.append(cpu_seconds() - start)
    return page.partition("Findings: ")[2], min(times)


findings, seconds = printed("call", "reply")
plain_findings, plain_seconds = printed("blocking", "queued")

# A call races with those of the other clients since its own last one.
races = sum(min(n, CLIENTS - 1) for n in range(CALLS))
assert findings.startswith(f"{races:,} races, 0 circles\n")
assert findings == plain_findings
assert seconds < 3 * plain_seconds, (seconds, plain_seconds)
