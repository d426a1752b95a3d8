#!/usr/bin/env python3
# Ten clients take turns to call one server. That's about as quick to print as blocking messages are.
import charts
from program import cpu_seconds, printed

CLIENTS, CALLS = 10, 1000


# Returns the findings, and the least time that it took to print them.
def timed_findings(request, response):
    drawn = charts.exchanges(CLIENTS, CALLS, request, response)
    times = []
    for _ in range(3):
        began = cpu_seconds()
        page = printed(drawn)
        times.append(cpu_seconds() - began)
    return page.partition("Findings: ")[2], min(times)


findings, seconds = timed_findings("call", "reply")
plain_findings, plain_seconds = timed_findings("blocking", "queued")

# A call races with those of the other clients since its own last one.
races = sum(min(n, CLIENTS - 1) for n in range(CALLS))
assert findings.startswith(f"{races:,} races, 0 circles\n")
assert findings == plain_findings
assert seconds < 3 * plain_seconds, (seconds, plain_seconds)
