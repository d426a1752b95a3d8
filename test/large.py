#!/usr/bin/env python3
# Prints a chart far larger than a whiteboard, whose races can be counted by hand.
import charts
from program import printed

CLIENTS, EACH = 20, 50
COUNT = CLIENTS * EACH

# The messages are far apart, and every other one is bent.
drawn = charts.turns(CLIENTS, COUNT, spacing=1_000_000, drop=0)
for message in drawn["messages"][1::2]:
    message["arrival_row"] += 1

# Two messages race unless they come from the same client.
races = COUNT * (COUNT - EACH) // 2
page = printed(drawn, "--race", str(races))
assert f"Findings: {races:,} races, 0 circles" in page
assert page.count("◆ Race ") == races
assert f"the other way: m{COUNT - 1} reaches p0 before m{COUNT - 2}" in page
assert page.count("●") == 2 * COUNT
