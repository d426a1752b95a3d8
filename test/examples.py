#!/usr/bin/env python3
# Prints the charts in examples/.
from pathlib import Path

from program import output_of

PROJECT = Path(__file__).resolve().parent.parent


def lines_of(arguments):
    return output_of(arguments.split(), PROJECT).splitlines()


stale_page = lines_of("examples/stale-page.json --print --race 1")
assert "Findings: 1 race, 0 circles" in stale_page
assert "Race 1, the other way: read reaches disk before write" in stale_page

assert lines_of("examples/deadlock.json --print")[-2:] == [
    "Findings: 0 races, 1 circle",
    "× Circle of blocked senders: files is blocked sending alloc to memory;"
    " memory is blocked sending swap out to driver; driver is blocked sending log to files",
]
