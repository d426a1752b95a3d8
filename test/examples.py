#!/usr/bin/env python3
# Prints the charts in examples/, and follows the keys and the commands that README.md shows.
import os
import re
import shutil
from pathlib import Path

from program import output_of, start, wait_for

PROJECT = Path(__file__).resolve().parent.parent
README = (PROJECT / "README.md").read_text(encoding="utf-8")
shutil.copytree(PROJECT / "examples", "examples")


def lines_of(arguments):
    return output_of(arguments.split()).splitlines()


stale_page = lines_of("examples/stale-page.json --print --race 1")
assert "Findings: 1 race, 0 circles" in stale_page
assert "Race 1, the other way: read reaches disk before write" in stale_page

assert lines_of("examples/deadlock.json --print")[-2:] == [
    "Findings: 0 races, 1 circle",
    "× Circle of blocked senders: files is blocked sending alloc to memory;"
    " memory is blocked sending swap out to driver; driver is blocked sending log to files",
]

table = README.partition("## Drawing a first race")[2].partition("\n## ")[0]
keys = [key for cell in re.findall(r"^\| (`.*?`) \|", table, re.M) for key in cell.split()]
typed = "".join({"`Enter`": "\r", "`Space`": " "}.get(key, key.strip("`")) for key in keys)
editor, terminal = start("first.json", ".")
os.write(terminal, typed.encode())
wait_for(terminal, b"\x1b[?1049l")  # It has left the full screen.
assert editor.wait(timeout=20) == 0

shown = re.findall(r"```console\n\$ tmp/main (.*?)\n(.*?)```", README, re.S)
assert len(shown) == README.count("```console") > 0
for arguments, expected in shown:
    assert output_of(arguments.split()) == expected, arguments
