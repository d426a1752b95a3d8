#!/usr/bin/env python3
# Ends the built program while it's busy. A simulation can't, since computing takes no time there.
import json
import os
import signal
import tempfile
import time
from pathlib import Path

import charts
from program import start, wait_for, watch, write_chart

ENDINGS = [signal.SIGTERM, signal.SIGHUP]


# What a chart says, however many rows were added at its top.
def messages_of(drawn):
    top = drawn["messages"][0]["send_row"]
    return [{**it, "send_row": it["send_row"] - top, "arrival_row": it["arrival_row"] - top}
            for it in drawn["messages"]]


# Adds a process Z, types the keys, and ends the program. Returns the chart that it kept.
def kept_after(drawn, keys, ending, is_replaced=True, status=None):
    folder = Path(tempfile.mkdtemp(dir="."))
    file = folder / "c.json"
    write_chart(file, drawn)
    editor, terminal = start("c.json", folder)
    if is_replaced:
        file.write_text("{}")
    os.write(terminal, b"pZ\r")
    wait_for(terminal, b"Not saved" if is_replaced else b" Z ")
    os.write(terminal, keys)
    watch(terminal, 0.5)

    began = time.monotonic()
    if ending == signal.SIGTERM:
        editor.terminate()
        watch(terminal, 5)
    else:
        os.close(terminal)
    _, said = editor.communicate(timeout=10)
    assert time.monotonic() - began < 5, (keys[:9], said)
    assert editor.returncode == (status or -ending), (keys[:9], editor.returncode)

    names = sorted(path.name for path in folder.glob("c.json*"))
    assert names == (["c.json", "c.json.rescue-1"] if is_replaced else ["c.json"]), names
    assert not is_replaced or file.read_text() == "{}"
    kept = json.loads((folder / names[-1]).read_text())
    assert kept["processes"][1]["name"] == "Z"
    return kept


# The hard chart, below a jumped queue. It opens at once, and any edit that mends the queue freezes.
def about_to_freeze():
    drawn = charts.hard()
    for message in drawn["messages"]:
        message.update(send_row=message["send_row"] + 3, arrival_row=message["arrival_row"] + 3)
    jumped = charts.level([("queued", 1000, 1001)] * 2, [])["messages"]
    jumped[0].update(label="late", arrival_row=2)
    jumped[1].update(label="early")
    return {"processes": [{"id": 1000, "name": "Q"}, {"id": 1001, "name": "R"}] + drawn["processes"],
            "messages": jumped + drawn["messages"]}


# The cursor starts on Z, between Q and R, and the late head is at column 35 of row 5.
MOUSE_DRAG = b"\x1b[<0;35;5M\x1b[<32;35;3M\x1b[<0;35;3m"
FREEZES = [b"jx", b"jjb", b"hx", b"ljjj kk ", MOUSE_DRAG, b"jxq", b"jx\x03", b"jxjjjoxp\r"]

# Each of these takes a moment on a large chart, and leaves Z and the messages as they were.
BURSTS = [b"p\r", b"r1\rr2\r", b"<>", b"\x1b[HouUu", b"vv", b" lh "]

for ending in ENDINGS:
    # The chart has a mistake, so it opens at once, and mending that starts the search.
    for mended in [charts.rounds(400), charts.hard()]:
        drawn = json.loads(json.dumps(mended))
        drawn["messages"][0]["kind"] = "queued"
        assert kept_after(drawn, b"jc", ending)["messages"] in (drawn["messages"], mended["messages"])

    for is_replaced in [True, False]:
        kept = kept_after(charts.turns(10), b"j" + b"o" * 600, ending, is_replaced)
        assert messages_of(kept) == charts.turns(10)["messages"]

# Whatever the editor is busy with, the chart is as some whole key left it.
for at, keys in enumerate(FREEZES):
    drawn = about_to_freeze()
    kept = kept_after(drawn, keys, ENDINGS[at % 2], is_replaced=False)
    del kept["processes"][1]
    assert kept == drawn, keys

for at, keys in enumerate(BURSTS):
    kept = kept_after(charts.turns(10), b"ll" + keys * 400, ENDINGS[at % 2])
    assert messages_of(kept) == charts.turns(10)["messages"], keys

# With one client there are no races to list, so these exports don't fill the disk.
kept_after(charts.turns(1), b"e" * 3000, signal.SIGTERM)

# A program that's started with SIGHUP ignored gets no signal when its terminal is closed.
signal.signal(signal.SIGHUP, signal.SIG_IGN)
kept_after(about_to_freeze(), b"jx", signal.SIGHUP, is_replaced=False, status=130)
