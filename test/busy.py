#!/usr/bin/env python3
# Ends the built program while it's busy. A simulation can't, since computing takes no time there.
import json
import os
import signal
import tempfile
import time
from pathlib import Path

import charts
from on_terminal import start, wait_for, watch

ENDINGS = [signal.SIGTERM, signal.SIGHUP]


# What a chart says, however many rows were added at its top.
def messages_of(drawn):
    top = drawn["messages"][0]["send_row"]
    return [{**it, "send_row": it["send_row"] - top, "arrival_row": it["arrival_row"] - top}
            for it in drawn["messages"]]


# Adds a process Z, types the keys, and ends the program. Returns the chart that it kept.
def kept_after(drawn, keys, ending, is_replaced=True):
    folder = Path(tempfile.mkdtemp(dir="."))
    file = folder / "c.json"
    file.write_text(json.dumps(drawn))
    editor, terminal = start("c.json", folder)
    if is_replaced:
        file.write_text("{}")
    os.write(terminal, b"pZ\r")
    wait_for(terminal, b"Not saved" if is_replaced else b" Z ")
    os.write(terminal, keys)
    watch(terminal, 0.5)

    began = time.monotonic()
    if ending == signal.SIGTERM:
        editor.terminate()
        watch(terminal, 5)
    else:
        os.close(terminal)
    status = editor.wait(timeout=10)
    assert (status, time.monotonic() - began < 5) == (-ending, True), (keys[:9], editor.stderr.read())

    names = sorted(path.name for path in folder.glob("c.json*"))
    assert names == (["c.json", "c.json.rescue-1"] if is_replaced else ["c.json"]), names
    assert not is_replaced or file.read_text() == "{}"
    kept = json.loads((folder / names[-1]).read_text())
    assert kept["processes"][1]["name"] == "Z"
    return kept


for ending in ENDINGS:
    # The chart has a mistake, so it opens at once, and mending that starts the search.
    for mended in [charts.rounds(400), charts.hard()]:
        drawn = json.loads(json.dumps(mended))
        drawn["messages"][0]["kind"] = "queued"
        assert kept_after(drawn, b"jc", ending)["messages"] in (drawn["messages"], mended["messages"])

    for is_replaced in [True, False]:
        kept = kept_after(charts.turns(10), b"j" + b"o" * 600, ending, is_replaced)
        assert messages_of(kept) == charts.turns(10)["messages"]
