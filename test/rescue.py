#!/usr/bin/env python3
# Ends the built program in each way on a real terminal, which a fake can't show being closed. The
# chart is outside the working folder, and another program has replaced its file.
import os
import signal
import time
from pathlib import Path

from program import output_of, start, wait_for

THEIRS = '{"processes": [], "messages": []}'

EXITS = [
    ("quit", lambda editor, terminal: os.write(terminal, b"q"), 1),
    ("ctrl-c", lambda editor, terminal: os.write(terminal, b"\x03"), 1),
    ("sigterm", lambda editor, terminal: editor.terminate(), -signal.SIGTERM),
    ("closed", lambda editor, terminal: os.close(terminal), -signal.SIGHUP),
]

for name, end, status in EXITS:
    working, charts = Path(name, "working"), Path(name, "charts")
    working.mkdir(parents=True)
    charts.mkdir()
    editor, terminal = start("../charts/c.json", working)
    (charts / "c.json").write_text(THEIRS)
    os.write(terminal, b"pZebra\r")
    wait_for(terminal, b"Not saved")
    end(editor, terminal)
    _, said = editor.communicate(timeout=20)

    assert editor.returncode == status, (name, editor.returncode)
    assert sorted(os.listdir(charts)) == ["c.json", "c.json.rescue-1"], (name, said)
    assert os.listdir(working) == [] and (charts / "c.json").read_text() == THEIRS
    assert b"another program has changed" in said and b"../charts/c.json.rescue-1" in said, said
    assert "Zebra" in output_of([charts / "c.json.rescue-1", "--print"])

# A named pipe in the file's place mustn't keep the program waiting.
editor, terminal = start("c.json", ".")
os.write(terminal, b"pZebra\r")
deadline = time.monotonic() + 20
while not os.path.exists("c.json"):
    assert time.monotonic() < deadline, "it wasn't saved"
    time.sleep(0.05)
os.mkfifo("pipe")
os.rename("pipe", "c.json")
os.write(terminal, b"q")
assert editor.wait(timeout=20) == 1
assert Path("c.json").is_fifo() and "Zebra" in Path("c.json.rescue-1").read_text()

# A name needs room for ".rescue-1", so 246 bytes is the longest on a disk that allows 255.
longest = os.pathconf(".", "PC_NAME_MAX") - len(".rescue-1")
for size in [longest, longest + 1]:
    folder, name = Path(str(size)), "c" * size
    folder.mkdir()
    (folder / name).write_text('{"processes": [{"id": 0, "name": "A"}], "messages": []}')
    editor, terminal = start(name, folder)
    (folder / name).write_text(THEIRS)
    os.write(terminal, b"pZ\rq")
    if size > longest:
        wait_for(terminal, b'"name": "Z"')
    _, said = editor.communicate(timeout=20)

    assert editor.returncode == 1 and (folder / name).read_text() == THEIRS
    if size > longest:
        assert os.listdir(folder) == [name]
        assert b"can't save the chart, so it's printed above" in said, said
    else:
        assert '"name": "Z"' in (folder / f"{name}.rescue-1").read_text()
