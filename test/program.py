# Runs the built program to print a chart or on a real terminal, for the scripts beside this file.
import atexit
import fcntl
import json
import os
import pty
import resource
import select
import struct
import subprocess
import termios
import time

PROGRAM = os.environ["PROGRAM"]


def write_chart(path, drawn):
    with open(path, "w") as file:
        json.dump(drawn, file)


def output_of(arguments, timeout=60):
    return subprocess.check_output([PROGRAM, *arguments], timeout=timeout).decode()


def printed(drawn, *options, timeout=60):
    write_chart("c.json", drawn)
    return output_of(["c.json", "--print", *options], timeout=timeout)


# The time that's been used by all the runs that have ended.
def cpu_seconds():
    usage = resource.getrusage(resource.RUSAGE_CHILDREN)
    return usage.ru_utime + usage.ru_stime


def start(path, folder):
    terminal, its_side = pty.openpty()
    fcntl.ioctl(terminal, termios.TIOCSWINSZ, struct.pack("4H", 24, 80, 0, 0))
    editor = subprocess.Popen(
        [PROGRAM, path], cwd=folder, stdin=its_side, stdout=its_side, stderr=subprocess.PIPE,
        env={**os.environ, "TERM": "xterm"}, start_new_session=True,
        preexec_fn=lambda: fcntl.ioctl(0, termios.TIOCSCTTY, 0),
    )
    atexit.register(editor.kill)
    os.close(its_side)
    wait_for(terminal, b"q quit")
    return editor, terminal


def wait_for(terminal, text):
    shown = b""
    while text not in shown:
        assert select.select([terminal], [], [], 20)[0], f"it didn't show {text}, but {shown}"
        shown += os.read(terminal, 65536)


# Takes what the program draws, as a terminal would, for this long or until it ends.
def watch(terminal, seconds):
    deadline = time.monotonic() + seconds
    while select.select([terminal], [], [], max(deadline - time.monotonic(), 0))[0]:
        try:
            if not os.read(terminal, 65536) or time.monotonic() > deadline:
                return
        except OSError:  # Nothing has the terminal open.
            return
