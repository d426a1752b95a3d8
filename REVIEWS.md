# Reviews

## 2027-01-08, of bafd002

Both bugs use this script. `python3 chart.py ROUNDS > c.json` writes a chart of seven clients and three
servers. In each round a client calls a server, the server replies, and a server sends a client a
blocking message. They're chosen at random, every arrow is level, and the only findings are races.

```python
import json, sys
x, arrows = 1, []
for _ in range(int(sys.argv[1])):
    x = x * 48271 % 2147483647
    client, server = x % 7, 7 + x // 7 % 3
    arrows += [("call", client, server), ("reply", server, client),
               ("blocking", 7 + x // 21 % 3, x // 63 % 7)]
print(json.dumps({
    "processes": [{"id": n, "name": f"p{n}"} for n in range(10)],
    "messages": [{"label": f"m{n}", "kind": kind, "from": a, "to": b, "send_row": n, "arrival_row": n}
                 for n, (kind, a, b) in enumerate(arrows)]}))
```

### Bug 1: closing the terminal, or SIGTERM, loses the chart while the editor is busy
**Input.** Write 400 rounds, and change the first message's kind to "queued", so that it opens at once.
1. Open c.json, and let another program replace it with `{}`.
2. Add a process Z, and wait for "Not saved: … Quitting writes a rescue file."
3. Press `j` and `c`, which makes the first message a call again. The editor freezes, for about 29 s.
4. A second later, close the terminal or send SIGTERM.

**Right answer.** c.json.rescue-1 has the chart with Z. Rule 6 of NOTES.md, "Saving" in README.md and the
warning all promise that. Closing the terminal is just what a user does to a frozen program.

**What it did.** It ended 5 s later, with "stopped: the grace period after a signal ran out". There's no
rescue and nothing is printed, so all the work since the last good save is lost. If c.json isn't
replaced, only the last edit is lost. `q` and Ctrl-C wait out the freeze, and lose nothing.

It doesn't take a slow search. On case 6 of the `z` ticket (2,000 queued messages), I sent `j` and 150 `o`
at once, and closed the terminal 0.5 s later. It stopped in the same way, and the file had none of the rows.

### Bug 2: ten processes take minutes, where README.md's limit is 0.2 s
**Input.** `tmp/main c.json --print`, on the script's charts as they are.

**Right answer.** A second or so. For blocking messages to processes that also make calls, "Limits" says
that "2,000 random messages took 0.2 s among 10 processes", and 9 s is its longest time for any chart.
The owner accepted a slow search "so long as README.md gives the limit". These charts are random, and
within that size.

**What it did.**

| Rounds | Messages | Time |
|-|-|-|
| 166 | 498 | 0.6 s |
| 333 | 999 | 14 s |
| 400 | 1,200 | 29 s |
| 666 | 1,998 | 207 s |

That's about the fourth power of the size. The editor freezes as long at an edit. Other random charts of
2,000 calls, replies and blocking messages among 30 processes took up to 44 s, where README.md gives 1 s.

### For the owner to decide
- **Should a mistake anywhere bring back false races everywhere?** A calls S (c), S queues go to T, U
  queues x to S, and S replies (ok). Then T sends A a blocking n, and queues y to S. Only x and c race.
  Now add an unanswered call between two other processes, as there is whenever a call's reply is yet to
  be drawn. That adds "Race 2 at S: y from T could arrive before x from U", whose alternative has A
  taking n in the middle of its call. Nothing on the screen or in the export says that the sixth rule was
  dropped. NOTES.md allows this under "Other rules", but its rules 2 and 4 make no exception.
- **Should a chart that can't be rescued have somewhere else to go?** Both places for a rescue use the
  chart's name plus ".rescue-1". With a file name of 252 bytes neither can be written, so the chart is
  only printed, which is no use if the terminal was closed. That's rare.

### Tried, with nothing wrong
- 90,000 random charts of about 4 to 20 messages with no mistake, against a model of the six rules that I
  wrote afresh: the races, the arrows as printed, and which arrivals 230,000 alternatives keep in order.
- 2,800 random charts with all kinds of message and mistake. `z` kept the findings, and `z z u` brought
  back the chart. 150 random keys and mouse events on each, on screens from 8 by 12 up, caused no panic.
- Two editors on one file, a link, a dangling link, and a file that was cut short or replaced by a folder
  or a pipe. SIGTERM, SIGHUP, SIGINT and SIGQUIT during a drag. Invalid files, and a chart from a pipe.
- Wide, combining and invisible names, pasted text, a screen of 1 by 1, dragging off the chart, repeated
  exports, 400 processes, rows past a billion, and `z` and `e` on 2,000 messages.

## 2027-01-08, second review, of 7083598

The code is the same as in the review above, so its two bugs are still open. This one looked elsewhere.

### Bug 3: a mouse drag straight down a line at the screen's edge gives the message another receiver
**Input.** A terminal of 100 by 24, and a new chart. Screen cells are counted from 1.
1. Press `p` and Enter twelve times, for P1 to P12, and `h` eleven times to get back to P1.
2. Type `jlllll l jhh ll hhhhhh`, with its spaces. That draws m1 from P6 and m2 from P5, both to P7,
   where they race. P7's line is in the screen's last column.
3. Press the mouse on m1's head, at column 100 of row 3. Drag it straight down three rows, and let go.

**Right answer.** m1 still goes to P7, and arrives three rows lower, so there's still one race. The pointer
never moved sideways, and README.md says "Drop the head lower down for a message that arrives later. The
mouse can drag too." The same drag does just that on a line that's further from the edge.

**What it did.** The page ran to the right, and the head jumped a process for each row. The saved chart has
m1 going from P6 to **P10**, and "0 races". A click on the head that slips one cell left and back is enough
too: it leaves m1 going to P9. The new arrow is on the screen and `u` takes it back, so no work is lost.

It takes a chart that's wider than the screen, and a line in the last two columns. A line in column 2 or 3
of a page that's scrolled does the same to the left. At 80 by 24 I saw it with the processes app, pager,
disk, fs, net, log and init, and "page fault at 0x1000" from app to pager. A head that was dragged
straight down net's line ended on init's.

### For the owner to decide
- **Should a rescue be as private as its chart?** A save keeps a chart's mode of 600, but its rescue is
  written with 644, so other users can read it. So is the chart's own file, if it was removed and is
  written again.

### Tried, with nothing wrong
- 6,000 random charts of 3 to 24 messages with bent arrows, which could have circles, jumped queues and
  broken calls. I read the printed arrows back, and compared the races and 17,800 alternatives with a
  fresh model of the first five rules. No alternative broke a rule, or swapped other arrivals needlessly.
- The time for an alternative, above all of arrivals that are drawn far apart, on 1,400 random or repeating
  charts of up to 2,000 messages. None took over 0.5 s. I left out charts as slow as those of bug 2.
- 2,000 messages in flight at once, a circle of 2,000, and 1,000 nested calls. Each prints in under 1 s.
- Ctrl-Z, and then `fg`, `bg`, `kill`, `exit` or a closed terminal, with and without a replaced file. The
  chart was always saved or rescued.
- 200 random runs of keys and pastes on a real terminal, sent all at once, one at a time, and with
  resizes in between. All three gave the same files and exports.
- The mouse under the help and while a name is typed. Rescues of file names with spaces, quotes, a line
  break or bytes that aren't UTF-8. A file or its folder that's renamed during editing, a hard link, another
  program's JSON, and `--race` out of range.

I couldn't try a file or a folder that the user may not write, since I ran as root.
