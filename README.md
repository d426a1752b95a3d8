# Message Race Sketchbook

This is a terminal program for people who design systems of communicating processes, such as a
microkernel. You draw a sequence chart, with a vertical line for each process and an arrow for each
message. As you draw, it finds the *races*, which are arrivals that could happen in a different order
from the one drawn, and the circles of processes that block each other. It can redraw any race the other
way, and export the chart as text.

## Running it
Build the program with `stet build`, which writes tmp/main. Then `tmp/main FILE` opens that chart in the
editor, or starts a new one, and saves it as you go. Without a name, it uses chart.json.

With `--print` it opens no editor, and prints the chart and its findings. Adding `--race 1` also prints
the first race the other way. In this example, a pager could read a page before the write of it has
reached the disk:

```console
$ tmp/main examples/stale-page.json --print --race 1
  app            pager           disk
 ──┬──          ───┬───         ───┬──
   ●──── write ───────────────────►◆
   ●════ fault ═══►○               ╎
   ╎               ●════ read ════►◆
   ╎               ○◄─── data ─────●
   ○◄── resume ────●               ╎

──► queued   ══► blocking   ◆ racing   × stuck   ! jumps the queue

Findings: 1 race, 0 circles
◆ Race 1 at disk: read from pager could arrive before write from app

Race 1, the other way: read reaches disk before write

  app            pager           disk
 ──┬──          ───┬───         ───┬──
   ●──── write ─────────────────╮  ╎
   ●════ fault ═══►○            │  ╎
   ╎               ●═══ read ═════►◆
   ╎               ╎            ╰─►◆
   ╎               ○◄── data ──────●
   ○◄── resume ────●               ╎
```

The other example, examples/deadlock.json, has three processes that block each other.

## Drawing a first race
Run `tmp/main first.json`, and press these keys in order.

| Keys | What happens |
|-|-|
| `p` `A` `Enter` `p` `S` `Enter` `p` `B` `Enter` | This adds the processes A, S and B, and leaves the cursor on B |
| `j` `Space` `h` `Space` | This moves down B's line, and draws a message from there to S |
| `j` `h` `Space` `l` `Space` | This moves to A's line, a row lower, and draws a message from there to S |
| `v` | This shows the race the other way, beside the chart as you drew it |
| `q` | This quits, and the chart is in first.json |

Nothing makes A wait for B, so either message could reach S first. The editor says so as soon as you've
drawn the second one, and so does a print:

```console
$ tmp/main first.json --print
  A               S               B
 ─┬─             ─┬─             ─┬─
  ╎               ◆◄──── m1 ──────●
  ●───── m2 ─────►◆               ╎

──► queued   ══► blocking   ◆ racing   × stuck   ! jumps the queue

Findings: 1 race, 0 circles
◆ Race 1 at S: m2 from A could arrive before m1 from B
```

## Keys
An arrow has two *ends*: its tail is the send, and its head is the arrival. Drop the head lower down for
a message that arrives later. The mouse can drag too.

| Key | What it does |
|-|-|
| arrows, `hjkl` | Move the cursor. On an end, ↑ marks what must come before it, and ↓ what must come after |
| Page Up, Page Down, Home, End | Move ten rows, to the first row, or to the row below the last |
| `p` | Add a process |
| space, enter | Start an arrow, or pick up an end or a process's name. Again to drop, or Esc to cancel |
| `b` | Switch a message between queued `──►` and blocking `══►`. A call or a reply becomes queued |
| `c` | Make a message a call `━━►`, or a call a reply `┄┄►` |
| `r` | Rename the process or the message |
| `x`, Delete | Remove the process, the message or the blank row |
| `o`, `<`, `>` | Add a blank row, move a column |
| `z` | Close up the whole chart: straighten the arrows that it can, and remove every blank row |
| `u`, `U` | Undo, redo |
| tab or `n`, `N` | Select the next finding, or the previous one |
| `v` | View the selected race the other way, or all of the selected circle's waits. The arrows scroll |
| `e` | Export to sketch-1.txt, sketch-2.txt and so on, with the selected race the other way |
| `?`, `q` | Help, quit |

Closing up brings each head up to its tail's row, unless it would pass another end on its own line, so
the findings stay the same. The tails keep their order. The cursor follows the nearest end that was on or
above its row, and one `u` takes it all back.

## Kinds of message
The sender of a queued message goes straight on, and its queued messages to one process arrive in the
order sent. The sender of a blocking message waits until it's taken.

A call is a blocking message whose sender goes on waiting until its reply arrives. A reply never blocks,
and is in no queue. It answers the nearest call that arrived above it from the process that it goes to,
unless a higher reply answers that one. A new arrow that would answer a waiting call starts as a reply.

## Findings
There are four kinds of finding. All but a race count as *mistakes* in the chart.

- `◆` **A race** is two arrivals at one process, neither of which is a reply or forced to come first.
  Its *alternative* is the chart redrawn with those two the other way.
- `×` **A circle** is a ring of blocked senders, each waiting for the next. A caller is one until its
  reply is sent. If one of them is instead waiting for a message that can't be sent yet, it's called a
  circle of waits. A circle that's behind another isn't listed, since the processes never get to it. It
  shows up once the first is mended. If the panel is too small for a circle, `v` shows the rest.
- `!` **A jumped queue** is a queued message that's drawn arriving before an earlier one from its sender.
- `?` **A broken call** is a call that's never answered, a stray reply that answers no call, or a busy
  caller, which is drawn sending or taking something before its reply arrives. Only the first thing that
  a busy caller does is named and marked.

Six rules force one event to come before another, and they're in
[NOTES.md](NOTES.md#the-six-rules-of-order). Check that they fit your kernel.

The sixth is that a caller does nothing until its reply arrives. A mistake anywhere in a chart turns it
off, and the ↑ and ↓ marks, the races and the alternatives then go by the first five alone. So if the
chart also has a call and a race, it says "Some races may be false until the other findings are mended."
That's above the findings, on the screen and in an export, and below the race that `v` shows. It isn't a
finding itself.

## Saving
The chart is saved as you draw, but never over a file that another program has changed. When the
program ends, by `q`, Ctrl-C, SIGTERM or a closed terminal, it checks that a chart that you edited is
still in its file, and writes the file again if it's gone. A chart that you only looked at writes nothing.

If the file now holds something else, or the save fails for any other reason, the chart goes in a rescue
file beside its own: c.json.rescue-1, or the first number that's free. That opens like any other chart,
unless its rows or ids are past a billion, which is too large to save or open. If the rescue can't be
written there it goes in the working folder, and failing that the chart is printed. Standard error says
why the save failed and where the chart is. The exit status is 1, unless a signal ended the program.

If nobody else could read the chart's file when it was opened, its rescues have mode 600 from the start,
and so does the file if it's gone and is written again. A file that's still there keeps its mode.

SIGTERM or a closed terminal ends the program within 5 s, however busy it is. The edit in progress and
any keys that are waiting are then left out, but none is half made. `q` and Ctrl-C wait their turn.

## Limits
A chart of 2,000 messages that needs no search is analyzed in under 0.2 s, and time and memory grow with
the square of that number. Blocking messages to processes that also make calls need a search. These are
the slowest times to print random charts of 1,998 calls, replies and blocking messages, as `rounds` in
test/charts.py makes them:

| Processes | Starting numbers tried | Slowest |
|-|-|-|
| 10 | 2,000 | 0.9 s |
| 30 | 100 | 2.8 s |
| 100 | 20 | 22 s |

The worst case is exponential: a chart that was built to be hard took 43 s with 99 processes and 169
messages. The editor waits for the analysis at each edit, so it's slow on charts that large or that
contrived.

A chart whose file name is too long to take ".rescue-1" gets no rescue. On most disks that's a name of
over 246 bytes. It's only printed, which is no use if the terminal was closed.

If the terminal stays open but stops taking output, SIGTERM ends the program without the last save.
Saving as you draw goes on meanwhile, but a chart that can't be saved in its own file gets no rescue.
Closing such a terminal loses nothing.

## What's proved
The compiler proves these for every chart. They speak of *runs*. A run is an order in which all the sends
and arrivals could happen by the six rules, or by the first five if the chart has a mistake.

**The findings are right.**
- One event is said to have to come before another exactly when it does so in every run.
- The races are exactly the pairs of arrivals at one process where each comes first in some run, and
  neither is a reply.
- The warning about false races is due exactly when a chart has a mistake, a call and a race. Whenever it
  isn't due, each race can go either way by all six rules.
- The jumped queues are exactly the pairs of messages in one queue that are drawn arriving out of turn.
  No run has them in that order.
- Each reply answers the call that "Kinds of message" says it does. The broken calls are exactly the
  unanswered calls, the stray replies and the busy callers, listed in the order of their sends.
- A circle is reported exactly when processes that follow their own lines from the top get stuck in it,
  and they can never get past it. If every call is answered, they all reach the bottom exactly when
  there's no circle. This leaves out the order of queues, since a jumped queue is a finding of its own.
  The search for circles always ends, and never crashes.
- A chart with no mistake can happen just as it's drawn, with every call answered and each caller doing
  nothing meanwhile.
- The list of findings and the marks always belong to the current chart, and the list has each finding
  once. A race marks both arrivals, a circle each wait, a jumped queue the arrival that jumps, and a
  broken call one event. An event with two marks gets the one that's listed first.

**An alternative could really happen.** It has the same processes and messages, and read down the page
it's a run, with the two arrivals swapped and only those two marked. If the chart has no mistake, each
reply answers the same call as before. The search for that run always ends.

**Layout changes nothing.**
- If two charts have the same messages, with their ends in the same order down each line, they have the
  same findings and the same forced order, and their replies answer the same calls. So sliding one
  process's send above another's changes no finding.
- Adding a row with `o`, or moving a column with `<` or `>`, changes no finding, name or label.
- Closing up keeps every process, column and message, the order of the tails down the page, and the order
  of the ends down each line. It leaves no blank row, and no bent arrow unless another end on the
  receiver's line is between its tail and its head. Closing up again leaves the chart as it is, and one
  undo brings back exactly the chart from before.
- After any edit, each arrow joins two different processes, doesn't point up, and shares no row with
  another arrow's ends.

**Files are written with care.**
- Files are written only by saving, rescuing and exporting. A rescue or an export never replaces a file,
  and a save replaces only the one that it's told to.
- A chart isn't saved in its own file if its numbers are too large for it to be opened again.
- At the end, an edited chart counts as safe only if it has just been found in its file, or a save to
  that file has just reported success. If the save fails, one rescue of the same chart is tried, and the
  chart is printed only if that fails too. Nothing is written then for a chart that wasn't edited.
- A rescue is written privately exactly when the chart counts as private.

The proofs use a second statement of the rules, apart from the code, so they're only as right as that is.
[AGENTS.md](AGENTS.md) says where to read it. It shares two small definitions with the code: which kinds
of message block, and which replies could answer a call. Except where it's said above, the proofs don't
rule out a crash, or a search that never ends.

## What's checked at run time
A file is checked for the rules about arrows when it's opened. Two arrivals are checked to be free to
swap before an alternative is drawn. A crash while the editor handles a key takes back that one key.

## What's only tested
- The proofs about findings stop short of what you see. Putting findings into words, numbering repeated
  labels and painting the chart are only tested, on the screen and in an export. So is showing the race
  that was selected, the warning when it's due, and every wait of a circle.
- It's only tested that the keys, the mouse and undo do what was asked, and when a new arrow is a reply.
  The same goes for the findings staying as they were when you remove a row or drag a column.
- For `z`, tests alone cover what it says, where it leaves the cursor and the page, and where a head that
  stays bent lands among the ends on other lines.
- Tests show that an alternative keeps the other arrivals in their drawn order where it can, and has no
  jumped queue of its own. It has no circle or broken call either, if the chart had no calls or replies,
  or no mistake.
- It's only tested that the search for the order by the sixth rule ends.
- It's only tested that a save goes to the file that you opened, that it writes the chart, which then
  reads back and survives a crash or a power cut, and that it doesn't overwrite another program's file.
- Tests alone show that each way of ending gets to the last save, even while the editor is busy. They
  also cover what counts as an edit, a rescue's name and folder, which charts count as private, and
  writing a private file again privately if it's gone.

Tests also compare the order, the findings and the alternatives with a slow model that runs small charts,
and shares nothing with the proofs. A script follows this page's keys and commands, and compares what's
printed with what's shown here.
