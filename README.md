# Message Race Sketchbook

Draw messages between processes on a sequence chart, in the terminal, and see which arrivals could
happen in a different order from the one drawn.

    stet build                            # writes tmp/main
    tmp/main                              # edits chart.json, and saves it as you go
    tmp/main examples/deadlock.json       # edits that file
    tmp/main examples/stale-page.json --print --race 1

The last one prints the chart (left) and its findings, and then the race the other way (right):

      app            pager           disk           app            pager           disk
     ──┬──          ───┬───         ───┬──         ──┬──          ───┬───         ───┬──
       ●──── write ───────────────────►◆             ●──── write ─────────────────╮  ╎
       ●════ fault ═══►○               ╎             ●════ fault ═══►○            │  ╎
       ╎               ●════ read ════►◆             ╎               ●═══ read ═════►◆
       ╎               ○◄─── data ─────●             ╎               ╎            ╰─►◆
       ○◄── resume ────●               ╎             ╎               ○◄── data ──────●
                                                     ○◄── resume ────●               ╎
    ◆ Race 1 at disk: read from pager could arrive before write from app

## Drawing
Press `p` for each process. Move down a line, press space, move to another line and press space
again. Drop the head lower down for a message that arrives later. The mouse can drag too.

| Key | What it does |
|-|-|
| arrows, `hjkl` | Move the cursor. On an event, ↑ marks what must come before it, and ↓ what must come after |
| `p` | Add a process |
| space, enter | Start an arrow, or pick up an end or a process's name. Again to drop, or Esc to cancel |
| `b` | Switch a message between queued `──►` and blocking `══►`. A call or a reply becomes queued |
| `c` | Make a message a call `━━►`, or a call a reply `┄┄►` |
| `r`, `x` | Rename, remove |
| `o`, `<`, `>` | Add a blank row, move a column |
| `z` | Close up the whole chart: straighten the arrows that it can, and remove every blank row |
| `u`, `U` | Undo, redo |
| tab or `n`, `N` | Select the next finding, or the previous one |
| `v` | View the selected race the other way, or all of the selected circle's waits. The arrows scroll |
| `e` | Export to sketch-1.txt, sketch-2.txt and so on, with the selected race the other way |
| `?`, `q` | Help, quit |

Closing up brings each head up to its tail's row, unless it would pass another end on its own line, so
the findings stay the same. The tails keep their order. The cursor follows the nearest end that was on or
above its row, and one `u` takes it all back.

## Calls
A call is a blocking message whose sender goes on waiting until its reply arrives. A reply never blocks,
and is in no queue. It answers the nearest call that arrived above it from the process that it goes to,
unless a higher reply answers that one. A new arrow that would answer a waiting call starts as a reply.

## Saving
The chart is saved as you draw, but never over a file that another program has changed. When the
program ends, by `q`, Ctrl-C, SIGTERM or a closed terminal, it checks that a chart that you edited is
still in its file, and writes the file again if it's gone. A chart that you only looked at writes nothing.

If the file now holds something else, or the save fails for any other reason, the chart goes in a rescue
file beside its own: c.json.rescue-1, or the first number that's free. That opens like any other chart,
unless its rows or ids are past a billion. If it can't be written there it goes in the working folder,
and failing that the chart is printed. Standard error says why the save failed and where the chart is.
The exit status is 1, unless a signal ended the program.

If nobody else could read the chart's file when it was opened, its rescues have mode 600 from the start,
and so does the file if it's gone and is written again. A file that's still there keeps its mode.

SIGTERM or a closed terminal ends the program within 5 s, however busy it is. The edit in progress and
any keys that are waiting are then left out, but none is half made. `q` and Ctrl-C wait their turn.

## Findings
- `◆` **A race:** two arrivals at one process, neither of which is a reply or forced to come first.
- `×` **A circle** of blocked senders, each waiting for the next. A caller is one until its reply is
  sent. If one of them is instead waiting for a message that can't be sent yet, it's called a circle of
  waits. A circle that's behind another isn't listed, since the processes never get to it. It shows up
  once the first is mended. If the panel is too small for a circle, `v` shows the rest.
- `!` **A jumped queue:** a queued message is drawn arriving before an earlier one from its sender.
- `?` **A broken call:** a call that's never answered, a stray reply that answers no call, or a busy
  caller, which is drawn sending or taking something before its reply arrives.

A circle, a jumped queue or a broken call, anywhere in a chart, turns off the rule that a caller does
nothing until its reply arrives. So if the chart also has a call and a race, it says "Some races may be
false until the other findings are mended." That's above the findings, on the screen and in an export,
and below the race that `v` shows. It isn't a finding itself.

The six rules that force an order are in [NOTES.md](NOTES.md). Check that they fit your kernel.

## Limits
A chart of 2,000 messages that needs no search is analyzed in under 0.2 s, and time and memory grow with
the square of that number. Blocking messages to processes that also make calls need a search. These are
the slowest times to print random charts of 1,998 calls, replies and blocking messages, as `rounds` in
test/charts.py makes them:

| Processes | Starting numbers tried | Slowest |
|-|-|-|
| 10 | 2,000 | 0.9 s |
| 30 | 100 | 2.8 s |
| 100 | 20 | 22 s |

The worst case is exponential: a chart that was built to be hard took 43 s with 99 processes and 169
messages. The editor waits for the analysis at each edit, so it's slow on charts that large or that
contrived.

A chart whose file name is too long to take ".rescue-1" gets no rescue. On most disks that's a name of
over 246 bytes. It's only printed, which is no use if the terminal was closed.

If the terminal stays open but stops taking output, SIGTERM ends the program without the last save.
Saving as you draw goes on meanwhile, but a chart that can't be saved in its own file gets no rescue.
Closing such a terminal loses nothing.

## What's proved
A *run* is an order of the events that keeps the six rules, which never compare heights on different
lines. A run *as drawn* is one in which each process follows its own line from the top. It doesn't look
at the order of a queue, since a jumped queue is a finding of its own.

One circle, jumped queue or broken call, anywhere in a chart, turns off the sixth rule for all of it. So
until that's mended, a race or its alternative may need a caller to act in the middle of its call.

- **Order.** One event must come before another exactly when it does so in every run.
- **Races** are exactly the pairs of arrivals at one process where either can come first in some run,
  and neither is a reply. The warning about false races is due exactly when "Findings" says, and
  whenever it isn't, each race can go either way by all six rules.
- **Jumped queues** are exactly the pairs of messages in one queue that are drawn arriving out of turn.
  No run has them in that order.
- **Calls.** Replies are matched to calls just as "Calls" says above. The broken calls are exactly the
  unanswered calls, the stray replies and the busy callers, each with the first event that's in its way.
  They're listed in the order of their sends.
- **Circles.** A circle is reported exactly when a run as drawn gets stuck in it. No run as drawn
  ever gets past it. If every call is answered, a chart runs to its end exactly when it has no circle. The
  search for circles always ends, and never panics.
- No finding is listed twice. A chart with no finding but races can happen just as it's drawn, with every
  call answered and each caller doing nothing meanwhile.
- **Layout.** Two charts with the same messages, and their ends in the same order down each line, have
  the same order, races, jumped queues, broken calls and circles, and their replies answer the same calls.
  So sliding one process's send above another's changes no finding. Adding a row or shifting a column
  in the editor changes no finding, name or label. For removing a row or dragging a column, that's only
  tested.
- **Closing up** keeps every process and its column, and every message with its label, kind, sender and
  receiver. The tails keep their order down the page and the ends their order down each line, so the
  findings are the same. It leaves no blank row, and no bent arrow unless another end on the
  receiver's line is between its tail and its head. A chart that's already like that isn't changed, so a
  second closing up changes nothing in it. One undo brings back exactly the chart from before.
- **The alternative** that's handed to the screen and the export has the same processes and messages.
  Read down the page it's a run, with the two arrivals swapped and only those two marked. If the chart
  has no finding but races, each reply answers the same call as before. The search for that run always
  ends.
- **The list and the marks** always belong to the current chart, and the list has each finding once.
  A race marks both arrivals, and a circle marks each wait. A jumped queue marks only the arrival that
  jumps, and a broken call marks one event. An event with two marks gets the one that's listed first.
- Every edit leaves each arrow between two different processes of the chart, not pointing up, and on
  rows of its own.
- Files are written only by saving, rescuing and exporting, and a rescue or an export never replaces one.
  The editor is given the file that the chart was opened from, and each save replaces only the file that
  it's given. That the editor hands that same file to its saves is only tested.
  A chart isn't saved in its own file if its numbers are too large for it to be opened again.
- **The last save.** An edited chart counts as safe only if it has just been found in its file, or a save
  to that file has just reported success. If the save fails, one rescue of the same chart is tried, and
  the chart is printed only if that fails too. The rescue is written privately exactly when the chart
  counts as private. Nothing is written for a chart that wasn't edited.
  It isn't proved that a save writes the chart, or that the program gets as far as the last save.

The proofs about findings end at the chart, its marks and its list of findings. They take
src/rules.stet, src/as_drawn.stet and the spec functions of src/chart.stet, src/replies.stet and
src/broken_calls.stet as the meaning of the rules, so those are worth reading. They share `Kind.blocks` and
`could_answer` with the code. Except where it's said above, the proofs say nothing of a call that panics
or never ends.

## What's checked at run time
A file is checked for the rules about arrows when it's opened. Two arrivals are checked to be free to
swap before an alternative is drawn. A panic in the editor takes back that one key.

## What's only tested
- Turning findings into words, numbering repeated labels, and painting the chart and its marks, on the
  screen and in an export. That includes showing the race that was selected, and the warning about
  false races when it's due.
- That an edit or a drag does what was asked, and the keys, the mouse and undo. That includes
  when a new arrow is a reply.
- What `z` says, where it leaves the cursor and the page, and where a head that stays bent lands among
  the ends on other lines.
- That an alternative keeps the other arrivals in their drawn order where it can, and has no jumped
  queue of its own. It has no circle or broken call either, if the chart had no calls or replies, or no
  finding but races.
- That the search for the order by the sixth rule ends.
- That a save writes the chart, which then reads back and survives a crash or a power cut, and that it
  doesn't overwrite another program's file.
- That each way of ending gets to the last save, even while the editor is busy, what counts as an edit,
  and a rescue's name and folder.
- Which charts count as private, and that a private file that's gone is written again privately.
- That every wait of a circle can be read on the screen.

Order, races, jumped queues, broken calls, circles and alternatives are also compared with a slow model
that runs small charts, and shares nothing with the proofs.
