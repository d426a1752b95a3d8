# Message Race Sketchbook

Draw messages between processes on a sequence chart, in the terminal, and see which arrivals could
happen in a different order from the one drawn.

    stet build                            # writes tmp/main
    tmp/main                              # edits chart.json, and saves it as you go
    tmp/main examples/deadlock.json       # edits that file
    tmp/main examples/stale-page.json --print --race 1

The last one prints the chart (left) and its findings, and then the race the other way (right):

      app            pager           disk           app            pager           disk
     ──┬──          ───┬───         ───┬──         ──┬──          ───┬───         ───┬──
       ●──── write ───────────────────►◆             ●──── write ─────────────────╮  ╎
       ●════ fault ═══►○               ╎             ●════ fault ═══►○            │  ╎
       ╎               ●════ read ════►◆             ╎               ●═══ read ═════►◆
       ╎               ○◄─── data ─────●             ╎               ╎            ╰─►◆
       ○◄── resume ────●               ╎             ╎               ○◄── data ──────●
                                                     ○◄── resume ────●               ╎
    ◆ Race 1 at disk: read from pager could arrive before write from app

## Drawing
Press `p` for each process. Move down a line, press space, move to another line and press space
again. Drop the head lower down for a message that arrives later. The mouse can drag too.

| Key | What it does |
|-|-|
| arrows, `hjkl` | Move the cursor. On an event, ↑ marks what must come before it, and ↓ what must come after |
| `p` | Add a process |
| space, enter | Start an arrow, or pick up an end or a process's name. Again to drop, or Esc to cancel |
| `b` | Switch a message between queued `──►` and blocking `══►` |
| `r`, `x` | Rename, remove |
| `o`, `<`, `>` | Add a blank row, move a column |
| `u`, `U` | Undo, redo |
| tab or `n`, `N` | Select the next finding, or the previous one |
| `v` | View the selected race the other way |
| `e` | Export to sketch-1.txt, sketch-2.txt and so on, with the selected race the other way |
| `?`, `q` | Help, quit |

## Findings
- `◆` **A race:** two arrivals at one process, neither of which is forced to come first.
- `×` **A circle** of blocked senders, each waiting for the next. If one of them is instead waiting for
  a message that can't be sent yet, it's called a circle of waits.
- `!` **A jumped queue:** a queued message is drawn arriving before an earlier one from its sender.

The five rules that force an order are at the top of [NOTES.md](NOTES.md). Check that they fit your
kernel. A chart of 2,000 messages is analyzed in under 0.2 s, and time and memory grow with the
square of that number.

## What's proved
- When one event is said to have to precede another, it does in every run that keeps the rules.
  Those rules never compare heights on different lines.
- The races are exactly the pairs of arrivals at one process of which neither has to precede the other.
- The order that's worked out for an alternative keeps all five rules, and swaps the two arrivals.
- Adding or removing space, or moving a column, doesn't change the analysis's only input: the
  messages, and the order of their ends down each line.
- Every edit leaves each arrow between two different processes of the chart, not pointing up, and on
  rows of its own. A file is checked for the same when it's opened.

## What's only tested
Circles are compared with a slow model that runs small charts, as are precedence, races and the
alternative as it's finally drawn. Jumped queues, the wording, the drawing, the keys, the mouse, undo,
saving and export are tested by examples or generated inputs. Nothing is proved never to panic. A
panic in the editor takes back that one key.
