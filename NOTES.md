# Notes

## Open questions about the spec
- **Does rule 6 have to cover a terminal that stays open but stops taking output?** Today it doesn't hold
  for SIGTERM there, since the terminal library waits for its drawing to be taken before the last save
  can start. README.md gives the limit. Covering it would take a second way of saving, beside the screen's.
- **Should an ordinary save make a private chart's file private again?** The ticket gives it mode 600
  "if it's written again", which is taken to mean after it has gone. A file that's still there keeps its
  mode, so a `chmod 644` during editing isn't undone. Its rescues still have 600.

## Rules that must always hold
1. Being higher on the page never by itself orders events in different processes.
2. Two arrivals at a process are flagged as racing exactly when neither is forced to come first, and
   neither is a reply. Two that only the sixth rule keeps in order aren't a race, except in a chart
   with a circle, a jumped queue or a broken call, which then warns that some races may be false.
3. Adding space or rearranging the columns never changes the findings.
4. The alternative for a race has the same messages, swaps the two arrivals, and could really happen.
   The exception is a chart with that warning, whose alternatives may break the sixth rule.
5. A circle is reported exactly when the processes get stuck by following their lines as drawn, each
   waiting for the next. Waiting for a process that has finished makes no circle.
6. My chart isn't lost. After `q`, Ctrl-C, SIGTERM or a closed terminal, however busy the editor was,
   every edit that I saw is in the chart's own file or in a rescue file, if either could be written.
7. A file that isn't mine is never changed, and that includes an earlier rescue. Only the chart's own
   file is ever replaced.
8. Every wait of a listed circle can be read on the screen.
9. A chart with no finding but races can happen as drawn, with every call answered once and each caller
   doing nothing meanwhile. So can each of its alternatives, where every reply answers the same call.
10. Height across lines, space and the order of columns never change which call a reply answers, or the
    set of findings.
11. Calls and replies change nothing about a chart that has none: its findings, export or saved form.
12. Closing up keeps every process and its column, and every message with its label, kind, sender and
    receiver. The tails keep their order down the page, and the ends their order down each line.
    So a head never passes another end on its own line, and it isn't brought part of the way up.
13. One `u` after closing up brings back exactly the chart that I had.
14. A second `z` straight after the first changes nothing.
15. Moving the mouse only up or down never changes a message's sender or receiver.
16. If nobody else could read a chart's file when I opened it, nobody else can read its rescues, or the
    file if it's gone and is written again, even briefly.

## Other rules
- Only these six rules force an order:
  1. A message arrives after it is sent.
  2. A process sends only after everything that's drawn above the send on its own line.
  3. After a blocking send or a call, the sender sends nothing more until that message has arrived.
  4. Queued messages from one process to another arrive in the order in which they were sent.
  5. A process takes no message while it is blocked.
  6. Between a call and its reply's arrival, the caller sends nothing and takes nothing else.
- In a chart with a circle, a jumped queue or a broken call, the ↑ and ↓ marks, the races and the
  alternatives go by the first five alone.
- A reply never blocks, and is in no queue. A stray one is still sent and taken.
- As drawn, a caller gets no further down its line until its reply has been sent. Until then it's a
  blocked sender that waits for the process it called, whether or not the call was taken, and a circle
  marks it at the call's send.
- Broken calls are listed even if the processes never get that far. Only an answered call can have a
  busy caller, and only the first event that's in its way is named and marked.
- Circles come first, then jumped queues, broken calls and races, in the list and when an event has
  two marks. A broken call is listed by where the call or the stray reply is sent.
- A process takes whichever message comes, and can't choose a sender. So an arrival can happen before
  events that are drawn above it on the same line.
- A blocking message may overtake a queued one from the same sender. Its sender waits only until it's
  taken.
- A message goes to another process, and arrives on its own row or a lower one. A row has the ends of
  at most one message, so an arrow that's dropped on a used row makes room for itself.
- An end that's dragged past the other end takes it along.
- A mouse drag stays on its line until the pointer is two cells to the side of where it was pressed, and
  a click that slips a cell and back changes nothing. The drag then goes to the nearest line, but only
  in the direction that the pointer moves. Moving onto the screen's edge goes on by at least one line.
- Only arrivals at the same process are called a race. Races are listed even if the chart has a circle.
- Findings are listed by where their messages are sent. So sliding a send past another can change the
  races' numbers, and which process a circle is listed from.
- A process that's only waiting behind a circle isn't listed as part of it.
- An alternative keeps each process's sends in their drawn order, and drops the blank rows. The arrival
  that wins moves up past the one that loses. Any other two on a line change places only if no run
  could keep them as well as those that are kept. A chart with a mistake is drawn as it could run by
  the first five rules, so its calls may still be broken or in a circle.
- Process names are unique. Labels needn't be, and repeated ones are shown as ok#1, ok#2 and so on.
  A number is skipped if it would give another message's label.
- A name or a label that's typed loses any kind of space at its ends.
- A new arrow is a reply wherever it would answer a call that's so far unanswered. Elsewhere it's of the
  kind that was last chosen with `b` or `c`, not counting replies, and queued at first.
- During a drag, `b` and `c` switch from the kind that's shown, and the arrow then keeps that choice
  wherever it goes. Dragging an end of an old arrow never changes its kind by itself.
- After an edit, the selection keeps its position in the list of findings, or goes to the first if the
  list is now too short. Esc and undo bring back the finding that was selected.
- While `v` shows a race or a circle, Tab shows the next one. At a jumped queue or a broken call it
  goes back to the chart.
- After `z`, the page is scrolled as near to its top as leaves the cursor in view. A `z` that has nothing
  to close up moves neither the cursor nor the page.
- An export cuts a run of blank rows to three.
- A file that isn't a valid chart, or has a row or an id over a billion, is refused and left alone.
  A chart that's edited past a billion can't be saved.
- If another program changes the file, it isn't overwritten. A chart that can't be saved gets a warning
  on the screen until a save succeeds, which says that quitting writes a rescue file.
- A chart counts as edited even if the edit was undone. A drag that's never dropped isn't an edit.
- The file isn't watched, so another program's change is noticed at the next save or at the end. At the
  end, a file that has my saved chart with other spacing still counts as holding it.
- A file that's gone is written again, but a folder that's gone isn't made again. The chart is then
  rescued in the working folder.
- The last save waits 2 s for another editor's save of the same file, and then the chart is rescued.
  A signal that comes during that save or the rescue is ignored.
