# Notes

## Rules that must always hold
1. **Layout means nothing.** Being higher on the page never by itself orders events in different
   processes. Height across lines, space and the order of the columns never change the set of findings,
   or which call a reply answers.
2. **Races are exact.** Two arrivals at a process are flagged as racing exactly when neither is forced to
   come first, and neither is a reply. Two that only the sixth rule below keeps in order aren't a race,
   except in a chart with a circle, a jumped queue or a broken call, which then warns that some races
   may be false.
3. **What's shown could really happen.** A race's alternative has the same messages, swaps the two
   arrivals and keeps the rules of order, though in a chart with that warning it may break the sixth.
   A chart with no finding but races can happen as drawn, and so can each of its alternatives: every
   call is answered once, by the same reply, and each caller does nothing meanwhile.
4. **Circles are exact.** A circle is reported exactly when the processes get stuck by following their
   lines as drawn, each waiting for the next. Waiting for a process that has finished makes no circle.
   Every wait of a listed circle can be read on the screen.
5. **Closing up changes only the layout.** It keeps every process and its column, and every message with
   its label, kind, sender and receiver. The tails keep their order down the page, and the ends their
   order down each line. So a head never passes another end on its own line, and it isn't brought part
   of the way up. A second `z` changes nothing, and one `u` brings back exactly the chart that I had.
6. **My chart isn't lost.** After `q`, Ctrl-C, SIGTERM or a closed terminal, however busy the editor was,
   every edit that I saw is in the chart's own file or in a rescue file, if either could be written.
   The exception is SIGTERM on a terminal that stays open but has stopped taking output, which ends the
   program without the last save or a rescue.
7. **A file that isn't mine is never changed,** and that includes an earlier rescue. Only the chart's own
   file is ever replaced.
8. **A private chart stays private.** If nobody else could read a chart's file when I opened it, nobody
   else can read its rescues, or the file if it's gone and is written again, even briefly. An ordinary
   save keeps the file's mode, even one that I've changed since.
9. **A straight drag stays on its line.** Moving the mouse only up or down never changes a message's
   sender or receiver.

## Other rules

### The six rules of order
Only these force one event to come before another:
1. A message arrives after it is sent.
2. A process sends only after everything that's drawn above the send on its own line.
3. After a blocking send or a call, the sender sends nothing more until that message has arrived.
4. Queued messages from one process to another arrive in the order in which they were sent.
5. A process takes no message while it is blocked.
6. Between a call and its reply's arrival, the caller sends nothing and takes nothing else.

### Messages
- A process takes whichever message comes, and can't choose a sender. So an arrival can happen before
  events that are drawn above it on the same line.
- A blocking message may pass a queued one from the same sender. Its sender waits only until it's taken.
- A stray reply is still sent and taken.
- As drawn, a caller gets no further down its line until its reply has been sent. Until then it waits
  for the process it called, whether or not the call was taken, and a circle marks it at the call's send.

### Findings
- Circles come first, then jumped queues, broken calls and races, in the list and when an event has
  two marks. Each kind is listed by where its messages are sent. So sliding a send past another can
  change the races' numbers, and which process a circle is listed from.
- Races and broken calls are listed even if the processes never get that far. A process that's only
  waiting behind a circle isn't listed as part of it.
- Only an answered call can have a busy caller.
- An alternative keeps each process's sends in their drawn order, and drops the blank rows. The arrival
  that wins moves up past the one that loses. Any other two on a line change places only if no run
  could keep them as well as those that are kept. The alternative of a chart with a mistake may still
  have calls that are broken or in a circle.
- After an edit, the selection keeps its position in the list of findings, or goes to the first if the
  list is now too short. Esc and undo bring back the finding that was selected.
- While `v` shows a race or a circle, Tab shows the next one. At a jumped queue or a broken call it
  goes back to the chart.

### Drawing
- An arrow that's dropped on a used row makes room for itself, and an end that's dragged past the other
  end takes it along.
- A mouse drag stays on its line until the pointer is two cells to the side of where it was pressed, and
  a click that slips a cell and back changes nothing. The drag then goes to the nearest line, but only
  in the direction that the pointer moves. Moving onto the screen's edge goes on by at least one line.
- A new arrow that doesn't start as a reply is of the kind that was last chosen with `b` or `c`, not
  counting replies, and queued at first.
- During a drag, `b` and `c` switch from the kind that's shown, and the arrow then keeps that choice
  wherever it goes. Dragging an end of an old arrow never changes its kind by itself.
- Process names are unique. Labels needn't be, and repeated ones are shown as ok#1, ok#2 and so on.
  A number is skipped if it would give another message's label.
- A name or a label that's typed loses any kind of space at its ends.
- After `z`, the page is scrolled as near to its top as leaves the cursor in view. A `z` that has nothing
  to close up moves neither the cursor nor the page.

### Files
- An export cuts a run of blank rows to three.
- A file that isn't a valid chart, or has a row or an id over a billion, is refused and left alone.
- A chart that can't be saved gets a warning on the screen until a save succeeds, which says that
  quitting writes a rescue file.
- A chart counts as edited even if the edit was undone. A drag that's never dropped isn't an edit.
- The file isn't watched, so another program's change is noticed at the next save or at the end. At the
  end, a file that has my saved chart with other spacing still counts as holding it.
- A folder that's gone isn't made again, so its chart is rescued in the working folder.
- The last save waits 2 s for another editor's save of the same file, and then the chart is rescued.
  A signal that comes during that save or the rescue is ignored.
