# Notes

## Open questions about the spec
- **Is a rescue beside the chart worth `may edit anything`?** Here it's taken to be. No narrower limit
  allows one outside the working folder, so only the claims now restrict what the program writes. With
  `may edit $1, .`, a chart from elsewhere would be rescued in the working folder instead.

## Rules that must always hold
1. Being higher on the page never by itself orders events in different processes.
2. Two arrivals at a process are flagged as racing exactly when neither is forced to come first.
3. Adding space or rearranging the columns never changes the findings.
4. The alternative for a race has the same messages, swaps the two arrivals, and could really happen.
5. A circle is reported exactly when the processes get stuck by following their lines as drawn.
6. My chart isn't lost. After `q`, Ctrl-C, SIGTERM or a closed terminal, a chart that I edited is in its
   own file or in a rescue file, if either could be written.
7. A file that isn't mine is never changed, and that includes an earlier rescue.
8. Every wait of a listed circle can be read on the screen.

## Other rules
- Only these five rules force an order:
  1. A message arrives after it is sent.
  2. A process sends only after everything that's drawn above the send on its own line.
  3. After a blocking send, the sender sends nothing more until that message has arrived.
  4. Queued messages from one process to another arrive in the order in which they were sent.
  5. A process takes no message while it is blocked.
- A process takes whichever message comes, and can't choose a sender. So an arrival can happen before
  events that are drawn above it on the same line.
- A blocking message may overtake a queued one from the same sender. Its sender waits only until it's
  taken, and a reply is another arrow.
- A message goes to another process, and arrives on its own row or a lower one. A row has the ends of
  at most one message, so an arrow that's dropped on a used row makes room for itself.
- An end that's dragged past the other end takes it along.
- Only arrivals at the same process are called a race. Races are listed even if the chart has a circle.
- Findings are listed by where their messages are sent. So sliding a send past another can change the
  races' numbers, and which process a circle is listed from.
- A process that's only waiting behind a circle isn't listed as part of it.
- An alternative keeps each process's sends in their drawn order, and drops the blank rows. The arrival
  that wins moves up past the one that loses. Any other two on a line change places only if no run
  could keep them as well as those that are kept. A circle or a jumped queue is drawn as it could run.
- Process names are unique. Labels needn't be, and repeated ones are shown as ok#1, ok#2 and so on.
  A number is skipped if it would give another message's label.
- A name or a label that's typed loses any kind of space at its ends.
- A new arrow is of the kind that was last chosen with `b`, and queued at first.
- After an edit, the selection keeps its position in the list of findings, or goes to the first if the
  list is now too short. Esc and undo bring back the finding that was selected.
- While `v` shows a race or a circle, Tab shows the next one. At a jumped queue it goes back to the chart.
- An export cuts a run of blank rows to three.
- A file that isn't a valid chart, or has a row or an id over a billion, is refused and left alone.
  A chart that's edited past a billion can't be saved.
- If another program changes the file, it isn't overwritten. A chart that can't be saved gets a warning
  on the screen until a save succeeds, which says that quitting writes a rescue file.
- A chart counts as edited even if the edit was undone. A drag that's never dropped isn't an edit.
- The file isn't watched, so another program's change is noticed at the next save or at the end. At the
  end, a file that has my saved chart with other spacing still counts as holding it.
- A file that's gone is written again, but a folder that's gone isn't made again. The chart is then
  rescued in the working folder.
- The last save waits 2 s for another editor's save of the same file, and then the chart is rescued.
  A signal that comes during that save or the rescue is ignored.
