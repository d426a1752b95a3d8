// What a chart looks like while part of it is being dragged. It's worked out afresh from the chart
// as it was when the drag began, so the way that the cursor went leaves no trace.
import ./chart { Chart, Kind, Message, Name }
import ./outline { Event, is_send, message_of }
import ./replies
import ./spot { Spot, header_row }

pub type Grip = new_arrow(start: Spot, label: Name) | end(Event) | column(Size)

// `kind` is for the arrow, if that's what is held. Until the user chooses one, a new arrow is a
// reply wherever a call is waiting for it.
pub data Drag { grip: Grip, kind: Kind, is_kind_chosen: Bool = false }

// A column stays among the names, and an arrow stays below them.
pub fn Drag.allowed_row(self, row: Int) -> Int {
  if @grip is :column(_) { header_row } else { max(row, 0) }
}

pub fn Drag.apply(self, edit drawn: Chart, to: Spot) {
  match @grip {
    :column(from) => drawn.move_column(from, to.column)
    :end(event) => move_end(edit drawn, event, @kind, to)
    // allow(slow-guard): it only looks through the processes.
    :new_arrow(start, label) => drawn.add_message(@new_arrow(drawn, start, label, to))
  }
}

// Returns the kind that the held arrow would have if it were dropped there.
pub fn Drag.kind_at(self, drawn: Chart, to: Spot) -> Kind {
  if @grip is :new_arrow(start, label) { @new_arrow(drawn, start, label, to).kind } else { @kind }
}

fn Drag.new_arrow(self, drawn: Chart, start: Spot, label: Name, to: Spot) -> Message {
  var message = Message {
    label,
    kind: :reply,
    from: drawn.processes[start.column].id,
    to: drawn.processes[to.column].id,
    send_row: min(start.row, to.row),
    arrival_row: to.row,
  }

  if @is_kind_chosen or not replies.would_answer_a_call(drawn.messages, message) {
    message.kind = @kind
  }

  message
}

// An arrow can't point up, so an end that passes the other one takes it along.
fn move_end(edit drawn: Chart, event: Event, kind: Kind, to: Spot) {
  message = drawn.remove_message(message_of(event))
  process = drawn.processes[to.column].id
  (held_row, other_row) = if is_send(event) {
    (message.send_row, message.arrival_row)
  } else {
    (message.arrival_row, message.send_row)
  }

  takes_other = if is_send(event) { to.row > other_row } else { to.row < other_row }
  var other = other_row

  // On a row that's in use, the end goes past what's there. The row that it left is closed up if
  // it's now blank, so that the chart doesn't grow.
  if drawn.message_on(to.row) is not none {
    if held_row != other_row or takes_other {
      drawn.remove_space(held_row)
      if other > held_row { other -= 1 }
    }

    drawn.add_space(to.row)
    if other >= to.row { other += 1 }
  }

  if takes_other { other = to.row }

  // allow(slow-guard): it only looks through the processes.
  drawn.add_message(
    if is_send(event) {
      Message { ..message, kind, from: process, send_row: to.row, arrival_row: other }
    } else {
      Message { ..message, kind, to: process, send_row: other, arrival_row: to.row }
    }
  )
}
