// A place on the page where the cursor can be.
import ./chart { Chart }
import ./outline { Event, arrival_of, is_send, message_of, send_of }

// The row of the processes' names, above row 0.
pub const header_row = -1

pub data Spot { column: Size = 0, row: Int = header_row }

// Returns the nearest spot on the chart. The page goes on down for ever.
pub fn Spot.nearest(drawn: Chart, column: Int, row: Int) -> Spot {
  if drawn.processes.is_empty() { return Spot {} }
  Spot { column: column.clamp(0, drawn.processes.size - 1), row: max(row, header_row) }
}

pub fn Spot.of_event(drawn: Chart, event: Event) -> Spot {
  message = drawn.messages[message_of(event)]
  if is_send(event) {
    Spot { column: drawn.column_of(message.from), row: message.send_row }
  } else {
    Spot { column: drawn.column_of(message.to), row: message.arrival_row }
  }
}

pub fn Spot.event(self, drawn: Chart) -> Event? {
  message = try drawn.message_on(@row)
  try [send_of(message), arrival_of(message)].first_where(
    event => Spot.of_event(drawn, event) == self
  )
}

// Returns where the spot goes when the same messages are put on other rows. It follows the nearest
// end that was on or above its row, on any line.
pub fn Spot.carried(self, before: Chart, after: Chart) -> Spot {
  if @row == header_row { return self }
  end_row = before.used_rows().last_where(row => row <= @row) else return Spot { ..self, row: 0 }
  at = before.message_on(end_row) else panic("the row is used")
  moved = after.messages[at]
  is_tail = end_row == before.messages[at].send_row
  Spot { ..self, row: if is_tail { moved.send_row } else { moved.arrival_row } }
}
