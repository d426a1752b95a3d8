// A place on the page where the cursor can be.
import ./chart { Chart }
import ./outline { Event, arrival_of, is_send, message_of, send_of }

// The row of the processes' names, above row 0.
pub const header_row = -1

pub data Spot { column: Size = 0, row: Int = header_row }

// Returns the nearest spot on the chart. The page goes on down for ever.
pub fn Spot.nearest(drawn: Chart, column: Int, row: Int) -> Spot {
  if drawn.processes.is_empty() { return Spot {} }
  Spot { column: column.clamp(0, drawn.processes.size - 1), row: max(row, header_row) }
}

pub fn Spot.of_event(drawn: Chart, event: Event) -> Spot {
  message = drawn.messages[message_of(event)]
  if is_send(event) {
    Spot { column: drawn.column_of(message.from), row: message.send_row }
  } else {
    Spot { column: drawn.column_of(message.to), row: message.arrival_row }
  }
}

pub fn Spot.event(self, drawn: Chart) -> Event? {
  message = try drawn.message_on(@row)
  try [send_of(message), arrival_of(message)].first_where(
    event => Spot.of_event(drawn, event) == self
  )
}
