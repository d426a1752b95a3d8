// Why numbering the used rows from the top removes the blank ones, and does nothing else.
part of chart

// Whether each end's row in `now` is the position in `rows` of the one that it was on.
spec fn is_renumbered(was: [Message], now: [Message], rows: [Row]) -> Bool {
  now.size == was.size and every at, message in now {
    message.send_row < rows.size
      and message.arrival_row < rows.size
      and was[at] == Message {
        ..message,
        send_row: rows[message.send_row],
        arrival_row: rows[message.arrival_row],
      }
  }
}

proof fn renumbering_leaves_no_blank(was: [Message], now: [Message], rows: [Row]) {
  require are_used_rows(was, rows), is_renumbered(was, now, rows)
  claim has_no_blank_row(now)
}

proof fn renumbering_keeps_bends(was: [Message], now: [Message], rows: [Row]) {
  require are_used_rows(was, rows), is_renumbered(was, now, rows)
  claim if has_no_spare_bend(was) { has_no_spare_bend(now) }
}

// With no blank row, each of the first `count` used rows is already at its own position.
proof fn full_rows_stay(messages: [Message], rows: [Row], count: Int) {
  require are_used_rows(messages, rows), has_no_blank_row(messages), 0 <= count <= rows.size
  require every message in messages { message.send_row <= message.arrival_row }
  claim every at in 0..count { rows[at] == at }

  if count > 0 { full_rows_stay(messages, rows, count - 1) }
}
