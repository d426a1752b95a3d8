// A sequence chart as it's drawn: a column for each process, and an arrow for each message. This
// module knows nothing about the screen, or about what the drawing means.
part proofs/chart

import json { Json }

// A process keeps its id when it's renamed or its column moves.
pub type ProcessId = Size

// Rows are counted from the top of the page.
pub type Row = Size

pub type Name = Text where is_name(it), "must be one line of text, with no space at its ends"

fn is_name(text: Str) -> Bool {
  not text.is_empty()
    and text == text.trim()
    and text.char_list().all(c => not c.is_unsafe_to_print())
}

pub data Process { id: ProcessId, name: Name }

pub type Kind = queued | blocking | call | reply

// Whether the sender waits for the message to be taken. A caller then waits for its reply too.
pub fn Kind.blocks(self) -> Bool { self is :blocking | :call }

pub fn switch_blocking(kind: Kind) -> Kind {
  if kind is :queued { :blocking } else { :queued }
}

pub fn switch_call(kind: Kind) -> Kind {
  if kind is :call { :reply } else { :call }
}

pub data Message {
  label: Name,
  kind: Kind,
  from: ProcessId,
  to: ProcessId,
  send_row: Row,
  arrival_row: Row,
}

pub fn Message.uses_row(self, row: Int) -> Bool { @send_row == row or @arrival_row == row }

// Whether one of its ends is on this process's line, above this row.
pub fn Message.has_end_above(self, process: ProcessId, row: Int) -> Bool {
  (@from == process and @send_row < row) or (@to == process and @arrival_row < row)
}

fn Message.has_end_between(self, process: ProcessId, top: Row, bottom: Row) -> Bool {
  (@from == process and top < @send_row < bottom)
    or (@to == process and top < @arrival_row < bottom)
}

// Why an edit wasn't made.
pub table Refusal | message: Str {
  name_taken      | "Another process has that name."
  same_process    | "A message has to go to another process."
}

// The processes are in the order of their columns.
pub type Chart {
  pub readonly processes: List<Process> = [],
  pub readonly messages: List<Message> = [],
}
  // No two processes have the same id or name.
  // allow(slow-guard): the analysis compares every pair of messages anyway.
  claim every i, a in @processes {
    every j, b in @processes { i == j or (a.id != b.id and a.name != b.name) }
  }
  // Every arrow joins two different processes of this chart, and none points up the page.
  claim every message in @messages {
    message.from != message.to and message.send_row <= message.arrival_row
  }
  // allow(slow-guard): the analysis compares every pair of messages anyway.
  claim every message in @messages {
    any process in @processes { process.id == message.from }
  }
  // allow(slow-guard): the analysis compares every pair of messages anyway.
  claim every message in @messages {
    any process in @processes { process.id == message.to }
  }
  // The messages are in the order of their sends, and no two have an end on the same row.
  // allow(slow-guard): the analysis compares every pair of messages anyway.
  claim every i, a in @messages {
    every j, b in @messages {
      if i < j { a.send_row < b.send_row and not b.uses_row(a.arrival_row) }
    }
  }

pub Chart is Json { is_saved = true }

pub fn Chart.new() -> Chart { Chart {} }

pub fn Chart.column_of(self, id: ProcessId) -> Size {
  @processes.find_where(process => process.id == id) else panic("the process is on the chart")
}

pub fn Chart.name_of(self, id: ProcessId) -> Str { @processes[@column_of(id)].name }

// Returns the position of the message that has an end on this row.
pub fn Chart.message_on(self, row: Int) -> Size? {
  @messages.find_where(message => message.uses_row(row))
}

// Returns the number of rows down to the last arrival.
pub fn Chart.height(self) -> Int {
  @messages.map(message => message.arrival_row + 1).max() else 0
}

// Returns the rows that aren't blank, from the top.
pub fn Chart.used_rows(self) -> List<Row> {
  claim are_used_rows(@messages, result)

  var rows = @messages.flat_map(message => [message.send_row, message.arrival_row]).sorted()
  rows.dedup()
  rows
}

spec fn are_used_rows(messages: [Message], rows: [Row]) -> Bool {
  (every row in rows { is_used(messages, row) })
    and (every message in messages { rows.has(message.send_row) and rows.has(message.arrival_row) })
    and every i, a in rows {
      every j, b in rows { (i < j) == (a < b) }
    }
}

pub fn Chart.has_calls_or_replies(self) -> Bool {
  @messages.any(message => message.kind is :call | :reply)
}

// Returns each message's label, with a number after it if several messages have that label.
pub fn Chart.captions(self) -> List<Name> {
  claim result.size == @messages.size

  var totals = Map<Text, Int>(), numbers = Map<Text, Int>(), captions = List<Name>()
  for message in @messages { totals.increment(message.label) }
  for message in @messages {
    var caption = copy message.label
    if totals[message.label] > 1 {
      // The user may have typed a label such as ok#1, which this one mustn't be taken for.
      while totals.has(caption) {
        numbers.increment(message.label)
        caption = "{message.label}#{numbers[message.label]}"
      }
    }

    captions.push(caption)
  }

  captions
}

pub fn Chart.without_messages(self) -> Chart { Chart { processes: @processes } }

pub fn Chart.add_process(edit self, column: Size, take name: Name) {
  require column <= @processes.size

  if @processes.any(process => process.name == name) { fail Refusal.name_taken }
  id = if @processes.map(process => process.id).max() is some(highest) { highest + 1 } else { 0 }
  @processes.insert(column, Process { id, name })
}

pub fn Chart.rename_process(edit self, column: Size, take name: Name) {
  id = @processes[column].id
  if @processes.any(other => other.name == name and other.id != id) { fail Refusal.name_taken }
  @processes[column].name = name
}

// Removes the process, with all that it sends and receives.
pub fn Chart.remove_process(edit self, column: Size) {
  id = @processes.remove(column).id
  @messages.retain(message => message.from != id and message.to != id)
}

// Whether two charts have the same messages, with their ends in the same order down each line.
pub spec fn differ_only_in_layout(a: Chart, b: Chart) -> Bool {
  a.messages.size == b.messages.size
    and every i, x in a.messages {
      y = b.messages[i]
      x.kind == y.kind and x.from == y.from and x.to == y.to
    }
    and every i, x in a.messages {
      every j, other in a.messages {
        y = b.messages[i]
        other.has_end_above(x.from, x.send_row) == b.messages[j].has_end_above(y.from, y.send_row)
          and other.has_end_above(x.to, x.arrival_row)
            == b.messages[j].has_end_above(y.to, y.arrival_row)
      }
    }
}

// Whether each process has the same name in both charts, and each message the same label.
pub spec fn have_same_names(a: Chart, b: Chart) -> Bool {
  a.processes.size == b.processes.size
    and (every process in a.processes { b.processes.has(process) })
    and a.messages.size == b.messages.size
    and every at, message in a.messages { message.label == b.messages[at].label }
}

pub fn Chart.move_column(edit self, from: Size, to: Size) {
  claim differ_only_in_layout(old self, self) and have_same_names(old self, self)
  claim @processes[to] == (old @processes)[from]

  process = @processes.remove(from)
  @processes.insert(to, process)
}

// Makes this row blank, by moving it and everything below it down.
pub fn Chart.add_space(edit self, row: Row) {
  claim differ_only_in_layout(old self, self) and have_same_names(old self, self)
  claim every at, was in old @messages {
    @messages[at].send_row == was.send_row + Int(was.send_row >= row)
      and @messages[at].arrival_row == was.arrival_row + Int(was.arrival_row >= row)
  }

  for edit message in @messages {
    if message.send_row >= row { message.send_row += 1 }
    if message.arrival_row >= row { message.arrival_row += 1 }
  }
}

// Removes a blank row.
pub fn Chart.remove_space(edit self, row: Row) {
  require @message_on(row) is none

  claim differ_only_in_layout(old self, self) and have_same_names(old self, self)
  claim every at, was in old @messages {
    @messages[at].send_row == was.send_row - Int(was.send_row > row)
      and @messages[at].arrival_row == was.arrival_row - Int(was.arrival_row > row)
  }

  for edit message in @messages {
    if message.send_row > row { message.send_row -= 1 }
    if message.arrival_row > row { message.arrival_row -= 1 }
  }
}

// Whether another end on the receiver's line is between this arrow's tail and its head.
spec fn has_to_bend(messages: [Message], arrow: Message) -> Bool {
  any other in messages {
    (other.from == arrow.to and arrow.send_row < other.send_row < arrow.arrival_row)
      or (other.to == arrow.to and arrow.send_row < other.arrival_row < arrow.arrival_row)
  }
}

spec fn has_no_spare_bend(messages: [Message]) -> Bool {
  every arrow in messages {
    arrow.send_row == arrow.arrival_row or has_to_bend(messages, arrow)
  }
}

spec fn is_used(messages: [Message], row: Int) -> Bool {
  any message in messages { message.send_row == row or message.arrival_row == row }
}

spec fn has_no_blank_row(messages: [Message]) -> Bool {
  every message in messages {
    every row in 0..message.arrival_row { is_used(messages, row) }
  }
}

pub spec fn is_closed_up(drawn: Chart) -> Bool {
  has_no_spare_bend(drawn.messages) and has_no_blank_row(drawn.messages)
}

// Takes out all the space that says nothing.
pub fn Chart.close_up(edit self) {
  claim differ_only_in_layout(old self, self) and have_same_names(old self, self)
  claim @processes == old @processes
  claim is_closed_up(self)
  claim if is_closed_up(old self) { self == old self }

  @straighten()
  @remove_blank_rows()
}

// A head never passes another end on its line, since that would change what the chart says. Only an
// earlier message's head can move out of its way, so one pass in the order of the sends is enough.
fn Chart.straighten(edit self) {
  claim differ_only_in_layout(old self, self) and have_same_names(old self, self)
  claim has_no_spare_bend(@messages)
  claim if has_no_spare_bend(old @messages) { self == old self }

  for at in 0..@messages.size {
    invariant differ_only_in_layout(old self, self)
    invariant every arrow in @messages[..at] {
      arrow.send_row == arrow.arrival_row or has_to_bend(@messages, arrow)
    }

    Message { to, send_row, arrival_row, .. } = @messages[at]
    if not @messages.any(other => other.has_end_between(to, send_row, arrival_row)) {
      @messages[at].arrival_row = send_row
    }
  }
}

fn Chart.remove_blank_rows(edit self) {
  claim differ_only_in_layout(old self, self) and have_same_names(old self, self)
  claim has_no_blank_row(@messages)
  claim if has_no_spare_bend(old @messages) { has_no_spare_bend(@messages) }
  claim if has_no_blank_row(old @messages) { self == old self }

  rows = @used_rows()
  for edit message in @messages {
    message.send_row = rows.partition_point(row => row < message.send_row)
    message.arrival_row = rows.partition_point(row => row < message.arrival_row)
  }

  prove is_renumbered(old @messages, @messages, rows)
  proof renumbering_leaves_no_blank(old @messages, @messages, rows)
  proof renumbering_keeps_bends(old @messages, @messages, rows)
  prove if has_no_blank_row(old @messages) {
    every at, row in rows { row == at }
  } by {
    full_rows_stay(old @messages, rows, rows.size)
  }
}

// Draws the message on exactly its rows, and moves down whatever is in the way.
pub fn Chart.add_message(edit self, take message: Message) {
  require message.send_row <= message.arrival_row
  require @processes.any(process => process.id == message.from)
  require @processes.any(process => process.id == message.to)

  claim fails == (message.from == message.to)
  claim @processes == old @processes

  claim if succeeds {
    @messages.size == (old @messages).size + 1 and @messages.has(message)
  }

  // If its rows are free, nothing else moves.
  claim if every other in old @messages {
    not other.uses_row(message.send_row) and not other.uses_row(message.arrival_row)
  } {
    every other in old @messages { @messages.has(other) }
      and every kept in @messages { kept == message or (old @messages).has(kept) }
  }

  if message.from == message.to { fail Refusal.same_process }
  if @message_on(message.send_row) is not none { @add_space(message.send_row) }
  if @message_on(message.arrival_row) is not none { @add_space(message.arrival_row) }
  prove every other in @messages {
    not other.uses_row(message.send_row) and not other.uses_row(message.arrival_row)
  }

  at = @messages.find_where(other => other.send_row > message.send_row) else @messages.size
  @messages.insert(at, message)
}

pub fn Chart.remove_message(edit self, at: Size) -> Message { @messages.remove(at) }

pub fn Chart.relabel(edit self, at: Size, take label: Name) { @messages[at].label = label }

pub fn Chart.set_kind(edit self, at: Size, kind: Kind) { @messages[at].kind = kind }
