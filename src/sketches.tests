// Charts for tests to work on: written out by hand, or generated.
import ./chart { Chart, Kind, Message, Name }

table arrow_for(kind: Kind) -> Str {
  :queued   => "->"
  :blocking => "=>"
  :call     => "calls"
  :reply    => "answers"
}

// Builds a chart from its rows, which are separated by semicolons. "x A -> B" is a queued message.
// It arrives on the same row, unless a later row is just "x". An empty row is space. The columns
// are in the order in which the processes are first named.
pub fn sketch(rows: Str) -> Chart {
  var drawn = Chart.new()
  lines = rows.split(';').map(line => line.trim())
  for row, line in lines {
    [label, from, arrow, to] = line.words().list() else continue
    drawn.add_message(Message {
      label: Name.of(label) else panic("it's a word"),
      kind: Kind.all.first_where(kind => arrow_for(kind) == arrow) else panic("it's an arrow"),
      from: id_of(edit drawn, from),
      to: id_of(edit drawn, to),
      send_row: row,
      arrival_row: lines.find(label) else row,
    })
  }

  drawn
}

fn id_of(edit drawn: Chart, name: Str) -> Size {
  if drawn.processes.first_where(process => process.name == name) is some(found) { return found.id }
  drawn.add_process(drawn.processes.size, Name.of(name) else panic("it's a word"))
  drawn.processes[drawn.processes.size - 1].id
}

// An arrow among four processes. Its numbers are small, so that arrows often get in each other's
// way.
pub data Stroke {
  kind: Kind,
  from: Int where 0 <= it <= 3,
  hops: Int where 1 <= it <= 3,
  row: Int where 0 <= it <= 9,
  drop: Int where 0 <= it <= 6,
}

// Draws at most `limit` of the strokes.
pub fn scribble(strokes: [Stroke], limit: Size) -> Chart {
  var drawn = Chart.new()
  for name in ["A", "B", "C", "D"] { _ = id_of(edit drawn, name) }
  for at, stroke in strokes.first_items(limit) {
    drawn.add_message(Message {
      label: "m{at}",
      kind: stroke.kind,
      from: stroke.from,
      to: (stroke.from + stroke.hops) % 4,
      send_row: stroke.row,
      arrival_row: stroke.row + stroke.drop,
    })
  }

  drawn
}

// Few scribbles would be without calls and replies by chance, or have them and no mistake.
pub type Traffic = no_calls | any_kinds | no_mistakes

pub fn generated(traffic: Traffic, strokes: [Stroke], limit: Size) -> Chart {
  match traffic {
    :no_calls => scribble(strokes.map(stroke => without_call(stroke)), limit)
    :any_kinds => scribble(strokes, limit)
    :no_mistakes => conversation(strokes.first_items(limit), 4)
  }
}

fn without_call(stroke: Stroke) -> Stroke {
  Stroke { ..stroke, kind: if stroke.kind.blocks() { :blocking } else { :queued } }
}

// Acts out the strokes among this many processes, so that the chart has no finding but races. A
// stroke that can't happen is skipped, and at the end every call is answered.
pub fn conversation(strokes: [Stroke], count: Size) -> Chart {
  var talk = Talk {}
  for stroke in strokes {
    from = (stroke.from + 4 * stroke.row) % count
    to = (from + 1 + (stroke.hops + 3 * stroke.drop) % (count - 1)) % count
    if talk.is_waiting(from) or (stroke.kind.blocks() and talk.is_waiting(to)) { continue }
    if stroke.kind is not :reply {
      talk.send(stroke.kind, from, to)
    } else if talk.calls.find_where(call => call.to == from) is some(at) {
      talk.answer(at)
    }
  }

  while not talk.calls.is_empty() { talk.answer(talk.calls.size - 1) }
  var drawn = Chart.new()
  for name in "ABCDEFGH"[..count].chars { _ = id_of(edit drawn, "{name}") }
  for message in talk.sent { drawn.add_message(message) }
  drawn
}

// `calls` are those that have yet to be answered.
type Talk { sent: List<Message> = [], calls: List<Message> = [], row: Size = 0 }

fn Talk.is_waiting(self, process: Size) -> Bool { @calls.any(call => call.from == process) }

fn Talk.send(edit self, kind: Kind, from: Size, to: Size) {
  message = Message { label: "m{@sent.size}", kind, from, to, send_row: @row, arrival_row: @row }
  if kind is :call { @calls.push(message) }
  @sent.push(message)
  @row += 1
}

// What was queued for the caller during its call arrives after the reply.
fn Talk.answer(edit self, at: Size) {
  call = @calls.remove(at)
  @send(:reply, call.to, call.from)
  for edit held in @sent {
    if held.kind is :queued and held.to == call.from and held.send_row > call.send_row {
      held.arrival_row = @row
      @row += 1
    }
  }
}

// Returns the chart in the form that `sketch` reads.
pub fn written(drawn: Chart) -> Text {
  List
    .filled_by(drawn.height(), row => {
      message = drawn.messages[drawn.message_on(row) else return Text()]
      if row != message.send_row { return "{message.label}" }
      arrow = arrow_for(message.kind)
      "{message.label} {drawn.name_of(message.from)} {arrow} {drawn.name_of(message.to)}"
    })
    .join("; ")
}

// Each process sends a blocking message to the next, and all of them are sent before any arrives.
pub fn ring(names: [Text], labels: [Text]) -> Text {
  sends =
    List.filled_by(names.size, at => "{labels[at]} {names[at]} => {names[(at + 1) % names.size]}")
  (sends + labels).join("; ")
}

pub fn numbered_ring(prefix: Str, size: Size) -> Text {
  ring(List.filled_by(size, at => "{prefix}{at}"), List.filled_by(size, at => "m{prefix}{at}"))
}

// Only the sixth rule keeps y from arriving before x.
pub const one_true_race = "c A calls S; go S -> T; x U -> S; ok S answers A; n T => A; y T -> S"
