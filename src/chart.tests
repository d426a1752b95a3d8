import ./outline { Outline }
import ./sketches { Stroke, Traffic, generated, scribble, sketch, written }

test "a process goes into the chosen column, with an id of its own" {
  var chart = Chart.new()
  chart.add_process(0, "server")
  chart.add_process(0, "client")
  expect chart.processes == [Process { id: 1, name: "client" }, Process { id: 0, name: "server" }]
  expect chart.add_process(2, "server") fails :name_taken
}

test "a name is one line that's safe to print" {
  expect is_name("file server") and is_name("调度器")
  expect not is_name(each("", " a", "a\nb", "\x1b[2J"))
}

test "a process can keep its name, but can't take another's" {
  var chart = sketch("x A -> B")
  chart.rename_process(0, "A")
  expect chart.rename_process(0, "B") fails :name_taken
  chart.rename_process(1, "disk")
  expect written(chart) == "x A -> disk"
}

test "a process takes its messages with it" {
  var chart = sketch("x A -> B; y B => C; z C -> A")
  chart.remove_process(1)
  expect written(chart) == "; ; z C -> A"
}

test "moving a column leaves the arrows attached" {
  var chart = sketch("x A -> B; y B => C")
  chart.move_column(0, 2)
  expect chart.processes.map(process => process.name) == ["B", "C", "A"]
  expect written(chart) == "x A -> B; y B => C"
}

test "space stretches the arrows that cross it" {
  var chart = sketch("x A -> B; y B => C; x")
  chart.add_space(1)
  expect written(chart) == "x A -> B; ; y B => C; x"
  chart.remove_space(1)
  expect written(chart) == "x A -> B; y B => C; x"
}

test "a new message pushes down what's on its rows" {
  var chart = sketch("x A -> B; y B -> A")
  message = Message { label: "z", kind: :blocking, from: 0, to: 1, send_row: 0, arrival_row: 2 }
  chart.add_message(message)
  expect written(chart) == "z A => B; x A -> B; z; y B -> A"
  expect chart.add_message(Message { ..message, to: 0 }) fails :same_process
}

test "messages stay in order, and never share a row" (strokes: List<Stroke>) {
  messages = scribble(strokes, 20).messages
  expect messages.map(message => message.send_row).is_sorted()
  for message in messages {
    expect messages.count(other => other.uses_row(message.send_row)) == 1
    expect messages.count(other => other.uses_row(message.arrival_row)) == 1
  }
}

test "messages with the same label are told apart" {
  expect sketch("ok A -> B; go B -> A; ok A -> B").captions() == ["ok#1", "go", "ok#2"]
}

test "a number is skipped if it would give a caption that's another message's label" {
  expect sketch("ok A -> B; ok A -> B; ok#1 A -> B").captions() == ["ok#2", "ok#3", "ok#1"]
}

test "no two messages ever have the same caption" {
  labels = ["a", "a#1", "a#2", "a#1#1"]
  rows = List.filled_by(5, _ => "{labels[each(0..4)]} A -> B")
  expect Set.of(sketch(rows.join("; ")).captions()).size == 5
}

fn closed_up(rows: Str) -> Text {
  var chart = sketch(rows)
  chart.close_up()
  written(chart)
}

test "closing up straightens arrows past the ends on other lines, and leaves no blank row" {
  expect closed_up("") == ""
  expect closed_up("; ; x A -> B; ; ; ; y B -> C") == "x A -> B; y B -> C"
  expect closed_up("x A => B; y C -> D; x") == "x A => B; y C -> D"
  expect closed_up("x A => B; y A -> C; ; x") == "x A => B; y A -> C"
}

test "a head that's straightened clears the way for the next" {
  expect closed_up("x A -> S; y B -> S; z C -> S; x; y; z") == "x A -> S; y B -> S; z C -> S"
}

test "an arrow stays bent if its head would pass another end on its line" {
  rows = each(
    "x A => B; y B => A; x",                           // a circle
    "x A -> S; y A -> S; x",                           // a jumped queue
    "x A -> S; y B -> S; x",                           // a race that y wins
    "c A calls S; note S -> A; ok S answers A; note",  // a caller that isn't busy
    "x A -> S; go S -> B; y B -> S; x; y",             // y is behind a head that has to stay
  )
  expect closed_up(rows.replace(";", "; ;")) == rows
}

// Closes up as a person would, one head or one blank row at a time, until there's nothing to do.
fn Chart.close_up_by_hand(edit self) {
  loop {
    before = copy self
    for row in reverse 0..@height() {
      if @message_on(row) is some(at) { @raise_head(at) } else { @remove_space(row) }
    }

    if self == before { return }
  }
}

// Makes the arrow level, unless the analysis could tell.
fn Chart.raise_head(edit self, at: Size) {
  var raised = copy self
  message = raised.remove_message(at)
  raised.add_message(Message { ..message, arrival_row: message.send_row })
  if Outline.of(raised).links == Outline.of(self).links { self = raised }
}

test "closing up does what could be done by hand, and all of it at once" (strokes: List<Stroke>) {
  var chart = generated(each(Traffic.all), strokes, 12), by_hand = copy chart
  by_hand.close_up_by_hand()
  for _ in 0..2 {
    chart.close_up()
    expect chart == by_hand
  }
}
