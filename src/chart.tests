import ./sketches { Stroke, scribble, sketch, written }

test "a process goes into the chosen column, with an id of its own" {
  var chart = Chart.new()
  chart.add_process(0, "server")
  chart.add_process(0, "client")
  expect chart.processes == [Process { id: 1, name: "client" }, Process { id: 0, name: "server" }]
  expect chart.add_process(2, "server") fails :name_taken
}

test "a name is one line that's safe to print" {
  expect is_name("file server") and is_name("调度器")
  expect not is_name(each("", " a", "a\nb", "\x1b[2J"))
}

test "a process can keep its name, but can't take another's" {
  var chart = sketch("x A -> B")
  chart.rename_process(0, "A")
  expect chart.rename_process(0, "B") fails :name_taken
  chart.rename_process(1, "disk")
  expect written(chart) == "x A -> disk"
}

test "a process takes its messages with it" {
  var chart = sketch("x A -> B; y B => C; z C -> A")
  chart.remove_process(1)
  expect written(chart) == "; ; z C -> A"
}

test "moving a column leaves the arrows attached" {
  var chart = sketch("x A -> B; y B => C")
  chart.move_column(0, 2)
  expect chart.processes.map(process => process.name) == ["B", "C", "A"]
  expect written(chart) == "x A -> B; y B => C"
}

test "space stretches the arrows that cross it" {
  var chart = sketch("x A -> B; y B => C; x")
  chart.add_space(1)
  expect written(chart) == "x A -> B; ; y B => C; x"
  chart.remove_space(1)
  expect written(chart) == "x A -> B; y B => C; x"
}

test "a new message pushes down what's on its rows" {
  var chart = sketch("x A -> B; y B -> A")
  message = Message { label: "z", kind: :blocking, from: 0, to: 1, send_row: 0, arrival_row: 2 }
  chart.add_message(message)
  expect written(chart) == "z A => B; x A -> B; z; y B -> A"
  expect chart.add_message(Message { ..message, to: 0 }) fails :same_process
}

test "messages stay in order, and never share a row" (strokes: List<Stroke>) {
  messages = scribble(strokes, 20).messages
  expect messages.map(message => message.send_row).is_sorted()
  for message in messages {
    expect messages.count(other => other.uses_row(message.send_row)) == 1
    expect messages.count(other => other.uses_row(message.arrival_row)) == 1
  }
}

test "messages with the same label are told apart" {
  expect sketch("ok A -> B; go B -> A; ok A -> B").captions() == ["ok#1", "go", "ok#2"]
}

test "a number is skipped if it would give a caption that's another message's label" {
  expect sketch("ok A -> B; ok A -> B; ok#1 A -> B").captions() == ["ok#2", "ok#3", "ok#1"]
}

test "no two messages ever have the same caption" {
  labels = ["a", "a#1", "a#2", "a#1#1"]
  rows = List.filled_by(5, _ => "{labels[each(0..4)]} A -> B")
  expect Set.of(sketch(rows.join("; ")).captions()).size == 5
}
