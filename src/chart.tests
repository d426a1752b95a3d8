test "a process goes into the chosen column, with an id of its own" {
  var chart = Chart.new()
  chart.add_process(0, "server")
  chart.add_process(0, "client")
  expect chart.processes == [Process { id: 1, name: "client" }, Process { id: 0, name: "server" }]
  expect chart.add_process(2, "server") fails :name_taken
}

test "a name is one line that's safe to print" {
  expect is_name("file server") and is_name("调度器")
  expect not is_name(each("", " a", "a\nb", "\x1b[2J"))
}
