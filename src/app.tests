import ./sketches { Stroke, scribble }

// All that an edit can change of what the user sees.
fn App.seen(self) -> (Chart, Spot, Finding?) { (@chart(), @cursor, @finding()) }

test "a drag depends only on where it ends, and leaves no trace if it's taken back" (
  strokes: List<Stroke>,
  finding: u8,
  start: (u8, u8)?,
  path: List<(u8, u8)>,
) {
  var app = App.new(scribble(strokes, 8))
  app.select(finding)
  if start is some((column, row)) { app.move_to(column % 4, Int(row % 12) - 1) }
  before = copy app
  app.grab()
  var direct = copy app
  for (column, row) in path.first_items(6) { app.move_to(column % 4, row % 12) }
  direct.move_to(app.cursor.column, app.cursor.row)
  expect app.seen() == direct.seen()

  var canceled = copy app
  canceled.cancel()
  expect canceled.seen() == before.seen()

  app.let_go()
  app.undo()
  expect app.seen() == before.seen()
}

test "closing up keeps the selected finding, does nothing the second time, and takes one undo" (
  strokes: List<Stroke>,
  finding: u8,
  column: u8,
  row: u8,
) {
  var app = App.new(scribble(strokes, 8))
  app.select(finding)
  app.move_to(column % 4, Int(row % 24) - 1)
  before = copy app
  is_changed = app.close_up()
  expect is_changed == (app.chart().height() < before.chart().height())
  expect app.finding() == before.finding()

  closed = copy app
  expect not app.close_up()
  expect app.seen() == closed.seen()

  app.undo()
  expect app.seen() == before.seen()
}
