import ./sketches { Stroke, scribble }

// All that a drag can change of what the user sees.
fn App.seen(self) -> (Chart, Spot, Finding?) { (@chart(), @cursor, @finding()) }

test "a drag depends only on where it ends, and leaves no trace if it's taken back" (
  strokes: List<Stroke>,
  finding: u8,
  start: (u8, u8)?,
  path: List<(u8, u8)>,
) {
  var app = App.new(scribble(strokes, 8))
  app.select(finding)
  if start is some((column, row)) { app.move_to(column % 4, Int(row % 12) - 1) }
  before = copy app
  app.grab()
  var direct = copy app
  for (column, row) in path.first_items(6) { app.move_to(column % 4, row % 12) }
  direct.move_to(app.cursor.column, app.cursor.row)
  expect app.seen() == direct.seen()

  var canceled = copy app
  canceled.cancel()
  expect canceled.seen() == before.seen()

  app.let_go()
  app.undo()
  expect app.seen() == before.seen()
}
