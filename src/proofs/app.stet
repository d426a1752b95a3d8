// A second closing up changes nothing, and one undo then brings back the chart from before the
// first.
part of app

// A claim can't make calls that edit, so this function makes them, and is proved to return true.
// Nothing calls it.
pub fn closing_up_is_one_edit(take app: App, is_repeated: Bool) -> Bool {
  claim result

  before = app.version()
  if not app.close_up() { return app.chart() == before.chart.value }
  closed = app.version()
  if is_repeated and (app.close_up() or app.chart() != closed.chart.value) { return false }
  app.undo()
  app.chart() == before.chart.value
}
