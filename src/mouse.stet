// What the mouse does on the chart.
import extra/tui { MouseEvent }
import ./drawing { header_height }
import ./screen { Screen }
import ./spot { header_row }

const wheel_rows = 3

// The event's position is counted from the chart's top left corner on the screen.
pub fn handle(edit screen: Screen, event: MouseEvent) -> Bool {
  if screen.app.mode is :naming(_) or screen.app.chart().processes.is_empty() { return false }
  match event.act {
    :press(:left) => {
      screen.app.notice.clear()
      point_at(edit screen, event)
      if screen.app.mode is :browsing { screen.app.grab() }
    }
    :drag(:left) => if screen.app.mode is :dragging(_, _) { point_at(edit screen, event) }
    // A press can scroll the page, so the position of its release says nothing.
    :release(_) => screen.app.let_go()
    :scroll_up => scroll(edit screen, -wheel_rows)
    :scroll_down => scroll(edit screen, wheel_rows)
    else => return false
  }

  true
}

// Moves the cursor to the nearest line. Dragging over the names scrolls up, and doesn't land on
// one.
fn point_at(edit screen: Screen, event: MouseEvent) {
  x = screen.corner.x + event.column
  column = screen.app.sheet.picture.layout.line_xs.find_min_by(line_x => (line_x - x).abs())
    else panic("the chart has a process")
  is_on_name = event.row < header_height and screen.app.mode is :browsing
  screen.app.move_to(
    column,
    if is_on_name { header_row } else { screen.corner.row + event.row - header_height },
  )
}

// The page follows the cursor, so they move together.
fn scroll(edit screen: Screen, rows: Int) {
  top = max(screen.corner.row + rows, 0)
  screen.app.move_to(
    screen.app.cursor.column,
    max(screen.app.cursor.row, screen.corner.row) + top - screen.corner.row,
  )
  screen.corner.row = top
}
