// What the mouse does on the chart.
//
// The page moves under the pointer, as it follows the cursor and as gaps widen for arrows. So a
// drag goes by how the pointer has moved, and not just by what's under it now.
//
// Here x and y count the screen's cells, while a column and a row are the chart's.
import extra/tui { MouseEvent }
import ./drawing { header_height }
import ./hold { Hold }
import ./screen { Screen }
import ./spot { header_row }

const wheel_rows = 3

// The event's position is counted from the top left corner of the page, which is `width` wide.
pub fn handle(edit screen: Screen, event: MouseEvent, width: Size) -> Bool {
  if screen.app.mode is :naming(_) or screen.app.chart().processes.is_empty() { return false }
  (x, y) = (event.column, event.row)
  match event.act {
    :press(:left) => press(edit screen, x, y)
    :drag(:left) => if screen.app.mode is :dragging(_, _) { drag(edit screen, x, y, width) }
    // A press can scroll the page, so the position of its release says nothing.
    :release(_) => {
      screen.hold = none
      screen.app.let_go()
    }
    :scroll_up => scroll(edit screen, -wheel_rows)
    :scroll_down => scroll(edit screen, wheel_rows)
    else => return false
  }

  true
}

fn press(edit screen: Screen, x: Int, y: Int) {
  top = screen.corner.row
  screen.hold = Hold.new(x, y, top)
  screen.app.notice.clear()
  is_on_name = y < header_height and screen.app.mode is :browsing
  row = if is_on_name { header_row } else { top + y - header_height }
  screen.app.move_to(nearest_column(screen, x), row)
  if screen.app.mode is :browsing { screen.app.grab() }
}

// Dragging over the names scrolls up, and doesn't land on one.
fn drag(edit screen: Screen, x: Int, y: Int, width: Size) {
  edit hold = screen.hold else return
  direction = hold.move_across(x)
  top = hold.move_down(y, screen.corner.row)
  is_at_edge = if direction < 0 { x <= 0 } else { x >= width - 1 }
  column = next_column(screen.app.cursor.column, nearest_column(screen, x), direction, is_at_edge)
  screen.app.move_to(column, top + y - header_height)
}

// The cursor only goes the way that the pointer went. At the screen's edge it goes on to the next
// column, which may be too far off to ever be the nearest.
fn next_column(current: Size, nearest: Size, direction: Int, is_at_edge: Bool) -> Int {
  if (nearest - current).sign() == direction { return nearest }
  if is_at_edge { current + direction } else { current }
}

fn nearest_column(screen: Screen, x: Int) -> Size {
  page_x = screen.corner.x + x
  screen.app.sheet.picture.layout.line_xs.find_min_by(line_x => (line_x - page_x).abs())
    else panic("the chart has a process")
}

// The page follows the cursor, so they move together.
fn scroll(edit screen: Screen, rows: Int) {
  if edit screen.hold is some(hold) { hold.scroll() }
  top = max(screen.corner.row + rows, 0)
  screen.app.move_to(
    screen.app.cursor.column,
    max(screen.app.cursor.row, screen.corner.row) + top - screen.corner.row,
  )
  screen.corner.row = top
}
