// What the mouse does on the chart.
//
// The page moves under the pointer, as it follows the cursor and as gaps widen for arrows. So a
// drag goes by how the pointer has moved, and not just by what's under it now.
import extra/tui { MouseEvent }
import ./drawing { header_height }
import ./screen { Screen }
import ./spot { header_row }

const wheel_rows = 3

// How many cells a hand may slip from where it pressed.
const slip = 1

// The button while it's held down.
pub type Hold {
  pressed_column: Int,
  pressed_row: Int,
  // The pointer's last column, once it has done more than slip sideways.
  last_column: Int? = none,
  // The page's top row at the press, until the pointer has done more than slip up or down.
  pressed_top: Int?,
}

// The event's position is counted from the top left corner of the page, which is `columns` wide.
pub fn handle(edit screen: Screen, event: MouseEvent, columns: Size) -> Bool {
  if screen.app.mode is :naming(_) or screen.app.chart().processes.is_empty() { return false }
  match event.act {
    :press(:left) => press(edit screen, event)
    :drag(:left) => if screen.app.mode is :dragging(_, _) { drag(edit screen, event, columns) }
    // A press can scroll the page, so the position of its release says nothing.
    :release(_) => {
      screen.hold = none
      screen.app.let_go()
    }
    :scroll_up => scroll(edit screen, -wheel_rows)
    :scroll_down => scroll(edit screen, wheel_rows)
    else => return false
  }

  true
}

fn press(edit screen: Screen, event: MouseEvent) {
  top = screen.corner.row
  screen.hold = Hold { pressed_column: event.column, pressed_row: event.row, pressed_top: top }
  screen.app.notice.clear()
  is_on_name = event.row < header_height and screen.app.mode is :browsing
  screen.app.move_to(
    nearest_line(screen, event),
    if is_on_name { header_row } else { top + event.row - header_height },
  )
  if screen.app.mode is :browsing { screen.app.grab() }
}

// Dragging over the names scrolls up, and doesn't land on one.
fn drag(edit screen: Screen, event: MouseEvent, columns: Size) {
  edit hold = screen.hold else return
  direction = hold.move_across(event.column)
  if (event.row - hold.pressed_row).abs() > slip { hold.pressed_top = none }
  top = hold.pressed_top else screen.corner.row
  is_at_edge = if direction < 0 { event.column <= 0 } else { event.column >= columns - 1 }
  screen.app.move_to(
    next_line(screen.app.cursor.column, nearest_line(screen, event), direction, is_at_edge),
    top + event.row - header_height,
  )
}

// Returns -1 for a move to the left, 1 for one to the right, and 0 for neither or a mere slip.
fn Hold.move_across(edit self, column: Int) -> Int {
  if @last_column is none and (column - @pressed_column).abs() <= slip { return 0 }
  direction = (column - (@last_column else @pressed_column)).sign()
  @last_column = column
  direction
}

// The cursor only goes the way that the pointer went. At the screen's edge it goes on to the next
// line, which may be too far off to ever be the nearest.
fn next_line(current: Size, nearest: Size, direction: Int, is_at_edge: Bool) -> Int {
  if (nearest - current).sign() == direction { return nearest }
  if is_at_edge { current + direction } else { current }
}

fn nearest_line(screen: Screen, event: MouseEvent) -> Size {
  x = screen.corner.x + event.column
  screen.app.sheet.picture.layout.line_xs.find_min_by(line_x => (line_x - x).abs())
    else panic("the chart has a process")
}

// The page follows the cursor, so they move together.
fn scroll(edit screen: Screen, rows: Int) {
  if edit screen.hold is some(hold) { hold.pressed_top = none }
  top = max(screen.corner.row + rows, 0)
  screen.app.move_to(
    screen.app.cursor.column,
    max(screen.app.cursor.row, screen.corner.row) + top - screen.corner.row,
  )
  screen.corner.row = top
}
