import ./desk { Desk, after, chart_after, mouse_down, mouse_path, mouse_to, names_after }
import ./sketches { written }

// m1 and m2 race to P7, whose line is in the screen's last column.
fn race_at_the_edge() -> Desk {
  var desk = Desk.new("", (100, 24))
  desk.type("{"p\r".repeat(12)}{"h".repeat(11)}jlllll l jhh ll hhhhhh")
  expect desk.screen.app.sheet.picture.layout.line_xs[6] - desk.screen.corner.x == 99
  desk
}

const small_columns = 36
const small_rows = 13

// Every cell of a page that's too small for its chart, scrolled in several ways. One gap is wider
// than the screen, and any of them widens if an arrow bends in it.
fn each_cell_of_a_small_page() -> (Desk, Int, Int) {
  rows = "outermost A -> B; returning C -> B; further_in C -> D; {"w".repeat(40)} D -> E; z F -> E"
  var desk = Desk.new(rows, (small_columns, small_rows))
  desk.type(each("", "ll", "lllllhh", "llllljjjjj"))
  (desk, each(0..small_columns), each(0..5))
}

// The cursor's line, the order of the columns, and who sends each message to whom.
fn parties(desk: Desk) -> (Int, List<Size>, List<(Text, Size, Size)>) {
  drawn = desk.screen.app.chart()
  (
    desk.screen.app.cursor.column,
    drawn.processes.map(process => process.id),
    drawn.messages.map(message => ("{message.label}", message.from, message.to)).sorted(),
  )
}

test "the mouse draws an arrow, and drags an end or a column" {
  expect chart_after("x A -> B", mouse_path([(18, 3), (9, 4), (3, 5)]))
    == "x A -> B; m2 B -> A; ; m2"
  expect chart_after("x A -> B; y C -> B", mouse_path([(18, 2), (18, 4)]))
    == "x A -> B; y C -> B; x"
  expect names_after("x A -> B", mouse_path([(2, 0), (200, 9)])) == "B, A"
}

test "a click only moves the cursor, and so does a drag that reaches no other line" {
  desk = after("x A -> B", mouse_path([(17, 6)]))
  expect (desk.screen.app.cursor.column, desk.screen.app.cursor.row) == (1, 4)
  expect desk.screen.app.mode is :browsing and desk.screen.app.notice.is_empty()
  expect chart_after("x A -> B", mouse_path([(17, 6), (17, 9)]) + "u") == "x A -> B"
}

test "a head that's dragged straight down a line at the screen's edge stays on it" {
  var desk = race_at_the_edge()
  desk.type(mouse_path([(99, 2), (99, 3), (99, 4), (99, 5)]))
  expect written(desk.screen.app.chart()) == "m1 P6 -> P7; m2 P5 -> P7; ; m1"
  expect desk.shows("1 race, 0 circles")
  expect desk.shows("Race 1 at P7: m1 from P6 could arrive before m2 from P5")
}

test "a click at the screen's edge that slips a cell and back changes nothing" {
  var desk = race_at_the_edge()
  desk.type(mouse_path([(99, 2), (98, 2), (99, 2)]))
  expect written(desk.screen.app.chart()) == "m1 P6 -> P7; m2 P5 -> P7"
}

test "a head, a tail or a new arrow stays on a line at the left of a page that's scrolled" {
  (row, expected) = each(
    (2, "m1 P6 -> P7; m2 P5 -> P7; m3 P7 -> P8; ; ; ; m1"),
    (4, "m1 P6 -> P7; m2 P5 -> P7; ; ; ; ; m3 P7 -> P8"),
    (5, "m1 P6 -> P7; m2 P5 -> P7; m3 P7 -> P8"),
  )
  column = each(1, 2)
  var desk = race_at_the_edge()
  desk.session.resize((60, 24))
  desk.type("jllllll l l")
  desk.screen.corner.x = desk.screen.app.sheet.picture.layout.line_xs[6] - column
  desk.type(mouse_path(List.filled_by(9 - row, rows => (column, row + rows))))
  expect written(desk.screen.app.chart()) == expected and desk.screen.app.cursor.column == 6
}

test "moving the mouse only up or down changes no line, sender or receiver" {
  set_time_limit(120s)
  var (desk, x, y) = each_cell_of_a_small_page()

  // It may have come from the middle of the screen.
  desk.type(each(mouse_down(x, y), mouse_down(small_columns / 2, y) + mouse_to(x, y)))
  before = parties(desk)
  for row in [y + 1, y + 2, small_rows - 1, 0] {
    desk.type(mouse_to(x, row))
    expect parties(desk) == before
  }
}

test "a click that slips a cell in any direction and back changes nothing" {
  set_time_limit(120s)
  var (desk, x, y) = each_cell_of_a_small_page()
  var cells: List<(Int, Int)> = [(x, y)]
  for (to_x, to_y) in each(
    [(x - 1, y), (x, y + 1), (x + 1, y + 1)],
    [(x + 1, y), (x, y - 1), (x, y - 1)],
  ) {
    if 0 <= to_x < small_columns and to_y >= 0 { cells.append([(to_x, to_y), (x, y)]) }
  }

  desk.type(mouse_path(cells))
  expect not desk.screen.app.is_edited() and desk.screen.app.mode is :browsing
}

test "dragging sideways reaches the last line and the first" {
  set_time_limit(120s)
  var (desk, x, y) = each_cell_of_a_small_page()
  desk.type(mouse_down(x, y))
  for (edge, inward, line) in [(small_columns - 1, -1, 5), (0, 1, 0)] {
    desk.type(mouse_to(small_columns / 2, y))
    desk.type((mouse_to(edge + inward, y) + mouse_to(edge, y)).repeat(6))
    expect desk.screen.app.cursor.column == line
  }
}

test "a drag goes on from where the wheel has scrolled it" {
  wheel = "\x1b[<65;19;3M"
  expect chart_after("x A -> B", "{mouse_down(18, 2)}{wheel}{mouse_to(18, 3)} ")
    == "x A -> B; ; ; ; x"
}

test "the wheel scrolls the page, and a click selects a finding" {
  expect after("x A -> B", "\x1b[<65;5;5M").screen.corner.row == 3
  expect after("x A -> B", "\x1b[<65;5;5M\x1b[<64;5;5M").screen.corner.row == 0
  expect after("x A -> S; y B -> S; z C -> S", mouse_path([(9, 18)])).screen.app.selected == 1
}
