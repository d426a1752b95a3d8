// What z does on the screen. chart.tests has what closing up does to a chart.
import ./desk { Desk, after, chart_after, escape, mouse_path }
import ./sketches { written }

// The chart, and the cursor's column and row.
fn layout(desk: Desk) -> (Text, Int, Int) {
  (written(desk.screen.app.chart()), desk.screen.app.cursor.column, desk.screen.app.cursor.row)
}

test "z removes the blank rows, and says how many" {
  desk = after("; ; x A -> B; ; ; ; y B -> C", "lljjjjjz")
  expect layout(desk) == ("x A -> B; y B -> C", 2, 0)
  expect desk.shows("The chart is 5 rows shorter.")
}

test "z straightens an arrow past another" {
  desk = after("x A => B; y C -> D; x", "z")
  expect layout(desk) == ("x A => B; y C -> D", 0, -1)
  expect desk.shows("The chart is 1 row shorter.")
}

test "z takes the cursor along with its end, and is undone and redone as one edit" {
  rows = "c A calls S; ; c; ok S answers A; ; ok"
  var desk = after(rows, "jjjjjjz")
  expect layout(desk) == ("c A calls S; ok S answers A", 0, 1)
  expect desk.shows("The chart is 4 rows shorter.")
  desk.type("u")
  expect layout(desk) == (rows, 0, 5) and desk.shows("Arrival of ok")
  desk.type("U")
  expect layout(desk) == ("c A calls S; ok S answers A", 0, 1) and desk.shows("Arrival of ok")
}

test "after z the cursor is by the nearest end that was on or above its row, or on the first row" {
  // x's head rises above y, and y's has to stay below z.
  rows = "; x A -> B; y C -> D; ; x; ; z D -> C; y"
  (was, now) =
    each((-1, -1), (0, 0), (1, 0), (2, 1), (3, 1), (4, 0), (5, 0), (6, 2), (7, 3), (30, 3))
  expect layout(after(rows, "l{"j".repeat(was + 1)}z"))
    == ("x A -> B; y C -> D; z D -> C; y", 1, now)
}

test "z has nothing to close up in a chart with no messages" {
  expect after("", each("z", "pA\rpB\rz", "pA\rjjz")).shows("There's nothing to close up.")
}

test "a z that has nothing to close up leaves the cursor, undo and redo alone" {
  desk = after("x A -> B", "jjjz")
  expect desk.shows("There's nothing to close up.") and not desk.screen.app.is_edited()
  expect layout(desk) == ("x A -> B", 0, 2)
  expect chart_after("; x A -> B", "zzu") == "; x A -> B"
  expect chart_after("x A -> B", "jbuzU") == "x A => B"
}

test "z does nothing during a drag or while v shows a race, and is a letter in a name" {
  rows = "x A -> S; x; ; y B -> S; y"
  typed = each("j ", "jjj l", " l", "v")
  expect after(rows, "{typed}z").frame.text() == after(rows, typed).frame.text()
  expect chart_after(rows, "{typed}z{escape}") == rows
  expect chart_after(rows, "rz\r") == "x z -> S; x; ; y B -> S; y"
}

test "the page isn't left scrolled past a chart that's closed up" {
  var desk = after("x A -> B{";".repeat(60)} y B -> A", "j".repeat(61))
  desk.type(each("", mouse_path([(2, 0)])))  // A click on a name leaves the page where it is.
  expect not desk.shows("─ x ─")
  desk.type("z")
  expect desk.shows("─ x ─") and desk.shows("─ y ─")
}
