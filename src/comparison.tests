import ./desk { Desk, after }
import ./sketches { written }

// The names that each pane shows, from the upper pane.
fn pane_names(desk: Desk) -> List<Text> {
  rows = desk.panel_rows()
  List
    .filled_by(rows.size - 1, at => Size(at))
    .filter(at => rows[at + 1].contains("┬"))
    .map(at => rows[at].words().list().join(" "))
}

// Where a name is across the screen, in each pane.
fn xs_of(desk: Desk, name: Char) -> List<Int> {
  desk.frame.text()
    .lines()
    .filter(line => line.starts_with("│"))
    .filter_map(line => Int(try line.char_list().find(name)))
}

test "v shows the other ordering, beside the drawn one if there's room" {
  var desk = after("x A -> S; y B -> S", "v")
  expect desk.shows("As drawn") and desk.shows("y reaches S before x") and desk.shows("╰─►◆")
  desk.session.resize((60, 24))
  desk.type("")
  expect desk.shows("As drawn") and desk.shows("╰─►◆")
  desk.session.resize((60, 12))
  desk.type("")
  expect not desk.shows("As drawn") and desk.shows("╰─►◆")
  desk.type("xv")
  expect written(desk.screen.app.chart()) == "x A -> S; y B -> S" and desk.shows("1 race")
}

test "the other ordering opens at its race, and scrolls" {
  var desk = after("first A -> B; {"p A -> B; ".repeat(40)} x A -> S; y B -> S", "v")
  expect desk.shows("╰─►◆") and not desk.shows("first")
  desk.type("k".repeat(99))
  expect desk.shows("first")
  desk.type("j")
  expect not desk.shows("first")
}

test "both orderings scroll sideways together, as far as the chart's right edge" {
  var desk = after("x A -> S; y B -> S; p C -> D; q E -> F", "v")
  (upper, lower) = desk.frame.text().cut_text("y reaches S before x")
  expect upper.contains("As drawn") and lower is not none
  expect pane_names(desk) == ["A S B C D", "A S B C D"]
  before = xs_of(desk, 'S')
  desk.type("l")
  expect xs_of(desk, 'S') == before.map(x => x - 8)
  expect pane_names(desk) == ["S B C D E", "S B C D E"]
  desk.type("l".repeat(9))
  expect pane_names(desk) == ["B C D E F", "B C D E F"]
}

test "v needs a race or a circle" {
  expect after(each("x A -> B", "x A -> B; y A -> B; x"), "v").shows("Only a race has")
}
