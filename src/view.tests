import ./desk { Desk, after, escape, mouse_path }
import ./sketches { sketch, written }

test "an empty chart says how to begin, and keys do no harm there" {
  expect after("", "jlxorb<>uU").shows("Press p to add a process.")
}

test "the page scrolls to keep the cursor in view" {
  var desk = Desk.new("x A -> B; y C -> D{";".repeat(40)} z E -> F", (40, 16))
  expect desk.shows(" x ") and not desk.shows("F ")
  desk.type("lllll{"j".repeat(42)}")
  expect desk.shows(" z ") and ui.highlighted_text(desk.frame).contains("○")
}

test "the findings follow a drag as it happens" {
  var desk = Desk.new("x A => B; y B => A")
  expect desk.shows("0 races, 0 circles")
  desk.type("jl jj")
  expect desk.shows("0 races, 1 circle") and desk.shows("× Circle of blocked senders: A is blocked")
}

test "dragging a send above another process's changes no finding" {
  desk = after("x A -> S; y B -> T; z C -> S; x; y", "jjll k ")
  expect written(desk.screen.app.chart()) == "y B -> T; x A -> S; z C -> S; x; y"
  expect desk.shows("1 race, 0 circles")
  expect desk.shows("Race 1 at S: x from A could arrive before z from C")
}

test "the events that must come before and after the cursor's are marked" {
  desk = after("x A -> B; y B -> C; z C -> D", "jjl")
  expect desk.shows("Send of y: ↑ 2 must come before, ↓ 3 must come after, 0 either way")
  expect desk.shows("↑●────── x ─────►○↑") and desk.shows("↓●────── z ─────►○↓")
  expect after("x A -> B; y C -> D", "j").shows("↓ 1 must come after, 2 either way")
}

test "all of the help fits 80 by 24" {
  desk = after("x A calls B", "?")
  for (names, meaning) in keys.help { expect desk.shows("{names.pad_end(14)}{meaning}") }
  expect desk.shows("z             close up the chart")
  expect desk.shows(legend) and desk.shows(call_legend) and desk.shows("↓ must come after it")
}

type Gesture = keys(u8) | mouse(List<(u8, u8)>) | resize(u8, u8)

const vocabulary = [
  "h", "j", "j", "k", "l", " ", " ", "b", "c", "x", "o", "<", ">", "u", "U", "p\r", "r", "\t", "v",
  "?", "\x1b", "\x1b[F", " lj ", "z",
]

test "nothing that a user does breaks the editor, and all of it can be undone" (
  gestures: List<Gesture>,
) {
  rows = "x A => B; y B => A; x; z C -> A"
  var desk = Desk.new(rows)
  for gesture in gestures.first_items(40) {
    match gesture {
      :keys(choice) => desk.type(vocabulary[choice % vocabulary.size])
      :mouse(cells) => if not cells.is_empty() {
        desk.type(mouse_path(cells.first_items(4).map(((x, y)) => (Int(x % 90), Int(y % 26)))))
      }
      :resize(columns, height) => desk.session.resize((columns % 100, height % 30))
    }
  }

  desk.type(escape)
  desk.type("u".repeat(80))
  expect desk.screen.app.chart() == sketch(rows)
}

test "a jumped queue is counted and marked" {
  desk = after("x A -> B; y A -> B; x", "")
  expect desk.shows("0 races, 0 circles, 1 jumped queue") and desk.shows("! Jumped queue at B")
}

test "Tab goes to a broken call's mark, and v has nothing to show of it" {
  rows = "a A calls S; b B calls S; ra S answers A"
  expect after(rows, "").shows("? Unanswered call: S never answers b from B")
  expect after(rows, "\t\t").shows("Arrival of b")
  desk = after(rows, each("v", "\tv\t"))
  expect desk.shows("Only a race has") and desk.screen.cover is :nothing
}

test "the panel's legend explains calls if the chart has any" {
  expect after("c A calls S; ok S answers A", "").panel_rows() == [legend, call_legend]
  expect after("x A => S", "").panel_rows() == [legend]
}

test "the marks keep a caller waiting for its reply" {
  desk = after("c A calls S; note S -> A; ok S answers A; note", "jjjj")
  expect desk.shows("Arrival of note: ↑ 5 must come before") and desk.frame.text().count("↑") == 6
}
