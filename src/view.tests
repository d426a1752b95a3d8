import ./desk {
  Desk, after, chart_after, delete, down, end, escape, home, mouse_path, names_after, page_down,
  page_up, unspaced, up,
}
import ./export
import ./sketches { Stroke, numbered_ring, ring, scribble, sketch, written }

test "an empty chart says how to begin, and keys do no harm there" {
  expect after("", "jlxorb<>uU").shows("Press p to add a process.")
}

test "the page scrolls to keep the cursor in view" {
  var desk = Desk.new("x A -> B; y C -> D{";".repeat(40)} z E -> F", (40, 16))
  expect desk.shows(" x ") and not desk.shows("F ")
  desk.type("lllll{"j".repeat(42)}")
  expect desk.shows(" z ") and ui.highlighted_text(desk.frame).contains("○")
}

test "the findings follow a drag as it happens" {
  var desk = Desk.new("x A => B; y B => A")
  expect desk.shows("0 races, 0 circles")
  desk.type("jl jj")
  expect desk.shows("0 races, 1 circle") and desk.shows("× Circle of blocked senders: A is blocked")
}

test "dragging a send above another process's changes no finding" {
  desk = after("x A -> S; y B -> T; z C -> S; x; y", "jjll k ")
  expect written(desk.screen.app.chart()) == "y B -> T; x A -> S; z C -> S; x; y"
  expect desk.shows("1 race, 0 circles")
  expect desk.shows("Race 1 at S: x from A could arrive before z from C")
}

test "the events that must come before and after the cursor's are marked" {
  desk = after("x A -> B; y B -> C; z C -> D", "jjl")
  expect desk.shows("Send of y: ↑ 2 must come before, ↓ 3 must come after, 0 either way")
  expect desk.shows("↑●────── x ─────►○↑") and desk.shows("↓●────── z ─────►○↓")
  expect after("x A -> B; y C -> D", "j").shows("↓ 1 must come after, 2 either way")
}

test "v shows the other ordering, beside the drawn one if there's room" {
  var desk = after("x A -> S; y B -> S", "v")
  expect desk.shows("As drawn") and desk.shows("y reaches S before x") and desk.shows("╰─►◆")
  desk.session.resize((60, 24))
  desk.type("")
  expect desk.shows("As drawn") and desk.shows("╰─►◆")
  desk.session.resize((60, 12))
  desk.type("")
  expect not desk.shows("As drawn") and desk.shows("╰─►◆")
  desk.type("xv")
  expect written(desk.screen.app.chart()) == "x A -> S; y B -> S" and desk.shows("1 race")
}

test "the other ordering opens at its race, and scrolls" {
  var desk = after("first A -> B; {"p A -> B; ".repeat(40)} x A -> S; y B -> S", "v")
  expect desk.shows("╰─►◆") and not desk.shows("first")
  desk.type("k".repeat(99))
  expect desk.shows("first")
  desk.type("j")
  expect not desk.shows("first")
}

// The names that each pane shows, from the upper pane.
fn Desk.pane_names(self) -> List<Text> {
  rows = @panel_rows()
  List
    .filled_by(rows.size - 1, at => Size(at))
    .filter(at => rows[at + 1].contains("┬"))
    .map(at => rows[at].words().list().join(" "))
}

// Where a name is across the screen, in each pane.
fn Desk.xs_of(self, name: Char) -> List<Int> {
  @frame.text()
    .lines()
    .filter(line => line.starts_with("│"))
    .filter_map(line => Int(try line.char_list().find(name)))
}

test "both orderings scroll sideways together, as far as the chart's right edge" {
  var desk = after("x A -> S; y B -> S; p C -> D; q E -> F", "v")
  (upper, lower) = desk.frame.text().cut_text("y reaches S before x")
  expect upper.contains("As drawn") and lower is not none
  expect desk.pane_names() == ["A S B C D", "A S B C D"]
  before = desk.xs_of('S')
  desk.type("l")
  expect desk.xs_of('S') == before.map(x => x - 8)
  expect desk.pane_names() == ["S B C D E", "S B C D E"]
  desk.type("l".repeat(9))
  expect desk.pane_names() == ["B C D E F", "B C D E F"]
}

test "v needs a race or a circle" {
  expect after(each("x A -> B", "x A -> B; y A -> B; x"), "v").shows("Only a race has")
}

test "the panel says that v shows the rest of a long circle, and it does" {
  names: List<Text> = ["app", "vfs", "fs", "pager", "driver", "net", "log", "clock"]
  labels: List<Text> = ["open", "lookup", "fault", "read", "send", "write", "tick", "alarm"]
  var desk = after(ring(names, labels), "jjl")
  before = desk.frame.text()
  cursor = desk.screen.app.cursor
  expect desk.shows("v shows the rest") and desk.panel_rows().size == 4

  desk.type("v")
  expect desk.panel_rows() == [
    "app is blocked sending open to vfs",
    "vfs is blocked sending lookup to fs",
    "fs is blocked sending fault to pager",
    "pager is blocked sending read to driver",
    "driver is blocked sending send to net",
    "net is blocked sending write to log",
    "log is blocked sending tick to clock",
    "clock is blocked sending alarm to app",
  ]

  desk.type("{down}jlxv")
  expect desk.frame.text() == before and desk.screen.app.cursor == cursor
}

test "the keys and the wheel reach each wait of a ring of 40" {
  (forward, back) =
    each((down, up), ("j", "k"), (page_down, page_up), ("\x1b[<65;5;5M", "\x1b[<64;5;5M"))
  var desk = after(numbered_ring("p", 40), "v"), seen = List<Text>()
  for _ in 0..40 {
    for row in desk.panel_rows() { seen.push_unique(row) }
    desk.type(forward)
  }

  expect seen == List.filled_by(40, at => "p{at} is blocked sending mp{at} to p{(at + 1) % 40}")
  desk.type(back)
  expect not desk.shows("p39 is blocked")
}

test "Tab goes on from a circle's waits to the top of the next circle's, or to a race" {
  var desk = after("{numbered_ring("p", 30)}; {numbered_ring("q", 30)}; x A -> S; y B -> S", "v")
  desk.type(down.repeat(5))
  for expected in ["q0 is blocked sending", "y reaches S before x", "p0 is blocked sending"] {
    desk.type("\t")
    expect desk.shows(expected) and desk.shows("v back")
  }
}

test "the panel has all of the selected circle or else points to v, whichever way it's reached" {
  rows =
    "{numbered_ring("p", 3)}; {numbered_ring("q", 7)}; {numbered_ring("r", 5)}; x A -> S; y B -> S"
  var desk = Desk.new(rows, (each(50..=84), 24))
  for key in "nnnnNNNN".chars {
    desk.type("{key}")
    some(:circle(circle)) = desk.screen.app.finding() else continue
    words = wording.describe(desk.screen.app.sheet, :circle(circle))
    expect desk.shows("v shows the rest") != desk.panel_has(words)
  }
}

data Crowd {
  processes: Int where 2 <= it <= 10,
  name_parts: Int where 0 <= it <= 12,
  columns: Int where 24 <= it <= 120,
  rows: Int where 8 <= it <= 30,
}

test "all that an export says of a circle can be read on the screen" (
  crowd: Crowd,
  strokes: List<Stroke>,
) {
  name = "p{List.filled_by(crowd.name_parts, at => "{at}{["_", "界", "é"][at % 3]}").join("")}"
  rows = "{written(scribble(strokes, 6))}; {numbered_ring(name, crowd.processes)}"
  var desk = Desk.new(rows, (crowd.columns, crowd.rows))
  exported = export.page(desk.screen.app.sheet, none)
  circles = exported.lines().filter(line => line.starts_with("× Circle"))
  expect not circles.is_empty()
  for circle in circles {
    expect desk.shows("v shows the rest") != desk.panel_has(circle)

    desk.type("v")
    var unread = desk.rows_to_the_end()
    for wait in (circle.cut(':').1 else panic("it has a title")).split(';') {
      var found = ""
      while found.size < unspaced(wait).size { found.add(unspaced(unread.remove(0))) }
      expect found == unspaced(wait)
    }

    expect unread.is_empty()
    desk.type("v\t")
  }
}

// Scrolls down until nothing moves, and returns all the rows that were seen.
fn Desk.rows_to_the_end(edit self) -> List<Text> {
  var seen = @panel_rows()
  loop {
    before = @panel_rows()
    @type(down)
    if @panel_rows() == before { return seen }
    seen.extend(@panel_rows().last_items(1))
  }
}

test "all of the help fits 80 by 24" {
  desk = after("x A calls B", "?")
  for (names, meaning) in keys.help { expect desk.shows("{names.pad_end(14)}{meaning}") }
  expect desk.shows("z             close up the chart")
  expect desk.shows(legend) and desk.shows(call_legend) and desk.shows("↓ must come after it")
}

type Gesture = keys(u8) | mouse(List<(u8, u8)>) | resize(u8, u8)

const vocabulary = [
  "h",
  "j",
  "j",
  "k",
  "l",
  " ",
  " ",
  "b",
  "c",
  "x",
  "o",
  "<",
  ">",
  "u",
  "U",
  "p\r",
  "r",
  "\t",
  "v",
  "?",
  escape,
  end,
  " lj ",
  "z",
]

test "nothing that a user does breaks the editor, and all of it can be undone" (
  gestures: List<Gesture>,
) {
  rows = "x A => B; y B => A; x; z C -> A"
  var desk = Desk.new(rows)
  for gesture in gestures.first_items(40) {
    match gesture {
      :keys(choice) => desk.type(vocabulary[choice % vocabulary.size])
      :mouse(cells) => if not cells.is_empty() {
        desk.type(mouse_path(cells.first_items(4).map(((x, y)) => (Int(x % 90), Int(y % 26)))))
      }
      :resize(columns, height) => desk.session.resize((columns % 100, height % 30))
    }
  }

  desk.type(escape)
  desk.type("u".repeat(80))
  expect desk.screen.app.chart() == sketch(rows)
}

test "a jumped queue is counted and marked" {
  desk = after("x A -> B; y A -> B; x", "")
  expect desk.shows("0 races, 0 circles, 1 jumped queue") and desk.shows("! Jumped queue at B")
}

test "Tab goes to a broken call's mark, and v has nothing to show of it" {
  rows = "a A calls S; b B calls S; ra S answers A"
  expect after(rows, "").shows("? Unanswered call: S never answers b from B")
  expect after(rows, "\t\t").shows("Arrival of b")
  desk = after(rows, each("v", "\tv\t"))
  expect desk.shows("Only a race has") and desk.screen.cover is :nothing
}

const caution = "Some races may be false until the other findings are mended."

test "the warning about false races is by the findings and a race's other ordering, until it's mended" {
  var desk =
    Desk.new("c A calls S; go S -> T; x U -> S; ok S answers A; n T => A; y T -> S; k V calls W")
  expect desk.shows("2 races, 0 circles, 1 broken call") and desk.panel_rows()[0] == caution
  desk.type("\t\tv")
  expect desk.shows("y reaches S before x") and desk.shows(caution)
  desk.type("v{end}lllll h ")
  expect desk.shows("1 race, 0 circles") and not desk.shows(caution)
  desk.type("v")
  expect desk.shows("x reaches S before c") and not desk.shows(caution)
}

test "the screen warns just when an export does, whichever finding is selected or viewed" (
  strokes: List<Stroke>,
) {
  rows = each("", "c X calls Y; r Y answers X; a X -> Z; b Y -> Z; {numbered_ring("p", 9)}")
  var desk = Desk.new("{written(scribble(strokes, 7))}; {rows}")
  desk.screen.save_warning =
    "Not saved: another program has changed the file. Quitting writes a rescue file."
  is_warned = export.page(desk.screen.app.sheet, none).contains(caution)
  for _ in 0..desk.screen.app.sheet.finding_count() {
    desk.type("\t")
    finding = desk.screen.app.finding() else panic("there are some")
    expect desk.shows(caution) == is_warned
    expect desk.shows("v shows the rest")
      != desk.panel_has(wording.describe(desk.screen.app.sheet, finding))
    if finding is :race(_, _) {
      desk.type("v")
      expect desk.shows(caution) == is_warned
      desk.type("v")
    }
  }
}

test "the panel's legend explains calls if the chart has any" {
  expect after("c A calls S; ok S answers A", "").panel_rows() == [legend, call_legend]
  expect after("x A => S", "").panel_rows() == [legend]
}

test "the marks keep a caller waiting for its reply" {
  desk = after("c A calls S; note S -> A; ok S answers A; note", "jjjj")
  expect desk.shows("Arrival of note: ↑ 5 must come before") and desk.frame.text().count("↑") == 6
}

// The chart, and the cursor's column and row.
fn Desk.layout(self) -> (Text, Int, Int) {
  (written(@screen.app.chart()), @screen.app.cursor.column, @screen.app.cursor.row)
}

test "z removes the blank rows, and says how many" {
  desk = after("; ; x A -> B; ; ; ; y B -> C", "lljjjjjz")
  expect desk.layout() == ("x A -> B; y B -> C", 2, 0)
  expect desk.shows("The chart is 5 rows shorter.")
}

test "z straightens an arrow past another" {
  desk = after("x A => B; y C -> D; x", "z")
  expect desk.layout() == ("x A => B; y C -> D", 0, -1)
  expect desk.shows("The chart is 1 row shorter.")
}

test "z takes the cursor along with its end, and is undone and redone as one edit" {
  rows = "c A calls S; ; c; ok S answers A; ; ok"
  var desk = after(rows, "jjjjjjz")
  expect desk.layout() == ("c A calls S; ok S answers A", 0, 1)
  expect desk.shows("The chart is 4 rows shorter.")
  desk.type("u")
  expect desk.layout() == (rows, 0, 5) and desk.shows("Arrival of ok")
  desk.type("U")
  expect desk.layout() == ("c A calls S; ok S answers A", 0, 1) and desk.shows("Arrival of ok")
}

test "after z the cursor is by the nearest end that was on or above its row, or on the first row" {
  // x's head rises above y, and y's has to stay below z.
  rows = "; x A -> B; y C -> D; ; x; ; z D -> C; y"
  (was, now) =
    each((-1, -1), (0, 0), (1, 0), (2, 1), (3, 1), (4, 0), (5, 0), (6, 2), (7, 3), (30, 3))
  expect after(rows, "l{"j".repeat(was + 1)}z").layout()
    == ("x A -> B; y C -> D; z D -> C; y", 1, now)
}

test "z has nothing to close up in a chart with no messages" {
  expect after("", each("z", "pA\rpB\rz", "pA\rjjz")).shows("There's nothing to close up.")
}

test "a z that has nothing to close up leaves the cursor, undo and redo alone" {
  desk = after("x A -> B", "jjjz")
  expect desk.shows("There's nothing to close up.") and not desk.screen.app.is_edited()
  expect desk.layout() == ("x A -> B", 0, 2)
  expect chart_after("; x A -> B", "zzu") == "; x A -> B"
  expect chart_after("x A -> B", "jbuzU") == "x A => B"
}

test "z does nothing during a drag or while v shows a race, and is a letter in a name" {
  rows = "x A -> S; x; ; y B -> S; y"
  typed = each("j ", "jjj l", " l", "v")
  expect after(rows, "{typed}z").frame.text() == after(rows, typed).frame.text()
  expect chart_after(rows, "{typed}z{escape}") == rows
  expect chart_after(rows, "rz\r") == "x z -> S; x; ; y B -> S; y"
}

test "the page isn't left scrolled past a chart that's closed up" {
  var desk = after("x A -> B{";".repeat(60)} y B -> A", "j".repeat(61))
  desk.type(each("", mouse_path([(2, 0)])))  // A click on a name leaves the page where it is.
  expect not desk.shows("─ x ─")
  desk.type("z")
  expect desk.shows("─ x ─") and desk.shows("─ y ─")
}
