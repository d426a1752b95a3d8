// Every wait of a circle can be read on the screen, in the findings panel or else with v.
import ./desk { Desk, after, down, page_down, page_up, unspaced, up }
import ./export
import ./sketches { Stroke, numbered_ring, ring, scribble, written }
import ./wording

test "the panel says that v shows the rest of a long circle, and it does" {
  names: List<Text> = ["app", "vfs", "fs", "pager", "driver", "net", "log", "clock"]
  labels: List<Text> = ["open", "lookup", "fault", "read", "send", "write", "tick", "alarm"]
  var desk = after(ring(names, labels), "jjl")
  before = desk.frame.text()
  cursor = desk.screen.app.cursor
  expect desk.shows("v shows the rest") and desk.panel_rows().size == 4

  desk.type("v")
  expect desk.panel_rows() == [
    "app is blocked sending open to vfs",
    "vfs is blocked sending lookup to fs",
    "fs is blocked sending fault to pager",
    "pager is blocked sending read to driver",
    "driver is blocked sending send to net",
    "net is blocked sending write to log",
    "log is blocked sending tick to clock",
    "clock is blocked sending alarm to app",
  ]

  desk.type("{down}jlxv")
  expect desk.frame.text() == before and desk.screen.app.cursor == cursor
}

test "the keys and the wheel reach each wait of a ring of 40" {
  (forward, back) =
    each((down, up), ("j", "k"), (page_down, page_up), ("\x1b[<65;5;5M", "\x1b[<64;5;5M"))
  var desk = after(numbered_ring("p", 40), "v"), seen = List<Text>()
  for _ in 0..40 {
    for row in desk.panel_rows() { seen.push_unique(row) }
    desk.type(forward)
  }

  expect seen == List.filled_by(40, at => "p{at} is blocked sending mp{at} to p{(at + 1) % 40}")
  desk.type(back)
  expect not desk.shows("p39 is blocked")
}

test "Tab goes on from a circle's waits to the top of the next circle's, or to a race" {
  var desk = after("{numbered_ring("p", 30)}; {numbered_ring("q", 30)}; x A -> S; y B -> S", "v")
  desk.type(down.repeat(5))
  for expected in ["q0 is blocked sending", "y reaches S before x", "p0 is blocked sending"] {
    desk.type("\t")
    expect desk.shows(expected) and desk.shows("v back")
  }
}

test "the panel has all of the selected circle or else points to v, whichever way it's reached" {
  rows =
    "{numbered_ring("p", 3)}; {numbered_ring("q", 7)}; {numbered_ring("r", 5)}; x A -> S; y B -> S"
  var desk = Desk.new(rows, (each(50..=84), 24))
  for key in "nnnnNNNN".chars {
    desk.type("{key}")
    some(:circle(circle)) = desk.screen.app.finding() else continue
    words = wording.describe(desk.screen.app.sheet, :circle(circle))
    expect desk.shows("v shows the rest") != desk.panel_has(words)
  }
}

data Crowd {
  processes: Int where 2 <= it <= 10,
  name_parts: Int where 0 <= it <= 12,
  columns: Int where 24 <= it <= 120,
  rows: Int where 8 <= it <= 30,
}

// Scrolls down until nothing moves, and returns all the rows that were seen.
fn rows_to_the_end(edit desk: Desk) -> List<Text> {
  var seen = desk.panel_rows()
  loop {
    before = desk.panel_rows()
    desk.type(down)
    if desk.panel_rows() == before { return seen }
    seen.extend(desk.panel_rows().last_items(1))
  }
}

test "all that an export says of a circle can be read on the screen" (
  crowd: Crowd,
  strokes: List<Stroke>,
) {
  name = "p{List.filled_by(crowd.name_parts, at => "{at}{["_", "界", "é"][at % 3]}").join("")}"
  rows = "{written(scribble(strokes, 6))}; {numbered_ring(name, crowd.processes)}"
  var desk = Desk.new(rows, (crowd.columns, crowd.rows))
  exported = export.page(desk.screen.app.sheet, none)
  circles = exported.lines().filter(line => line.starts_with("× Circle"))
  expect not circles.is_empty()
  for circle in circles {
    expect desk.shows("v shows the rest") != desk.panel_has(circle)

    desk.type("v")
    var unread = rows_to_the_end(edit desk)
    for wait in (circle.cut(':').1 else panic("it has a title")).split(';') {
      var found = ""
      while found.size < unspaced(wait).size { found.add(unspaced(unread.remove(0))) }
      expect found == unspaced(wait)
    }

    expect unread.is_empty()
    desk.type("v\t")
  }
}
