// The editor's screen with no terminal, for tests to type on and read.
import extra/term_ui as ui
import extra/tui { Frame }
import ./app { App }
import ./screen { Screen }
import ./sketches { sketch, written }
import ./view

// What a terminal sends for these keys.
pub const escape = "\x1b"
pub const up = "\x1b[A"
pub const down = "\x1b[B"
pub const page_up = "\x1b[5~"
pub const page_down = "\x1b[6~"
pub const home = "\x1b[H"
pub const end = "\x1b[F"
pub const delete = "\x1b[3~"

pub data Desk { screen: Screen, session: ui.Session, frame: Frame }

pub fn Desk.new(rows: Str, size: (Int, Int) = (80, 24)) -> Desk {
  var desk = Desk {
    screen: Screen { app: App.new(sketch(rows)) },
    session: ui.Session.new(size),
    frame: Frame.new(size),
  }

  desk.type("")
  desk
}

pub fn Desk.type(edit self, typed: Str) {
  @session.send_keys(typed, uses_alt: false)
  @frame =
    @session.render((edit provider) => with ui.View = edit provider { view.show(edit @screen) })
}

// Returns the desk after these keys have been typed on this chart.
pub fn after(rows: Str, typed: Str) -> Desk {
  var desk = Desk.new(rows)
  desk.type(typed)
  desk
}

pub fn chart_after(rows: Str, typed: Str) -> Text { written(after(rows, typed).screen.app.chart()) }

pub fn names_after(rows: Str, typed: Str) -> Text {
  after(rows, typed).screen.app.chart().processes.map(process => "{process.name}").join(", ")
}

pub fn Desk.shows(self, text: Str) -> Bool { @frame.text().contains(text) }

pub fn Desk.status_line(self) -> Text {
  lines = @frame.text().lines().map(line => "{line}")
  lines[lines.size - 2]
}

// The text inside the panel, row by row, without its scrollbar or blank rows.
pub fn Desk.panel_rows(self) -> List<Text> {
  @frame.text()
    .lines()
    .filter(line => line.starts_with("│"))
    .map(line => "{line.replace("│", "").replace("┃", "").trim()}")
    .filter(row => not row.is_empty())
}

pub fn Desk.panel_has(self, text: Str) -> Bool {
  unspaced(@panel_rows().join("")).contains(unspaced(text))
}

// A row can end inside a word or at a space, so spaces aren't compared.
pub fn unspaced(text: Str) -> Text { text.replace(" ", "") }

pub fn mouse_down(x: Int, y: Int) -> Text { "\x1b[<0;{x + 1};{y + 1}M" }
pub fn mouse_to(x: Int, y: Int) -> Text { "\x1b[<32;{x + 1};{y + 1}M" }

// Returns what a terminal sends for a drag through these cells, or for a click on one.
pub fn mouse_path(cells: [(Int, Int)]) -> Text {
  var sent = ""
  for at, (x, y) in cells {
    sent.add(if at == 0 { mouse_down(x, y) } else { mouse_to(x, y) })
  }

  (last_x, last_y) = cells[cells.size - 1]
  sent + "\x1b[<0;{last_x + 1};{last_y + 1}m"
}
