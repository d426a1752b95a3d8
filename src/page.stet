// The part of the screen that shows the chart, with the cursor on it.
import extra/tui { Color, Frame, Style, display_width }
import ./app { App }
import ./drag { Drag }
import ./drawing { Corner, Highlight, Mark, Picture, header_height }
import ./outline { Event, arrival_of, message_of, send_of }
import ./spot { Spot, header_row }

// The cells to keep in view on each side of the cursor's line, for its name and its arrows.
const side_margin = 10

const held_color = Color.cyan

// Brings the cursor into view. If it's on the selected finding, the rest of that comes too if it
// fits.
pub fn follow_cursor(app: App, corner: Corner, size: (Size, Size)) -> Corner {
  events: List<Event> = app.finding()?.events() else []
  is_on_finding =
    app.mode is :browsing and app.cursor.event(app.chart()) is some(event) and events.has(event)
  start = if is_on_finding {
    scrolled_over(app.sheet.picture, corner, events, size)
  } else {
    corner
  }

  scrolled_to(app.sheet.picture, start, app.cursor, size)
}

pub fn scrolled_over(
  picture: Picture,
  start: Corner,
  events: [Event],
  size: (Size, Size),
) -> Corner {
  var corner = start
  for event in events {
    corner = scrolled_to(picture, corner, Spot.of_event(picture.chart, event), size)
  }

  corner
}

// Scrolls as little as it takes to bring the spot into a window of this size.
fn scrolled_to(picture: Picture, corner: Corner, spot: Spot, size: (Size, Size)) -> Corner {
  x = picture.layout.line_xs.get(spot.column) else return Corner {}
  (width, rows) = (size.0, max(size.1 - header_height, 1))
  margin = min(side_margin, max(width - 1, 0) / 2)
  left = min(max(corner.x, x + margin + 1 - width), x - margin)

  // The names are always in view.
  top = if spot.row == header_row {
    corner.row
  } else {
    corner.row.clamp(spot.row + 1 - rows, spot.row)
  }

  Corner { x: left.clamp(0, max(picture.layout.width - width, 0)), row: top }
}

pub fn paint_picture(edit frame: Frame, picture: Picture, corner: Corner, highlight: Highlight) {
  var body = Frame.new((frame.columns, frame.rows - header_height))
  picture.paint_rows(edit body, corner, highlight)
  frame.put_frame(0, header_height, body)
  picture.paint_header(edit frame, corner.x)
}

pub fn paint(edit frame: Frame, app: App, corner: Corner) {
  if app.chart().processes.is_empty() { return paint_welcome(edit frame) }
  picture = app.sheet.picture
  paint_picture(edit frame, picture, corner, highlight(app))
  if app.mode is :dragging(Drag { grip: :new_arrow(start, _), .. }, _)
      and start.column == app.cursor.column {
    put_at(edit frame, picture, corner, start, 0, Mark.sent.glyph, Style { color: held_color })
  }

  paint_precedence(edit frame, app, corner)
  paint_cursor(edit frame, app, corner)
}

fn highlight(app: App) -> Highlight {
  if app.mode is :dragging(_, _) and app.cursor.event(app.chart()) is some(event) {
    return Highlight { messages: [message_of(event)], color: held_color }
  }

  finding = app.finding() else return Highlight {}
  Highlight {
    messages: finding.events().map(event => message_of(event)),
    color: finding.mark().color,
  }
}

// Marks the events that must come before or after the one under the cursor.
fn paint_precedence(edit frame: Frame, app: App, corner: Corner) {
  picture = app.sheet.picture
  event = app.cursor.event(picture.chart) else return
  order = app.sheet.analysis.order
  for at, route in picture.layout.routes {
    // Each mark goes on the side of the line that the arrow leaves free.
    forward = (route.to_x - route.from_x).sign()
    for (other, offset) in [(send_of(at), -forward), (arrival_of(at), forward)] {
      is_before = order.must_precede(other, event)
      if not is_before and not order.must_precede(event, other) { continue }
      style = Style { color: if is_before { :cyan } else { :green }, bold: true }
      put_at(
        edit frame,
        picture,
        corner,
        Spot.of_event(picture.chart, other),
        offset,
        if is_before { "↑" } else { "↓" },
        style,
      )
    }
  }
}

fn paint_welcome(edit frame: Frame) {
  lines = ["Message Race Sketchbook", "", "Press p to add a process."]
  for at, line in lines {
    x = (frame.columns - display_width(line)) / 2
    frame.put(x, (frame.rows - lines.size) / 2 + at, line, Style { bold: at == 0 })
  }
}

fn paint_cursor(edit frame: Frame, app: App, corner: Corner) {
  picture = app.sheet.picture
  style = Style { reverse: true, bold: true }
  if app.cursor.row == header_row {
    name = picture.chart.processes[app.cursor.column].name
    x = picture.layout.line_xs[app.cursor.column] - corner.x - display_width(name) / 2
    return frame.put(x - 1, 0, " {name} ", style)
  }

  glyph = if app.cursor.event(picture.chart) is some(event) {
    picture.marks[event].glyph
  } else {
    "+"
  }

  put_at(edit frame, picture, corner, app.cursor, 0, glyph, style)
}

// Writes on a process's line, or `offset` cells to the right of it.
fn put_at(
  edit frame: Frame,
  picture: Picture,
  corner: Corner,
  spot: Spot,
  offset: Int,
  text: Str,
  style: Style,
) {
  if spot.row < corner.row { return }
  x = picture.layout.line_xs[spot.column] + offset - corner.x
  frame.put(x, header_height + spot.row - corner.row, text, style)
}
