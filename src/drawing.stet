// Paints a chart in cells, for the screen and for export.
import extra/tui { Color, Frame, Style, display_width }
import ./chart { Chart, Kind, Message }
import ./layout { Layout, Route }
import ./outline { arrival_of, is_send, send_of }

// The rows that the processes' names take, above the chart's first row.
pub const header_height = 2

pub const legend = "──► queued   ══► blocking   ◆ racing   × stuck   ! jumps the queue"
pub const call_legend = "━━► call     ┄┄► reply      ? broken call"

pub fn legend_for(drawn: Chart) -> Text {
  if drawn.has_calls_or_replies() { "{legend}\n{call_legend}" } else { legend }
}

// What's drawn where an arrow meets a line.
pub table Mark | glyph: Str | color: Color {
  sent         | "●"        | :usual
  arrived      | "○"        | :usual
  racing       | "◆"        | :yellow
  stuck        | "×"        | :red
  jumped_queue | "!"        | :magenta
  broken       | "?"        | :magenta
}

// `marks` is by event.
pub data Picture { chart: Chart, layout: Layout, marks: List<Mark> }

// Messages to draw boldly.
pub data Highlight { messages: List<Size> = [], color: Color = :usual }

pub fn Picture.of(take drawn: Chart) -> Picture {
  claim result.chart == drawn and result.marks.size == 2 * drawn.messages.size
  claim every event, mark in result.marks {
    mark == if event % 2 == 0 { :sent } else { :arrived }
  }

  marks = List.filled_by(2 * drawn.messages.size, event => if is_send(event) {
    Mark.sent
  } else {
    Mark.arrived
  })

  Picture { layout: Layout.of(drawn), chart: drawn, marks }
}

// The part of the page that's at a frame's top left corner.
pub data Corner { x: Int = 0, row: Int = 0 }

// A corner's glyphs are for an arrow that goes right, and then for one that goes left.
data Pen { across: Str, down: Str, top_corners: [Str; 2], bottom_corners: [Str; 2] }

table pen_for(kind: Kind) -> Pen {
  :queued   => Pen { across: "─", down: "│", top_corners: ["╮", "╭"], bottom_corners: ["╰", "╯"] }
  :blocking => Pen { across: "═", down: "║", top_corners: ["╗", "╔"], bottom_corners: ["╚", "╝"] }
  :call     => Pen { across: "━", down: "┃", top_corners: ["┓", "┏"], bottom_corners: ["┗", "┛"] }
  :reply    => Pen { across: "┄", down: "┊", top_corners: ["╮", "╭"], bottom_corners: ["╰", "╯"] }
}

pub fn Picture.paint_header(self, edit frame: Frame, left: Int) {
  for column, process in @chart.processes {
    x = @layout.line_xs[column] - left
    width = display_width(process.name)
    frame.put(x - width / 2, 0, process.name, Style { bold: true })
    frame.put(x - width / 2 - 1, 1, "─".repeat(width + 2), Style { dim: true })
    frame.put(x, 1, "┬", Style { dim: true })
  }
}

// Fills the frame with the chart's rows. Arrows that run across pass over all that runs down.
pub fn Picture.paint_rows(self, edit frame: Frame, corner: Corner, highlight: Highlight) {
  for x in @layout.line_xs {
    for y in 0..frame.rows { frame.put(x - corner.x, y, "╎", Style { dim: true }) }
  }

  visible = List.filled_by(@chart.messages.size, at => Size(at)).filter(at => {
    message = @chart.messages[at]
    message.arrival_row >= corner.row and message.send_row < corner.row + frame.rows
  })

  for at in visible {
    @paint_descent(edit frame, corner, at, highlight.style_of(at))
  }

  for at in visible { @paint_ends(edit frame, corner, at, highlight.style_of(at)) }
}

fn Highlight.style_of(self, message: Size) -> Style {
  if @messages.has(message) { Style { color: @color, bold: true } } else { Style {} }
}

fn Picture.paint_descent(self, edit frame: Frame, corner: Corner, at: Size, style: Style) {
  message = @chart.messages[at]
  x = @layout.routes[at].turn_x else return
  for y in max(message.send_row - corner.row, 0)..min(
    message.arrival_row - corner.row,
    frame.rows,
  ) {
    frame.put(x - corner.x, y, pen_for(message.kind).down, style)
  }
}

fn Picture.paint_ends(self, edit frame: Frame, corner: Corner, at: Size, style: Style) {
  message = @chart.messages[at]
  route = @layout.routes[at]
  pen = pen_for(message.kind)
  (top, bottom) = (message.send_row - corner.row, message.arrival_row - corner.row)
  (from, to) = (route.from_x - corner.x, route.to_x - corner.x)
  is_leftward = to < from

  if route.turn_x is some(turn_x) {
    turn = turn_x - corner.x
    paint_across(edit frame, from, turn, top, pen, style)
    paint_across(edit frame, turn, to, bottom, pen, style)
    frame.put(turn, top, pen.top_corners[Int(is_leftward)], style)
    frame.put(turn, bottom, pen.bottom_corners[Int(is_leftward)], style)
  } else {
    paint_across(edit frame, from, to, top, pen, style)
  }

  frame.put(route.caption_x - 1 - corner.x, top, " {route.caption} ", style)
  if is_leftward {
    frame.put(to + 1, bottom, "◄", style)
  } else {
    frame.put(to - 1, bottom, "►", style)
  }

  paint_mark(edit frame, from, top, @marks[send_of(at)])
  paint_mark(edit frame, to, bottom, @marks[arrival_of(at)])
}

fn paint_across(edit frame: Frame, from: Int, to: Int, y: Int, pen: Pen, style: Style) {
  if 0 <= y < frame.rows {
    frame.put(min(from, to), y, pen.across.repeat((to - from).abs()), style)
  }
}

fn paint_mark(edit frame: Frame, x: Int, y: Int, mark: Mark) {
  frame.put(x, y, mark.glyph, Style { color: mark.color, bold: mark.color is not :usual })
}

// A longer run of blank rows is cut to this in text, since it says nothing.
const max_blank_rows = 3

// Returns the whole chart as lines of text.
pub fn Picture.text(self) -> Text {
  var header = Frame.new((@layout.width, header_height))
  @paint_header(edit header, 0)
  var lines: List<Text> = [header.text()], next_row = 0
  for row in @chart.used_rows() {
    first = max(next_row, row - max_blank_rows)
    var strip = Frame.new((@layout.width, row + 1 - first))
    @paint_rows(edit strip, Corner { row: first }, Highlight {})
    lines.push(strip.text())
    next_row = row + 1
  }

  lines.map(line => line.trim_end()).join("\n")
}
