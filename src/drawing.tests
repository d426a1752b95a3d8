import ./sketches { Stroke, scribble, sketch }

fn text_of(rows: Str) -> Text { Picture.of(sketch(rows)).text() }

test "level arrows are straight, and later arrivals go down a lane" {
  rows = "read client => server; x disk -> client; fetch server -> disk; y disk => server; x; y"
  expect text_of(rows).lines() == [
    "  client          server           disk",
    " ────┬───        ────┬───         ───┬──",
    "     ●═════ read ═══►○               ╎",
    "     ╎  ╭──────────────────── x ─────●",
    "     ╎  │            ●───── fetch ──►○",
    "     ╎  │            ╎  ╔════ y ═════●",
    "     ○◄─╯            ╎  ║            ╎",
    "     ╎               ○◄═╝            ╎",
  ]
}

test "a gap widens for a long label, and a long run of blank rows is cut" {
  expect text_of("a_very_long_label A -> 调度器;;;;;;;; a_very_long_label").lines() == [
    "  A                       调度器",
    " ─┬─                     ────┬───",
    "  ●── a_very_long_label ──╮  ╎",
    "  ╎                       │  ╎",
    "  ╎                       │  ╎",
    "  ╎                       │  ╎",
    "  ╎                       ╰─►○",
  ]
}

test "every label and every end is visible" (strokes: List<Stroke>) {
  drawn = scribble(strokes, 10)
  text = Picture.of(drawn).text()
  for message in drawn.messages { expect text.count(" {message.label} ") == 1 }
  expect text.count("●") == drawn.messages.size
  expect text.count("►○") + text.count("○◄") == drawn.messages.size
}

test "arrows never go down the same lane at once" (strokes: List<Stroke>) {
  picture = Picture.of(scribble(strokes, 20))
  for i, a in picture.chart.messages {
    lane = picture.layout.routes[i].turn_x else continue
    expect not picture.layout.line_xs.has(lane)
    for j, b in picture.chart.messages {
      if i < j and b.send_row < a.arrival_row { expect picture.layout.routes[j].turn_x != lane }
    }
  }
}

test "each event's mark is painted on its own row, under its process's name" (
  strokes: List<Stroke>,
  marks: List<Mark>,
  moves: List<u8>,
) {
  var drawn = scribble(strokes, 10)
  for choice in moves.first_items(4) { drawn.move_column(choice % 4, choice / 4 % 4) }
  var picture = Picture.of(drawn)
  for event, mark in marks.first_items(picture.marks.size) { picture.marks[event] = mark }
  var frame = Frame.new((picture.layout.width, drawn.height()))
  picture.paint_rows(edit frame, Corner {}, Highlight {})
  rows = frame.text().lines().map(line => line.char_list())

  // A scribble's process n has the nth letter.
  names = picture.text().lines()[0].char_list()
  xs = "ABCD".char_list().map(name => names.find(name) else panic("{name} isn't shown"))
  for at, message in drawn.messages {
    expect "{rows[message.send_row][xs[message.from]]}" == picture.marks[2 * at].glyph
    expect "{rows[message.arrival_row][xs[message.to]]}" == picture.marks[2 * at + 1].glyph
  }
}
