import ./sketches { Stroke, scribble, sketch }

fn text_of(rows: Str) -> Text { Picture.of(sketch(rows)).text() }

test "level arrows are straight, and later arrivals go down a lane" {
  rows = "read client => server; x disk -> client; fetch server -> disk; y disk => server; x; y"
  expect text_of(rows).lines() == [
    "  client          server           disk",
    " ────┬───        ────┬───         ───┬──",
    "     ●═════ read ═══►○               ╎",
    "     ╎  ╭──────────────────── x ─────●",
    "     ╎  │            ●───── fetch ──►○",
    "     ╎  │            ╎  ╔════ y ═════●",
    "     ○◄─╯            ╎  ║            ╎",
    "     ╎               ○◄═╝            ╎",
  ]
}

test "a gap widens for a long label, and a long run of blank rows is cut" {
  expect text_of("a_very_long_label A -> 调度器;;;;;;;; a_very_long_label").lines() == [
    "  A                       调度器",
    " ─┬─                     ────┬───",
    "  ●── a_very_long_label ──╮  ╎",
    "  ╎                       │  ╎",
    "  ╎                       │  ╎",
    "  ╎                       │  ╎",
    "  ╎                       ╰─►○",
  ]
}

test "every label and every end is visible" (strokes: List<Stroke>) {
  drawn = scribble(strokes, 10)
  text = Picture.of(drawn).text()
  for message in drawn.messages { expect text.count(" {message.label} ") == 1 }
  expect text.count("●") == drawn.messages.size
  expect text.count("►○") + text.count("○◄") == drawn.messages.size
}

test "arrows never go down the same lane at once" (strokes: List<Stroke>) {
  picture = Picture.of(scribble(strokes, 20))
  for i, a in picture.chart.messages {
    lane = picture.layout.routes[i].turn_x else continue
    expect not picture.layout.line_xs.has(lane)
    for j, b in picture.chart.messages {
      if i < j and b.send_row < a.arrival_row { expect picture.layout.routes[j].turn_x != lane }
    }
  }
}
