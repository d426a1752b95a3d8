import ./model
import ./sketches { Stroke, Traffic, generated, sketch }

// Writes a blocked send as "x!", and a wait for a message as "x?".
fn circles_in(rows: Str) -> Text {
  drawn = sketch(rows)
  walk_through(Outline.of(drawn)).circles
    .map(circle => {
      circle.stuck_at
        .map(event => {
          "{drawn.messages[message_of(event)].label}{if is_send(event) { "!" } else { "?" }}"
        })
        .join(" ")
    })
    .join(", ")
}

test "two processes that send to each other before they receive are stuck" {
  expect circles_in("x A => B; y B => A; x") == "x! y!"
}

test "there's no circle if one of them receives first, or queues its message" {
  expect circles_in("x A => B; y B => A") == ""
  expect circles_in("x A -> B; y B => A; x") == ""
}

test "a sender that's only waiting behind a circle isn't in it" {
  expect circles_in("w D => A; x A => B; y B => C; z C => A; y; x; w") == "x! y! z!"
}

test "separate circles are all found" {
  expect circles_in("x A => B; y B => A; x; p C => D; q D => C; p") == "x! y!, p! q!"
}

test "a circle that's behind another shows once the first is mended" {
  expect circles_in("x A => B; y B => A; x; p A => C; q C => A; p") == "x! y!"
  expect circles_in("x A -> B; y B => A; x; p A => C; q C => A; p") == "p! q!"
}

test "a circle can pass through a process that's waiting for a message" {
  expect circles_in("x A => B; y A -> B; x") == "x! y?"
}

test "a caller waits for the process that it called, whether or not the call was taken" {
  expect circles_in("x A calls B; y B => A") == "x! y!"
  expect circles_in("x A calls B; y B => A; x") == "x! y!"
}

test "a caller goes on once its reply is sent, even if something else arrives first" {
  expect circles_in("x A calls B; ok B answers A; y B => A; ok") == ""
}

test "waiting for a process that has finished makes no circle, and hides one that's behind it" {
  expect circles_in("x A calls B; y C => A") == ""
  expect circles_in("x A calls B; p A => C; q C => A; p") == ""
  expect circles_in("x A calls B; p D => C; q C => D; p") == "p! q!"
}

test "the circles are those in which the model gets stuck" (strokes: List<Stroke>) {
  drawn = generated(each(Traffic.all), strokes, 12)
  found = walk_through(Outline.of(drawn)).circles
  end = model.end_as_drawn(drawn.messages)
  if not List
      .filled_by(drawn.messages.size, at => model.is_unanswered(drawn.messages, at))
      .has(true) {
    expect found.is_empty() == (end == (1 << (2 * drawn.messages.size)) - 1)
  }

  expected =
    drawn.processes.filter_map(process => model.circle_from(drawn.messages, end, process.id))
  expect found.sum(circle => circle.stuck_at.size) == expected.size
  for circle in found {
    expect expected.has(circle.stuck_at.map(event => Int(event)))
  }
}

test "the walk delivers the same messages as the model" (strokes: List<Stroke>) {
  drawn = generated(each(Traffic.all), strokes, 12)
  times = walk_through(Outline.of(drawn)).times
  end = model.end_as_drawn(drawn.messages)
  for at in 0..drawn.messages.size {
    expect (times[2 * at + 1] != unreached) == model.has_happened(end, 2 * at + 1)
  }
}
