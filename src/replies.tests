import ./model
import ./sketches { Stroke, scribble, sketch }

// Writes each answered call with its reply, as in "x:ok".
fn answered(rows: Str) -> Text {
  messages = sketch(rows).messages
  messages
    .filter_map(call => "{call.label}:{messages[try reply_to(messages, call)].label}")
    .join(" ")
}

test "a reply answers a call from the process that it goes to" {
  expect answered("a A calls S; b B calls S; ra S answers A; rb S answers B") == "a:ra b:rb"
  expect answered("a A calls S; r T answers A") == ""
  expect answered("a A => S; r S answers A") == ""
}

test "the call is the nearest that arrived above the reply, wherever it was sent" {
  expect answered("a A calls S; b A calls S; r S answers A") == "b:r"
  expect answered("a A calls S; b A calls S; a; r S answers A") == "a:r"
  expect answered("a A calls S; r S answers A; a") == ""
}

test "a second reply doesn't go back to an earlier call" {
  expect answered("a A calls S; b A calls S; r S answers A; s S answers A; r") == "b:r"
}

test "replies answer the same calls as in the model" (strokes: List<Stroke>) {
  // Between just two processes, calls and replies often get in each other's way.
  crowded = strokes.map(stroke => Stroke { ..stroke, from: 2 * (stroke.from % 2), hops: 2 })
  messages = scribble(each(strokes, crowded), 14).messages
  for at, message in messages {
    expect reply_to(messages, message) == model.reply_of(messages, at)
  }
}
