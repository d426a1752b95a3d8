import ./model
import ./readings { answers_in }
import ./sketches { Stroke, scribble, sketch }

test "a reply answers a call from the process that it goes to" {
  expect answers_in(sketch("a A calls S; b B calls S; ra S answers A; rb S answers B"))
    == "a:ra b:rb"
  expect answers_in(sketch("a A calls S; r T answers A")) == ""
  expect answers_in(sketch("a A => S; r S answers A")) == ""
}

test "the call is the nearest that arrived above the reply, wherever it was sent" {
  expect answers_in(sketch("a A calls S; b A calls S; r S answers A")) == "b:r"
  expect answers_in(sketch("a A calls S; b A calls S; a; r S answers A")) == "a:r"
  expect answers_in(sketch("a A calls S; r S answers A; a")) == ""
}

test "a second reply doesn't go back to an earlier call" {
  expect answers_in(sketch("a A calls S; b A calls S; r S answers A; s S answers A; r")) == "b:r"
}

test "replies answer the same calls as in the model" (strokes: List<Stroke>) {
  // Between just two processes, calls and replies often get in each other's way.
  crowded = strokes.map(stroke => Stroke { ..stroke, from: 2 * (stroke.from % 2), hops: 2 })
  messages = scribble(each(strokes, crowded), 14).messages
  for at, message in messages {
    expect reply_to(messages, message) == model.reply_of(messages, at)
  }
}
