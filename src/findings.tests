import ./chart { Chart, Message }
import ./model
import ./readings { answers_in }
import ./sketches { Stroke, Traffic, conversation, generated, one_true_race, sketch }

// Names each finding by its messages' labels.
fn found_in(drawn: Chart) -> List<Text> {
  labels = drawn.messages.map(message => message.label)
  analysis = analyze(Outline.of(drawn))
  analysis.circles.map(circle => {
    "circle {circle.stuck_at.map(event => labels[event / 2]).sorted().join(" ")}"
  })
    + analysis.jumped_queues.map(pair => "jumped_queue {labels[pair.first]} {labels[pair.second]}")
    + analysis.broken_calls.map(broken => {
      "broken {labels[broken.message]} {labels[broken.marked_event() / 2]}"
    })
    + analysis.races.map(pair => "race {labels[pair.first]} {labels[pair.second]}")
}

fn found(rows: Str) -> Text { found_in(sketch(rows)).join(", ") }

test "an empty chart has no findings" { expect found("") == "" }

test "two clients race to a server, even with a reply in between" {
  expect found("x A -> S; y B -> S") == "race x y"
  expect found("x A => S; ok S => A; y B => S; done S => B") == "race x y"
}

test "a request that follows from a reply doesn't race" {
  expect found("x A -> S; ok S -> A; go A -> B; y B -> S") == ""
}

test "a relayed message races with a direct one, unless that one blocks" {
  expect found("x A -> S; go A -> B; y B -> S") == "race x y"
  expect found("x A => S; go A -> B; y B -> S") == ""
}

test "a queue keeps its order, but a blocking message goes around it" {
  expect found("x A -> S; y A -> S") == ""
  expect found("x A -> S; y A -> S; x") == "jumped_queue y x"
  expect found("x A -> S; y A => S") == "race x y"
  expect found("x A => S; y A -> S") == ""
}

test "a call blocks, and a reply is in no race and no queue" {
  expect found("x A calls S; y B calls S; q S answers B; p S answers A") == "race x y"
  expect found("x A calls S; ok S answers A; y B -> A") == ""
  expect found("x A calls S; y S -> A; ok S answers A; y") == ""
}

// Only the sixth rule keeps x before y, since A can't take n during its call.
test "two arrivals don't race if only a caller taking a message could swap them" {
  expect found(one_true_race) == "race c x"
  expect found(one_true_race.replace("n T =>", "n T ->")) == "race c x, race x y"
}

test "otherwise arrivals race as they would if calls were merely blocking" (strokes: List<Stroke>) {
  drawn = conversation(strokes.filter(stroke => stroke.kind is not :blocking).first_items(40), 5)
  analysis = analyze(Outline.of(drawn))
  expect found_in(drawn).all(finding => finding.starts_with("race"))
  expect analysis.races == races(Order.by_five_rules(analysis.order.chains))
}

test "arrivals at different processes don't race" { expect found("x A -> B; y C -> D") == "" }

test "two arrivals are flagged exactly if there's a run each way" (strokes: List<Stroke>) {
  drawn = generated(each(Traffic.all), strokes, 7)
  flagged = analyze(Outline.of(drawn)).races
  states = model.states_of(drawn.messages)
  for first, a in drawn.messages {
    for second, b in drawn.messages {
      can_swap = a.to == b.to
        and a.kind is not :reply
        and b.kind is not :reply
        and a.arrival_row < b.arrival_row
        and model.can_come_first(states, 2 * first + 1, 2 * second + 1)
        and model.can_come_first(states, 2 * second + 1, 2 * first + 1)
      expect flagged.count(pair => pair == Pair { first, second }) == Int(can_swap)
    }
  }
}

test "a queue is jumped exactly where no run has two arrivals as they're drawn" (
  strokes: List<Stroke>,
) {
  drawn = generated(each(Traffic.all), strokes, 7)
  flagged = analyze(Outline.of(drawn)).jumped_queues
  states = model.states_of(drawn.messages)
  for first, a in drawn.messages {
    for second, b in drawn.messages {
      is_impossible = a.to == b.to
        and a.arrival_row < b.arrival_row
        and not model.can_come_first(states, 2 * first + 1, 2 * second + 1)
      share_a_queue = a.from == b.from and a.kind is :queued and b.kind is :queued
      expect flagged.count(pair => pair == Pair { first, second })
        == Int(is_impossible and share_a_queue)
    }
  }
}

test "only messages in the same queue can jump it" {
  expect found("x A -> S; y A -> T; x") == ""
  expect found("x A -> S; y B -> S; x") == "race y x"
  expect found("x A -> S; y A => S; x") == "race y x"
  expect found("x A -> S; y A -> S; z A -> S; y; x")
    == "jumped_queue y x, jumped_queue z x, jumped_queue z y"
}

test "space and the order of the columns change nothing" (strokes: List<Stroke>, rows: List<u8>) {
  var drawn = generated(each(Traffic.all), strokes, 12)
  (before, answers) = (found_in(drawn), answers_in(drawn))
  for row in rows.first_items(10) {
    drawn.add_space(row % 30)
    drawn.move_column(row % 4, row / 4 % 4)
    expect found_in(drawn) == before and answers_in(drawn) == answers
  }
}

test "closing up changes no finding, and no reply's call" (strokes: List<Stroke>) {
  var drawn = generated(each(Traffic.all), strokes, 12)
  (before, answers) = (found_in(drawn), answers_in(drawn))
  drawn.close_up()
  expect found_in(drawn) == before and answers_in(drawn) == answers
}

test "sliding an event past those of other processes changes nothing" (
  strokes: List<Stroke>,
  rows: List<u8>,
) {
  var drawn = generated(each(Traffic.all), strokes, 12)
  (before, answers) = (found_in(drawn).sorted(), answers_in(drawn))
  for choice in rows.first_items(30) {
    swap_rows_if_unrelated(edit drawn, choice % 20)
    expect found_in(drawn).sorted() == before and answers_in(drawn) == answers
  }
}

// Swaps this row with the next, unless both have an event of the same process or message.
fn swap_rows_if_unrelated(edit drawn: Chart, row: Size) {
  if drawn.message_on(row) == drawn.message_on(row + 1) { return }
  for process in drawn.processes {
    ends = drawn.messages.count(message => {
      (message.from == process.id and row <= message.send_row <= row + 1)
        or (message.to == process.id and row <= message.arrival_row <= row + 1)
    })

    if ends > 1 { return }
  }

  var moved = List<Message>()
  while not drawn.messages.is_empty() { moved.push(drawn.remove_message(0)) }
  for message in moved {
    drawn.add_message(Message {
      ..message,
      send_row: swapped(message.send_row, row),
      arrival_row: swapped(message.arrival_row, row),
    })
  }
}

fn swapped(at: Size, row: Size) -> Size {
  if at == row { row + 1 } else if at == row + 1 { row } else { at }
}
