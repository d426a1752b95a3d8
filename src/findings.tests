import ./chart { Chart }
import ./model
import ./sketches { Stroke, scribble, sketch }

// Names each finding by its messages' labels.
fn found_in(drawn: Chart) -> List<Text> {
  labels = drawn.messages.map(message => message.label)
  analysis = analyze(Outline.of(drawn))
  analysis.overtakes.map(pair => "overtake {labels[pair.first]} {labels[pair.second]}")
    + analysis.races.map(pair => "race {labels[pair.first]} {labels[pair.second]}")
}

fn found(rows: Str) -> Text { found_in(sketch(rows)).join(", ") }

test "an empty chart has no findings" { expect found("") == "" }

test "two clients race to a server, even with a reply in between" {
  expect found("x A -> S; y B -> S") == "race x y"
  expect found("x A => S; ok S => A; y B => S; done S => B") == "race x y"
}

test "a request that follows from a reply doesn't race" {
  expect found("x A -> S; ok S -> A; go A -> B; y B -> S") == ""
}

test "a relayed message races with a direct one, unless that one blocks" {
  expect found("x A -> S; go A -> B; y B -> S") == "race x y"
  expect found("x A => S; go A -> B; y B -> S") == ""
}

test "a queue keeps its order, but a blocking message goes around it" {
  expect found("x A -> S; y A -> S") == ""
  expect found("x A -> S; y A -> S; x") == "overtake y x"
  expect found("x A -> S; y A => S") == "race x y"
  expect found("x A => S; y A -> S") == ""
}

test "arrivals at different processes don't race" { expect found("x A -> B; y C -> D") == "" }

test "two arrivals are flagged exactly if there's a run each way" (strokes: List<Stroke>) {
  drawn = scribble(strokes, 7)
  flagged = analyze(Outline.of(drawn)).races
  states = model.states_of(drawn.messages)
  for first, a in drawn.messages {
    for second, b in drawn.messages {
      can_swap = a.to == b.to
        and a.arrival_row < b.arrival_row
        and model.can_come_first(states, 2 * first + 1, 2 * second + 1)
        and model.can_come_first(states, 2 * second + 1, 2 * first + 1)
      expect flagged.count(pair => pair == Pair { first, second }) == Int(can_swap)
    }
  }
}

test "space and the order of the columns change nothing" (strokes: List<Stroke>, rows: List<u8>) {
  var drawn = scribble(strokes, 12)
  before = found_in(drawn)
  for row in rows.first_items(10) {
    drawn.add_space(row % 30)
    drawn.move_column(row % 4, row / 4 % 4)
    expect found_in(drawn) == before
  }
}
