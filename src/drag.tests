import ./model
import ./outline { arrival_of, send_of }
import ./sketches { Stroke, scribble, sketch, written }

fn dragged(rows: Str, event: Event, column: Size, row: Int) -> Text {
  var drawn = sketch(rows)
  Drag { grip: :end(event), kind: :queued }.apply(edit drawn, Spot { column, row })
  written(drawn)
}

test "a head that's dragged down arrives later, and back up makes it level" {
  expect dragged("x A -> B; y C -> B", arrival_of(0), 1, 2) == "x A -> B; y C -> B; x"
  expect dragged("x A -> B; y C -> B; x", arrival_of(0), 1, 1) == "x A -> B; x; y C -> B"
  expect dragged("x A -> B; y C -> B; x", arrival_of(0), 1, 0) == "x A -> B; y C -> B"
}

test "an end takes the other one along, and changes places with what it meets" {
  expect dragged("x A -> B; y C -> B", send_of(0), 0, 1) == "y C -> B; x A -> B"
  expect dragged("x A -> B; y C -> B", arrival_of(1), 1, 0) == "y C -> B; x A -> B"
}

test "an end can go to any process but the other end's" {
  expect dragged("x A -> B; y C -> B", arrival_of(0), 2, 0) == "x A -> C; y C -> B"
  expect dragged("x A -> B", arrival_of(0), 0, 0) fails :same_process
}

test "an end lands under the cursor, and the other arrows keep their order" (
  strokes: List<Stroke>,
  choice: u8,
  row: u8,
) {
  before = scribble(strokes, 8)
  if before.messages.is_empty() { return }
  event = choice % (2 * before.messages.size)
  held = before.messages[message_of(event)]
  from = Spot.of_event(before, event)
  to = Spot { ..from, row: row % 24 }
  var after = copy before
  Drag { grip: :end(event), kind: held.kind }.apply(edit after, to)

  landed = to.event(after) else panic("nothing is under the cursor")
  expect is_send(landed) == is_send(event)
    and after.messages[message_of(landed)].label == held.label
  expect others_down_the_page(after, held.label) == others_down_the_page(before, held.label)
  if to == from { expect after == before }
}

test "a new arrow is a reply exactly if that leaves fewer calls unanswered" (
  strokes: List<Stroke>,
  row: u8,
  drop: u8,
) {
  before = scribble(strokes, 14)
  var after = copy before
  start = Spot { column: each(0..4), row: row % 24 }
  to = Spot { column: (start.column + each(1..4)) % 4, row: start.row + drop % 3 }
  Drag { grip: :new_arrow(start, "new"), kind: :blocking }.apply(edit after, to)

  at = after.message_on(to.row) else panic("nothing is under the cursor")
  kind = after.messages[at].kind
  after.set_kind(at, :reply)
  expect kind == if unanswered(after) < unanswered(before) { :reply } else { :blocking }
}

fn unanswered(drawn: Chart) -> Int {
  List.filled_by(drawn.messages.size, at => Int(model.is_unanswered(drawn.messages, at))).sum()
}

fn others_down_the_page(drawn: Chart, label: Str) -> List<Text> {
  List
    .filled_by(drawn.height(), row => drawn.message_on(row))
    .filter_map(at => "{drawn.messages[try at].label}")
    .filter(other => other != label)
}
