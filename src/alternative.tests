import ./findings { analyze }
import ./model
import ./readings { answers_in }
import ./sketches { Stroke, Traffic, conversation, generated, sketch, written }

fn first_alternative(rows: Str) -> Text {
  sheet = Sheet.of(sketch(rows))
  written(Alternative.of(sheet, sheet.analysis.races[0]).picture.chart)
}

test "a queued message is sent as before, and is held up on its way" {
  expect first_alternative("x A -> S; go A -> B; y B -> S") == "x A -> S; go A -> B; y B -> S; x"
}

test "a blocking message is sent later, and its reply waits for it" {
  expect first_alternative("x A => S; ok S => A; y B => S; ok S => B")
    == "y B => S; x A => S; ok#1 S => A; ok#2 S => B"
}

test "another race keeps the order that's drawn" {
  expect first_alternative("x A -> S; y B -> S; p C -> T; q D -> T; p")
    == "x A -> S; y B -> S; x; p C -> T; q D -> T; p"
}

test "another race keeps its order even if the winner needs one of its arrivals" {
  expect first_alternative("x A -> S; p C -> T; q D => T; y D -> S")
    == "x A -> S; p C -> T; q D => T; y D -> S; x"
}

test "a mistake elsewhere in the chart doesn't turn another race around" {
  races = "x A -> S; y B -> S; p C -> T; q D -> T; p"
  mistake = each("u E -> F; v E -> F; u", "u E => F; v F => E; u")
  expect first_alternative("{races}; {mistake}")
    .starts_with("x A -> S; y B -> S; x; p C -> T; q D -> T; p;")
}

test "a chart that's stuck as drawn still has an alternative that runs" {
  expect first_alternative("p A => B; q B => A; p; x A -> S; y B -> S")
    == "p A => B; q B => A; x A -> S; y B -> S; x"
}

test "a server that calls another takes the winner first, and still makes one call at a time" {
  first = "open A calls vfs; look1 vfs calls fs; got1 fs answers vfs; fd vfs answers A"
  second = "look2 vfs calls fs; got2 fs answers vfs; info vfs answers B"
  expect first_alternative("{first}; stat B calls vfs; {second}")
    == "stat B calls vfs; {first}; {second}"
}

test "an arrival that the winner needs goes before a call that waits for the loser" {
  drawn = sketch("c A calls S; x B -> S; ok S answers A; n T => A; y T -> S")
  other = Alternative.of(Sheet.of(drawn), Pair { first: 1, second: 4 })
  expect written(other.picture.chart)
    == "n T => A; c A calls S; x B -> S; y T -> S; x; ok S answers A"
}

test "an alternative of a chart with only races has only races, and the same answers" (
  strokes: List<Stroke>,
) {
  drawn = conversation(strokes.first_items(20), each(3, 6))
  sheet = Sheet.of(drawn)
  for race in sheet.analysis.races {
    other = Alternative.of(sheet, race).picture.chart
    redone = analyze(Outline.of(other))
    expect redone.circles.is_empty() and redone.jumped_queues.is_empty()
    expect redone.broken_calls.is_empty() and answers_in(other) == answers_in(drawn)
  }
}

test "every alternative is a run of the same messages, with the race swapped" (
  strokes: List<Stroke>,
) {
  drawn = generated(each(Traffic.all), strokes, 9)
  sheet = Sheet.of(drawn)
  for race in sheet.analysis.races {
    Alternative { picture, swapped } = Alternative.of(sheet, race)
    other = picture.chart
    (winner, loser) = (other.messages[swapped.first], other.messages[swapped.second])
    expect winner.label == drawn.messages[race.second].label
    expect loser.label == drawn.messages[race.first].label
    expect winner.arrival_row < loser.arrival_row
    expect model.is_run(drawn.messages, events_down_the_page(drawn, other))

    // No order can mend some calls, such as one that has no reply.
    redone = analyze(Outline.of(with_calls_merely_blocking(other)))
    expect redone.circles.is_empty() and redone.jumped_queues.is_empty()
  }
}

fn with_calls_merely_blocking(take drawn: Chart) -> Chart {
  for at in 0..drawn.messages.size {
    if drawn.messages[at].kind is :call { drawn.set_kind(at, :blocking) }
  }

  drawn
}

test "two other arrivals change places only if no run could keep them too" (strokes: List<Stroke>) {
  drawn = generated(each(Traffic.all), strokes, 7)
  sheet = Sheet.of(drawn)
  for race in sheet.analysis.races {
    events = events_down_the_page(drawn, Alternative.of(sheet, race).picture.chart)
    var kept: List<(Int, Int)> = [(race.second, race.first)], turned = List<(Int, Int)>()
    for (a, b) in pairs_to_keep(drawn, race) {
      is_kept = events.first_where(event => event == 2 * a + 1 or event == 2 * b + 1) == 2 * a + 1
      if is_kept { kept.push((a, b)) } else { turned.push((a, b)) }
    }

    expect model.has_run_with(drawn.messages, kept)
    for pair in turned { expect not model.has_run_with(drawn.messages, kept + [pair]) }
  }
}

// Every two arrivals on one line, from the top, apart from those that the winner passes on its way
// up to the loser's place.
fn pairs_to_keep(drawn: Chart, race: Pair) -> List<(Int, Int)> {
  var pairs = List<(Int, Int)>()
  for i, a in drawn.messages {
    for j, b in drawn.messages {
      is_passed = j == race.second and a.arrival_row >= drawn.messages[race.first].arrival_row
      if a.to == b.to and a.arrival_row < b.arrival_row and not is_passed { pairs.push((i, j)) }
    }
  }

  pairs
}

// Lists the new chart's events from the top, by their numbers in the original.
fn events_down_the_page(original: Chart, redrawn: Chart) -> List<Int> {
  var events = List<(Int, Int)>()
  for message in redrawn.messages {
    at = original.messages.find_where(was => {
      (was.label, was.kind, was.from, was.to)
        == (message.label, message.kind, message.from, message.to)
    }) else panic("{message.label} has changed")

    events.push((message.send_row, 2 * at))
    events.push((message.arrival_row, 2 * at + 1))
  }

  events.sorted().map(((_, event)) => event)
}
