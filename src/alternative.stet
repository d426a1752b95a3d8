// Draws a chart again, with one race going the other way.
part proofs/alternative

import ./broken_calls { are_the_broken_calls, is_unbroken }
import ./chart { Chart, Message, Name, Row }
import ./drawing { Picture }
import ./findings { Pair }
import ./marks { mark_races, race_mark_for }
import ./order { Order }
import ./outline { Event, Link, Outline, arrival_of, message_of, replies_fit, send_of }
import ./reorder { reorder }
import ./replies { answers, could_answer }
import ./rules { Rules, is_run }
import ./sheet { Sheet }
import ./walkthrough { walk_through }

// A race's other ordering, in which only the two swapped arrivals are marked. `swapped` has their
// messages' positions in the new chart, in the order that they now arrive.
pub data Alternative { picture: Picture, swapped: Pair }

pub fn Alternative.of(sheet: Sheet, race: Pair) -> Alternative {
  // What's shown and exported is this chart, in an order that could happen, with the race swapped.
  claim is_other_way(
    sheet.picture.chart,
    sheet.picture.chart.captions(),
    sheet.analysis.order.rules,
    Outline.of(sheet.picture.chart).links,
    race,
    result.picture.chart,
    result.swapped,
  )

  claim result.picture.marks.size == 2 * result.picture.chart.messages.size
  claim every event, mark in result.picture.marks { mark == race_mark_for([result.swapped], event) }

  (redrawn, swapped) = redraw(sheet.picture.chart, sheet.analysis.order, race)
  var picture = Picture.of(redrawn)
  mark_races(edit picture.marks, [swapped])
  Alternative { picture, swapped }
}

// Returns the new chart, and where the race's two messages are in it.
fn redraw(drawn: Chart, order: Order, race: Pair) -> (Chart, Pair) {
  proved require order.links() == Outline.of(drawn).links

  claim is_other_way(drawn, drawn.captions(), order.rules, order.links(), race, result.0, result.1)

  times = reorder(order, walk_through(Outline.of(drawn)).times, race.second, race.first)
  rows = rows_for(times)

  // Captions are numbered down the page, so they're fixed before the messages move.
  captions = drawn.captions()
  moved = List.filled_by(drawn.messages.size, at => Message {
    ..drawn.messages[at],
    label: captions[at],
    send_row: rows[send_of(at)],
    arrival_row: rows[arrival_of(at)],
  })

  prove every at, message in moved {
    message.send_row == rows[2 * at] and message.arrival_row == rows[2 * at + 1]
  }

  prove every at in 0..moved.size { times[2 * at] < times[2 * at + 1] }
  prove have_own_rows(moved)
  proof page_keeps_run(order.rules, order.links(), times, rows, moved)
  prove if order.rules is :six and are_the_broken_calls(order.links(), []) {
    keeps_answers(order.links(), moved)
  } by {
    run_keeps_answers(order.links(), moved)
  }

  redrawn = with_messages(drawn, moved)
  swapped = Pair {
    first: redrawn.message_on(moved[race.second].send_row) else panic("it was just drawn"),
    second: redrawn.message_on(moved[race.first].send_row) else panic("it was just drawn"),
  }

  prove is_redrawn_as(drawn, captions, order.rules, order.links(), race, redrawn, swapped, moved)
  (redrawn, swapped)
}

// Whether `other` shows the same processes and messages, in an order that could really happen, with
// the race's second arrival above its first. Under six rules, each reply answers the same call.
spec fn is_other_way(
  drawn: Chart,
  captions: [Name],
  rules: Rules,
  links: [Link],
  race: Pair,
  other: Chart,
  swapped: Pair,
) -> Bool {
  any moved: List<Message> {
    is_redrawn_as(drawn, captions, rules, links, race, other, swapped, moved)
  }
}

// `moved` has the new chart's messages in the old one's order.
spec fn is_redrawn_as(
  drawn: Chart,
  captions: [Name],
  rules: Rules,
  links: [Link],
  race: Pair,
  other: Chart,
  swapped: Pair,
  moved: [Message],
) -> Bool {
  other.processes == drawn.processes
    and are_the_same(other.messages, moved)
    and moved.size == drawn.messages.size
    and moved.size == captions.size
    and (every at, was in drawn.messages {
      now = moved[at]
      now.label == captions[at]
        and now.kind == was.kind
        and now.from == was.from
        and now.to == was.to
    })
    and is_run(rules, links, down_the_page(moved))
    and (if rules is :six and are_the_broken_calls(links, []) { keeps_answers(links, moved) })
    and moved.get(race.second) is some(winner)
    and moved.get(race.first) is some(loser)
    and winner.arrival_row < loser.arrival_row
    and other.messages.get(swapped.first) == winner
    and other.messages.get(swapped.second) == loser
}

spec fn keeps_answers(links: [Link], moved: [Message]) -> Bool {
  moved.size == links.size and every at, call in links {
    if call.reply is some(reply) {
      reply < moved.size and answers(moved, moved[reply], moved[at])
    }
  }
}

spec fn are_the_same(a: [Message], b: [Message]) -> Bool {
  a.size == b.size
    and (every message in a { b.has(message) })
    and every message in b { a.has(message) }
}

// The time of each event, if the page is read from the top, and a level arrow from tail to head.
spec fn down_the_page(messages: [Message]) -> [Int] {
  range_list(0, 2 * messages.size).map(event => time_on_page(messages, event))
}

spec fn time_on_page(messages: [Message], event: Int) -> Int {
  message = messages.get(event / 2) else return 0
  if event % 2 == 0 { 2 * message.send_row } else { 2 * message.arrival_row + 1 }
}

// Returns a chart with the same processes, and these messages.
fn with_messages(drawn: Chart, messages: [Message]) -> Chart {
  proved require have_own_rows(messages)

  claim result.processes == drawn.processes and are_the_same(result.messages, messages)

  var redrawn = drawn.without_messages()
  for at, message in messages {
    invariant redrawn.processes == drawn.processes
      and are_the_same(redrawn.messages, messages[..at])

    // allow(slow-guard): it only looks through the processes.
    redrawn.add_message(message) catch _ { panic("a chart's messages join different processes") }
  }

  redrawn
}

// Each event gets the next row, except that an arrival straight after its send shares a row with
// it.
fn rows_for(times: [Int]) -> List<Row> {
  claim keeps_times(times, result)

  events = List.filled_by(times.size, event => Event(event)).sorted_by(event => times[event])
  var rows = List.filled(times.size, Row(0)), row: Row = 0
  for at, event in events {
    invariant at == 0 or rows[events[at - 1]] == row
    invariant every j in 0..at {
      every i in 0..j { is_no_lower(rows, events[i], events[j]) }
    }

    if at > 0 and message_of(events[at - 1]) != message_of(event) { row += 1 }
    rows[event] = row
  }

  rows
}
