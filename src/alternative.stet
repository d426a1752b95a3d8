// Draws a chart again, with one race going the other way.
import ./chart { Chart, Message, Row }
import ./findings { Pair }
import ./outline { Event, Outline, arrival_of, message_of, send_of }
import ./precedence { Precedence }
import ./reorder { reorder }
import ./walkthrough { walk_through }

// `swapped` has the two messages' positions in the new chart, in the order that they now arrive.
pub data Alternative { chart: Chart, swapped: Pair }

// `order` has to be this chart's.
pub fn Alternative.of(drawn: Chart, order: Precedence, race: Pair) -> Alternative {
  times = reorder(order, walk_through(Outline.of(drawn)).times, race.second, race.first)
  rows = rows_for(times)
  var redrawn = drawn.without_messages()

  // Captions are numbered down the page, so they're fixed before the messages move.
  for at, label in drawn.captions() {
    // allow(slow-guard): it only looks through the processes.
    redrawn.add_message(Message {
      ..drawn.messages[at],
      label,
      send_row: rows[send_of(at)],
      arrival_row: rows[arrival_of(at)],
    }) catch _ {
      panic("a chart's messages join different processes")
    }
  }

  swapped = Pair {
    first: redrawn.message_on(rows[send_of(race.second)]) else panic("it was just drawn"),
    second: redrawn.message_on(rows[send_of(race.first)]) else panic("it was just drawn"),
  }

  Alternative { chart: redrawn, swapped }
}

// Each event gets the next row, except that an arrival straight after its send shares a row with
// it.
fn rows_for(times: [Int]) -> List<Row> {
  events = List.filled_by(times.size, event => Event(event)).sorted_by(event => times[event])
  var rows = List.filled(times.size, Row(0)), row: Row = 0
  for at, event in events {
    if at > 0 and message_of(events[at - 1]) != message_of(event) { row += 1 }
    rows[event] = row
  }

  rows
}
