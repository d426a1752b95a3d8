// Puts findings and events into words, for the screen and for export.
import ./broken_calls { BrokenCall }
import ./findings { Pair }
import ./outline { Event, is_send, message_of }
import ./sheet { Finding, Sheet }
import ./walkthrough { Circle }

pub const false_race_warning = "Some races may be false until the other findings are mended."

pub fn summary(sheet: Sheet) -> Text {
  races = sheet.analysis.races.size.with_noun("race", "races")
  circles = sheet.analysis.circles.size.with_noun("circle", "circles")
  var text = "{races}, {circles}"
  (jumped_queues, broken_calls) =
    (sheet.analysis.jumped_queues.size, sheet.analysis.broken_calls.size)
  if jumped_queues > 0 {
    text.add(", {jumped_queues.with_noun("jumped queue", "jumped queues")}")
  }

  if broken_calls > 0 {
    text.add(", {broken_calls.with_noun("broken call", "broken calls")}")
  }

  text
}

// The words name no row or column, so they don't change with the layout.
pub fn describe(sheet: Sheet, finding: Finding) -> Text {
  match finding {
    :circle(circle) => {
      waits = circle.stuck_at.map(event => describe_wait(sheet, event))
      "{circle_title(circle)}: {waits.join("; ")}"
    }
    :jumped_queue(pair) => "Jumped queue at {receiver(sheet, pair.first)}:"
      + " {with_sender(sheet, pair.first)} can't arrive before {caption(sheet, pair.second)},"
      + " which was queued first"
    :broken_call(broken) => describe_broken_call(sheet, broken)
    :race(number, pair) => "Race {number} at {receiver(sheet, pair.first)}:"
      + " {with_sender(sheet, pair.second)} could arrive before {with_sender(sheet, pair.first)}"
  }
}

fn describe_broken_call(sheet: Sheet, broken: BrokenCall) -> Text {
  message = broken.message
  (from, to) = (sender(sheet, message), receiver(sheet, message))
  match broken.fault {
    :unanswered => "Unanswered call: {to} never answers {with_sender(sheet, message)}"
    :stray => "Stray reply: {with_sender(sheet, message)} answers no call from {to}"
    :busy(event) => {
      action = "{if is_send(event) { "send" } else { "take" }} {caption(sheet, message_of(event))}"
      "Busy caller: {from} can't {action} until {caption(sheet, message)} is answered"
    }
  }
}

pub fn circle_title(circle: Circle) -> Text {
  if circle.is_all_senders() { "Circle of blocked senders" } else { "Circle of waits" }
}

pub fn describe_wait(sheet: Sheet, event: Event) -> Text {
  message = message_of(event)
  (from, to) = (sender(sheet, message), receiver(sheet, message))
  if is_send(event) and sheet.picture.chart.messages[message].kind is :call {
    "{from} is waiting for {to} to answer {caption(sheet, message)}"
  } else if is_send(event) {
    "{from} is blocked sending {caption(sheet, message)} to {to}"
  } else {
    "{to} is waiting for {with_sender(sheet, message)}"
  }
}

pub fn describe_event(sheet: Sheet, event: Event) -> Text {
  var before = 0, after = 0
  order = sheet.analysis.order
  for other in 0..2 * order.links().size {
    if order.must_precede(other, event) { before += 1 }
    if order.must_precede(event, other) { after += 1 }
  }

  free = 2 * order.links().size - 1 - before - after
  name = "{if is_send(event) { "Send" } else { "Arrival" }} of {caption(sheet, message_of(event))}"
  "{name}: ↑ {before} must come before, ↓ {after} must come after, {free} either way"
}

pub fn alternative_title(sheet: Sheet, race: Pair) -> Text {
  (winner, loser) = (caption(sheet, race.second), caption(sheet, race.first))
  "{winner} reaches {receiver(sheet, race.first)} before {loser}"
}

fn caption(sheet: Sheet, message: Size) -> Str { sheet.picture.layout.routes[message].caption }

fn sender(sheet: Sheet, message: Size) -> Str {
  sheet.picture.chart.name_of(sheet.picture.chart.messages[message].from)
}

fn receiver(sheet: Sheet, message: Size) -> Str {
  sheet.picture.chart.name_of(sheet.picture.chart.messages[message].to)
}

fn with_sender(sheet: Sheet, message: Size) -> Text {
  "{caption(sheet, message)} from {sender(sheet, message)}"
}
