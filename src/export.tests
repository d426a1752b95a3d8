import ./chart { Chart, Message }
import ./model
import ./readings { caution, findings_of }
import ./sketches { Stroke, Traffic, generated, sketch }

test "a page has the chart, its findings and the selected race the other way" {
  sheet = Sheet.of(sketch("x A -> S; y B => S"))
  expect page(sheet, sheet.finding(0)).lines() == [
    "  A               S               B",
    " ─┬─             ─┬─             ─┬─",
    "  ●────── x ─────►◆               ╎",
    "  ╎               ◆◄═════ y ══════●",
    "",
    "──► queued   ══► blocking   ◆ racing   × stuck   ! jumps the queue",
    "",
    "Findings: 1 race, 0 circles",
    "◆ Race 1 at S: y from B could arrive before x from A",
    "",
    "Race 1, the other way: y reaches S before x",
    "",
    "  A               S               B",
    " ─┬─             ─┬─             ─┬─",
    "  ●───── x ────╮  ╎               ╎",
    "  ╎            │  ◆◄═════ y ══════●",
    "  ╎            ╰─►◆               ╎",
  ]
}

test "the four kinds look different, and the legend explains them" {
  sheet = Sheet.of(sketch("w A -> S; x S => A; y A calls S; y; z S answers A; z"))
  expect page(sheet, none).lines()[2..11] == [
    "  ●────── w ─────►○",
    "  ○◄═════ x ══════●",
    "  ●━━━━━━ y ━━━┓  ╎",
    "  ╎            ┗━►○",
    "  ╎  ╭┄┄┄ z ┄┄┄┄┄┄●",
    "  ○◄┄╯            ╎",
    "",
    "──► queued   ══► blocking   ◆ racing   × stuck   ! jumps the queue",
    "━━► call     ┄┄► reply      ? broken call",
  ]

  expect page(Sheet.of(sketch(each("x A calls S", "x A answers S"))), none)
    .contains("? broken call")
}

test "a circle has no other ordering" {
  sheet = Sheet.of(sketch("x A => B; y B => A; x"))
  expect page(sheet, sheet.finding(0)) == page(sheet, none)
}

test "an empty chart can be exported" {
  expect page(Sheet.of(Chart.new()), none).ends_with("Findings: 0 races, 0 circles\n")
}

// A scribble's process n has the nth letter.
const names = ["A", "B", "C", "D"]

// What the page should say, going by the model, apart from its circles.
fn expected_findings(drawn: Chart) -> List<Text> {
  states = model.states_of(drawn.messages)
  var jumped_queues = List<Text>(), races = List<Text>()
  for i, a in drawn.messages {
    for j, b in drawn.messages {
      if a.to != b.to or a.arrival_row >= b.arrival_row { continue }
      if a.kind is :reply or b.kind is :reply { continue }
      (upper, lower) = ("{a.label} from {names[a.from]}", "{b.label} from {names[b.from]}")
      if not model.can_come_first(states, 2 * j + 1, 2 * i + 1) { continue }
      if model.can_come_first(states, 2 * i + 1, 2 * j + 1) {
        races.push("◆ Race {races.size + 1} at {names[a.to]}: {lower} could arrive before {upper}")
      } else if a.from == b.from and a.kind is :queued and b.kind is :queued {
        jumped_queues.push(
          "! Jumped queue at {names[a.to]}: {upper} can't arrive before {b.label},"
            + " which was queued first"
        )
      }
    }
  }

  broken = List.filled_by(drawn.messages.size, at => expected_fault(drawn.messages, at))
  mistakes = jumped_queues + broken.filter_map(words => "? {try words}")
  end = model.end_as_drawn(drawn.messages)
  has_circle = drawn.processes.any(it => model.circle_from(drawn.messages, end, it.id) is not none)
  is_warned = drawn.messages.any(message => message.kind is :call)
    and not races.is_empty()
    and (has_circle or not mistakes.is_empty())
  warning: List<Text> = if is_warned { [caution] } else { [] }
  warning + mistakes + races
}

fn expected_fault(messages: [Message], at: Size) -> Text? {
  message = messages[at]
  (label, from, to) = (message.label, names[message.from], names[message.to])
  if model.is_stray(messages, at) {
    return "Stray reply: {label} from {from} answers no call from {to}"
  }

  if model.is_unanswered(messages, at) {
    return "Unanswered call: {to} never answers {label} from {from}"
  }

  event = try model.first_in_the_way(messages, at)
  action = "{["send", "take"][event % 2]} {messages[event / 2].label}"
  "Busy caller: {from} can't {action} until {label} is answered"
}

test "a page words the model's races, jumped queues and broken calls, whatever the layout" (
  strokes: List<Stroke>,
  moves: List<u8>,
) {
  var drawn = generated(each(Traffic.all), strokes, 7)
  listed = findings_of(drawn)
  expect listed[1..].filter(line => not line.starts_with("× Circle")) == expected_findings(drawn)
  for choice in moves.first_items(4) {
    drawn.add_space(choice % 20)
    drawn.move_column(choice % 4, choice / 4 % 4)
    expect findings_of(drawn) == listed
  }
}
