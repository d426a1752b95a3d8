// Runs a chart as it's drawn, with each process following its own line from the top, and finds the
// circles in which it gets stuck.
import ./chart { ProcessId }
import ./outline { Event, Outline, arrival_of, is_send, message_of, send_of }

// The events at which some processes are stuck. Each waits for the next one's process, and the last
// for the first's. At a send the process is blocked, and at an arrival its message isn't sent yet.
pub data Circle { stuck_at: List<Event> }

// Whether there's nobody in the circle but blocked senders.
pub fn Circle.is_all_senders(self) -> Bool { @stuck_at.all(event => is_send(event)) }

// `happened` has the events that were reached, in order. A blocking send only counts once its
// message is taken, so it comes directly before its arrival.
pub data Walkthrough { happened: List<Event>, circles: List<Circle> }

// What each process has yet to do, with its next event last.
type Lines { remaining: Map<ProcessId, List<Event>> }

pub fn walk_through(outline: Outline) -> Walkthrough {
  var lines = Lines.of(outline), happened = List<Event>()
  var is_sent = List.filled(outline.links.size, false)

  // Any order would get equally far. Taking the lowest number keeps close to the page.
  while lines.next_events().first_where(next => can_happen(outline, lines, is_sent, next))
      is some(event) {
    message = message_of(event)
    is_handed_over = outline.links[message].kind is :blocking
    steps: List<Event> = if is_handed_over { [send_of(message), event] } else { [event] }
    for step in steps { lines.advance(outline.process_of(step)) }
    happened.extend(steps)
    is_sent[message] = true
  }

  Walkthrough { happened, circles: circles(outline, lines) }
}

fn can_happen(outline: Outline, lines: Lines, is_sent: [Bool], event: Event) -> Bool {
  message = message_of(event)
  link = outline.links[message]
  match link.kind {
    :queued => is_send(event) or is_sent[message]
    :blocking => not is_send(event) and lines.next_of(link.from) == send_of(message)
  }
}

// Every stuck process waits for exactly one other, which is stuck too. So following the waits
// always ends in a circle, though the process that it started from may only be waiting behind it.
fn circles(outline: Outline, lines: Lines) -> List<Circle> {
  var found = List<Circle>(), seen = Set<Event>()
  for start in lines.next_events() {
    var path = List<Event>(), event = start
    while not seen.has(event) {
      seen.add(event)
      path.push(event)
      link = outline.links[message_of(event)]
      event = lines.next_of(if is_send(event) { link.to } else { link.from })
        else panic("a process that's waited for has the other end of that message ahead of it")
    }

    if path.find(event) is some(at) { found.push(Circle { stuck_at: path[at..] }) }
  }

  found
}

fn Lines.of(outline: Outline) -> Lines {
  var ends = List<(Size, Event)>(), remaining = Map<ProcessId, List<Event>>()
  for message, link in outline.links {
    ends.push((link.send_place, send_of(message)))
    ends.push((link.arrival_place, arrival_of(message)))
  }

  for (_, event) in reverse ends.sorted() {
    remaining.get_or_insert(outline.process_of(event), []).push(event)
  }

  Lines { remaining }
}

fn Lines.next_of(self, process: ProcessId) -> Event? { (try @remaining.get(process)).last() }

fn Lines.next_events(self) -> List<Event> {
  @remaining.filter_map((_, line) => line.last()).sorted()
}

fn Lines.advance(edit self, process: ProcessId) {
  edit line = @remaining.get(process) else panic("a process with an event has a line")
  _ = line.pop()
}
