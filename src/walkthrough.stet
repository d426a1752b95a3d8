// Runs a chart as it's drawn, with each process following its own line from the top, and finds the
// circles in which it gets stuck.
part proofs/walkthrough

import ./as_drawn {
  are_all_answered, circle_never_moves, follows_lines, goes_furthest, is_chain, is_circle,
  is_never_passed, is_stuck_in, line_of, none_is_first, place_of, time_past, unreached, waits_for,
}
import ./lines { Lines, is_next }
import ./outline { Event, Link, Outline, is_send, message_of, replies_fit, send_of }

// The events at which some processes are stuck. Each waits for the next one's process, and the last
// for the first's. At a send the process is blocked, and at an arrival its message isn't sent yet.
pub data Circle { stuck_at: List<Event> }

// Whether there's nobody in the circle but blocked senders.
pub fn Circle.is_all_senders(self) -> Bool { @stuck_at.all(event => is_send(event)) }

// `times` says when each event happened, or is `unreached`. A blocking send only counts once its
// message is taken, so it comes directly before its arrival.
pub data Walkthrough { times: List<Int>, circles: List<Circle> }

pub fn walk_through(outline: Outline) -> Walkthrough {
  claim terminates
  claim never panics

  // It's a real run, and no other order of the processes' steps would get any further.
  claim follows_lines(outline.links, result.times) and goes_furthest(outline.links, result.times)
  claim is_one_at_a_time(result.times)
  claim every time in result.times { time < result.times.size or time == unreached }

  // Each circle is one that this run ends in, and no run gets out of it.
  claim every circle in result.circles { is_stuck_in(outline.links, result.times, circle.stuck_at) }
  claim every circle in result.circles {
    every event in circle.stuck_at { is_never_passed(outline.links, event) }
  } by {
    circle_never_moves(outline.links, circle.stuck_at)
  }

  // Every circle that any run gets stuck in is reported, and only once.
  claim has_every_circle(outline.links, result.circles) and has_no_repeats(result.circles)

  // Unless a call goes unanswered, a chart runs to its end exactly if it has no circle.
  claim if are_all_answered(outline.links) {
    result.circles.is_empty() == every time in result.times { time != unreached }
  }

  lines = walk(outline)
  proof rest_is_furthest(outline.links, lines.times, lines.is_past)
  found = circles(lines)
  prove every times: List<Int> {
    every events: List<Event> {
      if is_stuck_in(outline.links, times, events) { is_loop(outline.links, lines.is_past, events) }
    }
  } by {
    stuck_at_rest(outline.links, lines.times, lines.is_past, times, events)
  }

  Walkthrough { times: lines.times, circles: found }
}

pub spec fn is_one_at_a_time(times: [Int]) -> Bool {
  every a, s in times {
    every b, t in times { a == b or s != t or s == unreached }
  }
}

pub spec fn has_every_circle(links: [Link], circles: [Circle]) -> Bool {
  every times: List<Int> {
    every events: List<Event> {
      if is_stuck_in(links, times, events) { is_reported(circles, events) }
    }
  }
}

pub spec fn is_reported(circles: [Circle], events: [Event]) -> Bool {
  any circle in circles { includes(circle.stuck_at, events) }
}

spec fn includes(all: [Event], part: [Event]) -> Bool {
  every event in part { all.has(event) }
}

pub spec fn has_no_repeats(circles: [Circle]) -> Bool {
  every i, a in circles {
    every j, b in circles {
      every k, x in a.stuck_at {
        every l, y in b.stuck_at { x != y or (i == j and k == l) }
      }
    }
  }
}

fn walk(outline: Outline) -> Lines {
  claim terminates
  claim result.outline == outline
  claim is_walk(outline.links, result.times, result.is_past)
    and is_at_rest(outline.links, result.is_past)

  var lines = Lines.of(outline)

  // Any order would get equally far. Taking the lowest number keeps close to the page.
  while lines.next_events().first_where(next => can_happen(lines, next)) is some(event) {
    invariant lines.outline == outline and is_walk(outline.links, lines.times, lines.is_past)
    decreases lines.times.size - lines.now

    take_step(edit lines, event)
  }

  lines
}

fn take_step(edit lines: Lines, event: Event) {
  proved require is_walk(lines.outline.links, lines.times, lines.is_past)
  proved require is_next(lines.outline.links, lines.is_past, event)
  proved require is_ready(lines.outline.links, lines.is_past, event)

  claim lines.outline == old lines.outline and lines.now > old lines.now
  claim is_walk(lines.outline.links, lines.times, lines.is_past)

  message = message_of(event)
  link = lines.outline.links[message]
  if link.kind.blocks() { lines.record(send_of(message)) }
  if link.kind is :blocking { lines.pass(send_of(message)) }
  lines.record(event)
  lines.pass(event)

  // A reply lets its caller go on as soon as it's sent.
  if link.kind is :reply
      and lines.next_of(link.to) is some(call)
      and lines.outline.links[message_of(call)].reply == message {
    lines.pass(call)
  }
}

fn can_happen(lines: Lines, event: Event) -> Bool {
  claim result == is_ready(lines.outline.links, lines.is_past, event)

  message = message_of(event)
  link = lines.outline.links[message]
  match link.kind {
    :queued | :reply => is_send(event) or lines.is_past[send_of(message)]
    :blocking | :call => not is_send(event) and lines.next_of(link.from) == send_of(message)
  }
}

// Every stuck process waits for exactly one other, which is stuck too, unless it has finished
// without answering a call. Otherwise following the waits ends in a circle, though the process that
// it started from may only be waiting behind it.
fn circles(lines: Lines) -> List<Circle> {
  proved require is_walk(lines.outline.links, lines.times, lines.is_past)
  proved require is_at_rest(lines.outline.links, lines.is_past)

  claim terminates
  claim every circle in result { is_loop(lines.outline.links, lines.is_past, circle.stuck_at) }
  claim if are_all_answered(lines.outline.links) {
    result.is_empty() == every is_past in lines.is_past { is_past }
  }

  claim has_no_repeats(result)
  claim every events: List<Event> {
    if is_loop(lines.outline.links, lines.is_past, events) { is_reported(result, events) }
  }

  var found = List<Circle>(), is_seen = List.filled(lines.times.size, false)
  starts = lines.next_events()
  prove every event, is_past in lines.is_past {
    if not is_past {
      lines.next_of(line_of(lines.outline.links, event)) is some(next) and starts.has(next)
    }
  }

  for done, start in starts {
    invariant is_seen.size == lines.times.size
    invariant every circle in found { is_loop(lines.outline.links, lines.is_past, circle.stuck_at) }
    invariant if are_all_answered(lines.outline.links) { found.is_empty() == (done == 0) }
    invariant done > 0 or every seen in is_seen { not seen }
    invariant every at in 0..done { is_seen[starts[at]] }
    invariant every circle in found {
      every event in circle.stuck_at { is_seen[event] }
    }

    invariant every events: List<Event> {
      every event in events {
        if is_loop(lines.outline.links, lines.is_past, events) and is_seen[event] {
          is_reported(found, events)
        }
      }
    }

    (path, seen_again) = follow_waits(lines, start, edit is_seen)
    prove every events: List<Event> {
      every at, event in path {
        if is_loop(lines.outline.links, lines.is_past, events) and events.has(event) {
          seen_again is not none
        }
      }
    } by {
      stays_in_loop(lines.outline.links, lines.is_past, path, at, events)
    }

    end = seen_again else continue
    prove every events: List<Event> {
      every at, event in path {
        if is_loop(lines.outline.links, lines.is_past, events) and events.has(event) {
          events.has(end)
        }
      }
    } by {
      stays_in_loop(lines.outline.links, lines.is_past, path + [end], at, events)
    }

    if path.find(end) is some(at) {
      prove is_loop(lines.outline.links, lines.is_past, path[at..])
      prove every events: List<Event> {
        if is_loop(lines.outline.links, lines.is_past, events) and events.has(end) {
          includes(path[at..], events)
        }
      } by {
        loops_that_meet(lines.outline.links, lines.is_past, path[at..], events, end)
      }

      found.push(Circle { stuck_at: path[at..] })
    }
  }

  found
}

// Follows the waits until they come to an event that has been seen. Returns the events on the way,
// and that one, or none if they come to a process that has finished.
fn follow_waits(lines: Lines, start: Event, edit is_seen: List<Bool>) -> (List<Event>, Event?) {
  proved require is_walk(lines.outline.links, lines.times, lines.is_past)
  proved require is_at_rest(lines.outline.links, lines.is_past)
  proved require is_next(lines.outline.links, lines.is_past, start)
    and is_seen.size == lines.times.size

  claim terminates
  claim is_path(lines.outline.links, lines.is_past, start, result.0, result.1)
  claim marks_path(old is_seen, is_seen, result.0)
  claim if result.1 is some(end) { is_seen[end] }

  var path = List<Event>(), event = start
  while not is_seen[event] {
    decreases is_seen.count(seen => not seen)

    is_seen[event] = true
    path.push(event)
    event = awaited(lines, event) else return (path, none)
  }

  (path, event)
}

// Returns where the process is stuck that has the other end of this event's message, or none if it
// has finished.
fn awaited(lines: Lines, event: Event) -> Event? {
  proved require is_walk(lines.outline.links, lines.times, lines.is_past)
  proved require is_at_rest(lines.outline.links, lines.is_past)
  proved require is_next(lines.outline.links, lines.is_past, event)

  claim never panics
  claim is_awaited(lines.outline.links, lines.is_past, event, result)

  link = lines.outline.links[message_of(event)]
  lines.next_of(if is_send(event) { link.to } else { link.from })
}
