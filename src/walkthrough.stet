// Runs a chart as it's drawn, with each process following its own line from the top, and finds the
// circles in which it gets stuck.
import ./as_drawn { follows_lines, goes_furthest, release_of, unreached }
import ./lines { Lines, is_next }
import ./outline { Event, Link, Outline, is_send, message_of, send_of }

// The events at which some processes are stuck. Each waits for the next one's process, and the last
// for the first's. At a send the process is blocked, and at an arrival its message isn't sent yet.
pub data Circle { stuck_at: List<Event> }

// Whether there's nobody in the circle but blocked senders.
pub fn Circle.is_all_senders(self) -> Bool { @stuck_at.all(event => is_send(event)) }

// `times` says when each event happened, or is `unreached`. A blocking send only counts once its
// message is taken, so it comes directly before its arrival.
pub data Walkthrough { times: List<Int>, circles: List<Circle> }

pub fn walk_through(outline: Outline) -> Walkthrough {
  // It's a real run, and no other order of the processes' steps would get any further.
  claim follows_lines(outline.links, result.times) and goes_furthest(outline.links, result.times)

  lines = walk(outline)
  proof rest_is_furthest(outline.links, lines.times)
  Walkthrough { times: lines.times, circles: circles(lines) }
}

fn walk(outline: Outline) -> Lines {
  claim terminates
  claim result.outline == outline
  claim is_walk(outline.links, result.times) and is_at_rest(outline.links, result.times)

  var lines = Lines.of(outline)

  // Any order would get equally far. Taking the lowest number keeps close to the page.
  while lines.next_events().first_where(next => can_happen(lines, next)) is some(event) {
    invariant lines.outline == outline and is_walk(outline.links, lines.times)
    decreases lines.times.count(time => time == unreached)

    message = message_of(event)
    if outline.links[message].kind is :blocking { lines.advance(send_of(message)) }
    lines.advance(event)
  }

  lines
}

fn can_happen(lines: Lines, event: Event) -> Bool {
  claim result == is_ready(lines.outline.links, lines.times, event)

  message = message_of(event)
  link = lines.outline.links[message]
  match link.kind {
    :queued => is_send(event) or lines.times[send_of(message)] != unreached
    :blocking => not is_send(event) and lines.next_of(link.from) == send_of(message)
  }
}

// Whether an event could happen, if its process has got to it.
spec fn is_ready(links: [Link], times: [Int], event: Int) -> Bool {
  times.size == 2 * links.size and 0 <= event < times.size and match links[event / 2].kind {
    :queued => event % 2 == 0 or times[event - 1] != unreached
    :blocking => event % 2 == 1 and is_next(links, times, event - 1)
  }
}

// A run as drawn, one event at a time, in which each blocking message is taken as it's sent.
spec fn is_walk(links: [Link], times: [Int]) -> Bool {
  follows_lines(links, times)
    and (every a, s in times {
      every b, t in times { a == b or s != t or s == unreached }
    })
    and every m, link in links {
      if link.kind is :blocking and times[2 * m] != unreached {
        times[2 * m + 1] == times[2 * m] + 1 and times[2 * m + 1] != unreached
      }
    }
}

spec fn is_at_rest(links: [Link], times: [Int]) -> Bool {
  every event in 0..times.size {
    if is_next(links, times, event) { not is_ready(links, times, event) }
  }
}

// Every stuck process waits for exactly one other, which is stuck too. So following the waits
// always ends in a circle, though the process that it started from may only be waiting behind it.
fn circles(lines: Lines) -> List<Circle> {
  var found = List<Circle>(), seen = Set<Event>()
  for start in lines.next_events() {
    var path = List<Event>(), event = start
    while not seen.has(event) {
      seen.add(event)
      path.push(event)
      link = lines.outline.links[message_of(event)]
      event = lines.next_of(if is_send(event) { link.to } else { link.from })
        else panic("a process that's waited for has the other end of that message ahead of it")
    }

    if path.find(event) is some(at) { found.push(Circle { stuck_at: path[at..] }) }
  }

  found
}

proof fn rest_is_furthest(links: [Link], times: [Int]) {
  require is_walk(links, times), is_at_rest(links, times)
  claim goes_furthest(links, times)

  prove every other: List<Int> {
    every event in 0..times.size {
      if follows_lines(links, other) and other[release_of(links, event)] != unreached {
        times[event] != unreached
      }
    }
  } by {
    keeps_up(links, times, other, other[release_of(links, event)] + 1)
  }
}

// The first step that `other` got ahead by would still be ready to happen.
proof fn keeps_up(links: [Link], times: [Int], other: [Int], until: Int) {
  require is_walk(links, times), is_at_rest(links, times), follows_lines(links, other)
  require 0 <= until <= unreached
  decreases until
  claim every event in 0..times.size {
    if other[release_of(links, event)] < until { times[event] != unreached }
  }

  if until > 0 {
    keeps_up(links, times, other, until - 1)
    prove every event in 0..times.size {
      if other[release_of(links, event)] < until and times[event] == unreached {
        is_next(links, times, event)
      }
    }

    prove every event in 0..times.size {
      if other[release_of(links, event)] < until and times[event] == unreached {
        is_next(links, times, release_of(links, event))
          and is_ready(links, times, release_of(links, event))
      }
    }
  }
}
