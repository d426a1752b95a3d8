// What happens if each process follows its own line from the top, taking its messages in the order
// that's drawn. Only claims use this, apart from `unreached`.
import ./outline { Event, Link }

// The time of an event that a run doesn't get to.
pub const unreached = Int.max_value()

// Whether `times` is such a run, or the start of one. A message arrives after it's sent, and an
// event happens only once its process is past everything above it.
pub spec fn follows_lines(links: [Link], times: [Int]) -> Bool {
  times.size == 2 * links.size
    and (every time in times { 0 <= time <= unreached })
    and (every m in 0..links.size {
      if times[2 * m + 1] != unreached { times[2 * m] < times[2 * m + 1] }
    })
    and every a in 0..times.size {
      every b in 0..times.size {
        if is_above(links, a, b) and times[b] != unreached {
          times[release_of(links, a)] < times[b]
        }
      }
    }
}

// Whether `times` has every event that any run gets past.
pub spec fn goes_furthest(links: [Link], times: [Int]) -> Bool {
  times.size == 2 * links.size and every other: List<Int> {
    every event in 0..times.size {
      if follows_lines(links, other) and other[release_of(links, event)] != unreached {
        times[event] != unreached
      }
    }
  }
}

// Whether this run has left some processes at these events, each waiting for the next.
pub spec fn is_stuck_in(links: [Link], times: [Int], events: [Event]) -> Bool {
  follows_lines(links, times)
    and is_circle(links, events)
    and every event in events { has_got_to(links, times, event) }
}

pub spec fn is_circle(links: [Link], events: [Event]) -> Bool {
  events.size > 0
    and is_chain(links, events)
    and waits_for(links, events[events.size - 1], events[0])
}

pub spec fn is_chain(links: [Link], events: [Event]) -> Bool {
  every at in 1..events.size { waits_for(links, events[at - 1], events[at]) }
}

// Whether a process at `event` needs the other end of that message, which is below `next`. Only a
// queued send needs nobody.
pub spec fn waits_for(links: [Link], event: Int, next: Int) -> Bool {
  0 <= event < 2 * links.size
    and if event % 2 == 0 {
      links[event / 2].kind.blocks() and is_above(links, next, event + 1)
    } else {
      is_above(links, next, event - 1)
    }
}

pub spec fn has_got_to(links: [Link], times: [Int], event: Int) -> Bool {
  times.size == 2 * links.size and every other in 0..times.size {
    if is_above(links, other, event) { times[release_of(links, other)] != unreached }
  }
}

// Whether a message arrives in no run at all.
pub spec fn never_arrives(links: [Link], message: Int) -> Bool {
  0 <= message < links.size and every times: List<Int> {
    if follows_lines(links, times) { times[2 * message + 1] == unreached }
  }
}

// What has to happen for a process to get past this event. A blocked sender waits for the arrival.
pub spec fn release_of(links: [Link], event: Int) -> Int {
  require 0 <= event < 2 * links.size

  if links[event / 2].kind.blocks() { 2 * (event / 2) + 1 } else { event }
}

pub spec fn is_above(links: [Link], a: Int, b: Int) -> Bool {
  0 <= a < 2 * links.size
    and 0 <= b < 2 * links.size
    and line_of(links, a) == line_of(links, b)
    and place_of(links, a) < place_of(links, b)
}

pub spec fn line_of(links: [Link], event: Int) -> Int {
  require 0 <= event < 2 * links.size

  if event % 2 == 0 { links[event / 2].from } else { links[event / 2].to }
}

pub spec fn place_of(links: [Link], event: Int) -> Int {
  require 0 <= event < 2 * links.size

  if event % 2 == 0 { links[event / 2].send_place } else { links[event / 2].arrival_place }
}

// A circle is really stuck: none of the messages that its processes wait at ever arrives.
pub proof fn circle_never_moves(links: [Link], events: [Event]) {
  require is_circle(links, events)
  claim every event in events { never_arrives(links, event / 2) }

  prove every times: List<Int> {
    if follows_lines(links, times) {
      every event in events { times[2 * (event / 2) + 1] == unreached }
    }
  } by {
    none_is_first(links, events, times, unreached)
  }
}

// Each of the circle's arrivals would have to come after the next one.
pub proof fn none_is_first(links: [Link], events: [Event], times: [Int], until: Int) {
  require is_circle(links, events), follows_lines(links, times), 0 <= until <= unreached
  decreases until
  claim every event in events { event < times.size and times[2 * (event / 2) + 1] >= until }

  prove every at, event in events {
    waits_for(links, event, events[if at + 1 < events.size { at + 1 } else { 0 }])
  }

  if until > 0 { none_is_first(links, events, times, until - 1) }
}
