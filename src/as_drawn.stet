// What happens if each process follows its own line from the top, taking its messages in the order
// that's drawn. Only claims use this, apart from `unreached`.
part proofs/as_drawn

import ./outline { Event, Link }

// The time of an event that a run doesn't get to.
pub const unreached = Int.max_value()

// Whether `times` is such a run, or the start of one. A message arrives after it's sent, and an
// event happens only once its process is past everything above it.
pub spec fn follows_lines(links: [Link], times: [Int]) -> Bool {
  times.size == 2 * links.size
    and (every time in times { 0 <= time <= unreached })
    and (every m in 0..links.size {
      if times[2 * m + 1] != unreached { times[2 * m] < times[2 * m + 1] }
    })
    and every a in 0..times.size {
      every b in 0..times.size {
        if is_above(links, a, b) and times[b] != unreached { time_past(links, times, a) < times[b] }
      }
    }
}

// Whether `times` gets past every event that any run gets past.
pub spec fn goes_furthest(links: [Link], times: [Int]) -> Bool {
  times.size == 2 * links.size and every other: List<Int> {
    every event in 0..times.size {
      if follows_lines(links, other) and time_past(links, other, event) != unreached {
        time_past(links, times, event) != unreached
      }
    }
  }
}

// Whether this run has left some processes at these events, each waiting for the next.
pub spec fn is_stuck_in(links: [Link], times: [Int], events: [Event]) -> Bool {
  follows_lines(links, times)
    and is_circle(links, events)
    and every event in events { has_got_to(links, times, event) }
}

pub spec fn is_circle(links: [Link], events: [Event]) -> Bool {
  events.size > 0
    and is_chain(links, events)
    and waits_for(links, events[events.size - 1], events[0])
}

pub spec fn is_chain(links: [Link], events: [Event]) -> Bool {
  every at in 1..events.size { waits_for(links, events[at - 1], events[at]) }
}

// Whether a process at `event` needs something of the process that's at `next`, which has yet to
// get to it. That's the other end of the message, or a call's reply.
pub spec fn waits_for(links: [Link], event: Int, next: Int) -> Bool {
  if not 0 <= event < 2 * links.size { return false }
  if event % 2 == 1 { return is_above(links, next, event - 1) }
  link = links[event / 2]
  match link.kind {
    :queued | :reply => false
    :blocking => is_above(links, next, event + 1)
    :call => if link.reply is some(reply) {
      is_above(links, next, 2 * reply)
    } else {
      0 <= next < 2 * links.size and line_of(links, next) == link.to
    }
  }
}

pub spec fn has_got_to(links: [Link], times: [Int], event: Int) -> Bool {
  times.size == 2 * links.size and every other in 0..times.size {
    if is_above(links, other, event) { time_past(links, times, other) != unreached }
  }
}

// Whether a process gets past this event in no run at all.
pub spec fn is_never_passed(links: [Link], event: Int) -> Bool {
  0 <= event < 2 * links.size and every times: List<Int> {
    if follows_lines(links, times) { time_past(links, times, event) == unreached }
  }
}

// When a process gets past this event. A blocked sender waits for the arrival, and a caller for its
// reply to be sent.
pub spec fn time_past(links: [Link], times: [Int], event: Int) -> Int {
  require times.size == 2 * links.size, 0 <= event < times.size

  if event % 2 == 1 { return times[event] }
  link = links[event / 2]
  match link.kind {
    :queued | :reply => times[event]
    :blocking => times[event + 1]
    :call => if link.reply is some(reply) and reply < links.size {
      times[2 * reply]
    } else {
      unreached
    }
  }
}

pub spec fn are_all_answered(links: [Link]) -> Bool {
  every link in links { link.kind is not :call or link.reply is not none }
}

pub spec fn is_above(links: [Link], a: Int, b: Int) -> Bool {
  0 <= a < 2 * links.size
    and 0 <= b < 2 * links.size
    and line_of(links, a) == line_of(links, b)
    and place_of(links, a) < place_of(links, b)
}

pub spec fn line_of(links: [Link], event: Int) -> Int {
  require 0 <= event < 2 * links.size

  if event % 2 == 0 { links[event / 2].from } else { links[event / 2].to }
}

pub spec fn place_of(links: [Link], event: Int) -> Int {
  require 0 <= event < 2 * links.size

  if event % 2 == 0 { links[event / 2].send_place } else { links[event / 2].arrival_place }
}
