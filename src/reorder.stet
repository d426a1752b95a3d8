// Finds a run in which a race goes the other way.
import ./outline { Event, Link, arrival_of, message_of, send_of }
import ./precedence { Precedence, leads_to }
import ./rules { is_possible }

// Returns a time for each event, such that message `winner` arrives before `loser`. It keeps to the
// order of `preferred` as far as it can, if that's a possible run.
pub fn reorder(order: Precedence, preferred: [Int], winner: Size, loser: Size) -> List<Int> {
  require order.links[winner].to == order.links[loser].to and winner != loser
  require not order.must_precede(arrival_of(loser), arrival_of(winner))

  claim is_possible(order.links, result)
  claim result[arrival_of(winner)] < result[arrival_of(loser)]

  // The other choice delivers each message as soon as it's sent, which always works.
  start = if is_tidy_run(order.links, preferred) {
    copy preferred
  } else {
    List.filled_by(2 * order.links.size, event => Int(event))
  }

  times = List.filled_by(start.size, event => {
    if is_put_off(order, start, winner, loser, event) {
      start[event] + start.size
    } else {
      start[event]
    }
  })

  // Whatever follows from an event that's put off is put off too, so no rule is broken.
  prove is_tidy(order.links, start)
  prove every a in 0..start.size {
    every b in 0..start.size {
      if leads_to(order.links, a, b) { times[a] < times[b] }
    }
  }

  times
}

// The loser's arrival is put off, with everything after it that the winner can do without. A
// blocking send goes with its arrival, so that its sender is free to take messages until then.
fn is_put_off(order: Precedence, start: [Int], winner: Size, loser: Size, event: Event) -> Bool {
  leader = leader_of(order.links, event)
  start[leader] >= start[arrival_of(loser)]
    and leader != arrival_of(winner)
    and not order.must_precede(leader, arrival_of(winner))
}

fn leader_of(links: [Link], event: Event) -> Event {
  if links[message_of(event)].kind is :blocking { arrival_of(message_of(event)) } else { event }
}

// A tidy run keeps every rule, and takes each blocking message the moment that it's sent.
spec fn is_tidy(links: [Link], times: [Int]) -> Bool {
  times.size == 2 * links.size
    and (every a, s in times {
      every b, t in times {
        (a == b or s != t) and (if leads_to(links, a, b) { s < t })
      }
    })
    and every message, link in links {
      if link.kind is :blocking { times[2 * message + 1] == times[2 * message] + 1 }
    }
}

fn is_tidy_run(links: [Link], times: [Int]) -> Bool {
  claim if result {
    is_tidy(links, times) and every time in times { 0 <= time < times.size }
  }

  if times.size != 2 * links.size or times.any(time => not 0 <= time < times.size) { return false }
  for a, s in times {
    for b, t in times {
      if a != b and s == t or leads_to(links, a, b) and s >= t { return false }
    }
  }

  for message, link in links {
    if link.kind is :blocking and times[arrival_of(message)] != times[send_of(message)] + 1 {
      return false
    }
  }

  true
}
