// The terms and lemmas that the walk's proofs use.
part of walkthrough

// Whether an event could happen, if its process has got to it.
spec fn is_ready(links: [Link], is_past: [Bool], event: Int) -> Bool {
  is_past.size == 2 * links.size and 0 <= event < is_past.size and match links[event / 2].kind {
    :queued | :reply => event % 2 == 0 or is_past[event - 1]
    :blocking | :call => event % 2 == 1 and is_next(links, is_past, event - 1)
  }
}

// A run as drawn, one event at a time, in which each blocking message is taken as it's sent.
spec fn is_walk(links: [Link], times: [Int], is_past: [Bool]) -> Bool {
  follows_lines(links, times)
    and is_one_at_a_time(times)
    and replies_fit(links)
    and is_past.size == times.size
    and (every event, is_passed in is_past {
      is_passed == (time_past(links, times, event) != unreached)
    })
    and every m, link in links {
      if link.kind.blocks() and times[2 * m] != unreached {
        times[2 * m + 1] == times[2 * m] + 1 and times[2 * m + 1] != unreached
      }
    }
}

spec fn is_at_rest(links: [Link], is_past: [Bool]) -> Bool {
  every event in 0..is_past.size {
    if is_next(links, is_past, event) { not is_ready(links, is_past, event) }
  }
}

// Whether these are the events at which some processes stand, and they form a circle.
spec fn is_loop(links: [Link], is_past: [Bool], events: [Event]) -> Bool {
  is_circle(links, events) and every event in events { is_next(links, is_past, event) }
}

// Whether the process at `event` waits for the one at `next`, or with none, for one that's
// finished.
spec fn is_awaited(links: [Link], is_past: [Bool], event: Event, next: Event?) -> Bool {
  if next is some(other) {
    return is_next(links, is_past, other) and waits_for(links, event, other)
  }

  not are_all_answered(links) and every other in 0..is_past.size {
    not (is_next(links, is_past, other) and waits_for(links, event, other))
  }
}

spec fn is_path(links: [Link], is_past: [Bool], start: Event, path: [Event], end: Event?) -> Bool {
  (every event in path { is_next(links, is_past, event) })
    and is_chain(links, path)
    and if path.size == 0 {
      end == start and is_next(links, is_past, start)
    } else {
      path[0] == start and is_awaited(links, is_past, path[path.size - 1], end)
    }
}

spec fn marks_path(was_seen: [Bool], is_seen: [Bool], path: [Event]) -> Bool {
  is_seen.size == was_seen.size
    and (every event in path { event < was_seen.size and not was_seen[event] })
    and (every event, seen in is_seen {
      seen == (was_seen[event] or any step in path { step == event })
    })
    and every i, a in path {
      every j, b in path { i == j or a != b }
    }
}

proof fn rest_is_furthest(links: [Link], times: [Int], is_past: [Bool]) {
  require is_walk(links, times, is_past), is_at_rest(links, is_past)
  claim goes_furthest(links, times)

  prove every other: List<Int> {
    every event in 0..times.size {
      if follows_lines(links, other) and time_past(links, other, event) != unreached {
        is_past[event]
      }
    }
  } by {
    keeps_up(links, times, is_past, other, time_past(links, other, event) + 1)
  }
}

// The first step that `other` got ahead by would still be ready to happen.
proof fn keeps_up(links: [Link], times: [Int], is_past: [Bool], other: [Int], until: Int) {
  require is_walk(links, times, is_past), is_at_rest(links, is_past), follows_lines(links, other)
  require 0 <= until <= unreached
  decreases until
  claim every event in 0..times.size {
    if time_past(links, other, event) < until { is_past[event] }
  }

  if until > 0 { keeps_up(links, times, is_past, other, until - 1) }
}

// A circle that some run is stuck in is where its processes come to rest.
proof fn stuck_at_rest(links: [Link], rest: [Int], is_past: [Bool], times: [Int], events: [Event]) {
  require is_walk(links, rest, is_past),
    goes_furthest(links, rest),
    is_stuck_in(links, times, events)
  require rest.size <= 1 << 48
  claim is_loop(links, is_past, events)

  none_is_first(links, events, rest, unreached)
}

// A process waits for only one other, so waits that have entered a circle never leave it.
proof fn stays_in_loop(links: [Link], is_past: [Bool], chain: [Event], from: Int, events: [Event]) {
  require has_distinct_places(links), is_loop(links, is_past, events)
  require is_chain(links, chain), every event in chain { is_next(links, is_past, event) }
  require 0 <= from < chain.size, events.has(chain[from])
  decreases chain.size - from
  claim every at in from..chain.size { events.has(chain[at]) }

  if from + 1 < chain.size { stays_in_loop(links, is_past, chain, from + 1, events) }
}

proof fn loops_that_meet(links: [Link], is_past: [Bool], a: [Event], b: [Event], shared: Event) {
  require has_distinct_places(links), is_loop(links, is_past, a), is_loop(links, is_past, b)
  require a.has(shared), b.has(shared)
  claim includes(a, b)

  if b.find(shared) is some(at) {
    stays_in_loop(links, is_past, b, at, a)
    stays_in_loop(links, is_past, [b[b.size - 1], b[0]], 0, a)
    stays_in_loop(links, is_past, b, 0, a)
  }
}

pub spec fn has_distinct_places(links: [Link]) -> Bool {
  every a in 0..2 * links.size {
    every b in 0..2 * links.size {
      a == b or line_of(links, a) != line_of(links, b) or place_of(links, a) != place_of(links, b)
    }
  }
}
