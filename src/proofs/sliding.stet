// Only the order down each line matters. Adding space, moving a column, or sliding an event past
// those of other processes leaves every finding as it was. Nothing imports this module.
import ../as_drawn {
  follows_lines, has_got_to, is_above, is_circle, is_stuck_in, time_past, waits_for,
}
import ../broken_calls { BrokenCall, are_the_broken_calls, has_fault, is_in_the_way, is_unbroken }
import ../chart { Chart, Message }
import ../findings {
  Analysis, Pair, analyze, are_the_circles, are_the_jumped_queues, has_no_mistake, is_analysis_of,
  is_jumped_queue, is_race,
}
import ../outline { Event, Link, Outline, replies_fit }
import ../replies { answers, could_answer, is_nearest_call }
import ../rules { Rules, callers_wait, is_forced, is_possible, is_run }
import ../walkthrough { Circle, has_distinct_places, is_reported }

// A chart lists its messages from the top of the page, so sliding a send can renumber them. Message
// m of one chart is message `to[m]` of the other, and `back` leads the other way.
pub data Matching { to: List<Size>, back: List<Size> }

pub proof fn sliding_is_ignored(a: Chart, b: Chart, matching: Matching) {
  require have_same_lines(a.messages, b.messages, matching)
  claim if analyze(Outline.of(a)) returns before and analyze(Outline.of(b)) returns after {
    have_same_findings(before, after, matching)
  }

  if analyze(Outline.of(a)) returns before and analyze(Outline.of(b)) returns after {
    shape_follows_lines(a, b, matching, before.order.links(), after.order.links())
    findings_follow_shape(before, after, matching)
  }
}

// Whether two charts have the same messages, with their ends in the same order down each line.
pub spec fn have_same_lines(a: [Message], b: [Message], matching: Matching) -> Bool {
  a.size == b.size and pairs_off(matching, a.size) and every i, p in a {
    every j, q in a {
      (x, y) = (b[matching.to[i]], b[matching.to[j]])
      p.kind == x.kind
        and p.from == x.from
        and p.to == x.to
        and q.has_end_above(p.from, p.send_row) == y.has_end_above(x.from, x.send_row)
        and q.has_end_above(p.to, p.arrival_row) == y.has_end_above(x.to, x.arrival_row)
    }
  }
}

pub spec fn have_same_findings(a: Analysis, b: Analysis, matching: Matching) -> Bool {
  count = a.order.links().size
  count == b.order.links().size
    and pairs_off(matching, count)
    and (every x in 0..2 * count {
      every y in 0..2 * count {
        a.order.must_precede(x, y)
          == b.order.must_precede(moved(matching.to, x), moved(matching.to, y))
      }
    })
    and have_same_pairs(a.races, b.races, matching.to)
    and have_same_pairs(a.jumped_queues, b.jumped_queues, matching.to)
    and have_same_replies(a.order.links(), b.order.links(), matching.to)
    and keeps_broken_calls(a.broken_calls, b.broken_calls, matching.to)
    and keeps_broken_calls(b.broken_calls, a.broken_calls, matching.back)
    and keeps_circles(a.circles, b.circles, matching.to)
    and keeps_circles(b.circles, a.circles, matching.back)
}

spec fn pairs_off(matching: Matching, count: Int) -> Bool {
  (to, back) = (matching.to, matching.back)
  to.size == count and back.size == count and every m in 0..count {
    to[m] < count and back[m] < count and back[to[m]] == m and to[back[m]] == m
  }
}

// The same event's number in the other chart.
spec fn moved(to: [Size], event: Int) -> Int {
  if 0 <= event < 2 * to.size { 2 * to[event / 2] + event % 2 } else { event }
}

spec fn have_same_pairs(a: [Pair], b: [Pair], to: [Size]) -> Bool {
  every first in 0..to.size {
    every second in 0..to.size {
      a.has(Pair { first, second }) == b.has(Pair { first: to[first], second: to[second] })
    }
  }
}

// Whether each circle of `a` lies within one of `b`, though it may be listed from another process.
spec fn keeps_circles(a: [Circle], b: [Circle], to: [Size]) -> Bool {
  every circle in a {
    any other in b {
      every event in circle.stuck_at {
        any same in other.stuck_at { same == moved(to, event) }
      }
    }
  }
}

spec fn keeps_broken_calls(a: [BrokenCall], b: [BrokenCall], to: [Size]) -> Bool {
  every broken in a {
    any same in b { is_same_broken_call(broken, same, to) }
  }
}

spec fn is_same_broken_call(a: BrokenCall, b: BrokenCall, to: [Size]) -> Bool {
  a.message < to.size
    and b.message == to[a.message]
    and if a.fault is :busy(event) {
      b.fault is :busy(same) and same == moved(to, event)
    } else {
      b.fault == a.fault
    }
}

spec fn have_same_replies(a: [Link], b: [Link], to: [Size]) -> Bool {
  to.size == a.size and every at, call in a {
    to[at] < b.size
      and if call.reply is some(reply) {
        reply < a.size and b[to[at]].reply == to[reply]
      } else {
        b[to[at]].reply is none
      }
  }
}

spec fn have_same_shape(a: [Link], b: [Link], matching: Matching) -> Bool {
  have_same_places(a, b, matching) and have_same_replies(a, b, matching.to)
}

spec fn have_same_places(a: [Link], b: [Link], matching: Matching) -> Bool {
  a.size == b.size and pairs_off(matching, a.size) and every i, p in a {
    every j, q in a {
      (x, y) = (b[matching.to[i]], b[matching.to[j]])
      p.kind == x.kind
        and p.from == x.from
        and p.to == x.to
        and (p.from != q.from or (p.send_place < q.send_place) == (x.send_place < y.send_place))
        and (p.from != q.to or (p.send_place < q.arrival_place) == (x.send_place < y.arrival_place))
        and (p.to != q.from or (p.arrival_place < q.send_place) == (x.arrival_place < y.send_place))
        and (p.to != q.to
          or (p.arrival_place < q.arrival_place) == (x.arrival_place < y.arrival_place))
    }
  }
}

spec fn is_well_formed(links: [Link]) -> Bool { has_distinct_places(links) and replies_fit(links) }

spec fn reversed(matching: Matching) -> Matching {
  Matching { to: matching.back, back: matching.to }
}

// The same run, with its events numbered as in the other chart.
spec fn renumbered(times: [Int], matching: Matching) -> [Int] {
  range_list(0, times.size).map(event => times.get(moved(matching.back, event)) else 0)
}

proof fn shape_follows_lines(a: Chart, b: Chart, matching: Matching, here: [Link], there: [Link]) {
  require have_same_lines(a.messages, b.messages, matching)
  require here == Outline.of(a).links, there == Outline.of(b).links
  claim have_same_shape(here, there, matching)

  prove have_same_places(here, there, matching)

  answers_follow_lines(a, b, matching)
  prove every i in 0..here.size {
    every j in 0..here.size {
      (here[i].reply == j) == (there[matching.to[i]].reply == matching.to[j])
    }
  }

  replies_match(here, there, matching)
}

proof fn replies_match(a: [Link], b: [Link], matching: Matching) {
  require a.size == b.size, pairs_off(matching, a.size), replies_fit(a), replies_fit(b)
  require every i in 0..a.size {
    every j in 0..a.size {
      (a[i].reply == j) == (b[matching.to[i]].reply == matching.to[j])
    }
  }

  claim have_same_replies(a, b, matching.to)

  prove every at, call in a {
    if b[matching.to[at]].reply is some(reply) { call.reply == matching.back[reply] }
  }
}

proof fn answers_follow_lines(a: Chart, b: Chart, matching: Matching) {
  require have_same_lines(a.messages, b.messages, matching)
  claim every i, call in a.messages {
    every j, reply in a.messages {
      answers(a.messages, reply, call)
        == answers(b.messages, b.messages[matching.to[j]], b.messages[matching.to[i]])
    }
  }

  prove every at, message in b.messages {
    identical(message, b.messages[matching.to[matching.back[at]]])
      and message.kind == a.messages[matching.back[at]].kind
  }

  prove every i, p in a.messages {
    every j, q in a.messages {
      (x, y) = (b.messages[matching.to[i]], b.messages[matching.to[j]])
      could_answer(p, q) == could_answer(x, y)
        and (p.to != q.to or (p.arrival_row < q.arrival_row) == (x.arrival_row < y.arrival_row))
        and (p.from != q.from or (p.send_row < q.send_row) == (x.send_row < y.send_row))
    }
  }

  prove every i, p in a.messages {
    every j, q in a.messages {
      (x, y) = (b.messages[matching.to[i]], b.messages[matching.to[j]])
      is_nearest_call(a.messages, p, q) == is_nearest_call(b.messages, x, y)
    }
  }
}

proof fn shape_is_mutual(a: [Link], b: [Link], matching: Matching) {
  require have_same_shape(a, b, matching)
  claim have_same_shape(b, a, reversed(matching))
}

proof fn broken_calls_carry_over(
  a: [Link],
  b: [Link],
  matching: Matching,
  here: [BrokenCall],
  there: [BrokenCall],
) {
  require have_same_shape(a, b, matching), is_well_formed(b)
  require are_the_broken_calls(a, here), are_the_broken_calls(b, there)
  claim keeps_broken_calls(here, there, matching.to)

  prove every broken in here {
    any same in there { is_same_broken_call(broken, same, matching.to) }
  } by {
    fault_carries_over(a, b, matching, broken)
  }
}

proof fn fault_carries_over(a: [Link], b: [Link], matching: Matching, broken: BrokenCall) {
  require have_same_shape(a, b, matching), is_well_formed(b)
  require has_fault(a, broken.message, broken.fault)
  claim not is_unbroken(b, matching.to[broken.message])
  claim every other: BrokenCall {
    if other.message == matching.to[broken.message] and has_fault(b, other.message, other.fault) {
      is_same_broken_call(broken, other, matching.to)
    }
  }

  events_match(a, b, matching)
  events_match(b, a, reversed(matching))
  spec call = matching.to[broken.message]
  prove every event in 0..2 * a.size {
    is_in_the_way(a, broken.message, event) == is_in_the_way(b, call, moved(matching.to, event))
  }

  prove every event in 0..2 * a.size {
    is_in_the_way(b, call, event) == is_in_the_way(a, broken.message, moved(matching.back, event))
  }
}

proof fn findings_follow_shape(a: Analysis, b: Analysis, matching: Matching) {
  require have_same_shape(a.order.links(), b.order.links(), matching)
  require is_analysis_of(a.order.links(), a), is_analysis_of(b.order.links(), b)
  require is_well_formed(a.order.links()), is_well_formed(b.order.links())
  claim have_same_findings(a, b, matching)

  spec rules = a.order.rules
  spec here = a.order.links()
  spec there = b.order.links()
  shape_is_mutual(here, there, matching)
  circles_carry_over(here, there, matching, a.circles, b.circles)
  circles_carry_over(there, here, reversed(matching), b.circles, a.circles)
  broken_calls_carry_over(here, there, matching, a.broken_calls, b.broken_calls)
  broken_calls_carry_over(there, here, reversed(matching), b.broken_calls, a.broken_calls)
  jumped_queues_carry_over(here, there, matching, a.jumped_queues, b.jumped_queues)
  jumped_queues_carry_over(there, here, reversed(matching), b.jumped_queues, a.jumped_queues)

  // With the same mistakes, both charts go by the same rules.
  prove has_no_mistake(a) == has_no_mistake(b)
  prove every at, link in here { link.kind == there[matching.to[at]].kind }
  prove every at, link in there { link.kind == here[matching.back[at]].kind }
  prove b.order.rules == rules
  forced_carries_back(rules, here, there, matching)
  forced_carries_back(rules, there, here, reversed(matching))
  prove every x in 0..2 * here.size {
    every y in 0..2 * here.size {
      is_forced(rules, here, x, y)
        == is_forced(rules, there, moved(matching.to, x), moved(matching.to, y))
    }
  }

  prove every i in 0..here.size {
    every j in 0..here.size {
      is_race(rules, here, i, j) == is_race(rules, there, matching.to[i], matching.to[j])
        and is_jumped_queue(here, i, j) == is_jumped_queue(there, matching.to[i], matching.to[j])
    }
  }
}

proof fn jumped_queues_carry_over(
  a: [Link],
  b: [Link],
  matching: Matching,
  here: [Pair],
  there: [Pair],
) {
  require have_same_shape(a, b, matching),
    are_the_jumped_queues(a, here),
    are_the_jumped_queues(b, there)
  claim every pair in here {
    there.has(Pair { first: matching.to[pair.first], second: matching.to[pair.second] })
  }
}

proof fn forced_carries_back(rules: Rules, a: [Link], b: [Link], matching: Matching) {
  require have_same_shape(a, b, matching)
  claim every x in 0..2 * a.size {
    every y in 0..2 * a.size {
      if is_forced(rules, b, moved(matching.to, x), moved(matching.to, y)) {
        is_forced(rules, a, x, y)
      }
    }
  }

  prove every times: List<Int> {
    every x in 0..2 * a.size {
      every y in 0..2 * a.size {
        if is_run(rules, a, times)
            and is_forced(rules, b, moved(matching.to, x), moved(matching.to, y)) {
          times[x] < times[y]
        }
      }
    }
  } by {
    run_carries_over(a, b, matching, times, renumbered(times, matching))
  }
}

proof fn run_carries_over(a: [Link], b: [Link], matching: Matching, times: [Int], new: [Int]) {
  require have_same_shape(a, b, matching),
    times.size == 2 * a.size,
    new == renumbered(times, matching)
  claim new.size == times.size
    and every event, time in times { new[moved(matching.to, event)] == time }
  claim every event in 0..times.size {
    time_past(b, new, moved(matching.to, event)) == time_past(a, times, event)
  }

  claim if is_possible(a, times) { is_possible(b, new) }
  claim if callers_wait(a, times) { callers_wait(b, new) }
  claim if follows_lines(a, times) { follows_lines(b, new) }

  events_match(b, a, reversed(matching))
  prove every event, time in new { time == times[moved(matching.back, event)] }
  prove every m, was in matching.back {
    new[2 * m] == times[2 * was] and new[2 * m + 1] == times[2 * was + 1]
  }
}

proof fn events_match(a: [Link], b: [Link], matching: Matching) {
  require have_same_shape(a, b, matching)
  claim every x in 0..2 * a.size {
    y = moved(matching.to, x)
    0 <= y < 2 * a.size and moved(matching.back, y) == x
  }

  claim every x in 0..2 * a.size {
    every y in 0..2 * a.size {
      is_above(a, x, y) == is_above(b, moved(matching.to, x), moved(matching.to, y))
    }
  }
}

proof fn circles_carry_over(
  a: [Link],
  b: [Link],
  matching: Matching,
  here: [Circle],
  there: [Circle],
) {
  require have_same_shape(a, b, matching), are_the_circles(a, here), are_the_circles(b, there)
  require a.size <= 1 << 48
  claim keeps_circles(here, there, matching.to)

  prove every circle in here {
    every times: List<Int> {
      if is_stuck_in(a, times, circle.stuck_at) {
        any other in there {
          every event in circle.stuck_at {
            any same in other.stuck_at { same == moved(matching.to, event) }
          }
        }
      }
    }
  } by {
    spec events = circle.stuck_at.map(event => moved(matching.to, event))
    stuck_carries_over(a, b, matching, times, circle.stuck_at, events)
    prove is_reported(there, events)
  }
}

proof fn stuck_carries_over(
  a: [Link],
  b: [Link],
  matching: Matching,
  times: [Int],
  events: [Event],
  new: [Event],
) {
  require have_same_shape(a, b, matching), is_stuck_in(a, times, events)
  require new.size == events.size,
    every at, event in events { new[at] == moved(matching.to, event) }
  claim is_stuck_in(b, renumbered(times, matching), new)

  run_carries_over(a, b, matching, times, renumbered(times, matching))
  events_match(a, b, matching)
  events_match(b, a, reversed(matching))
  prove every x in 0..2 * a.size {
    every y in 0..2 * a.size {
      if waits_for(a, x, y) { waits_for(b, moved(matching.to, x), moved(matching.to, y)) }
    }
  }

  prove is_circle(b, new)
  prove every event in events { event < 2 * a.size }
  prove every event in events {
    has_got_to(b, renumbered(times, matching), moved(matching.to, event))
  }
}
