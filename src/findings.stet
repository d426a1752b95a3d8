// What's worth pointing out in a chart.
part proofs/findings

import ./as_drawn { follows_lines, is_above, is_stuck_in, time_past, unreached }
import ./broken_calls { BrokenCall, are_the_broken_calls, find_broken_calls }
import ./lockouts { callers_are_silent }
import ./order { Order, is_exact, order_is_exact }
import ./outline { Link, Outline, arrival_of }
import ./precedence { Precedence }
import ./rules { Rules, is_forced, is_run, keeps_order }
import ./walkthrough { Circle, has_every_circle, has_no_repeats, is_one_at_a_time, walk_through }

// Two messages to one process, by their positions. `first` is drawn arriving above `second`.
pub data Pair { first: Size, second: Size }

pub data Analysis {
  order: Order,
  circles: List<Circle>,
  // The first arrival is drawn jumping the queue, which can't happen.
  jumped_queues: List<Pair>,
  broken_calls: List<BrokenCall>,
  // The second arrival could come before the first.
  races: List<Pair>,
}

pub fn analyze(outline: Outline) -> Analysis {
  claim result.order.chains == Precedence.of(outline)
  claim result.races == races(result.order)
  claim result.jumped_queues == find_jumped_queues(outline.links)
  claim result.circles == walk_through(outline).circles
  claim is_analysis_of(outline.links, result)

  // If no mistake is reported, the chart can really happen with every line as it's drawn.
  claim if has_no_mistake(result) {
    any times: List<Int> {
      follows_lines(outline.links, times) and is_run(:six, outline.links, times)
    }
  }

  walk = walk_through(outline)
  jumped_queues = find_jumped_queues(outline.links)
  broken = find_broken_calls(outline)
  is_sound = walk.circles.is_empty() and jumped_queues.is_empty() and broken.is_empty()
  prove if is_sound {
    is_run(:six, outline.links, walk.times) and callers_are_silent(outline.links)
  } by {
    whole_walk_is_possible(outline, walk.times)
  }

  chains = Precedence.of(outline)
  order = if is_sound and outline.links.any(link => link.kind is :call) {
    Order.by_six_rules(chains, walk.times)
  } else {
    Order.by_five_rules(chains)
  }

  proof order_is_exact(order)
  Analysis {
    order,
    circles: walk.circles,
    jumped_queues,
    broken_calls: broken,
    races: races(order),
  }
}

pub spec fn has_no_mistake(analysis: Analysis) -> Bool {
  analysis.circles.size == 0
    and analysis.jumped_queues.size == 0
    and analysis.broken_calls.size == 0
}

// What the findings have to be, in terms of the runs that the rules allow.
pub spec fn is_analysis_of(links: [Link], analysis: Analysis) -> Bool {
  analysis.order.links() == links
    and (analysis.order.rules is :six)
      == (has_no_mistake(analysis) and any link in links { link.kind is :call })
    and is_exact(analysis.order)
    and are_the_races(analysis.order.rules, links, analysis.races)
    and are_the_jumped_queues(links, analysis.jumped_queues)
    and are_the_broken_calls(links, analysis.broken_calls)
    and are_the_circles(links, analysis.circles)
}

pub spec fn are_the_races(rules: Rules, links: [Link], pairs: [Pair]) -> Bool {
  is_in_order(pairs)
    and (every pair in pairs { is_race(rules, links, pair.first, pair.second) })
    and every first in 0..links.size {
      every second in 0..links.size {
        if is_race(rules, links, first, second) { pairs.has(Pair { first, second }) }
      }
    }
}

pub spec fn are_the_jumped_queues(links: [Link], pairs: [Pair]) -> Bool {
  is_in_order(pairs)
    and (every pair in pairs { is_jumped_queue(links, pair.first, pair.second) })
    and every first in 0..links.size {
      every second in 0..links.size {
        if is_jumped_queue(links, first, second) { pairs.has(Pair { first, second }) }
      }
    }
}

pub spec fn are_the_circles(links: [Link], circles: [Circle]) -> Bool {
  has_every_circle(links, circles) and has_no_repeats(circles) and every circle in circles {
    any times: List<Int> { is_stuck_in(links, times, circle.stuck_at) }
  }
}

fn races(order: Order) -> List<Pair> {
  // Two arrivals are listed exactly if there's a run each way and neither is a reply. Each pair is
  // listed once, in the order that's drawn.
  claim are_the_races(order.rules, order.links(), result)

  proof order_is_exact(order)
  pairs_where(order.links(), (first, second) => {
    order.links()[first].kind is not :reply
      and order.links()[second].kind is not :reply
      and not order.must_precede(arrival_of(first), arrival_of(second))
      and not order.must_precede(arrival_of(second), arrival_of(first))
  })
}

// Whether message a is drawn arriving above b, and each of them arrives first in some run. A reply
// is in no race, since its receiver is waiting for it alone.
pub spec fn is_race(rules: Rules, links: [Link], a: Size, b: Size) -> Bool {
  arrives_above(links, a, b)
    and links[a].kind is not :reply
    and links[b].kind is not :reply
    and not is_forced(rules, links, 2 * a + 1, 2 * b + 1)
    and not is_forced(rules, links, 2 * b + 1, 2 * a + 1)
}

fn find_jumped_queues(links: [Link]) -> List<Pair> {
  // Every jumped queue is listed once, and nothing else is.
  claim are_the_jumped_queues(links, result)

  // What's said to be impossible is: no run has those two arrivals as they're drawn.
  claim every times: List<Int> {
    every pair in result {
      if keeps_order(links, times) { times[2 * pair.second + 1] < times[2 * pair.first + 1] }
    }
  }

  pairs_where(links, (first, second) => {
    (a, b) = (links[first], links[second])
    a.from == b.from and a.kind is :queued and b.kind is :queued and b.send_place < a.send_place
  })
}

// Whether message a is drawn arriving above b, though b went into the same queue first.
pub spec fn is_jumped_queue(links: [Link], a: Size, b: Size) -> Bool {
  arrives_above(links, a, b)
    and links[a].kind is :queued
    and links[b].kind is :queued
    and links[a].from == links[b].from
    and links[b].send_place < links[a].send_place
}

spec fn arrives_above(links: [Link], a: Size, b: Size) -> Bool {
  a < links.size
    and b < links.size
    and links[a].to == links[b].to
    and links[a].arrival_place < links[b].arrival_place
}

// The order is strict, so no pair is there twice.
spec fn is_in_order(pairs: [Pair]) -> Bool {
  every i, a in pairs {
    every j, b in pairs {
      if i < j {
        a.first < b.first or (a.first == b.first and a.second < b.second)
      }
    }
  }
}

fn pairs_where(links: [Link], is_wanted: fn(Size, Size) -> Bool) -> List<Pair> {
  claim is_in_order(result)
  claim every pair in result {
    arrives_above(links, pair.first, pair.second) and is_wanted(pair.first, pair.second)
  }

  claim every first in 0..links.size {
    every second in 0..links.size {
      if arrives_above(links, first, second) and is_wanted(first, second) {
        result.has(Pair { first, second })
      }
    }
  }

  var pairs = List<Pair>()
  for first, a in links {
    for second, b in links {
      if a.to == b.to and a.arrival_place < b.arrival_place and is_wanted(first, second) {
        pairs.push(Pair { first, second })
      }
    }
  }

  pairs
}
