// What's worth pointing out in a chart.
import ./outline { Link, Outline, arrival_of }
import ./precedence { Precedence, order_is_exact }
import ./rules { is_forced, keeps_order }
import ./walkthrough { Circle, walk_through }

// Two messages to one process, by their positions. `first` is drawn arriving above `second`.
pub data Pair { first: Size, second: Size }

pub data Analysis {
  order: Precedence,
  circles: List<Circle>,
  // The first arrival is drawn jumping the queue, which can't happen.
  overtakes: List<Pair>,
  // The second arrival could come before the first.
  races: List<Pair>,
}

pub fn analyze(outline: Outline) -> Analysis {
  claim result.order == Precedence.of(outline)
  claim result.races == races(result.order)
  claim result.overtakes == overtakes(outline.links)

  order = Precedence.of(outline)
  Analysis {
    order,
    circles: walk_through(outline).circles,
    overtakes: overtakes(outline.links),
    races: races(order),
  }
}

fn races(order: Precedence) -> List<Pair> {
  // Two arrivals are flagged only if neither is forced to come first, and then they always are.
  claim every pair in result { races_with(order, pair.first, pair.second) }
  claim every first, a in order.links {
    every second, b in order.links {
      if a.arrival_place < b.arrival_place and races_with(order, first, second) {
        result.has(Pair { first, second })
      }
    }
  }

  // Each is listed once, in the order that's drawn, and there really is a run each way.
  claim is_in_order(result)
  claim every pair in result { is_race(order.links, pair.first, pair.second) }
  claim every first in 0..order.links.size {
    every second in 0..order.links.size {
      if is_race(order.links, first, second) { result.has(Pair { first, second }) }
    }
  }

  prove every a in 0..2 * order.links.size {
    every b in 0..2 * order.links.size { order.must_precede(a, b) == is_forced(order.links, a, b) }
  } by {
    order_is_exact(order, a, b)
  }

  pairs_where(order.links, (first, second) => {
    not order.must_precede(arrival_of(first), arrival_of(second))
      and not order.must_precede(arrival_of(second), arrival_of(first))
  })
}

// Whether two messages go to the same process, and neither is forced to arrive first.
spec fn races_with(order: Precedence, a: Size, b: Size) -> Bool {
  a != b
    and a < order.links.size
    and b < order.links.size
    and order.links[a].to == order.links[b].to
    and not order.must_precede(arrival_of(a), arrival_of(b))
    and not order.must_precede(arrival_of(b), arrival_of(a))
}

// Whether message a is drawn arriving above b, and each of them arrives first in some run.
pub spec fn is_race(links: [Link], a: Size, b: Size) -> Bool {
  arrives_above(links, a, b)
    and not is_forced(links, 2 * a + 1, 2 * b + 1)
    and not is_forced(links, 2 * b + 1, 2 * a + 1)
}

fn overtakes(links: [Link]) -> List<Pair> {
  // Every jumped queue is listed once, and nothing else is.
  claim is_in_order(result)
  claim every pair in result { jumps_queue(links, pair.first, pair.second) }
  claim every first in 0..links.size {
    every second in 0..links.size {
      if jumps_queue(links, first, second) { result.has(Pair { first, second }) }
    }
  }

  // What's said to be impossible is: no run has those two arrivals as they're drawn.
  claim every times: List<Int> {
    every pair in result {
      if keeps_order(links, times) { times[2 * pair.second + 1] < times[2 * pair.first + 1] }
    }
  }

  pairs_where(links, (first, second) => {
    (a, b) = (links[first], links[second])
    a.from == b.from and a.kind is :queued and b.kind is :queued and b.send_place < a.send_place
  })
}

// Whether message a is drawn arriving above b, though b went into the same queue first.
spec fn jumps_queue(links: [Link], a: Size, b: Size) -> Bool {
  arrives_above(links, a, b)
    and links[a].kind is :queued
    and links[b].kind is :queued
    and links[a].from == links[b].from
    and links[b].send_place < links[a].send_place
}

spec fn arrives_above(links: [Link], a: Size, b: Size) -> Bool {
  a < links.size
    and b < links.size
    and links[a].to == links[b].to
    and links[a].arrival_place < links[b].arrival_place
}

// The order is strict, so no pair is there twice.
spec fn is_in_order(pairs: [Pair]) -> Bool {
  every i, a in pairs {
    every j, b in pairs {
      if i < j {
        a.first < b.first or (a.first == b.first and a.second < b.second)
      }
    }
  }
}

fn pairs_where(links: [Link], is_wanted: fn(Size, Size) -> Bool) -> List<Pair> {
  var pairs = List<Pair>()
  for first, a in links {
    for second, b in links {
      if a.to == b.to and a.arrival_place < b.arrival_place and is_wanted(first, second) {
        pairs.push(Pair { first, second })
      }
    }
  }

  pairs
}
