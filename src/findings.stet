// What's worth pointing out in a chart.
import ./outline { Link, Outline, arrival_of }
import ./precedence { Precedence }
import ./walkthrough { Circle, walk_through }

// Two messages to one process, by their positions. `first` is drawn arriving above `second`.
pub data Pair { first: Size, second: Size }

pub data Analysis {
  order: Precedence,
  circles: List<Circle>,
  // The first arrival is drawn jumping the queue, which can't happen.
  overtakes: List<Pair>,
  // The second arrival could come before the first.
  races: List<Pair>,
}

pub fn analyze(outline: Outline) -> Analysis {
  claim result.order == Precedence.of(outline)
  claim result.races == races(result.order)

  order = Precedence.of(outline)
  Analysis {
    order,
    circles: walk_through(outline).circles,
    overtakes: overtakes(outline.links),
    races: races(order),
  }
}

fn races(order: Precedence) -> List<Pair> {
  // Two arrivals are flagged only if neither is forced to come first, and then they always are.
  claim every pair in result { races_with(order, pair.first, pair.second) }
  claim every first, a in order.links {
    every second, b in order.links {
      if a.arrival_place < b.arrival_place and races_with(order, first, second) {
        result.has(Pair { first, second })
      }
    }
  }

  pairs_where(order.links, (first, second) => {
    not order.must_precede(arrival_of(first), arrival_of(second))
      and not order.must_precede(arrival_of(second), arrival_of(first))
  })
}

// Whether two messages go to the same process, and neither is forced to arrive first.
spec fn races_with(order: Precedence, a: Size, b: Size) -> Bool {
  a != b
    and a < order.links.size
    and b < order.links.size
    and order.links[a].to == order.links[b].to
    and not order.must_precede(arrival_of(a), arrival_of(b))
    and not order.must_precede(arrival_of(b), arrival_of(a))
}

fn overtakes(links: [Link]) -> List<Pair> {
  pairs_where(links, (first, second) => {
    (a, b) = (links[first], links[second])
    a.from == b.from and a.kind is :queued and b.kind is :queued and b.send_place < a.send_place
  })
}

fn pairs_where(links: [Link], is_wanted: fn(Size, Size) -> Bool) -> List<Pair> {
  var pairs = List<Pair>()
  for first, a in links {
    for second, b in links {
      if a.to == b.to and a.arrival_place < b.arrival_place and is_wanted(first, second) {
        pairs.push(Pair { first, second })
      }
    }
  }

  pairs
}
