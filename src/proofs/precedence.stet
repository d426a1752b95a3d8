// Why the order is exact, and the terms that describe the table of causes.
part of precedence

// One event is said to have to precede another exactly when it does in every run.
pub proof fn order_is_exact(order: Precedence) {
  claim is_exact(order)

  prove every a in 0..2 * order.links.size {
    every b in 0..2 * order.links.size {
      order.must_precede(a, b) == is_forced(:five, order.links, a, b)
    }
  } by {
    pair_is_exact(order, a, b)
  }
}

pub spec fn is_exact(order: Precedence) -> Bool {
  every a in 0..2 * order.links.size {
    every b in 0..2 * order.links.size {
      order.must_precede(a, b) == is_forced(:five, order.links, a, b)
    }
  }
}

proof fn pair_is_exact(order: Precedence, a: Event, b: Event) {
  require a < 2 * order.links.size, b < 2 * order.links.size
  claim order.must_precede(a, b) == is_forced(:five, order.links, a, b)

  if not order.must_precede(a, b) {
    times = hurried(order, b)
    hurried_is_possible(order, b, times)

    // This run doesn't have a before b.
    prove times[b] <= times[a]
  }
}

// A run in which this event comes as early as it can.
spec fn hurried(order: Precedence, event: Event) -> [Int] {
  count = 2 * order.links.size
  range_list(0, count)
    .map(other => if is_needed(order, event, other) { other } else { other + count })
}

// A blocking send stays with its arrival, so that its sender is free to take other messages.
spec fn is_needed(order: Precedence, event: Event, other: Int) -> Bool {
  if not 0 <= other < 2 * order.links.size { return false }
  if order.links[other / 2].kind.blocks() {
    other / 2 == event / 2 or order.must_precede(2 * (other / 2) + 1, event)
  } else {
    other == event or order.must_precede(other, event)
  }
}

proof fn hurried_is_possible(order: Precedence, event: Event, times: [Int]) {
  require event < 2 * order.links.size, times == hurried(order, event)
  claim is_possible(order.links, times)

  prove every a in 0..times.size {
    every b in 0..times.size {
      if leads_to(order.links, a, b) and is_needed(order, event, b) { is_needed(order, event, a) }
    }
  }

  prove every a in 0..times.size {
    every b in 0..times.size {
      if leads_to(order.links, a, b) { times[a] < times[b] }
    }
  }
}

spec fn rules_lead_forward(links: [Link]) -> Bool {
  every earlier in 0..2 * links.size {
    every later in 0..2 * links.size {
      if leads_to(links, earlier, later) { earlier < later }
    }
  }
}

spec fn is_triangle(causes: [List<Bool>]) -> Bool {
  every event, row in causes { row.size == event }
}

spec fn has_every_rule(links: [Link], causes: [List<Bool>]) -> Bool {
  causes.size <= 2 * links.size and every later, row in causes {
    every earlier, is_cause in row {
      if earlier < later and leads_to(links, earlier, later) { is_cause }
    }
  }
}

spec fn has_all_their_causes(known: [List<Bool>], row: [Bool]) -> Bool {
  row.size <= known.size and every middle, is_cause in row {
    every first, is_earlier_cause in known[middle] {
      if is_cause and is_earlier_cause { first < row.size and row[first] }
    }
  }
}

spec fn is_transitive(causes: [List<Bool>]) -> Bool {
  every row in causes { has_all_their_causes(causes, row) }
}

spec fn all_come_first(row: [Bool], times: [Int]) -> Bool {
  row.size < times.size and every earlier, is_cause in row {
    if is_cause { times[earlier] < times[row.size] }
  }
}

spec fn is_true_of(causes: [List<Bool>], times: [Int]) -> Bool {
  every row in causes { all_come_first(row, times) }
}
