// Which events must precede which, by the first five rules.
import ./outline { Event, Link, Outline, is_send, message_of }
import ./rules { is_forced, is_possible, keeps_order }

// Whether one rule by itself puts `earlier` before `later`. An arrival doesn't wait for what's
// above it on its line, since the receiver doesn't choose when a message comes.
pub fn leads_to(links: [Link], earlier: Event, later: Event) -> Bool {
  a = links[message_of(earlier)]
  b = links[message_of(later)]
  is_sent_earlier = a.from == b.from and a.send_place < b.send_place
  match (is_send(earlier), is_send(later)) {
    (true, true) => is_sent_earlier
    (true, false) => message_of(earlier) == message_of(later)
    (false, true) =>
      (a.to == b.from and a.arrival_place < b.send_place) or (is_sent_earlier and a.kind.blocks())
    (false, false) => is_sent_earlier and a.to == b.to and a.kind is :queued and b.kind is :queued
  }
}

// causes[later][earlier] says whether a chain of rules leads from one event to the other. Chains
// only lead to higher numbers, so each event's list stops short of the event itself.
pub type Precedence { pub readonly links: List<Link>, causes: List<List<Bool>> }
  claim @causes.size == 2 * @links.size
  claim is_triangle(@causes)
  // No rule is missed, and nor is a chain of them.
  claim has_every_rule(@links, @causes) and is_transitive(@causes)
  claim rules_lead_forward(@links)
  // Every cause comes first in every run.
  claim every times: List<Int> {
    if keeps_order(@links, times) { is_true_of(@causes, times) }
  }

pub fn Precedence.must_precede(self, earlier: Event, later: Event) -> Bool {
  earlier < later and @causes[later][earlier]
}

pub fn Precedence.of(outline: Outline) -> Precedence {
  claim result.links == outline.links

  // No run that keeps the rules goes against an order that's reported.
  claim every times: List<Int> {
    every earlier in 0..times.size {
      every later in 0..times.size {
        if keeps_order(outline.links, times) and result.must_precede(earlier, later) {
          times[earlier] < times[later]
        }
      }
    }
  }

  var causes = List<List<Bool>>()
  for event in 0..outline.event_count() {
    invariant causes.size == event and is_triangle(causes)

    causes.push(causes_of_next(outline.links, causes))
  }

  Precedence { links: outline.links, causes }
}

// One event is said to have to precede another exactly when it does in every run.
pub proof fn order_is_exact(order: Precedence) {
  claim is_exact(order)

  prove every a in 0..2 * order.links.size {
    every b in 0..2 * order.links.size {
      order.must_precede(a, b) == is_forced(:five, order.links, a, b)
    }
  } by {
    pair_is_exact(order, a, b)
  }
}

pub spec fn is_exact(order: Precedence) -> Bool {
  every a in 0..2 * order.links.size {
    every b in 0..2 * order.links.size {
      order.must_precede(a, b) == is_forced(:five, order.links, a, b)
    }
  }
}

proof fn pair_is_exact(order: Precedence, a: Event, b: Event) {
  require a < 2 * order.links.size, b < 2 * order.links.size
  claim order.must_precede(a, b) == is_forced(:five, order.links, a, b)

  if not order.must_precede(a, b) {
    times = hurried(order, b)
    hurried_is_possible(order, b, times)

    // This run doesn't have a before b.
    prove times[b] <= times[a]
  }
}

// A run in which this event comes as early as it can.
spec fn hurried(order: Precedence, event: Event) -> [Int] {
  count = 2 * order.links.size
  range_list(0, count)
    .map(other => if is_needed(order, event, other) { other } else { other + count })
}

// A blocking send stays with its arrival, so that its sender is free to take other messages.
spec fn is_needed(order: Precedence, event: Event, other: Int) -> Bool {
  if not 0 <= other < 2 * order.links.size { return false }
  if order.links[other / 2].kind.blocks() {
    other / 2 == event / 2 or order.must_precede(2 * (other / 2) + 1, event)
  } else {
    other == event or order.must_precede(other, event)
  }
}

proof fn hurried_is_possible(order: Precedence, event: Event, times: [Int]) {
  require event < 2 * order.links.size, times == hurried(order, event)
  claim is_possible(order.links, times)

  prove every a in 0..times.size {
    every b in 0..times.size {
      if leads_to(order.links, a, b) and is_needed(order, event, b) { is_needed(order, event, a) }
    }
  }

  prove every a in 0..times.size {
    every b in 0..times.size {
      if leads_to(order.links, a, b) { times[a] < times[b] }
    }
  }
}

// Returns the causes of the first event that `known` doesn't cover.
fn causes_of_next(links: [Link], known: [List<Bool>]) -> List<Bool> {
  proved require known.size < 2 * links.size and is_triangle(known) and is_transitive(known)

  claim result.size == known.size
  claim every earlier in 0..known.size {
    if leads_to(links, earlier, known.size) { result[earlier] }
  }

  claim has_all_their_causes(known, result)
  claim every times: List<Int> {
    if keeps_order(links, times) and is_true_of(known, times) { all_come_first(result, times) }
  }

  var causes = List.filled(known.size, false)

  // Going backward skips every event that a later cause has already brought in, so only a few
  // lists are merged.
  for earlier in reverse 0..known.size {
    if not causes[earlier] and leads_to(links, earlier, known.size) {
      merge(edit causes, known[earlier])
      causes[earlier] = true
    }
  }

  causes
}

pub fn merge(edit causes: List<Bool>, more: [Bool]) {
  require more.size <= causes.size

  claim causes.size == (old causes).size
  claim every at, was in old causes { causes[at] == (was or (at < more.size and more[at])) }

  for at, is_cause in more { causes[at] = causes[at] or is_cause }
}

spec fn rules_lead_forward(links: [Link]) -> Bool {
  every earlier in 0..2 * links.size {
    every later in 0..2 * links.size {
      if leads_to(links, earlier, later) { earlier < later }
    }
  }
}

spec fn is_triangle(causes: [List<Bool>]) -> Bool {
  every event, row in causes { row.size == event }
}

spec fn has_every_rule(links: [Link], causes: [List<Bool>]) -> Bool {
  causes.size <= 2 * links.size and every later, row in causes {
    every earlier, is_cause in row {
      if earlier < later and leads_to(links, earlier, later) { is_cause }
    }
  }
}

spec fn has_all_their_causes(known: [List<Bool>], row: [Bool]) -> Bool {
  row.size <= known.size and every middle, is_cause in row {
    every first, is_earlier_cause in known[middle] {
      if is_cause and is_earlier_cause { first < row.size and row[first] }
    }
  }
}

spec fn is_transitive(causes: [List<Bool>]) -> Bool {
  every row in causes { has_all_their_causes(causes, row) }
}

spec fn all_come_first(row: [Bool], times: [Int]) -> Bool {
  row.size < times.size and every earlier, is_cause in row {
    if is_cause { times[earlier] < times[row.size] }
  }
}

spec fn is_true_of(causes: [List<Bool>], times: [Int]) -> Bool {
  every row in causes { all_come_first(row, times) }
}
