// The order that chains of rules give, with some more pairs of events put in order.
part proofs/plan

import ./lockouts { Intrusion }
import ./outline { Event, message_of, send_of }
import ./precedence { Precedence, leads_to, merge }
import ./rules { keeps_order }

// All the events that `earlier` marks come before `later`.
data Choice { earlier: List<Bool>, later: Event }

pub type Plan { pub readonly chains: read Precedence, choices: List<Choice> = [] }
  // A choice's earlier events include all their causes, and never its later one.
  claim are_consistent(@chains, @choices)

pub fn Plan.new(chains: Precedence) -> Plan { Plan { chains } }

pub spec fn puts_first(plan: Plan, a: Int, b: Int) -> Bool {
  0 <= a < 2 * plan.chains.links.size
    and 0 <= b < 2 * plan.chains.links.size
    and (plan.chains.must_precede(a, b) or any choice in plan.choices {
      a < choice.earlier.size and choice.earlier[a] and is_up_to(plan.chains, choice.later, b)
    })
}

pub spec fn is_kept(plan: Plan, times: [Int]) -> Bool {
  keeps_order(plan.chains.links, times) and every choice in plan.choices {
    every event, is_earlier in choice.earlier {
      if is_earlier { times[event] < times[choice.later] }
    }
  }
}

// Whether all that's forced to come before a marked event is marked too.
pub spec fn has_its_causes(plan: Plan, marks: [Bool]) -> Bool {
  marks_all_causes(plan.chains, plan.choices, marks)
}

pub fn Plan.forces(self, a: Event, b: Event) -> Bool {
  proved require a < 2 * @chains.links.size and b < 2 * @chains.links.size

  claim result == puts_first(self, a, b)

  @chains.must_precede(a, b)
    or @choices.any(choice => choice.earlier[a] and is_up_to(@chains, choice.later, b))
}

fn is_up_to(chains: Precedence, a: Event, b: Event) -> Bool { a == b or chains.must_precede(a, b) }

// Marks this event, and all that's forced to come before it.
pub fn Plan.needs(self, event: Event) -> List<Bool> {
  proved require event < 2 * @chains.links.size

  claim result.size == 2 * @chains.links.size
  claim every other, is_needed in result {
    is_needed == (other == event or puts_first(self, other, event))
  }

  claim has_its_causes(self, result)
  claim every times: List<Int> {
    every other, is_needed in result {
      if is_needed and is_kept(self, times) { times[other] <= times[event] }
    }
  }

  var needed = List.filled_by(2 * @chains.links.size, other => is_up_to(@chains, other, event))
  for done, choice in @choices {
    invariant every other, is_needed in needed {
      is_needed
        == (is_up_to(@chains, other, event) or any at in 0..done {
          @choices[at].earlier[other] and is_up_to(@chains, @choices[at].later, event)
        })
    }

    if is_up_to(@chains, choice.later, event) { merge(edit needed, choice.earlier) }
  }

  needed
}

// Returns none if the plan already has them the other way around.
pub fn Plan.with_order(self, earlier: Event, later: Event) -> Plan? {
  proved require earlier < 2 * @chains.links.size and later < 2 * @chains.links.size

  claim if result is some(plan) { extends(plan, self) and puts_first(plan, earlier, later) }

  // No run that has them in this order is lost.
  claim every times: List<Int> {
    if is_kept(self, times) and times[earlier] < times[later] {
      result is some(plan) and is_kept(plan, times)
    }
  }

  if earlier == later or @forces(later, earlier) { return none }
  added = Choice { earlier: @needs(earlier), later }
  var choices = @choices.map(choice => choice.widened_by(added))
  spec last = added
  choices.push(added)
  proof widening_is_consistent(@chains, @choices, last, choices)
  Plan { chains: @chains, choices }
}

fn Choice.widened_by(self, other: Choice) -> Choice {
  proved require other.later < @earlier.size and other.earlier.size == @earlier.size

  claim is_widened_by(self, other, result)

  var earlier = copy @earlier
  if earlier[other.later] { merge(edit earlier, other.earlier) }
  Choice { earlier, later: @later }
}

// Puts each event in a round that's no earlier than those of its causes, with all that `first`
// marks ahead of the rest. Each choice's earlier events are in earlier rounds than its later one.
pub fn Plan.rounds(self, first: [Bool]) -> List<Int> {
  proved require has_its_causes(self, first)

  claim result.size == first.size
  claim every a, s in result {
    every b, t in result {
      (if leads_to(@chains.links, a, b) { s <= t }) and (if first[a] and not first[b] { s < t })
    }
  }

  var rounds = first.map(is_first => if is_first { 0 } else { @choices.size + 1 })
  for done, choice in @choices {
    invariant every event, round in rounds {
      if first[event] { round <= done } else { round > @choices.size }
    }

    rounds = List.filled_by(rounds.size, event => rounds[event] + Int(not choice.earlier[event]))
  }

  prove every a, s in rounds {
    every b, t in rounds {
      if leads_to(@chains.links, a, b) { @chains.must_precede(a, b) and s <= t }
    }
  }

  // A reply arrives in the round that sends it, unless it's left out of `first`. A caller that was
  // kept waiting for a later round would need choices of its own, and so on to the top of the
  // chart.
  List.filled_by(rounds.size, event => {
    message = message_of(event)
    is_prompt = first[event] and @chains.links[message].kind is :reply
    rounds[if is_prompt { send_of(message) } else { event }]
  })
}

// An intrusion that has only one way out goes first, or else it would be found and mended again
// under every choice for the others.
pub fn Plan.most_urgent(self, intrusions: [Intrusion]) -> Intrusion? {
  proved require every it in intrusions {
    max(it.start, max(it.rival, it.end)) < 2 * @chains.links.size
  }

  claim if result is some(chosen) { intrusions.has(chosen) } else { intrusions.is_empty() }

  cornered =
    intrusions.find_last_where(it => @forces(it.start, it.rival) or @forces(it.rival, it.end))
  intrusions.get(cornered else (intrusions.size - 1))
}

// Whether one plan forces all that another does.
pub spec fn extends(plan: Plan, base: Plan) -> Bool {
  plan.chains == base.chains and every a in 0..2 * base.chains.links.size {
    every b in 0..2 * base.chains.links.size {
      if puts_first(base, a, b) { puts_first(plan, a, b) }
    }
  }
}
