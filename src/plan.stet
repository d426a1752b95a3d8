// The order that chains of rules give, with some more pairs of events put in order.
import ./outline { Event }
import ./precedence { Precedence, merge }
import ./waits { Intrusion }

// All the events that `earlier` marks come before `later`.
data Choice { earlier: List<Bool>, later: Event }

pub type Plan { pub readonly chains: read Precedence, choices: List<Choice> = [] }

pub fn Plan.new(chains: Precedence) -> Plan { Plan { chains } }

pub fn Plan.forces(self, a: Event, b: Event) -> Bool {
  @chains.must_precede(a, b)
    or @choices.any(choice => choice.earlier[a] and is_up_to(@chains, choice.later, b))
}

fn is_up_to(chains: Precedence, a: Event, b: Event) -> Bool { a == b or chains.must_precede(a, b) }

// Marks this event, and all that's forced to come before it.
pub fn Plan.needs(self, event: Event) -> List<Bool> {
  var needed = List.filled_by(2 * @chains.links.size, other => is_up_to(@chains, other, event))
  for choice in @choices {
    if is_up_to(@chains, choice.later, event) { merge(edit needed, choice.earlier) }
  }

  needed
}

// Returns none if the plan already has them the other way around.
pub fn Plan.with_order(self, earlier: Event, later: Event) -> Plan? {
  if earlier == later or @forces(later, earlier) { return none }
  needed = @needs(earlier)
  var choices = copy @choices
  for edit choice in choices {
    if choice.earlier[later] { merge(edit choice.earlier, needed) }
  }

  choices.push(Choice { earlier: needed, later })
  Plan { chains: @chains, choices }
}

// Puts each event in a round that's no earlier than those of its causes, with all that `first`
// marks ahead of the rest. Each choice's earlier events are in earlier rounds than its later one.
pub fn Plan.rounds(self, first: [Bool]) -> List<Int> {
  var rounds = first.map(is_first => if is_first { 0 } else { @choices.size + 1 })
  for choice in @choices {
    for event, is_earlier in choice.earlier { rounds[event] += Int(not is_earlier) }
  }

  rounds
}

// An intrusion that has only one way out goes first, or else it would be found and mended again
// under every choice for the others.
pub fn Plan.most_urgent(self, intrusions: [Intrusion]) -> Intrusion? {
  cornered =
    intrusions.find_last_where(it => @forces(it.start, it.rival) or @forces(it.rival, it.end))
  intrusions.get(cornered else (intrusions.size - 1))
}
