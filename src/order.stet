// Which events must precede which, by all the rules that apply.
//
// Chains of rules settle that for the first five. The sixth lets an arrival come before a call or
// after its reply, and an order can be forced because every such choice leads to it. So this
// searches the choices, but only those that get in the way of making an event come early.
import ./outline { Event, Link }
import ./plan { Plan }
import ./precedence { Precedence }
import ./rules { Rules, is_forced }
import ./waits { Intrusion, Wait, waits_of }

pub type Order {
  pub readonly rules: Rules,
  pub readonly chains: Precedence,
  // There are none under five rules.
  pub readonly waits: List<Wait> = [],
  // needed[later][earlier] says whether every run has one event by the time of the other. It's
  // empty if the chains say it all.
  needed: List<List<Bool>> = [],
}

pub fn Order.links(self) -> [Link] { @chains.links }

pub fn Order.must_precede(self, earlier: Event, later: Event) -> Bool {
  if @needed.is_empty() { return @chains.must_precede(earlier, later) }
  earlier != later and @needed[later][earlier]
}

// One event is said to have to precede another exactly when it does in every run.
pub proof fn order_is_exact(order: Order) { claim is_exact(order) }

pub spec fn is_exact(order: Order) -> Bool {
  every a in 0..2 * order.links().size {
    every b in 0..2 * order.links().size {
      order.must_precede(a, b) == is_forced(order.rules, order.links(), a, b)
    }
  }
}

pub fn Order.by_five_rules(take chains: Precedence) -> Order { Order { rules: :five, chains } }

// `drawn` is a run that keeps all six.
pub fn Order.by_six_rules(take chains: Precedence, drawn: [Int]) -> Order {
  waits = waits_of(chains)
  var needed = List<List<Bool>>()
  if waits.any(wait => not wait.rivals.is_empty()) {
    for event in 0..drawn.size {
      var in_every_run = List.filled(drawn.size, true)
      hurry(Plan.new(chains), waits, drawn, event, edit in_every_run)
      needed.push(in_every_run)
    }
  }

  Order { rules: :six, chains, waits, needed }
}

// Unmarks whatever comes after this event in some run that keeps to the plan.
fn hurry(plan: Plan, waits: [Wait], drawn: [Int], event: Event, edit in_every_run: List<Bool>) {
  needed = plan.needs(event)
  narrowed = List.filled_by(needed.size, other => in_every_run[other] and needed[other])
  if narrowed == in_every_run { return }
  intrusion = plan.most_urgent(intrusions(waits, drawn, plan.rounds(needed))) else {
    in_every_run = narrowed
    return
  }

  if plan.with_order(intrusion.rival, intrusion.start) is some(before) {
    hurry(before, waits, drawn, event, edit in_every_run)
  }

  if plan.with_order(intrusion.end, intrusion.rival) is some(after) {
    hurry(after, waits, drawn, event, edit in_every_run)
  }
}

// Returns what goes wrong if the events happen round by round, and as drawn within a round.
fn intrusions(waits: [Wait], drawn: [Int], rounds: [Int]) -> List<Intrusion> {
  times = List.filled_by(drawn.size, event => rounds[event] * drawn.size + drawn[event])
  var found = List<Intrusion>()
  for wait in waits {
    // A wait that's all in one round is as undisturbed as it's drawn.
    if rounds[wait.start] != rounds[wait.end] { wait.find_intrusions(times, edit found) }
  }

  found
}
