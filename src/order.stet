// Which events must precede which, by all the rules that apply.
//
// Chains of rules settle that for the first five. The sixth lets an arrival come before a call or
// after its reply, and an order can be forced because every such choice leads to it. So this
// searches the choices, but only those that get in the way of making an event come early.
import ./outline { Event, Link }
import ./plan { Plan, has_its_causes, is_kept }
import ./precedence { Precedence, leads_to }
import ./rules { Rules, is_forced, is_run, keeps_order }
import ./waits {
  Intrusion, Wait, are_the_waits, callers_are_silent, find_intrusions, intrusion_is_ruled_out,
  is_ruled_out, is_undisturbed, waits_are_exact, waits_of,
}

pub type Order {
  pub readonly rules: Rules,
  pub readonly chains: Precedence,
  // There are none under five rules.
  pub readonly waits: List<Wait> = [],
  // needed[later][earlier] says whether every run has one event by the time of the other. It's
  // empty if the chains say it all.
  needed: List<List<Bool>> = [],
}
  claim if @rules is :five { @waits.is_empty() } else { are_the_waits(@chains, @waits) }
  claim if @needed.is_empty() {
    every wait in @waits { wait.rivals.is_empty() }
  } else {
    @rules is :six and @needed.size == 2 * @chains.links.size
  }
  claim every event, row in @needed { marks_what_is_forced(@chains.links, event, row) }

spec fn marks_what_is_forced(links: [Link], event: Int, row: [Bool]) -> Bool {
  row.size == 2 * links.size and every other, is_marked in row {
    (is_marked and other != event) == is_forced(:six, links, other, event)
  }
}

// Whether this is a run whose events are numbered from 0.
pub spec fn is_counted_run(links: [Link], times: [Int]) -> Bool {
  is_run(:six, links, times) and every time in times { 0 <= time < times.size }
}

pub fn Order.links(self) -> [Link] { @chains.links }

pub fn Order.must_precede(self, earlier: Event, later: Event) -> Bool {
  if @needed.is_empty() { return @chains.must_precede(earlier, later) }
  earlier != later and @needed[later][earlier]
}

// One event is said to have to precede another exactly when it does in every run.
pub proof fn order_is_exact(order: Order) {
  claim is_exact(order)

  precedence.order_is_exact(order.chains)
  prove every times: List<Int> {
    if order.rules is :six and order.needed.is_empty() and is_run(:five, order.links(), times) {
      is_run(:six, order.links(), times)
    }
  }
}

pub spec fn is_exact(order: Order) -> Bool {
  every a in 0..2 * order.links().size {
    every b in 0..2 * order.links().size {
      order.must_precede(a, b) == is_forced(order.rules, order.links(), a, b)
    }
  }
}

pub fn Order.by_five_rules(take chains: Precedence) -> Order { Order { rules: :five, chains } }

pub fn Order.by_six_rules(take chains: Precedence, drawn: [Int]) -> Order {
  proved require callers_are_silent(chains.links) and is_counted_run(chains.links, drawn)

  claim result.rules is :six and result.chains == chains

  waits = waits_of(chains)
  var needed = List<List<Bool>>()
  if waits.any(wait => not wait.rivals.is_empty()) {
    for event in 0..drawn.size { needed.push(needed_by(chains, waits, drawn, event)) }
  }

  Order { rules: :six, chains, waits, needed }
}

fn needed_by(chains: Precedence, waits: [Wait], drawn: [Int], event: Event) -> List<Bool> {
  proved require are_the_waits(chains, waits) and is_counted_run(chains.links, drawn)
  proved require event < drawn.size

  claim marks_what_is_forced(chains.links, event, result)

  var in_every_run = List.filled(drawn.size, true)
  hurry(Plan.new(chains), waits, drawn, event, edit in_every_run)
  in_every_run
}

// Unmarks whatever comes after this event in some run that keeps to the plan.
fn hurry(plan: Plan, waits: [Wait], drawn: [Int], event: Event, edit in_every_run: List<Bool>) {
  proved require are_the_waits(plan.chains, waits) and is_counted_run(plan.chains.links, drawn)
  proved require event < drawn.size and in_every_run.size == drawn.size

  claim in_every_run.size == drawn.size
  claim every other, was in old in_every_run {
    in_every_run[other] == was or (was and not is_forced(:six, plan.chains.links, other, event))
  }

  claim every times: List<Int> {
    every other, is_marked in in_every_run {
      if is_marked and is_run(:six, plan.chains.links, times) and is_kept(plan, times) {
        times[other] <= times[event]
      }
    }
  }

  needed = plan.needs(event)
  narrowed = List.filled_by(needed.size, other => in_every_run[other] and needed[other])
  if narrowed == in_every_run { return }
  intrusion = plan.most_urgent(intrusions(plan, waits, drawn, needed)) else {
    in_every_run = narrowed
    return
  }

  if plan.with_order(intrusion.rival, intrusion.start) is some(before) {
    hurry(before, waits, drawn, event, edit in_every_run)
  }

  if plan.with_order(intrusion.end, intrusion.rival) is some(after) {
    hurry(after, waits, drawn, event, edit in_every_run)
  }
}

// Returns what goes wrong if all that `first` marks happens ahead of the rest.
fn intrusions(plan: Plan, waits: [Wait], drawn: [Int], first: [Bool]) -> List<Intrusion> {
  proved require are_the_waits(plan.chains, waits) and is_counted_run(plan.chains.links, drawn)
  proved require has_its_causes(plan, first)

  spec links = plan.chains.links
  claim every one in result { is_ruled_out(links, one) }
  claim every a in 0..first.size {
    every b in 0..first.size {
      if result.is_empty() and first[b] and not first[a] { not is_forced(:six, links, a, b) }
    }
  }

  rounds = plan.rounds(first)
  times = round_by_round(rounds, drawn)
  prove every a in 0..times.size {
    every b in 0..times.size {
      if leads_to(links, a, b) { plan.chains.must_precede(a, b) and times[a] < times[b] }
    }
  }

  proof waits_are_exact(plan.chains, waits, drawn)
  proof waits_are_exact(plan.chains, waits, times)

  // A wait that's all in one round is as undisturbed as it's drawn.
  found = find_intrusions(waits, times, wait => rounds[wait.start] != rounds[wait.end])

  prove every one in found { is_ruled_out(links, one) } by {
    intrusion_is_ruled_out(plan.chains, waits, times, one)
  }

  found
}

// Returns times that have the rounds in order, and the events of each round as they're drawn.
fn round_by_round(rounds: [Int], drawn: [Int]) -> List<Int> {
  proved require rounds.size == drawn.size and every time in drawn { 0 <= time < drawn.size }

  claim result.size == drawn.size
  claim every a, s in result {
    every b, t in result {
      (s < t) == (rounds[a] < rounds[b] or (rounds[a] == rounds[b] and drawn[a] < drawn[b]))
    }
  }

  List.filled_by(drawn.size, event => rounds[event] * drawn.size + drawn[event])
}
