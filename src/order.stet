// Which events must precede which, by all the rules that apply.
//
// Chains of rules settle that for the first five. The sixth lets an arrival come before a call or
// after its reply, and an order can be forced because every such choice leads to it. So this
// searches the choices, but only those that get in the way of making an event come early.
part proofs/order

import ./lockouts {
  Intrusion, Lockout, are_the_lockouts, callers_are_silent, find_intrusions, intrusion_is_ruled_out,
  is_ruled_out, lockouts_are_exact, lockouts_of,
}
import ./outline { Event, Link }
import ./plan { Plan, has_its_causes, is_kept }
import ./precedence { Precedence, leads_to }
import ./rules { Rules, is_forced, is_run }

pub type Order {
  pub readonly rules: Rules,
  pub readonly chains: Precedence,
  // There are none under five rules.
  pub readonly lockouts: List<Lockout> = [],
  // needed[later][earlier] says whether every run has one event by the time of the other. It's
  // empty if the chains say it all.
  needed: List<List<Bool>> = [],
}
  claim if @rules is :five { @lockouts.is_empty() } else { are_the_lockouts(@chains, @lockouts) }
  claim if @needed.is_empty() {
    every lockout in @lockouts { lockout.rivals.is_empty() }
  } else {
    @rules is :six and @needed.size == 2 * @chains.links.size
  }
  claim every event, row in @needed { marks_what_is_forced(@chains.links, event, row) }

// Whether this is a run whose events are numbered from 0.
pub spec fn is_counted_run(links: [Link], times: [Int]) -> Bool {
  is_run(:six, links, times) and every time in times { 0 <= time < times.size }
}

pub fn Order.links(self) -> [Link] { @chains.links }

pub fn Order.must_precede(self, earlier: Event, later: Event) -> Bool {
  if @needed.is_empty() { return @chains.must_precede(earlier, later) }
  earlier != later and @needed[later][earlier]
}

pub spec fn is_exact(order: Order) -> Bool {
  every a in 0..2 * order.links().size {
    every b in 0..2 * order.links().size {
      order.must_precede(a, b) == is_forced(order.rules, order.links(), a, b)
    }
  }
}

pub fn Order.by_five_rules(take chains: Precedence) -> Order { Order { rules: :five, chains } }

// `drawn_times` says when each event happens if the chart runs just as it's drawn.
pub fn Order.by_six_rules(take chains: Precedence, drawn_times: [Int]) -> Order {
  proved require callers_are_silent(chains.links) and is_counted_run(chains.links, drawn_times)

  claim result.rules is :six and result.chains == chains

  lockouts = lockouts_of(chains)
  var needed = List<List<Bool>>()
  if lockouts.any(lockout => not lockout.rivals.is_empty()) {
    for event in 0..drawn_times.size {
      needed.push(needed_by(chains, lockouts, drawn_times, event))
    }
  }

  Order { rules: :six, chains, lockouts, needed }
}

fn needed_by(
  chains: Precedence,
  lockouts: [Lockout],
  drawn_times: [Int],
  event: Event,
) -> List<Bool> {
  proved require are_the_lockouts(chains, lockouts) and is_counted_run(chains.links, drawn_times)
  proved require event < drawn_times.size

  claim marks_what_is_forced(chains.links, event, result)

  var in_every_run = List.filled(drawn_times.size, true)
  hurry(Plan.new(chains), lockouts, drawn_times, event, edit in_every_run)
  in_every_run
}

// Unmarks whatever comes after this event in some run that keeps to the plan.
fn hurry(
  plan: Plan,
  lockouts: [Lockout],
  drawn_times: [Int],
  event: Event,
  edit in_every_run: List<Bool>,
) {
  proved require are_the_lockouts(plan.chains, lockouts)
    and is_counted_run(plan.chains.links, drawn_times)
  proved require event < drawn_times.size and in_every_run.size == drawn_times.size

  claim in_every_run.size == drawn_times.size
  claim every other, was in old in_every_run {
    in_every_run[other] == was or (was and not is_forced(:six, plan.chains.links, other, event))
  }

  claim every times: List<Int> {
    every other, is_marked in in_every_run {
      if is_marked and is_run(:six, plan.chains.links, times) and is_kept(plan, times) {
        times[other] <= times[event]
      }
    }
  }

  needed = plan.needs(event)
  narrowed = List.filled_by(needed.size, other => in_every_run[other] and needed[other])
  if narrowed == in_every_run { return }
  intrusion = plan.most_urgent(intrusions(plan, lockouts, drawn_times, needed)) else {
    in_every_run = narrowed
    return
  }

  if plan.with_order(intrusion.rival, intrusion.start) is some(before) {
    hurry(before, lockouts, drawn_times, event, edit in_every_run)
  }

  if plan.with_order(intrusion.end, intrusion.rival) is some(after) {
    hurry(after, lockouts, drawn_times, event, edit in_every_run)
  }
}

// Returns what goes wrong if all that `first` marks happens ahead of the rest.
fn intrusions(
  plan: Plan,
  lockouts: [Lockout],
  drawn_times: [Int],
  first: [Bool],
) -> List<Intrusion> {
  proved require are_the_lockouts(plan.chains, lockouts)
    and is_counted_run(plan.chains.links, drawn_times)
  proved require has_its_causes(plan, first)

  spec links = plan.chains.links
  claim every one in result { is_ruled_out(links, one) }
  claim every a in 0..first.size {
    every b in 0..first.size {
      if result.is_empty() and first[b] and not first[a] { not is_forced(:six, links, a, b) }
    }
  }

  rounds = plan.rounds(first)
  times = round_by_round(rounds, drawn_times)
  prove every a in 0..times.size {
    every b in 0..times.size {
      if leads_to(links, a, b) { plan.chains.must_precede(a, b) and times[a] < times[b] }
    }
  }

  proof lockouts_are_exact(plan.chains, lockouts, drawn_times)
  proof lockouts_are_exact(plan.chains, lockouts, times)

  // A lockout that's all in one round is as undisturbed as it's drawn.
  found = find_intrusions(lockouts, times, lockout => rounds[lockout.start] != rounds[lockout.end])

  prove every one in found { is_ruled_out(links, one) } by {
    intrusion_is_ruled_out(plan.chains, lockouts, times, one)
  }

  found
}

// Returns times that have the rounds in order, and the events of each round as they're drawn.
fn round_by_round(rounds: [Int], drawn_times: [Int]) -> List<Int> {
  proved require rounds.size == drawn_times.size
    and every time in drawn_times { 0 <= time < drawn_times.size }

  claim result.size == drawn_times.size
  claim every a, s in result {
    every b, t in result {
      (s < t)
        == (rounds[a] < rounds[b] or (rounds[a] == rounds[b] and drawn_times[a] < drawn_times[b]))
    }
  }

  List.filled_by(drawn_times.size, event => rounds[event] * drawn_times.size + drawn_times[event])
}
