// Finds a run in which a race goes the other way.
//
// The run is made of steps. Each event is one, except that a blocking send goes with its arrival,
// so that its sender is free to take messages until then.
part proofs/reorder

import ./lockouts {
  Intrusion, Lockout, are_the_lockouts, find_intrusions, intrusion_is_ruled_out, is_undisturbed,
  lockouts_are_exact,
}
import ./order { Order }
import ./outline { Event, Link, arrival_of, is_send, message_of }
import ./plan {
  Plan, fewer_are_free, free_pairs, is_an_order, is_kept, plan_is_an_order, puts_first,
}
import ./precedence { leads_to }
import ./rules { is_possible, is_run }

// Returns a time for each event, such that message `winner` arrives before `loser`. Other arrivals
// keep their order on each line where they can, and the rest keeps close to the times in
// `preferred`.
pub fn reorder(order: Order, preferred: [Int], winner: Size, loser: Size) -> List<Int> {
  require order.links()[winner].to == order.links()[loser].to and winner != loser
  require not order.must_precede(arrival_of(loser), arrival_of(winner))

  claim terminates
  claim is_run(order.rules, order.links(), result)
  claim result[arrival_of(winner)] < result[arrival_of(loser)]

  race = Race { winner: arrival_of(winner), loser: arrival_of(loser) }
  plan = Plan.new(order.chains).with_order(race.winner, race.loser) else panic("they can swap")
  times =
    keep_callers_waiting(plan, order.lockouts, preferred, race) else panic("some run swaps them")
  prove if order.rules is :six { is_run(:six, order.links(), times) } by {
    lockouts_are_exact(order.chains, order.lockouts, times)
  }

  times
}

// The two arrivals.
data Race { winner: Event, loser: Event }

// An arrival that lands during a call goes after the reply, where it's drawn, or failing that
// before the call. Returns none if no run keeps to the plan.
fn keep_callers_waiting(
  plan: Plan,
  lockouts: [Lockout],
  preferred: [Int],
  race: Race,
) -> List<Int>? {
  proved require lockouts.is_empty() or are_the_lockouts(plan.chains, lockouts)
  decreases free_pairs(plan, 0, 0)

  claim terminates
  claim if result is some(found) {
    follows(plan, found) and every lockout in lockouts { is_undisturbed(lockout, found) }
  }

  claim every run: List<Int> {
    if is_run(:six, plan.chains.links, run) and is_kept(plan, run) { result is not none }
  }

  times = schedule(plan, preferred, race)
  intrusion = plan.most_urgent(find_intrusions(lockouts, times, _ => true)) else return times
  proof intrusion_is_ruled_out(plan.chains, lockouts, times, intrusion)
  Intrusion { start, rival, end } = intrusion
  if plan.with_order(end, rival) is some(after) {
    proof fewer_are_free(after, plan, end, rival, 0, 0)
    if keep_callers_waiting(after, lockouts, preferred, race) is some(found) { return found }
  }

  before = try plan.with_order(rival, start)
  proof fewer_are_free(before, plan, rival, start, 0, 0)
  keep_callers_waiting(before, lockouts, preferred, race)
}

fn schedule(plan: Plan, preferred: [Int], race: Race) -> List<Int> {
  claim terminates
  claim follows(plan, result)

  order = plan.chains
  count = 2 * order.links.size
  steps = steps_in_order(order.links, preferred)
  proof plan_is_an_order(plan)
  goal = Goal { plan, race, steps }
  var run = Run { turns: List.filled(count, not_taken) }
  nothing_held = List.filled(count, false)
  for done, step in steps {
    invariant keeps_to(goal, run)
    invariant every at in 0..done { run.turns[steps[at]] != not_taken }

    if run.turns[step] == not_taken { run.take_step(goal, step, nothing_held) }
  }

  times = List.filled_by(count, event => {
    step = step_of(order.links, event)
    2 * run.turns[step] + Int(step == event)
  })

  prove every event in 0..count { steps.has(step_of(order.links, event)) }
  prove every event in 0..count { run.turns[step_of(order.links, event)] != not_taken }
  prove every a in 0..count {
    every b in 0..count {
      (x, y) = (step_of(order.links, a), step_of(order.links, b))
      if leads_to(order.links, a, b) { x == y or order.must_precede(x, y) }
    }
  }

  prove every a in 0..count {
    every b in 0..count {
      (x, y) = (step_of(order.links, a), step_of(order.links, b))
      if puts_first(plan, x, y) { times[a] < times[b] }
    }
  }

  prove every a in 0..count {
    every b in 0..count {
      if leads_to(order.links, a, b) { times[a] < times[b] }
    }
  }

  prove every b in 0..count {
    y = step_of(order.links, b)
    y == b or (leads_to(order.links, b, y) and puts_first(plan, b, y))
  }

  times
}

fn steps_in_order(links: [Link], preferred: [Int]) -> List<Event> {
  claim every step in result { step < 2 * links.size }
  claim every event in 0..2 * links.size {
    if step_of(links, event) == event { result.has(event) }
  }

  events = List.filled_by(2 * links.size, event => Event(event))
  steps = events.filter(event => step_of(links, event) == event)

  steps.sorted_by(event => preferred[event])
}

fn step_of(links: [Link], event: Event) -> Event {
  if links[message_of(event)].kind.blocks() { arrival_of(message_of(event)) } else { event }
}

// `steps` has every step in the preferred order.
type Goal { plan: read Plan, race: Race, steps: List<Event> }
  claim is_an_order(@plan)
  claim every step in @steps { step < 2 * @plan.chains.links.size }

// Whether a and b are arrivals on one line, and a is above b once the winner has moved up to the
// loser's place.
fn Goal.prefers(self, a: Event, b: Event) -> Bool {
  upper = @plan.chains.links[message_of(a)]
  lower = @plan.chains.links[message_of(if b == @race.winner { @race.loser } else { b })]
  not is_send(a)
    and not is_send(b)
    and upper.to == lower.to
    and upper.arrival_place < lower.arrival_place
}

const not_taken = -1

// `turns` numbers the steps that have been taken, by their events.
type Run { turns: List<Int>, now: Size = 0 }

// Takes this step, after all that's forced or preferred to come before it. `held` marks the steps
// that are waiting for this one, which are the only ones that it passes.
fn Run.take_step(edit self, goal: Goal, step: Event, held: [Bool]) {
  proved require keeps_to(goal, self) and holds_all_that_follows(goal, held)
  proved require step < held.size and @turns[step] == not_taken and not held[step]
  decreases held.count(is_held => not is_held)

  claim terminates
  claim keeps_to(goal, self) and @turns[step] != not_taken
  claim every event, was in old @turns {
    if was != not_taken or held[event] { @turns[event] == was }
  }

  now_held = List.filled_by(
    held.size,
    other => held[other] or other == step or goal.plan.forces(step, other),
  )
  for earlier in goal.steps {
    invariant every event, was in old @turns {
      if was != not_taken or now_held[event] { @turns[event] == was }
    }

    if @turns[earlier] == not_taken
        and not now_held[earlier]
        and (goal.plan.forces(earlier, step) or goal.prefers(earlier, step)) {
      @take_step(goal, earlier, now_held)
    }
  }

  @turns[step] = @now
  @now += 1
}
