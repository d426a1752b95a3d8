// The terms and lemmas that the proofs about plans use.
part of plan

spec fn are_consistent(chains: Precedence, choices: [Choice]) -> Bool {
  every choice in choices {
    marks_all_causes(chains, choices, choice.earlier)
      and choice.later < choice.earlier.size
      and not choice.earlier[choice.later]
  }
}

spec fn marks_all_causes(chains: Precedence, choices: [Choice], marks: [Bool]) -> Bool {
  marks.size == 2 * chains.links.size
    and (every a in 0..marks.size {
      every b in 0..marks.size {
        if marks[b] and chains.must_precede(a, b) { marks[a] }
      }
    })
    and every choice in choices {
      choice.later < marks.size
        and choice.earlier.size == marks.size
        and every event in 0..marks.size {
          if marks[choice.later] and choice.earlier[event] { marks[event] }
        }
    }
}

spec fn is_widened_by(was: Choice, added: Choice, now: Choice) -> Bool {
  now.later == was.later
    and added.later < was.earlier.size
    and now.earlier.size == was.earlier.size
    and added.earlier.size == was.earlier.size
    and every event, is_earlier in now.earlier {
      is_earlier == (was.earlier[event] or (was.earlier[added.later] and added.earlier[event]))
    }
}

spec fn is_widened(was: [Choice], added: Choice, now: [Choice]) -> Bool {
  now.size == was.size + 1
    and identical(now[was.size], added)
    and every at, choice in was { is_widened_by(choice, added, now[at]) }
}

proof fn widening_is_consistent(chains: Precedence, was: [Choice], added: Choice, now: [Choice]) {
  require are_consistent(chains, was),
    is_widened(was, added, now),
    marks_all_causes(chains, was, added.earlier)
  require added.later < added.earlier.size, not added.earlier[added.later]
  claim are_consistent(chains, now)
}

pub spec fn is_an_order(plan: Plan) -> Bool {
  count = 2 * plan.chains.links.size
  (every a in 0..count { not puts_first(plan, a, a) }) and every a in 0..count {
    every b in 0..count {
      every c in 0..count {
        if puts_first(plan, a, b) and puts_first(plan, b, c) { puts_first(plan, a, c) }
      }
    }
  }
}

pub proof fn plan_is_an_order(plan: Plan) { claim is_an_order(plan) }

// Counts the pairs of events from (a, b) on that the plan doesn't put in that order.
pub spec fn free_pairs(plan: Plan, a: Int, b: Int) -> Int {
  require a >= 0, b >= 0
  decreases (max(2 * plan.chains.links.size - a, 0), max(2 * plan.chains.links.size - b, 0))
  claim result >= 0

  if a >= 2 * plan.chains.links.size { return 0 }
  if b >= 2 * plan.chains.links.size { return free_pairs(plan, a + 1, 0) }
  Int(not puts_first(plan, a, b)) + free_pairs(plan, a, b + 1)
}

pub proof fn fewer_are_free(plan: Plan, base: Plan, earlier: Event, later: Event, a: Int, b: Int) {
  require earlier < 2 * base.chains.links.size, later < 2 * base.chains.links.size, a >= 0, b >= 0
  require extends(plan, base),
    puts_first(plan, earlier, later),
    not puts_first(base, earlier, later)
  decreases (max(2 * plan.chains.links.size - a, 0), max(2 * plan.chains.links.size - b, 0))
  claim free_pairs(plan, a, b) + Int(a < earlier or (a == earlier and b <= later))
    <= free_pairs(base, a, b)

  if a < 2 * plan.chains.links.size {
    if b < 2 * plan.chains.links.size {
      fewer_are_free(plan, base, earlier, later, a, b + 1)
    } else {
      fewer_are_free(plan, base, earlier, later, a + 1, 0)
    }
  }
}
