// The terms that describe a run while it's being made.
part of reorder

// Whether these times keep the five rules, with each arrival before all that the plan has after it.
spec fn follows(plan: Plan, times: [Int]) -> Bool {
  is_possible(plan.chains.links, times) and every a in 0..times.size {
    every b in 0..times.size {
      if a % 2 == 1 and plan.forces(a, b) { times[a] < times[b] }
    }
  }
}

// Whether the steps so far have turns of their own, each after all that's forced to come before it.
spec fn keeps_to(goal: Goal, run: Run) -> Bool {
  run.turns.size == 2 * goal.plan.chains.links.size
    and (every turn in run.turns { not_taken <= turn < run.now })
    and (every a, s in run.turns {
      every b, t in run.turns { a == b or s != t or s == not_taken }
    })
    and every a in goal.steps {
      every b, turn in run.turns {
        if turn != not_taken and puts_first(goal.plan, a, b) { not_taken < run.turns[a] < turn }
      }
    }
}

// Whether all that's forced to follow a held step is held too.
spec fn holds_all_that_follows(goal: Goal, held: [Bool]) -> Bool {
  held.size == 2 * goal.plan.chains.links.size and every a in 0..held.size {
    every b in 0..held.size {
      if held[a] and puts_first(goal.plan, a, b) { held[b] }
    }
  }
}
