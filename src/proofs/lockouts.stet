// Why keeping out of every lockout is the same as keeping the last two rules.
part of lockouts

// With the first four rules, the lockouts say just what the last two do.
pub proof fn lockouts_are_exact(chains: Precedence, lockouts: [Lockout], times: [Int]) {
  require are_the_lockouts(chains, lockouts), keeps_order(chains.links, times)
  require every i, s in times {
    every j, t in times { i == j or s != t }
  }

  claim if is_run(:six, chains.links, times) {
    every lockout in lockouts { is_undisturbed(lockout, times) }
  }

  claim if every lockout in lockouts { is_undisturbed(lockout, times) } {
    is_run(:six, chains.links, times)
  }
}

pub proof fn intrusion_is_ruled_out(
  chains: Precedence,
  lockouts: [Lockout],
  times: [Int],
  found: Intrusion,
) {
  require are_the_lockouts(chains, lockouts), is_intrusion(lockouts, times, found)
  claim is_ruled_out(chains.links, found) and found.rival % 2 == 1 and found.end % 2 == 1
}
