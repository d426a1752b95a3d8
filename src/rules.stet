// What could really happen: the six rules of NOTES.md. Only claims use these functions, and the
// code that finds races has its own statement of them.
import ./outline { Link }

// A chart with a mistake in it may have no run that keeps the sixth rule.
pub type Rules = five | six

pub spec fn is_run(rules: Rules, links: [Link], times: [Int]) -> Bool {
  is_possible(links, times) and (rules is :five or callers_wait(links, times))
}

// Whether the first five rules are kept.
// `times` says when each event happens, so message m is sent at times[2m] and arrives at
// times[2m + 1]. Places are only ever compared on one process's line.
pub spec fn is_possible(links: [Link], times: [Int]) -> Bool {
  times.size == 2 * links.size
    and (every i, s in times {
      every j, t in times { i == j or s != t }
    })
    and keeps_order(links, times)
    and nobody_takes_while_blocked(links, times)
}

// Whether event a comes before event b in every run.
pub spec fn is_forced(rules: Rules, links: [Link], a: Int, b: Int) -> Bool {
  0 <= a < 2 * links.size and 0 <= b < 2 * links.size and every times: List<Int> {
    if is_run(rules, links, times) { times[a] < times[b] }
  }
}

pub spec fn keeps_order(links: [Link], times: [Int]) -> Bool {
  times.size == 2 * links.size and every i, a in links {
    every j, b in links {
      pair_keeps_order(a, times[2 * i], times[2 * i + 1], b, times[2 * j], times[2 * j + 1])
    }
  }
}

spec fn pair_keeps_order(
  a: Link,
  a_sent: Int,
  a_arrives: Int,
  b: Link,
  b_sent: Int,
  b_arrives: Int,
) -> Bool {
  is_sent_earlier = a.from == b.from and a.send_place < b.send_place
  shares_a_queue = a.from == b.from and a.to == b.to and a.kind is :queued and b.kind is :queued

  // 1. A message arrives after it is sent.
  a_sent < a_arrives
    // 2. A process sends only after everything above the send on its own line.
    and (if is_sent_earlier { a_sent < b_sent })
    and (if a.to == b.from and a.arrival_place < b.send_place { a_arrives < b_sent })
    // 3. A blocked sender sends nothing more until its message has arrived.
    and (if is_sent_earlier and a.kind.blocks() { a_arrives < b_sent })
    // 4. A queue keeps its order.
    and (if is_sent_earlier and shares_a_queue { a_arrives < b_arrives })
}

// 5. A process takes no message while it is blocked.
pub spec fn nobody_takes_while_blocked(links: [Link], times: [Int]) -> Bool {
  times.size == 2 * links.size and every i, a in links {
    every j, b in links {
      if a.kind.blocks() and b.to == a.from {
        not (times[2 * i] < times[2 * j + 1] < times[2 * i + 1])
      }
    }
  }
}

// 6. Between a call and its reply's arrival, the caller sends nothing and takes nothing else.
pub spec fn callers_wait(links: [Link], times: [Int]) -> Bool {
  times.size == 2 * links.size and every i, a in links {
    every j, b in links {
      if a.reply is some(reply) and reply < links.size {
        not (b.from == a.from and times[2 * i] < times[2 * j] < times[2 * reply + 1])
          and not (b.to == a.from and times[2 * i] < times[2 * j + 1] < times[2 * reply + 1])
      }
    }
  }
}
