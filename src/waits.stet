// Rules 5 and 6: a process that's waiting takes nothing else. These don't say which of two events
// comes first, only that an arrival is before a wait's start or after its end.
import ./outline { Event, Link, arrival_of, replies_fit, send_of }
import ./precedence { Precedence }
import ./rules { is_run, keeps_order }

// `rivals` are the other arrivals at the waiting process that no chain of rules keeps out.
pub data Wait { start: Event, end: Event, rivals: List<Event> }

// An arrival that comes during a wait.
pub data Intrusion { start: Event, rival: Event, end: Event }

// Returns a wait for each message. It ends as it starts if the message doesn't block.
pub fn waits_of(chains: Precedence) -> List<Wait> {
  proved require callers_are_silent(chains.links)

  claim are_the_waits(chains, result)

  var waits = List<Wait>()
  for message in 0..chains.links.size { waits.push(wait_for(chains, message)) }
  waits
}

fn wait_for(chains: Precedence, message: Size) -> Wait {
  proved require replies_fit(chains.links)

  claim is_wait_for(chains, message, result)

  link = chains.links[message]
  start = send_of(message)
  if not link.kind.blocks() { return Wait { start, end: start, rivals: [] } }
  end = arrival_of(link.reply else message)
  var rivals = List<Event>()
  for at, other in chains.links {
    if other.to == link.from and could_come_between(chains, start, arrival_of(at), end) {
      rivals.push(arrival_of(at))
    }
  }

  Wait { start, end, rivals }
}

fn could_come_between(chains: Precedence, start: Event, event: Event, end: Event) -> Bool {
  event != end and not chains.must_precede(event, start) and not chains.must_precede(end, event)
}

// Returns the arrivals that these times put inside a wait, looking only at the suspect ones.
pub fn find_intrusions(
  waits: [Wait],
  times: [Int],
  is_suspect: fn(Wait) -> Bool,
) -> List<Intrusion> {
  claim every one in result { is_intrusion(waits, times, one) }
  claim if result.is_empty() {
    every wait in waits {
      if is_suspect(wait) { is_undisturbed(wait, times) }
    }
  }

  var found = List<Intrusion>()
  for wait in waits {
    if not is_suspect(wait) { continue }
    for rival in wait.rivals {
      if times[wait.start] < times[rival] < times[wait.end] {
        found.push(Intrusion { start: wait.start, rival, end: wait.end })
      }
    }
  }

  found
}

pub spec fn is_intrusion(waits: [Wait], times: [Int], found: Intrusion) -> Bool {
  is_between(times, found.start, found.rival, found.end) and any wait in waits {
    wait.start == found.start and wait.end == found.end and wait.rivals.has(found.rival)
  }
}

pub spec fn is_undisturbed(wait: Wait, times: [Int]) -> Bool {
  every rival in wait.rivals { not is_between(times, wait.start, rival, wait.end) }
}

spec fn is_between(times: [Int], start: Event, event: Event, end: Event) -> Bool {
  start < times.size
    and event < times.size
    and end < times.size
    and times[start] < times[event] < times[end]
}

// Whether every run has the arrival before the wait or after it.
pub spec fn is_ruled_out(links: [Link], it: Intrusion) -> Bool {
  it.start < 2 * links.size
    and it.rival < 2 * links.size
    and it.end < 2 * links.size
    and every times: List<Int> {
      if is_run(:six, links, times) {
        times[it.rival] < times[it.start] or times[it.end] < times[it.rival]
      }
    }
}

// Whether no caller is drawn sending anything between its call and its reply's arrival.
pub spec fn callers_are_silent(links: [Link]) -> Bool {
  replies_fit(links) and every i, call in links {
    every j, other in links {
      if call.reply is some(reply) and i != j and other.from == call.from {
        other.send_place < call.send_place or links[reply].arrival_place < other.send_place
      }
    }
  }
}

pub spec fn are_the_waits(chains: Precedence, waits: [Wait]) -> Bool {
  callers_are_silent(chains.links)
    and waits.size == chains.links.size
    and every message, wait in waits { is_wait_for(chains, message, wait) }
}

spec fn is_wait_for(chains: Precedence, message: Int, wait: Wait) -> Bool {
  links = chains.links
  link = links.get(message) else return false
  if wait.start != 2 * message { return false }
  if not link.kind.blocks() { return wait.end == wait.start and wait.rivals.size == 0 }
  wait.end == 2 * (if link.reply is some(reply) { Int(reply) } else { message }) + 1
    and wait.end < 2 * links.size
    and (every rival in wait.rivals {
      rival < 2 * links.size and rival % 2 == 1 and links[rival / 2].to == link.from
    })
    and every at, other in links {
      if other.to == link.from and could_come_between(chains, wait.start, 2 * at + 1, wait.end) {
        wait.rivals.has(2 * at + 1)
      }
    }
}

// With the first four rules, the waits say just what the last two do.
pub proof fn waits_are_exact(chains: Precedence, waits: [Wait], times: [Int]) {
  require are_the_waits(chains, waits), keeps_order(chains.links, times)
  require every i, s in times {
    every j, t in times { i == j or s != t }
  }

  claim if is_run(:six, chains.links, times) {
    every wait in waits { is_undisturbed(wait, times) }
  }

  claim if every wait in waits { is_undisturbed(wait, times) } { is_run(:six, chains.links, times) }
}

pub proof fn intrusion_is_ruled_out(
  chains: Precedence,
  waits: [Wait],
  times: [Int],
  found: Intrusion,
) {
  require are_the_waits(chains, waits), is_intrusion(waits, times, found)
  claim is_ruled_out(chains.links, found) and found.rival % 2 == 1 and found.end % 2 == 1
}
