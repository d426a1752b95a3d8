// Rules 5 and 6: a blocked sender or a caller takes nothing else. A lockout is the time for which
// that lasts. These rules don't say which of two events comes first, only that an arrival is before
// a lockout's start or after its end.
part proofs/lockouts

import ./outline { Event, Link, arrival_of, replies_fit, send_of }
import ./precedence { Precedence }
import ./rules { is_run, keeps_order }

// `rivals` are the other arrivals at the waiting process that no chain of rules keeps out.
pub data Lockout { start: Event, end: Event, rivals: List<Event> }

// An arrival that comes during a lockout.
pub data Intrusion { start: Event, rival: Event, end: Event }

// Returns a lockout for each message. It ends as it starts if the message doesn't block.
pub fn lockouts_of(chains: Precedence) -> List<Lockout> {
  proved require callers_are_silent(chains.links)

  claim are_the_lockouts(chains, result)

  var lockouts = List<Lockout>()
  for message in 0..chains.links.size { lockouts.push(lockout_for(chains, message)) }
  lockouts
}

fn lockout_for(chains: Precedence, message: Size) -> Lockout {
  proved require replies_fit(chains.links)

  claim is_lockout_for(chains, message, result)

  link = chains.links[message]
  start = send_of(message)
  if not link.kind.blocks() { return Lockout { start, end: start, rivals: [] } }
  end = arrival_of(link.reply else message)
  var rivals = List<Event>()
  for at, other in chains.links {
    if other.to == link.from and could_come_between(chains, start, arrival_of(at), end) {
      rivals.push(arrival_of(at))
    }
  }

  Lockout { start, end, rivals }
}

fn could_come_between(chains: Precedence, start: Event, event: Event, end: Event) -> Bool {
  event != end and not chains.must_precede(event, start) and not chains.must_precede(end, event)
}

// Returns the arrivals that these times put inside a lockout, looking only at the suspect ones.
pub fn find_intrusions(
  lockouts: [Lockout],
  times: [Int],
  is_suspect: fn(Lockout) -> Bool,
) -> List<Intrusion> {
  claim every one in result { is_intrusion(lockouts, times, one) }
  claim if result.is_empty() {
    every lockout in lockouts {
      if is_suspect(lockout) { is_undisturbed(lockout, times) }
    }
  }

  var found = List<Intrusion>()
  for lockout in lockouts {
    if not is_suspect(lockout) { continue }
    for rival in lockout.rivals {
      if times[lockout.start] < times[rival] < times[lockout.end] {
        found.push(Intrusion { start: lockout.start, rival, end: lockout.end })
      }
    }
  }

  found
}

pub spec fn is_intrusion(lockouts: [Lockout], times: [Int], found: Intrusion) -> Bool {
  is_between(times, found.start, found.rival, found.end) and any lockout in lockouts {
    lockout.start == found.start and lockout.end == found.end and lockout.rivals.has(found.rival)
  }
}

pub spec fn is_undisturbed(lockout: Lockout, times: [Int]) -> Bool {
  every rival in lockout.rivals { not is_between(times, lockout.start, rival, lockout.end) }
}

spec fn is_between(times: [Int], start: Event, event: Event, end: Event) -> Bool {
  start < times.size
    and event < times.size
    and end < times.size
    and times[start] < times[event] < times[end]
}

// Whether every run has the arrival before the lockout or after it.
pub spec fn is_ruled_out(links: [Link], it: Intrusion) -> Bool {
  it.start < 2 * links.size
    and it.rival < 2 * links.size
    and it.end < 2 * links.size
    and every times: List<Int> {
      if is_run(:six, links, times) {
        times[it.rival] < times[it.start] or times[it.end] < times[it.rival]
      }
    }
}

// Whether no caller is drawn sending anything between its call and its reply's arrival.
pub spec fn callers_are_silent(links: [Link]) -> Bool {
  replies_fit(links) and every i, call in links {
    every j, other in links {
      if call.reply is some(reply) and i != j and other.from == call.from {
        other.send_place < call.send_place or links[reply].arrival_place < other.send_place
      }
    }
  }
}

pub spec fn are_the_lockouts(chains: Precedence, lockouts: [Lockout]) -> Bool {
  callers_are_silent(chains.links)
    and lockouts.size == chains.links.size
    and every message, lockout in lockouts { is_lockout_for(chains, message, lockout) }
}

spec fn is_lockout_for(chains: Precedence, message: Int, lockout: Lockout) -> Bool {
  links = chains.links
  link = links.get(message) else return false
  if lockout.start != 2 * message { return false }
  if not link.kind.blocks() {
    return lockout.end == lockout.start and lockout.rivals.size == 0
  }

  lockout.end == 2 * (if link.reply is some(reply) { Int(reply) } else { message }) + 1
    and lockout.end < 2 * links.size
    and (every rival in lockout.rivals {
      rival < 2 * links.size and rival % 2 == 1 and links[rival / 2].to == link.from
    })
    and every at, other in links {
      if other.to == link.from
          and could_come_between(chains, lockout.start, 2 * at + 1, lockout.end) {
        lockout.rivals.has(2 * at + 1)
      }
    }
}
