// Rules 5 and 6: a process that's waiting takes nothing else. These don't say which of two events
// comes first, only that an arrival is before a wait's start or after its end.
import ./outline { Event, Link, arrival_of, send_of }
import ./precedence { Precedence }

// `rivals` are the other arrivals at the waiting process that no chain of rules keeps out.
pub data Wait { start: Event, end: Event, rivals: List<Event> }

// An arrival that comes during a wait.
pub data Intrusion { start: Event, rival: Event, end: Event }

// Returns a wait for each message. It ends as it starts if the message doesn't block.
pub fn waits_of(chains: Precedence) -> List<Wait> {
  claim are_the_waits(chains, result)

  var waits = List<Wait>()
  for message in 0..chains.links.size { waits.push(wait_for(chains, message)) }
  waits
}

fn wait_for(chains: Precedence, message: Size) -> Wait {
  claim is_wait_for(chains, message, result)

  link = chains.links[message]
  start = send_of(message)
  if not link.kind.blocks() { return Wait { start, end: start, rivals: [] } }
  end = arrival_of(link.reply else message)
  var rivals = List<Event>()
  for at, other in chains.links {
    if other.to == link.from and could_come_between(chains, start, arrival_of(at), end) {
      rivals.push(arrival_of(at))
    }
  }

  Wait { start, end, rivals }
}

fn could_come_between(chains: Precedence, start: Event, event: Event, end: Event) -> Bool {
  event != end and not chains.must_precede(event, start) and not chains.must_precede(end, event)
}

// Adds the arrivals that these times put inside the wait.
pub fn Wait.find_intrusions(self, times: [Int], edit found: List<Intrusion>) {
  for rival in @rivals {
    if times[@start] < times[rival] < times[@end] {
      found.push(Intrusion { start: @start, rival, end: @end })
    }
  }
}

pub spec fn are_the_waits(chains: Precedence, waits: [Wait]) -> Bool {
  waits.size == chains.links.size
    and every message, wait in waits { is_wait_for(chains, message, wait) }
}

spec fn is_wait_for(chains: Precedence, message: Int, wait: Wait) -> Bool {
  0 <= message < chains.links.size and wait.start == 2 * message
}
