// Which events must precede which, by the first five rules.
part proofs/precedence

import ./outline { Event, Link, Outline, is_send, message_of }
import ./rules { is_forced, is_possible, keeps_order }

// Whether one rule by itself puts `earlier` before `later`. An arrival doesn't wait for what's
// above it on its line, since the receiver doesn't choose when a message comes.
pub fn leads_to(links: [Link], earlier: Event, later: Event) -> Bool {
  a = links[message_of(earlier)]
  b = links[message_of(later)]
  is_sent_earlier = a.from == b.from and a.send_place < b.send_place
  match (is_send(earlier), is_send(later)) {
    (true, true) => is_sent_earlier
    (true, false) => message_of(earlier) == message_of(later)
    (false, true) =>
      (a.to == b.from and a.arrival_place < b.send_place) or (is_sent_earlier and a.kind.blocks())
    (false, false) => is_sent_earlier and a.to == b.to and a.kind is :queued and b.kind is :queued
  }
}

// causes[later][earlier] says whether a chain of rules leads from one event to the other. Chains
// only lead to higher numbers, so each event's list stops short of the event itself.
pub type Precedence { pub readonly links: List<Link>, causes: List<List<Bool>> }
  claim @causes.size == 2 * @links.size
  claim is_triangle(@causes)
  // No rule is missed, and nor is a chain of them.
  claim has_every_rule(@links, @causes) and is_transitive(@causes)
  claim rules_lead_forward(@links)
  // Every cause comes first in every run.
  claim every times: List<Int> {
    if keeps_order(@links, times) { is_true_of(@causes, times) }
  }

pub fn Precedence.must_precede(self, earlier: Event, later: Event) -> Bool {
  earlier < later and @causes[later][earlier]
}

pub fn Precedence.of(outline: Outline) -> Precedence {
  claim result.links == outline.links

  // No run that keeps the rules goes against an order that's reported.
  claim every times: List<Int> {
    every earlier in 0..times.size {
      every later in 0..times.size {
        if keeps_order(outline.links, times) and result.must_precede(earlier, later) {
          times[earlier] < times[later]
        }
      }
    }
  }

  var causes = List<List<Bool>>()
  for event in 0..outline.event_count() {
    invariant causes.size == event and is_triangle(causes)

    causes.push(causes_of_next(outline.links, causes))
  }

  Precedence { links: outline.links, causes }
}

// Returns the causes of the first event that `known` doesn't cover.
fn causes_of_next(links: [Link], known: [List<Bool>]) -> List<Bool> {
  proved require known.size < 2 * links.size and is_triangle(known) and is_transitive(known)

  claim result.size == known.size
  claim every earlier in 0..known.size {
    if leads_to(links, earlier, known.size) { result[earlier] }
  }

  claim has_all_their_causes(known, result)
  claim every times: List<Int> {
    if keeps_order(links, times) and is_true_of(known, times) { all_come_first(result, times) }
  }

  var causes = List.filled(known.size, false)

  // Going backward skips every event that a later cause has already brought in, so only a few
  // lists are merged.
  for earlier in reverse 0..known.size {
    if not causes[earlier] and leads_to(links, earlier, known.size) {
      merge(edit causes, known[earlier])
      causes[earlier] = true
    }
  }

  causes
}

pub fn merge(edit causes: List<Bool>, more: [Bool]) {
  require more.size <= causes.size

  claim causes.size == (old causes).size
  claim every at, was in old causes { causes[at] == (was or (at < more.size and more[at])) }

  for at, is_cause in more { causes[at] = causes[at] or is_cause }
}
