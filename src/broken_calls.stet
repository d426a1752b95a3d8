// Finds the calls and replies that don't fit together, whether or not the processes get that far.
import ./as_drawn { is_above }
import ./outline { Event, Link, Outline, arrival_of, send_of }

// `busy` has the first event that's drawn between the call and its reply's arrival.
pub type Fault = unanswered | stray | busy(Event)

// `message` is the call, or the stray reply.
pub data BrokenCall { message: Size, fault: Fault }

pub fn BrokenCall.marked_event(self) -> Event {
  match @fault {
    :unanswered => arrival_of(@message)
    :stray => send_of(@message)
    :busy(event) => event
  }
}

pub fn find_broken_calls(outline: Outline) -> List<BrokenCall> {
  claim are_the_broken_calls(outline.links, result)

  var found = List<BrokenCall>()
  for message in 0..outline.links.size {
    if fault_of(outline, message) is some(fault) { found.push(BrokenCall { message, fault }) }
  }

  found
}

fn fault_of(outline: Outline, message: Size) -> Fault? {
  claim if result is some(fault) {
    has_fault(outline.links, message, fault)
  } else {
    is_unbroken(outline.links, message)
  }

  link = outline.links[message]
  match link.kind {
    :queued | :blocking => none
    :reply => if outline.links.any(call => call.reply == message) { none } else { :stray }
    :call => {
      reply = link.reply else return :unanswered
      next = try event_below(outline, send_of(message))
      if next == arrival_of(reply) { none } else { :busy(next) }
    }
  }
}

// Returns the next event down the same line.
fn event_below(outline: Outline, event: Event) -> Event? {
  claim if result is some(next) { is_above(outline.links, event, next) }
  claim every other in 0..2 * outline.links.size {
    if is_above(outline.links, event, other) {
      result is some(next) and not is_above(outline.links, other, next)
    }
  }

  (process, place) = (outline.process_of(event), outline.place_of(event))
  List
    .filled_by(outline.event_count(), other => Event(other))
    .filter(other => outline.process_of(other) == process and outline.place_of(other) > place)
    .min_by(other => outline.place_of(other))
}

// Whether each broken call is listed once, by where it's sent, and nothing else is.
pub spec fn are_the_broken_calls(links: [Link], found: [BrokenCall]) -> Bool {
  (every broken in found { has_fault(links, broken.message, broken.fault) })
    and (every message in 0..links.size {
      is_unbroken(links, message) or any broken in found { broken.message == message }
    })
    and every i, a in found {
      every j, b in found {
        if i < j { a.message < b.message }
      }
    }
}

pub spec fn has_fault(links: [Link], message: Int, fault: Fault) -> Bool {
  0 <= message < links.size and match fault {
    :unanswered => links[message].kind is :call and links[message].reply is none
    :stray => links[message].kind is :reply
      and every call in links { not (call.reply is some(reply) and reply == message) }
    :busy(event) => is_in_the_way(links, message, event) and every other in 0..2 * links.size {
      if is_in_the_way(links, message, other) { not is_above(links, other, event) }
    }
  }
}

pub spec fn is_unbroken(links: [Link], message: Int) -> Bool {
  not has_fault(links, message, :unanswered)
    and not has_fault(links, message, :stray)
    and every event in 0..2 * links.size { not is_in_the_way(links, message, event) }
}

// Whether the event is drawn between this call and its reply's arrival, on the caller's line.
pub spec fn is_in_the_way(links: [Link], call: Int, event: Int) -> Bool {
  0 <= call < links.size
    and links[call].reply is some(reply)
    and is_above(links, 2 * call, event)
    and is_above(links, event, 2 * reply + 1)
}
