// What a chart says, without how it's laid out. An outline has the order of the events down each
// process's own line, and has no rows or columns. All findings are worked out from one.
part proofs/outline

import ./chart { Chart, Kind, Message, ProcessId, differ_only_in_layout }
import ./replies { answers, answers_ignore_layout, reply_to }

// A message. A place is the number of events above that end, on the same process's line.
pub data Link {
  kind: Kind,
  from: ProcessId,
  to: ProcessId,
  send_place: Size,
  arrival_place: Size,
  // The message that answers it, if it's a call that has a reply.
  reply: Size?,
}

// Message m is sent by event 2m, and arrives as event 2m + 1.
pub type Event = Size

pub fn send_of(message: Size) -> Event { 2 * message }
pub fn arrival_of(message: Size) -> Event { 2 * message + 1 }
pub fn message_of(event: Event) -> Size { event / 2 }
pub fn is_send(event: Event) -> Bool { event % 2 == 0 }

// The links are in the same order as the chart's messages.
pub type Outline { pub readonly links: List<Link> }
  claim every link in @links { link.from != link.to }
  // A send is above any end of a later message that's on the same line.
  claim every i, a in @links {
    every j, b in @links {
      if i < j {
        (a.from != b.from or a.send_place < b.send_place)
          and (a.from != b.to or a.send_place < b.arrival_place)
      }
    }
  }
  // No two ends on one line have the same place.
  claim every i, a in @links {
    every j, b in @links {
      (a.from != b.to or a.send_place != b.arrival_place)
        and (i == j or a.to != b.to or a.arrival_place != b.arrival_place)
    }
  }
  claim replies_fit(@links)

// Whether each call's reply goes back to the caller, from below the call's arrival, and is no other
// call's.
pub spec fn replies_fit(links: [Link]) -> Bool {
  every at, call in links {
    if call.reply is some(reply) {
      at < reply < links.size
        and call.kind is :call
        and links[reply].kind is :reply
        and links[reply].from == call.to
        and links[reply].to == call.from
        and call.arrival_place < links[reply].send_place
        and every other, link in links { other == at or link.reply != reply }
    }
  }
}

fn place(messages: [Message], process: ProcessId, row: Int) -> Size {
  messages.count(message => message.has_end_above(process, row))
}

fn link_for(messages: [Message], message: Message) -> Link {
  Link {
    kind: message.kind,
    from: message.from,
    to: message.to,
    send_place: place(messages, message.from, message.send_row),
    arrival_place: place(messages, message.to, message.arrival_row),
    reply: reply_to(messages, message),
  }
}

pub fn Outline.of(drawn: Chart) -> Outline {
  // It has the chart's messages, and on each line their ends are in the order that's drawn.
  claim result.links.size == drawn.messages.size
  claim every at, message in drawn.messages {
    link = result.links[at]
    link.kind == message.kind and link.from == message.from and link.to == message.to
  }

  claim is_in_same_order(drawn.messages, result.links)
  claim every i, call in drawn.messages {
    every j, reply in drawn.messages {
      (result.links[i].reply == j) == answers(drawn.messages, reply, call)
    }
  }

  prove every a in drawn.messages {
    every b in drawn.messages {
      agree(a, b, link_for(drawn.messages, a), link_for(drawn.messages, b))
    }
  } by {
    links_agree(drawn.messages, a, b)
  }

  Outline { links: drawn.messages.map(message => link_for(drawn.messages, message)) }
}

spec fn is_in_same_order(messages: [Message], links: [Link]) -> Bool {
  messages.size == links.size and every i, a in messages {
    every j, b in messages { agree(a, b, links[i], links[j]) }
  }
}

spec fn agree(a: Message, b: Message, x: Link, y: Link) -> Bool {
  (a.from != b.from or (a.send_row < b.send_row) == (x.send_place < y.send_place))
    and (a.from != b.to or (a.send_row < b.arrival_row) == (x.send_place < y.arrival_place))
    and (a.to != b.from or (a.arrival_row < b.send_row) == (x.arrival_place < y.send_place))
    and (a.to != b.to or (a.arrival_row < b.arrival_row) == (x.arrival_place < y.arrival_place))
}

pub fn Outline.event_count(self) -> Size { 2 * @links.size }

pub fn Outline.process_of(self, event: Event) -> ProcessId {
  link = @links[message_of(event)]
  if is_send(event) { link.from } else { link.to }
}

pub fn Outline.place_of(self, event: Event) -> Size {
  link = @links[message_of(event)]
  if is_send(event) { link.send_place } else { link.arrival_place }
}
