// Which call a reply answers. Rows are only compared on the line of the process that's called.
part proofs/replies

import ./chart { Chart, Message, differ_only_in_layout }

// A reply answers the nearest call that arrived above it from the process that it goes to, unless a
// higher reply answers that one.
pub spec fn answers(messages: [Message], reply: Message, call: Message) -> Bool {
  is_nearest_call(messages, reply, call) and every other in messages {
    if is_nearest_call(messages, other, call) { reply.send_row <= other.send_row }
  }
}

pub spec fn is_nearest_call(messages: [Message], reply: Message, call: Message) -> Bool {
  could_answer(reply, call) and every other in messages {
    if could_answer(reply, other) { other.arrival_row <= call.arrival_row }
  }
}

pub fn could_answer(reply: Message, call: Message) -> Bool {
  reply.kind is :reply
    and call.kind is :call
    and reply.from == call.to
    and reply.to == call.from
    and call.arrival_row < reply.send_row
}

// Returns the position of the reply that answers this message, if it's a call that has one.
pub fn reply_to(messages: [Message], call: Message) -> Size? {
  claim if result is some(at) { at < messages.size and could_answer(messages[at], call) }
  claim if is_in_order_of_sends(messages) {
    every at, reply in messages { (result == at) == answers(messages, reply, call) }
  }

  if call.kind is not :call { return none }
  at = try messages.find_where(reply => could_answer(reply, call))
  has_nearer = messages.any(
    other => could_answer(messages[at], other) and other.arrival_row > call.arrival_row
  )
  if has_nearer { none } else { at }
}

// Whether a reply that's yet to be drawn would answer a call that's so far unanswered.
pub fn would_answer_a_call(messages: [Message], reply: Message) -> Bool {
  calls = messages.filter(call => could_answer(reply, call))
  calls.max_by(call => call.arrival_row) is some(nearest) and reply_to(messages, nearest) is none
}

spec fn is_in_order_of_sends(messages: [Message]) -> Bool {
  every i, a in messages {
    every j, b in messages {
      if i < j { a.send_row < b.send_row }
    }
  }
}
