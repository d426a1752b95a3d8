// A slow model of the rules in NOTES.md, which tries every run of a small chart. It reads the
// drawing itself, and calls none of the code that it checks.
import ./chart { Message }

// The events that have happened. Bit 2m is message m's send, and bit 2m + 1 is its arrival.
pub type State = Int

fn is_sent(state: State, message: Int) -> Bool { has_happened(state, 2 * message) }
fn has_arrived(state: State, message: Int) -> Bool { has_happened(state, 2 * message + 1) }
pub fn has_happened(state: State, event: Int) -> Bool { ((state >> event) & 1) == 1 }

fn nearest_call(messages: [Message], reply: Message) -> Size? {
  if reply.kind is not :reply { return none }
  for row in reverse 0..reply.send_row {
    for at, call in messages {
      is_between_them = call.from == reply.to and call.to == reply.from
      if call.kind is :call and is_between_them and call.arrival_row == row { return at }
    }
  }

  none
}

// The highest reply whose nearest call is this one.
pub fn reply_of(messages: [Message], call: Size) -> Size? {
  messages.find_where(reply => nearest_call(messages, reply) == call)
}

pub fn is_unanswered(messages: [Message], at: Size) -> Bool {
  messages[at].kind is :call and reply_of(messages, at) is none
}

pub fn is_stray(messages: [Message], at: Size) -> Bool {
  call = nearest_call(messages, messages[at]) else return messages[at].kind is :reply
  reply_of(messages, call) != at
}

// The first event on the caller's line that's drawn between this call and its reply's arrival.
pub fn first_in_the_way(messages: [Message], call: Size) -> Int? {
  reply = messages[try reply_of(messages, call)]
  for row in messages[call].send_row + 1..reply.arrival_row {
    for at, other in messages {
      if other.from == reply.to and other.send_row == row { return 2 * at }
      if other.to == reply.to and other.arrival_row == row { return 2 * at + 1 }
    }
  }

  none
}

fn is_blocked(messages: [Message], state: State, process: Int) -> Bool {
  for at, message in messages {
    is_in_flight = is_sent(state, at) and not has_arrived(state, at)
    if message.from == process and message.kind is :blocking | :call and is_in_flight {
      return true
    }
  }

  false
}

fn has_reached(messages: [Message], state: State, process: Int, row: Int) -> Bool {
  for at, other in messages {
    if other.from == process and other.send_row < row and not is_sent(state, at) { return false }
    if other.to == process and other.arrival_row < row and not has_arrived(state, at) {
      return false
    }
  }

  true
}

fn is_first_in_queue(messages: [Message], state: State, message: Message) -> Bool {
  for at, other in messages {
    shares_queue = other.kind is :queued and other.from == message.from and other.to == message.to
    if shares_queue and other.send_row < message.send_row and not has_arrived(state, at) {
      return false
    }
  }

  true
}

fn can_happen(messages: [Message], state: State, event: Int) -> Bool {
  message = messages[event / 2]
  if has_happened(state, event) { return false }
  if event % 2 == 0 {
    return not is_blocked(messages, state, message.from)
      and has_reached(messages, state, message.from, message.send_row)
  }

  is_sent(state, event / 2)
    and not is_blocked(messages, state, message.to)
    and (message.kind is not :queued or is_first_in_queue(messages, state, message))
}

// The calls that the sixth rule applies to, each with its reply. There are none if the chart has a
// circle, a jumped queue or a broken call.
fn waiting_calls(messages: [Message]) -> List<(Size, Size)> {
  if end_as_drawn(messages) != (1 << (2 * messages.size)) - 1 { return [] }
  var calls = List<(Size, Size)>()
  for at, message in messages {
    is_jumped = message.kind is :queued and messages[at + 1..].any(later => {
      (later.kind, later.from, later.to) == (message.kind, message.from, message.to)
        and later.arrival_row < message.arrival_row
    })

    is_busy = first_in_the_way(messages, at) is not none
    if is_jumped or is_busy or is_unanswered(messages, at) or is_stray(messages, at) { return [] }
    if reply_of(messages, at) is some(reply) { calls.push((at, reply)) }
  }

  calls
}

fn is_allowed(messages: [Message], calls: [(Size, Size)], state: State, event: Int) -> Bool {
  process = if event % 2 == 0 { messages[event / 2].from } else { messages[event / 2].to }
  can_happen(messages, state, event) and calls.all(((call, reply)) => {
    is_waiting = is_sent(state, call) and not has_arrived(state, reply)
    not is_waiting or messages[call].from != process or event == 2 * reply + 1
  })
}

fn explore(
  messages: [Message],
  calls: [(Size, Size)],
  state: State,
  edit finishes: Map<State, Bool>,
) -> Bool {
  if finishes.get(state) is some(known) { return known }
  var can_finish = state == (1 << (2 * messages.size)) - 1
  for event in 0..2 * messages.size {
    if is_allowed(messages, calls, state, event)
        and explore(messages, calls, state | (1 << event), edit finishes) {
      can_finish = true
    }
  }

  finishes[state] = can_finish
  can_finish
}

// Returns every state of every run that gets to the end.
pub fn states_of(messages: [Message]) -> List<State> {
  states_with(messages, waiting_calls(messages))
}

// The same, if the sixth rule applies to just these calls.
pub fn states_with(messages: [Message], calls: [(Size, Size)]) -> List<State> {
  var finishes = Map<State, Bool>()
  _ = explore(messages, calls, 0, edit finishes)
  finishes.filter_map((state, can_finish) => if can_finish { state } else { none })
}

pub fn can_come_first(states: [State], event: Int, other: Int) -> Bool {
  states.any(state => has_happened(state, event) and not has_happened(state, other))
}

// Whether there's a whole run in which each pair's first message arrives before its second.
pub fn has_run_with(messages: [Message], pairs: [(Int, Int)]) -> Bool {
  calls = waiting_calls(messages)
  var states = Set.of([State(0)])
  for _ in 0..2 * messages.size {
    var next = Set<State>()
    for state in states {
      for event in 0..2 * messages.size {
        is_early = pairs.any(((a, b)) => event == 2 * b + 1 and not has_arrived(state, a))
        if is_allowed(messages, calls, state, event) and not is_early {
          next.add(state | (1 << event))
        }
      }
    }

    states = next
  }

  not states.is_empty()
}

// The call that this process has made, if its reply hasn't been sent.
fn open_call(messages: [Message], state: State, process: Int) -> Size? {
  for at, call in messages {
    if call.kind is not :call or call.from != process or not is_sent(state, at) { continue }
    if not (reply_of(messages, at) is some(reply) and is_sent(state, reply)) { return at }
  }

  none
}

// Returns the state in which nothing more can happen, if every process keeps to its own line.
pub fn end_as_drawn(messages: [Message]) -> State {
  var state: State = 0
  for _ in 0..2 * messages.size {
    for at, message in messages {
      if can_happen(messages, state, 2 * at) and open_call(messages, state, message.from) is none {
        state |= 1 << (2 * at)
      }

      if is_sent(state, at)
          and not is_blocked(messages, state, message.to)
          and open_call(messages, state, message.to) is none
          and has_reached(messages, state, message.to, message.arrival_row) {
        state |= 1 << (2 * at + 1)
      }
    }
  }

  state
}

// Returns the event at which a process has stopped, and the process that it's waiting for.
fn wait_of(messages: [Message], state: State, process: Int) -> (Int, Int)? {
  if open_call(messages, state, process) is some(call) { return (2 * call, messages[call].to) }
  for at, message in messages {
    if has_arrived(state, at) { continue }
    if message.from == process and message.kind is :blocking | :call and is_sent(state, at) {
      return (2 * at, message.to)
    }

    if message.to == process
        and not is_blocked(messages, state, process)
        and has_reached(messages, state, process, message.arrival_row) {
      return (2 * at + 1, message.from)
    }
  }

  none
}

// Returns the waits that lead from this process back to itself, or none if they don't.
pub fn circle_from(messages: [Message], state: State, start: Int) -> List<Int>? {
  var events = List<Int>(), process = start
  for _ in 0..2 * messages.size {
    (event, awaited) = try wait_of(messages, state, process)
    events.push(event)
    if awaited == start { return events }
    process = awaited
  }

  none
}

// Whether these events, in this order, are a whole run.
pub fn is_run(messages: [Message], events: [Int]) -> Bool {
  calls = waiting_calls(messages)
  var state: State = 0
  for event in events {
    if not is_allowed(messages, calls, state, event) { return false }
    state |= 1 << event
  }

  events.size == 2 * messages.size
}
