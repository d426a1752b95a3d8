// How far each process has got down its line.
part proofs/lines

import ./as_drawn { is_above, line_of, place_of, unreached }
import ./chart { ProcessId }
import ./outline { Event, Link, Outline }

pub type Lines {
  pub readonly outline: Outline,
  // When each event happened. The clock counts them.
  pub readonly times: List<Int>,
  pub readonly now: Size = 0,
  // Whether each event's process has got past it. A caller stays at its call after that's taken.
  pub readonly is_past: List<Bool>,
  // What each process has yet to get past, with its next event last.
  remaining: Map<ProcessId, List<Event>>,
}
  claim @times.size == 2 * @outline.links.size and @is_past.size == @times.size
  claim @now == @times.count(time => time != unreached)
  claim every time in @times { 0 <= time < @now or time == unreached }
  claim every process, line in @remaining { climbs_line(@outline.links, process, line) }
  claim every _, line in @remaining {
    every event in line { not @is_past[event] }
  }
  claim every event, is_past in @is_past {
    if not is_past { is_listed(@outline.links, @remaining, event) }
  }

pub fn Lines.of(outline: Outline) -> Lines {
  claim result.outline == outline and result.now == 0
  claim every is_past in result.is_past { not is_past }

  events = List.filled_by(outline.event_count(), event => Event(event))
  upward = events.sorted_by(event => -outline.place_of(event))
  var remaining = Map<ProcessId, List<Event>>()
  for at, event in upward {
    invariant every process, line in remaining { climbs_line(outline.links, process, line) }
    invariant every _, line in remaining {
      every listed in line {
        every later in at..upward.size {
          listed != upward[later]
            and place_of(outline.links, upward[later]) <= place_of(outline.links, listed)
        }
      }
    }

    invariant every done in 0..at { is_listed(outline.links, remaining, upward[done]) }

    remaining.get_or_insert(outline.process_of(event), []).push(event)
  }

  Lines {
    outline,
    times: List.filled(events.size, unreached),
    is_past: List.filled(events.size, false),
    remaining,
  }
}

// Whether this is the highest event on its line that the process isn't past.
pub spec fn is_next(links: [Link], is_past: [Bool], event: Int) -> Bool {
  is_past.size == 2 * links.size
    and 0 <= event < is_past.size
    and not is_past[event]
    and every other, is_past_other in is_past {
      if is_above(links, other, event) { is_past_other }
    }
}

pub fn Lines.next_of(self, process: ProcessId) -> Event? {
  claim if result is some(event) {
    is_next(@outline.links, @is_past, event) and line_of(@outline.links, event) == process
  }

  claim every event, is_past in @is_past {
    if not is_past and line_of(@outline.links, event) == process {
      result is some(next) and (next == event or is_above(@outline.links, next, event))
    }
  }

  (try @remaining.get(process)).last()
}

pub fn Lines.next_events(self) -> List<Event> {
  claim every event in result { is_next(@outline.links, @is_past, event) }
  claim every event in 0..@times.size {
    if is_next(@outline.links, @is_past, event) { result.has(event) }
  }

  @remaining.filter_map((_, line) => line.last()).sorted()
}

// The event happens now.
pub fn Lines.record(edit self, event: Event) {
  proved require event < @times.size and @times[event] == unreached

  claim @outline == old @outline and @is_past == old @is_past and @now == old @now + 1
  claim @times == (old @times).with_item_at(event, old @now)

  @times[event] = @now
  @now += 1
}

// The event's process goes on down its line.
pub fn Lines.pass(edit self, event: Event) {
  proved require is_next(@outline.links, @is_past, event)

  claim @outline == old @outline and @times == old @times and @now == old @now
  claim @is_past == (old @is_past).with_item_at(event, true)

  edit line =
    @remaining.get(@outline.process_of(event)) else panic("a process with an event has a line")
  _ = line.pop()
  @is_past[event] = true
}
