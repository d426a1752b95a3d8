// How far each process has got down its line.
import ./as_drawn { is_above, line_of, place_of, unreached }
import ./chart { ProcessId }
import ./outline { Event, Link, Outline }

pub type Lines {
  pub readonly outline: Outline,
  // When each event happened. The clock counts them.
  pub readonly times: List<Int>,
  pub readonly now: Size = 0,
  // What each process has yet to do, with its next event last.
  remaining: Map<ProcessId, List<Event>>,
}
  claim @times.size == 2 * @outline.links.size
  claim @now == @times.count(time => time != unreached)
  claim every time in @times { 0 <= time < @now or time == unreached }
  claim every process, line in @remaining { climbs_line(@outline.links, process, line) }
  claim every _, line in @remaining {
    every event in line { @times[event] == unreached }
  }
  claim every event, time in @times {
    if time == unreached { is_listed(@outline.links, @remaining, event) }
  }

pub fn Lines.of(outline: Outline) -> Lines {
  claim result.outline == outline and result.now == 0

  events = List.filled_by(outline.event_count(), event => Event(event))
  upward = events.sorted_by(event => -outline.place_of(event))
  var remaining = Map<ProcessId, List<Event>>()
  for at, event in upward {
    invariant every process, line in remaining { climbs_line(outline.links, process, line) }
    invariant every _, line in remaining {
      every listed in line {
        every later in at..upward.size {
          listed != upward[later]
            and place_of(outline.links, upward[later]) <= place_of(outline.links, listed)
        }
      }
    }

    invariant every done in 0..at { is_listed(outline.links, remaining, upward[done]) }

    remaining.get_or_insert(outline.process_of(event), []).push(event)
  }

  Lines { outline, times: List.filled(events.size, unreached), remaining }
}

// Whether this is the highest event on its line that hasn't happened.
pub spec fn is_next(links: [Link], times: [Int], event: Int) -> Bool {
  times.size == 2 * links.size
    and 0 <= event < times.size
    and times[event] == unreached
    and every other, time in times {
      if is_above(links, other, event) { time != unreached }
    }
}

pub fn Lines.next_of(self, process: ProcessId) -> Event? {
  claim if result is some(event) {
    is_next(@outline.links, @times, event) and line_of(@outline.links, event) == process
  }

  claim every event, time in @times {
    if time == unreached and line_of(@outline.links, event) == process {
      result is some(next) and (next == event or is_above(@outline.links, next, event))
    }
  }

  (try @remaining.get(process)).last()
}

pub fn Lines.next_events(self) -> List<Event> {
  claim every event in result { is_next(@outline.links, @times, event) }
  claim every event in 0..@times.size {
    if is_next(@outline.links, @times, event) { result.has(event) }
  }

  @remaining.filter_map((_, line) => line.last()).sorted()
}

pub fn Lines.advance(edit self, event: Event) {
  proved require is_next(@outline.links, @times, event)

  claim @outline == old @outline and @now == old @now + 1
  claim @times == (old @times).with_item_at(event, old @now)

  edit line =
    @remaining.get(@outline.process_of(event)) else panic("a process with an event has a line")
  _ = line.pop()
  @times[event] = @now
  @now += 1
}

// Whether these events are on the process's line, each above the one before.
spec fn climbs_line(links: [Link], process: Int, line: [Event]) -> Bool {
  (every event in line { event < 2 * links.size and line_of(links, event) == process })
    and every i, lower in line {
      every j, upper in line {
        if i < j { is_above(links, upper, lower) }
      }
    }
}

spec fn is_listed(links: [Link], remaining: Map<ProcessId, List<Event>>, event: Int) -> Bool {
  0 <= event < 2 * links.size
    and remaining.get(line_of(links, event)) is some(line)
    and any listed in line { listed == event }
}
