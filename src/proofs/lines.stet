// The terms that describe what's left of each line.
part of lines

// Whether these events are on the process's line, each above the one before.
spec fn climbs_line(links: [Link], process: Int, line: [Event]) -> Bool {
  (every event in line { event < 2 * links.size and line_of(links, event) == process })
    and every i, lower in line {
      every j, upper in line {
        if i < j { is_above(links, upper, lower) }
      }
    }
}

spec fn is_listed(links: [Link], remaining: Map<ProcessId, List<Event>>, event: Int) -> Bool {
  0 <= event < 2 * links.size
    and remaining.get(line_of(links, event)) is some(line)
    and any listed in line { listed == event }
}
