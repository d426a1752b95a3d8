// Why no run gets out of a circle.
part of as_drawn

// A circle is really stuck: none of its processes ever gets any further.
pub proof fn circle_never_moves(links: [Link], events: [Event]) {
  require is_circle(links, events)
  claim every event in events { is_never_passed(links, event) }

  prove every times: List<Int> {
    if follows_lines(links, times) {
      every event in events { time_past(links, times, event) == unreached }
    }
  } by {
    none_is_first(links, events, times, unreached)
  }
}

// Each of the circle's arrivals would have to come after the next one.
pub proof fn none_is_first(links: [Link], events: [Event], times: [Int], until: Int) {
  require is_circle(links, events), follows_lines(links, times), 0 <= until <= unreached
  decreases until
  claim every event in events {
    event < times.size and time_past(links, times, event) >= until
  }

  prove every at, event in events {
    waits_for(links, event, events[if at + 1 < events.size { at + 1 } else { 0 }])
  }

  if until > 0 { none_is_first(links, events, times, until - 1) }
}
