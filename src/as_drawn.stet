// What happens if each process follows its own line from the top, taking its messages in the order
// that's drawn. Only claims use this, apart from `unreached`.
import ./outline { Link }

// The time of an event that a run doesn't get to.
pub const unreached = Int.max_value()

// Whether `times` is such a run, or the start of one. A message arrives after it's sent, and an
// event happens only once its process is past everything above it.
pub spec fn follows_lines(links: [Link], times: [Int]) -> Bool {
  times.size == 2 * links.size
    and (every time in times { 0 <= time <= unreached })
    and (every m in 0..links.size {
      if times[2 * m + 1] != unreached { times[2 * m] < times[2 * m + 1] }
    })
    and every a in 0..times.size {
      every b in 0..times.size {
        if is_above(links, a, b) and times[b] != unreached {
          times[release_of(links, a)] < times[b]
        }
      }
    }
}

// Whether `times` has every event that any run gets past.
pub spec fn goes_furthest(links: [Link], times: [Int]) -> Bool {
  times.size == 2 * links.size and every other: List<Int> {
    every event in 0..times.size {
      if follows_lines(links, other) and other[release_of(links, event)] != unreached {
        times[event] != unreached
      }
    }
  }
}

// What has to happen for a process to get past this event. A blocked sender waits for the arrival.
pub spec fn release_of(links: [Link], event: Int) -> Int {
  require 0 <= event < 2 * links.size

  if links[event / 2].kind is :blocking { 2 * (event / 2) + 1 } else { event }
}

pub spec fn is_above(links: [Link], a: Int, b: Int) -> Bool {
  0 <= a < 2 * links.size
    and 0 <= b < 2 * links.size
    and line_of(links, a) == line_of(links, b)
    and place_of(links, a) < place_of(links, b)
}

pub spec fn line_of(links: [Link], event: Int) -> Int {
  require 0 <= event < 2 * links.size

  if event % 2 == 0 { links[event / 2].from } else { links[event / 2].to }
}

pub spec fn place_of(links: [Link], event: Int) -> Int {
  require 0 <= event < 2 * links.size

  if event % 2 == 0 { links[event / 2].send_place } else { links[event / 2].arrival_place }
}
