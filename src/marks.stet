// Marks each finding on its events.
import ./broken_calls { BrokenCall }
import ./chart { Chart }
import ./drawing { Mark, Picture }
import ./findings { Analysis, Pair }
import ./outline { arrival_of }
import ./walkthrough { Circle }

pub fn marked_picture(take drawn: Chart, analysis: Analysis) -> Picture {
  claim result.chart == drawn and result.marks.size == 2 * drawn.messages.size
  claim every event, mark in result.marks { mark == mark_for(analysis, event) }

  var picture = Picture.of(drawn)

  // An event has room for one mark, so the more serious ones go on last.
  mark_races(edit picture.marks, analysis.races)
  mark_broken_calls(edit picture.marks, analysis.broken_calls)
  mark_jumped_queues(edit picture.marks, analysis.jumped_queues)
  mark_circles(edit picture.marks, analysis.circles)
  picture
}

pub fn mark_races(edit marks: [Mark], races: [Pair]) {
  claim every event, was in old marks {
    marks[event] == if is_racing(races, event) { :racing } else { was }
  }

  for race in races {
    marks[arrival_of(race.first)] = :racing
    marks[arrival_of(race.second)] = :racing
  }
}

fn mark_broken_calls(edit marks: [Mark], found: [BrokenCall]) {
  claim every event, was in old marks {
    marks[event] == if is_broken(found, event) { :broken } else { was }
  }

  for broken in found { marks[broken.marked_event()] = :broken }
}

fn mark_jumped_queues(edit marks: [Mark], jumped_queues: [Pair]) {
  claim every event, was in old marks {
    marks[event] == if is_first_of_jumped_queue(jumped_queues, event) { :jumped_queue } else { was }
  }

  for pair in jumped_queues { marks[arrival_of(pair.first)] = :jumped_queue }
}

fn mark_circles(edit marks: [Mark], circles: [Circle]) {
  claim every event, was in old marks {
    marks[event] == if is_stuck(circles, event) { :stuck } else { was }
  }

  for done, circle in circles {
    for at, stuck in circle.stuck_at {
      invariant every event, was in old marks {
        is_marked = is_stuck(circles[..done], event)
          or any i in 0..at { circle.stuck_at[i] == event }
        marks[event] == if is_marked { :stuck } else { was }
      }

      marks[stuck] = :stuck
    }
  }
}

pub spec fn mark_for(analysis: Analysis, event: Int) -> Mark {
  if is_stuck(analysis.circles, event) { return :stuck }
  if is_first_of_jumped_queue(analysis.jumped_queues, event) { return :jumped_queue }
  if is_broken(analysis.broken_calls, event) { return :broken }
  race_mark_for(analysis.races, event)
}

pub spec fn race_mark_for(races: [Pair], event: Int) -> Mark {
  if is_racing(races, event) { :racing } else if event % 2 == 0 { :sent } else { :arrived }
}

spec fn is_racing(races: [Pair], event: Int) -> Bool {
  any race in races { event == 2 * race.first + 1 or event == 2 * race.second + 1 }
}

spec fn is_first_of_jumped_queue(jumped_queues: [Pair], event: Int) -> Bool {
  any pair in jumped_queues { event == 2 * pair.first + 1 }
}

spec fn is_broken(found: [BrokenCall], event: Int) -> Bool {
  any broken in found {
    match broken.fault {
      :unanswered => event == 2 * broken.message + 1
      :stray => event == 2 * broken.message
      :busy(first) => event == first
    }
  }
}

spec fn is_stuck(circles: [Circle], event: Int) -> Bool {
  any circle in circles {
    any stuck in circle.stuck_at { stuck == event }
  }
}
