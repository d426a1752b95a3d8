// A chart together with its analysis, and the one list that its findings are shown in.
import ./broken_calls { BrokenCall }
import ./chart { Chart }
import ./drawing { Mark, Picture }
import ./findings { Analysis, Pair, analyze, has_no_mistake, is_analysis_of, is_race }
import ./marks { mark_for, marked_picture }
import ./outline { Event, Outline, arrival_of, send_of }
import ./walkthrough { Circle }

// Races are numbered from 1.
pub type Finding =
  | circle(Circle)
  | jumped_queue(Pair)
  | broken_call(BrokenCall)
  | race(number: Int, Pair)

pub fn Finding.mark(self) -> Mark {
  match self {
    :circle(_) => :stuck
    :jumped_queue(_) => :jumped_queue
    :broken_call(_) => :broken
    :race(_, _) => :racing
  }
}

pub fn Finding.events(self) -> List<Event> {
  match self {
    :circle(circle) => circle.stuck_at
    :jumped_queue(pair) | :race(_, pair) => [arrival_of(pair.first), arrival_of(pair.second)]
    :broken_call(broken) => [broken.marked_event(), send_of(broken.message)]
  }
}

pub type Sheet { pub readonly picture: Picture, pub readonly analysis: Analysis }
  // The analysis is of this very chart.
  claim is_analysis_of(Outline.of(@picture.chart).links, @analysis)
  // Each event is marked with the most serious finding that it's in, and with no other.
  claim @picture.marks.size == 2 * @picture.chart.messages.size
  claim every event, mark in @picture.marks { mark == mark_for(@analysis, event) }

pub fn Sheet.of(take drawn: Chart) -> Sheet {
  claim result.picture.chart == drawn

  analysis = analyze(Outline.of(drawn))
  Sheet { picture: marked_picture(drawn, analysis), analysis }
}

pub fn Sheet.finding_count(self) -> Size {
  // The count is where the list ends.
  claim every at: Size { (@finding(at) is not none) == (at < result) }

  @analysis.circles.size
    + @analysis.jumped_queues.size
    + @analysis.broken_calls.size
    + @analysis.races.size
}

// The circles come first, then the jumped queues, the broken calls and the races.
pub fn Sheet.finding(self, at: Size) -> Finding? {
  // Every finding of the analysis has one position, and nothing else has any.
  spec jumped_queues_from = @analysis.circles.size
  spec broken_from = jumped_queues_from + @analysis.jumped_queues.size
  spec races_from = broken_from + @analysis.broken_calls.size
  claim match result {
    some(:circle(circle)) => @analysis.circles.get(at) == circle
    some(:jumped_queue(pair)) => @analysis.jumped_queues.get(at - jumped_queues_from) == pair
    some(:broken_call(broken)) => @analysis.broken_calls.get(at - broken_from) == broken
    some(:race(number, pair)) =>
      number == at - races_from + 1 and @analysis.races.get(number - 1) == pair
    none => at >= races_from + @analysis.races.size
  }

  if @analysis.circles.get(at) is some(circle) { return :circle(circle) }
  past_circles = at - @analysis.circles.size
  if @analysis.jumped_queues.get(past_circles) is some(pair) { return :jumped_queue(pair) }
  past_jumped_queues = past_circles - @analysis.jumped_queues.size
  if @analysis.broken_calls.get(past_jumped_queues) is some(broken) { return :broken_call(broken) }
  @race(past_jumped_queues - @analysis.broken_calls.size + 1)
}

pub fn Sheet.race(self, number: Int) -> Finding? {
  claim if @analysis.races.get(number - 1) is some(pair) {
    result == Finding.race(number, pair)
  } else {
    result is none
  }

  if 1 <= number <= @analysis.races.size {
    :race(number, @analysis.races[number - 1])
  } else {
    none
  }
}

// A mistake turns off the sixth rule, which is about calls.
pub fn Sheet.may_have_false_races(self) -> Bool {
  spec links = Outline.of(@picture.chart).links
  claim result
    == (not has_no_mistake(@analysis)
      and @analysis.races.size > 0
      and any message in @picture.chart.messages { message.kind is :call })

  // Otherwise each race that's listed can go either way by all six rules.
  claim if not result {
    every race in @analysis.races { is_race(:six, links, race.first, race.second) }
  }

  @analysis.order.rules is :five
    and not @analysis.races.is_empty()
    and @picture.chart.messages.any(message => message.kind is :call)
}
