// A chart together with its findings, marked on the drawing and put into words.
import ./alternative { Alternative, is_other_way }
import ./chart { Chart }
import ./drawing { Mark, Picture }
import ./findings { Analysis, Pair, analyze, is_analysis_of }
import ./outline { Event, Outline, arrival_of, is_send, message_of }
import ./walkthrough { Circle }

// Races are numbered from 1.
pub type Finding = circle(Circle) | overtake(Pair) | race(number: Int, Pair)

pub fn Finding.mark(self) -> Mark {
  match self {
    :circle(_) => :stuck
    :overtake(_) => :overtaking
    :race(_, _) => :racing
  }
}

pub fn Finding.events(self) -> List<Event> {
  match self {
    :circle(circle) => circle.stuck_at
    :overtake(pair) | :race(_, pair) => [arrival_of(pair.first), arrival_of(pair.second)]
  }
}

pub type Sheet { pub readonly picture: Picture, pub readonly analysis: Analysis }
  // The analysis is of this very chart.
  claim is_analysis_of(Outline.of(@picture.chart).links, @analysis)

pub fn Sheet.of(take drawn: Chart) -> Sheet {
  analysis = analyze(Outline.of(drawn))
  var picture = Picture.of(drawn)

  // An event has room for one mark, so the more serious ones go on last.
  for pair in analysis.races { mark_arrivals(edit picture, pair) }
  for pair in analysis.overtakes { picture.marks[arrival_of(pair.first)] = :overtaking }
  for circle in analysis.circles {
    for event in circle.stuck_at { picture.marks[event] = :stuck }
  }

  Sheet { picture, analysis }
}

fn mark_arrivals(edit picture: Picture, race: Pair) {
  picture.marks[arrival_of(race.first)] = :racing
  picture.marks[arrival_of(race.second)] = :racing
}

pub fn Sheet.finding_count(self) -> Size {
  @analysis.circles.size + @analysis.overtakes.size + @analysis.races.size
}

// The circles come first, then the jumped queues, and then the races.
pub fn Sheet.finding(self, at: Size) -> Finding? {
  if @analysis.circles.get(at) is some(circle) { return :circle(circle) }
  past_circles = at - @analysis.circles.size
  if @analysis.overtakes.get(past_circles) is some(pair) { return :overtake(pair) }
  @race(past_circles - @analysis.overtakes.size + 1)
}

pub fn Sheet.race(self, number: Int) -> Finding? {
  if 1 <= number <= @analysis.races.size {
    :race(number, @analysis.races[number - 1])
  } else {
    none
  }
}

pub fn Sheet.summary(self) -> Text {
  races = @analysis.races.size.with_noun("race", "races")
  circles = @analysis.circles.size.with_noun("circle", "circles")
  if @analysis.overtakes.is_empty() { return "{races}, {circles}" }
  "{races}, {circles}, {@analysis.overtakes.size.with_noun("jumped queue", "jumped queues")}"
}

// The words name no row or column, so they don't change with the layout.
pub fn Sheet.describe(self, finding: Finding) -> Text {
  match finding {
    :circle(circle) => {
      title = if circle.is_all_senders() { "Circle of blocked senders" } else { "Circle of waits" }
      "{title}: {circle.stuck_at.map(event => @describe_wait(event)).join("; ")}"
    }
    :overtake(pair) => "Jumped queue at {@receiver(pair.first)}: {@with_sender(pair.first)}"
      + " can't arrive before {@caption(pair.second)}, which was queued first"
    :race(number, pair) => "Race {number} at {@receiver(pair.first)}: {@with_sender(pair.second)}"
      + " could arrive before {@with_sender(pair.first)}"
  }
}

pub fn Sheet.describe_event(self, event: Event) -> Text {
  var before = 0, after = 0
  order = @analysis.order
  for other in 0..2 * order.links.size {
    if order.must_precede(other, event) { before += 1 }
    if order.must_precede(event, other) { after += 1 }
  }

  free = 2 * order.links.size - 1 - before - after
  name = "{if is_send(event) { "Send" } else { "Arrival" }} of {@caption(message_of(event))}"
  "{name}: ↑ {before} must come before, ↓ {after} must come after, {free} either way"
}

fn Sheet.describe_wait(self, event: Event) -> Text {
  message = message_of(event)
  if is_send(event) {
    "{@sender(message)} is blocked sending {@caption(message)} to {@receiver(message)}"
  } else {
    "{@receiver(message)} is waiting for {@with_sender(message)}"
  }
}

fn Sheet.caption(self, message: Size) -> Str { @picture.layout.routes[message].caption }

fn Sheet.sender(self, message: Size) -> Str {
  @picture.chart.name_of(@picture.chart.messages[message].from)
}

fn Sheet.receiver(self, message: Size) -> Str {
  @picture.chart.name_of(@picture.chart.messages[message].to)
}

fn Sheet.with_sender(self, message: Size) -> Text { "{@caption(message)} from {@sender(message)}" }

// A race's other ordering, in which only the two swapped arrivals are marked.
pub data Swap { title: Text, picture: Picture, pair: Pair }

pub fn Sheet.swap(self, race: Pair) -> Swap {
  // What's shown and exported is this chart, in an order that could happen, with the race swapped.
  claim is_other_way(
    @picture.chart,
    @picture.chart.captions(),
    Outline.of(@picture.chart).links,
    race,
    Alternative { chart: result.picture.chart, swapped: result.pair },
  )

  other = Alternative.of(@picture.chart, @analysis.order, race)
  var picture = Picture.of(other.chart)
  mark_arrivals(edit picture, other.swapped)
  title = "{@caption(race.second)} reaches {@receiver(race.first)} before {@caption(race.first)}"
  Swap { title, picture, pair: other.swapped }
}
