// Where a chart's lines, labels and arrows go across the page, in cells.
//
// An arrow that arrives on a lower row runs across to a lane beside its receiver, and then down.
// Each gap between two columns is wide enough for its lanes, and for a label between them.
import extra/tui { display_width }
import ./chart { Chart, Name }

const min_gap = 16
const lane_width = 2

// The cells between a line and its nearest lane or label, which an arrowhead needs.
const clearance = 3

// `turn_x` is the lane that the arrow goes down, unless it's level.
pub data Route { from_x: Int, to_x: Int, turn_x: Int?, caption: Name, caption_x: Int }

// `line_xs` is by column, and `routes` is by message.
pub data Layout { line_xs: List<Int>, routes: List<Route>, width: Int }

// The space between a column and the next. A lane is stored as the last row on which it's used.
type Gap { left_lanes: List<Int> = [], right_lanes: List<Int> = [], caption_width: Int = 0 }

type Span { from: Size, to: Size }

fn Span.first_gap(self) -> Size {
  if @from < @to { @from } else { @from - 1 }
}

pub fn Layout.of(drawn: Chart) -> Layout {
  captions = drawn.captions()
  spans = drawn.messages.map(message => {
    Span { from: drawn.column_of(message.from), to: drawn.column_of(message.to) }
  })

  var gaps = List.filled(drawn.processes.size, Gap {}), lanes = List<Int?>()
  for at, message in drawn.messages {
    span = spans[at]
    edit first = gaps[span.first_gap()]
    first.caption_width = max(first.caption_width, display_width(captions[at]) + 2)
    edit beside = if span.from < span.to {
      gaps[span.to - 1].right_lanes
    } else {
      gaps[span.to].left_lanes
    }

    lanes.push(take_lane(edit beside, message.send_row, message.arrival_row))
  }

  (line_xs, width) = place_lines(drawn, gaps)
  routes =
    List.filled_by(spans.size, at => route(line_xs, gaps, spans[at], lanes[at], captions[at]))
  Layout { line_xs, routes, width }
}

// Returns the nearest lane that's free between these rows, or none for a level arrow. Arrows have
// to ask in the order of their sends.
fn take_lane(edit lanes: List<Int>, top: Int, bottom: Int) -> Int? {
  if top == bottom { return none }
  lane = lanes.find_where(last_row => last_row < top) else lanes.size
  lanes.grow_to(lane + 1, bottom)
  lanes[lane] = bottom
  lane
}

// Returns where each line is, and the width of the whole chart.
fn place_lines(drawn: Chart, gaps: [Gap]) -> (List<Int>, Int) {
  var line_xs = List<Int>(), name_end = 0, next_x = 0
  for column, process in drawn.processes {
    half_name = display_width(process.name) / 2 + 2
    x = max(next_x, name_end + half_name)
    gap = gaps[column]
    lane_count = gap.left_lanes.size + gap.right_lanes.size
    line_xs.push(x)
    name_end = x + half_name
    next_x = x + max(min_gap, 2 * clearance + lane_width * lane_count + gap.caption_width)
  }

  (line_xs, name_end + 1)
}

fn route(line_xs: [Int], gaps: [Gap], span: Span, lane: Int?, caption: Name) -> Route {
  to_x = line_xs[span.to]
  outward = if span.from < span.to { -1 } else { 1 }
  gap = span.first_gap()
  left = line_xs[gap] + lane_width * gaps[gap].left_lanes.size
  right = line_xs[gap + 1] - lane_width * gaps[gap].right_lanes.size
  Route {
    from_x: line_xs[span.from],
    to_x,
    turn_x: lane.map(number => to_x + outward * (clearance + lane_width * number)),
    caption,
    caption_x: (left + right + 1 - display_width(caption)) / 2,
  }
}
