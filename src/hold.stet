// The mouse button while it's held down. A hand slips as it presses, so the pointer counts as
// resting, across and down, until it has gone further than that.

// How many cells a hand may slip from where it pressed.
const slip = 1

type Across = resting(pressed_x: Int) | moving(last_x: Int)

// `top` is the page's top row at the press.
type Down = resting(pressed_y: Int, top: Int) | moving

pub type Hold { across: Across, down: Down }

// x and y count the screen's cells, and `top` is the page's top row.
pub fn Hold.new(x: Int, y: Int, top: Int) -> Hold {
  Hold { across: :resting(x), down: :resting(y, top) }
}

// Returns -1 for a move to the left, 1 for one to the right, and 0 for neither or a mere slip.
pub fn Hold.move_across(edit self, x: Int) -> Int {
  from_x = match @across {
    :resting(pressed_x) if (x - pressed_x).abs() <= slip => return 0
    :resting(last_x) | :moving(last_x) => last_x
  }

  @across = :moving(x)
  (x - from_x).sign()
}

// Returns the top row to count y from. A press can scroll the page, which doesn't count until the
// pointer has moved.
pub fn Hold.move_down(edit self, y: Int, current_top: Int) -> Int {
  if @down is :resting(pressed_y, top) and (y - pressed_y).abs() <= slip { return top }
  @down = :moving
  current_top
}

// Turning the wheel counts as a move up or down.
pub fn Hold.scroll(edit self) { @down = :moving }
