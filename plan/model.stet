// What the printer does with its commands, and what it may be sent, as the proofs see it.
//
// The claims are only as good as this file, so it's written from printer.stet, and calls nothing
// in the planner.
import ../bitmap { Bitmap }
import ../printer { Direction, Firing, steps_per_column }

// How many steps to the right of home a firing's dots land.
pub spec fn landing(firing: Firing, direction: Direction, offset: Int) -> Int {
  firing.position + (if direction is :leftward { offset } else { 0 })
}

// How many of the firings make this pin strike the paper at this step.
pub spec fn hits(firings: [Firing], direction: Direction, offset: Int, step: Int, pin: Int) -> Int {
  firings.count(firing => landing(firing, direction, offset) == step and has_bit(firing.pins, pin))
}

// How many strikes a form needs at a place. That's one at each dot, and none anywhere else, which
// includes the steps between two columns.
pub spec fn wanted(dots: Bitmap, step: Int, row: Int) -> Int {
  if step % steps_per_column == 0 and dots.is_dot(step / steps_per_column, row) { 1 } else { 0 }
}

// Each firing is at least a column further on than the one before.
pub spec fn is_in_order(firings: [Firing], direction: Direction) -> Bool {
  every at in 1..firings.size {
    steps = Int(firings[at].position) - firings[at - 1].position
    (if direction is :leftward { -steps } else { steps }) >= steps_per_column
  }
}
