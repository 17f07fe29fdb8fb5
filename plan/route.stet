// Chooses the direction of each line.
import ../bitmap { max_rows }
import ../printer { Direction, Offset, Position, steps_per_column }
import ./lines { Line, firing_position }

// The least travel between lines that finishes a form, for each way of printing the line at hand.
data Remaining { rightward: Int, leftward: Int }

// Returns the directions that give the least travel over the whole form, for a carriage that's at
// `position`. Starting each line at its nearer end isn't enough, since that can leave the carriage
// far from the line after it.
pub fn choose_directions(lines: [Line], position: Position, offset: Offset) -> List<Direction> {
  proved require lines.size <= max_rows
  claim never panics
  claim result.size == lines.size
  claim travel(lines, result, position, offset) == least_travel(lines, 0, position, offset)

  var remaining = List.filled(lines.size, Remaining { rightward: 0, leftward: 0 })
  for at in reverse 1..lines.size {
    invariant every done in at - 1..lines.size {
      if done >= 0 { is_least(remaining[done], lines, done, offset) }
    }

    above = lines[at - 1]
    remaining[at - 1] = Remaining {
      rightward: best_way(end(above, :rightward, offset), lines[at], remaining[at], offset).1,
      leftward: best_way(end(above, :leftward, offset), lines[at], remaining[at], offset).1,
    }
  }

  var directions = List<Direction>(), carriage = position
  for at, line in lines {
    invariant directions.size == at and carriage == stop(lines, directions, position, offset)
    invariant travel(lines, directions, position, offset)
        + least_travel(lines, at, carriage, offset)
      == least_travel(lines, 0, position, offset)

    (direction, _) = best_way(carriage, line, remaining[at], offset)
    directions.push(direction)
    carriage = end(line, direction, offset)
  }

  directions
}

// Returns the better direction for a line, and the travel to it and between all that follow.
fn best_way(from: Position, line: Line, remaining: Remaining, offset: Offset) -> (Direction, Int) {
  rightward = (Int(from) - start(line, :rightward, offset)).abs() + remaining.rightward
  leftward = (Int(from) - start(line, :leftward, offset)).abs() + remaining.leftward
  if rightward <= leftward { (:rightward, rightward) } else { (:leftward, leftward) }
}

// The claims about travel use `start` and `end` too, so each says for itself what it gives.
fn start(line: Line, direction: Direction, offset: Offset) -> Position {
  claim if direction is :rightward { result == line.first * steps_per_column }
  claim if direction is :leftward { result + offset == line.last * steps_per_column }

  firing_position(if direction is :rightward { line.first } else { line.last }, direction, offset)
}

fn end(line: Line, direction: Direction, offset: Offset) -> Position {
  claim if direction is :rightward { result == line.last * steps_per_column }
  claim if direction is :leftward { result + offset == line.first * steps_per_column }

  firing_position(if direction is :rightward { line.last } else { line.first }, direction, offset)
}

// No directions give less travel than `least_travel`, which is what the chosen ones give.
pub proof fn none_travels_less(lines: [Line], other: [Direction], from: Position, offset: Offset) {
  require other.size == lines.size
  claim least_travel(lines, 0, from, offset) <= travel(lines, other, from, offset)

  no_start_is_better(lines, other, from, offset)
}

proof fn no_start_is_better(lines: [Line], first: [Direction], from: Position, offset: Offset) {
  require first.size <= lines.size
  claim least_travel(lines, 0, from, offset)
    <= travel(lines, first, from, offset)
      + least_travel(lines, first.size, stop(lines, first, from, offset), offset)

  if first.size > 0 {
    no_start_is_better(lines, first[..first.size - 1], from, offset)
  }
}

// The travel to and between the first lines, when they're printed in these directions. A line's own
// length is left out, since it's the same both ways.
pub spec fn travel(lines: [Line], directions: [Direction], from: Int, offset: Offset) -> Int {
  if directions.size == 0 or directions.size > lines.size { return 0 }
  at = directions.size - 1
  travel(lines, directions[..at], from, offset)
    + gap(stop(lines, directions[..at], from, offset), start(lines[at], directions[at], offset))
}

// Where the carriage is after those lines.
spec fn stop(lines: [Line], directions: [Direction], from: Int, offset: Offset) -> Int {
  if directions.size == 0 or directions.size > lines.size { return from }
  end(lines[directions.size - 1], directions[directions.size - 1], offset)
}

// Tries both directions for each line from `at` on.
pub spec fn least_travel(lines: [Line], at: Int, from: Int, offset: Offset) -> Int {
  claim result >= 0
  claim if -32_768 <= from <= 32_768 { result <= 65_536 * max(lines.size - at, 0) }
  decreases lines.size - at

  if at < 0 or at >= lines.size { return 0 }
  line = lines[at]
  min(
    gap(from, start(line, :rightward, offset))
      + least_travel(lines, at + 1, end(line, :rightward, offset), offset),
    gap(from, start(line, :leftward, offset))
      + least_travel(lines, at + 1, end(line, :leftward, offset), offset),
  )
}

spec fn is_least(remaining: Remaining, lines: [Line], at: Int, offset: Offset) -> Bool {
  0 <= at < lines.size
    and remaining.rightward
      == least_travel(lines, at + 1, end(lines[at], :rightward, offset), offset)
    and remaining.leftward == least_travel(lines, at + 1, end(lines[at], :leftward, offset), offset)
}

spec fn gap(a: Int, b: Int) -> Int { max(a - b, b - a) }
