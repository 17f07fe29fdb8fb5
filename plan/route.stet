// Chooses the direction of each line.
import ../printer { Direction, Offset, Position }
import ./lines { Line, firing_position }

// The least travel between lines that finishes a form, for each way of printing the line at hand.
data Remaining { rightward: Int, leftward: Int }

// Returns the directions that give the least travel over the whole form, for a carriage that's at
// `position`. Starting each line at its nearer end isn't enough, since that can leave the carriage
// far from the line after it.
pub fn choose_directions(lines: [Line], position: Position, offset: Offset) -> List<Direction> {
  var remaining = List.filled(lines.size, Remaining { rightward: 0, leftward: 0 })
  for at in reverse 1..lines.size {
    above = lines[at - 1]
    remaining[at - 1] = Remaining {
      rightward: best_way(end(above, :rightward, offset), lines[at], remaining[at], offset).1,
      leftward: best_way(end(above, :leftward, offset), lines[at], remaining[at], offset).1,
    }
  }

  var directions = List<Direction>(), carriage = position
  for at, line in lines {
    (direction, _) = best_way(carriage, line, remaining[at], offset)
    directions.push(direction)
    carriage = end(line, direction, offset)
  }

  directions
}

// Returns the better direction for a line, and the travel to it and between all that follow.
fn best_way(from: Position, line: Line, remaining: Remaining, offset: Offset) -> (Direction, Int) {
  rightward = (Int(from) - start(line, :rightward, offset)).abs() + remaining.rightward
  leftward = (Int(from) - start(line, :leftward, offset)).abs() + remaining.leftward
  if rightward <= leftward { (:rightward, rightward) } else { (:leftward, leftward) }
}

fn start(line: Line, direction: Direction, offset: Offset) -> Position {
  firing_position(if direction is :rightward { line.first } else { line.last }, direction, offset)
}

fn end(line: Line, direction: Direction, offset: Offset) -> Position {
  firing_position(if direction is :rightward { line.last } else { line.first }, direction, offset)
}
