import ./lines { Column }

type Spans = List<(Column, Column)> where it.size <= 8

fn lines_of(spans: [(Column, Column)]) -> List<Line> {
  spans.map(((a, b)) => Line { row: 0, first: min(a, b), last: max(a, b) })
}

fn plain_travel(lines: [Line], directions: [Direction], position: Int, offset: Int) -> Int {
  var travel = 0, carriage = position
  for at, line in lines {
    stops = match directions[at] {
      :rightward => [4 * line.first, 4 * line.last]
      :leftward => [4 * line.last - offset, 4 * line.first - offset]
    }

    for stop in stops {
      travel += (stop - carriage).abs()
      carriage = stop
    }
  }

  travel
}

test "full lines go back and forth" {
  lines = lines_of([(0, 900), (0, 900), (0, 900)])
  expect choose_directions(lines, 0, 3) == [:rightward, :leftward, :rightward]
  expect choose_directions(lines, 3600, 3) == [:leftward, :rightward, :leftward]
  expect choose_directions([], 0, 3).is_empty()
}

test "a line starts at its farther end if that leaves the carriage by the next" {
  lines = lines_of([(100, 300), (0, 10)])
  expect choose_directions(lines, 4 * 190, 0) == [:leftward, :leftward]
}

test "no other directions give less travel" (spans: Spans, position: Position, offset: Offset) {
  lines = lines_of(spans)
  chosen = plain_travel(lines, choose_directions(lines, position, offset), position, offset)
  for choice in 0..1 << lines.size {
    other = List.filled_by(lines.size, at => Direction.all[(choice >> at) & 1])
    expect chosen <= plain_travel(lines, other, position, offset)
  }
}
