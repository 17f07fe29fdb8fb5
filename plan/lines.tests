import ../samples { Sketch }

// The plain versions look at one dot at a time.
fn plain_pins(dots: Bitmap, column: Int, row: Int) -> u16 {
  var pins: u16 = 0
  for pin in 0..9 {
    if dots.has_dot(column, row + pin) { pins += u16(1) << pin }
  }

  pins
}

fn plain_lines(dots: Bitmap) -> List<Line> {
  var lines = List<Line>()
  columns = List.filled_by(dots.width, column => column)
  for row in 0..dots.height {
    if lines.last() is some(above) and row < above.row + 9 { continue }
    if not columns.any(column => dots.has_dot(column, row)) { continue }
    inked = columns.filter(column => plain_pins(dots, column, row) != 0)
    lines.push(Line { row, first: inked[0], last: inked[inked.size - 1] })
  }

  lines
}

fn plain_firings(dots: Bitmap, row: Int, direction: Direction, offset: Int) -> List<Firing> {
  var firings = List<Firing>()
  for column in 0..dots.width {
    pins = plain_pins(dots, column, row)
    if pins == 0 { continue }
    match direction {
      :rightward => firings.push(Firing { position: i16(4 * column), pins })
      :leftward => firings.insert(0, Firing { position: i16(4 * column - offset), pins })
    }
  }

  firings
}

test "blank rows and margins are left out" {
  var dots = Bitmap.blank(200, 40)
  expect find_lines(dots).is_empty()
  for (column, row) in [(70, 3), (130, 11), (5, 12), (199, 39)] { dots.set(column, row) }
  expect find_lines(dots) == [
    Line { row: 3, first: 70, last: 130 },
    Line { row: 12, first: 5, last: 5 },
    Line { row: 39, first: 199, last: 199 },
  ]
}

test "both ends of the widest carriage can be reached at either extreme of the offset" {
  expect firing_position(0, :leftward, 64) == -64
  expect firing_position(7999, :leftward, -64) == 32_060
}

test "lines and firings agree with the plain versions" (sketch: Sketch, offset: Offset) {
  dots = sketch.bitmap()
  lines = find_lines(dots)
  expect lines == plain_lines(dots)

  var out = List.filled(dots.width, Firing { position: 0, pins: 0 })
  for line in lines {
    for direction in Direction.all {
      count = write_firings(dots, line, direction, offset, edit out)
      expect out[..count] == plain_firings(dots, line.row, direction, offset)
    }
  }
}
