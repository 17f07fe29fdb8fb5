import ../printer { Direction }
import ../samples { Stroke, firings_of }

// The head's heat after each firing, worked out a step and a pin at a time.
fn plain_levels(firings: [Firing], pace: Int, start: Int, strike_heat: Int) -> List<Int> {
  var levels = List<Int>(), heat = start
  for at, firing in firings {
    steps = (Int(firing.position) - Int(firings[max(at - 1, 0)].position)).abs()
    for _ in 0..steps { heat = max(heat - pace, 0) }
    for pin in 0..9 {
      if ((firing.pins >> pin) & 1) == 1 { heat += strike_heat }
    }

    levels.push(heat)
  }

  levels
}

fn solid(columns: Size) -> List<Firing> {
  List.filled_by(columns, column => Firing { position: i16(4 * column), pins: 511 })
}

// At a pace of 200, a solid column adds 2,700 and the way to the next sheds 800.
test "a light pass goes at once, a heavier one is delayed, and a solid line is split" {
  usual = Profile {}
  expect allowance(solid(100), 200, 0, usual)
    == Allowance { count: 100, rest: 0, heat_after: 190_800 }
  expect allowance(solid(100), 200, 1_400_000, usual)
    == Allowance { count: 100, rest: 90_800, heat_after: 1_500_000 }
  expect allowance(solid(960), 200, 0, usual).count == 789
  expect allowance(solid(960), 200, 500_000, usual).count == 525
  expect allowance(solid(960), 200, 1_500_000, usual).count == 394
}

test "a head that can take only one column at a time still gets on" {
  weak = Profile { heat_limit: 2700, resume_heat: 0 }
  expect allowance(solid(5), 200, 2700, weak)
    == Allowance { count: 1, rest: 2700, heat_after: 2700 }
}

test "a pass stays within the limit, is as long as it may be, and rests no more than it must" (
  first: Stroke,
  others: List<Stroke>,
  direction: Direction,
  figures: [u8; 5],
) {
  firings = firings_of([first] + others, direction)
  (pace, strike_heat, resume_heat) = (Int(figures[0]) / 8 + 1, Int(figures[1]), 8 * Int(figures[2]))
  heat_limit = resume_heat + 9 * strike_heat + 4 * Int(figures[3])
  heat = heat_limit * Int(figures[4]) / 255
  allowed = allowance(firings, pace, heat, Profile { strike_heat, heat_limit, resume_heat })
  pass = firings[..allowed.count]

  levels = plain_levels(pass, pace, heat - allowed.rest, strike_heat)
  expect levels.all(level => level <= heat_limit) and levels.last() == allowed.heat_after

  hurried = plain_levels(pass, pace, heat - allowed.rest + 1, strike_heat)
  expect allowed.rest == 0 or hurried.any(level => level > heat_limit)

  resumed = plain_levels(firings, pace, min(heat, resume_heat), strike_heat)
  expect allowed.count == (resumed.find_where(level => level > heat_limit) else firings.size)
}
