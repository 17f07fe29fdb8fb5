import ../samples { Stroke, firings_of, pins_recover }
import ../printer { Direction }

fn at_columns(columns: [(Int, u8)]) -> List<Firing> {
  columns.map(((column, pins)) => Firing { position: i16(4 * column), pins })
}

test "only a pin that fires twice in a row slows the usual printer" {
  expect safe_pace(at_columns([(0, 1), (1, 2), (2, 1)]), Profile {}) == 100
  expect safe_pace(at_columns([(0, 1), (1, 3)]), Profile {}) == 200
  expect safe_pace(at_columns([(0, 1)]), Profile {}) == 100
}

test "a repeat is found behind the other pins' firings, however slow the recovery" {
  firings = at_columns([(0, 1), (1, 2), (2, 4), (3, 8), (4, 16), (5, 1)])
  expect safe_pace(firings, Profile { recovery: 4001 }) == 201
  expect safe_pace(firings, Profile { recovery: 4_000_000_000, fastest_pace: 1 }) == 200_000_000
}

test "the pace is the fastest that lets every pin recover" (
  strokes: List<Stroke>,
  direction: Direction,
  recovery: u16,
  fastest: u8,
) {
  firings = firings_of(strokes, direction)
  profile = Profile { recovery, fastest_pace: Int(fastest) + 1 }
  pace = safe_pace(firings, profile)
  expect pace >= profile.fastest_pace and pins_recover(firings, pace, recovery)
  expect pace == profile.fastest_pace or not pins_recover(firings, pace - 1, recovery)
}

test "a gap is skipped just when that saves time" {
  // Starting takes 20,000 microseconds, and a move saves 240 in each column.
  firings = at_columns([(0, 1), (83, 1), (167, 1), (400, 1)])
  expect count_before_gap(firings, 100, Profile {}) == 2
  expect count_before_gap(firings, 100, Profile { move_pace: each(100, 500), start_time: 0 }) == 4

  // At half the speed, it saves 640.
  expect count_before_gap(at_columns([(0, 1), (31, 1), (63, 1)]), 200, Profile {}) == 2
}

test "a solid line isn't cut at each column just because its pace was rounded up" {
  firings = at_columns([(0, 1), (1, 1), (2, 1)])
  profile = Profile { start_time: 0, recovery: 801 }
  expect count_before_gap(firings, safe_pace(firings, profile), profile) == 3
}
