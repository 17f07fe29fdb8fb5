import ../samples { Stroke, at_columns, firings_of, pins_recover }
import ../printer { Direction }

test "only a pin that fires twice in a row slows the usual printer" {
  expect safe_pace(at_columns([(0, 1), (1, 2), (2, 1)]), Profile {}) == 100
  expect safe_pace(at_columns([(0, 1), (1, 3)]), Profile {}) == 200
  expect safe_pace(at_columns([(0, 1)]), Profile {}) == 100
}

test "a repeat is found behind the other pins' firings, however slow the recovery" {
  firings = at_columns([(0, 1), (1, 2), (2, 4), (3, 8), (4, 16), (5, 1)])
  expect safe_pace(firings, Profile { recovery: 4001 }) == 201
  expect safe_pace(firings, Profile { recovery: 4_000_000_000, fastest_pace: 1 }) == 200_000_000
}

test "the pace is the fastest that lets every pin recover" (
  strokes: List<Stroke>,
  direction: Direction,
  recovery: u16,
  fastest: u8,
) {
  firings = firings_of(strokes, direction)
  profile = Profile { recovery, fastest_pace: Int(fastest) + 1 }
  pace = safe_pace(firings, profile)
  expect pace >= profile.fastest_pace and pins_recover(firings, pace, recovery)
  expect pace == profile.fastest_pace or not pins_recover(firings, pace - 1, recovery)
}
