import ../printer { Direction }
import ../samples { Figures, Stroke, at_columns, firings_of, pins_recover }

test "a gap is skipped just when that saves time" {
  // Starting takes 20,000 microseconds, and a move saves 240 in each column.
  firings = at_columns([(0, 1), (83, 1), (167, 1), (400, 1)])
  expect count_before_gap(firings, 100, Profile {}) == 2
  expect count_before_gap(firings, 100, Profile { move_pace: each(100, 500), start_time: 0 }) == 4

  // At half the speed, it saves 640.
  expect count_before_gap(at_columns([(0, 1), (31, 1), (63, 1)]), 200, Profile {}) == 2
}

test "a solid line isn't cut at each column just because its pace was rounded up" {
  firings = at_columns([(0, 1), (1, 1), (2, 1)])
  profile = Profile { start_time: 0, recovery: 801 }
  expect count_before_gap(firings, safe_pace(firings, profile), profile) == 3
}

fn runs_of(firings: [Firing], profile: Profile) -> List<Run> {
  var runs = List<Run>()
  write_runs(firings, profile, edit runs)
  runs
}

test "a stretch falls into pieces, and those at one pace are joined again" {
  // The touching dots make every gap here worth skipping at the stretch's slowest pace, and the
  // last gap is worth skipping at any.
  firings = at_columns([(0, 1), (1, 1), (41, 1), (81, 1), (121, 1), (300, 1)])
  expect runs_of(firings, Profile {}) == [
    Run { start: 0, end: 2, pace: 200 },
    Run { start: 2, end: 5, pace: 100 },
    Run { start: 5, end: 6, pace: 100 },
  ]
}

test "each run goes at the fastest pace that lets all its pins recover" (
  strokes: List<Stroke>,
  direction: Direction,
  figures: Figures,
) {
  (firings, profile) = (firings_of(strokes, direction), figures.profile())
  for run in runs_of(firings, profile) {
    part = firings[run.start..run.end]
    expect pins_recover(part, run.pace, profile.recovery)
    expect run.pace == profile.fastest_pace
      or not pins_recover(part, run.pace - 1, profile.recovery)
  }
}
