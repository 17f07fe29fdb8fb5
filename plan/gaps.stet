// Decides which of a line's gaps the carriage skips, by stopping, moving and starting again.
//
// The slower a pass goes, the narrower the gaps that are worth skipping. But its pace depends on
// which firings it has. So a line is divided in these steps:
//
//     stretch   The firings between two gaps that are worth skipping at any pace. Its slowest pace
//               is the one that its pins would call for if it were all one pass.
//     piece     The firings of a stretch between two gaps that are worth skipping at that slowest
//               pace. By itself, a piece may be able to go faster.
//     run       A piece, and those after it that go at the same pace and are better reached without
//               a stop. The gaps within a run are crossed, and those between runs are skipped.
//     pass      One command to the printer. A run is one pass, unless heat.stet has to split it.
import ../printer { Firing, Pace, Profile }
import ./model { lets_pins_recover }
import ./pace { Steps, distance, is_one_way, is_spaced, pins_recover_across, safe_pace }

// A line's firings from `start` up to `end`, and the fastest pace that's safe for them.
pub data Run { start: Size, end: Size, pace: Pace }

// Replaces `runs` with the line's. The caller keeps that list, so that a line allocates nothing.
pub fn write_runs(firings: [Firing], profile: Profile, edit runs: List<Run>) {
  proved require is_spaced(firings) and is_one_way(firings)

  // Each firing is in one run, in order, and no run fires a pin before it has recovered.
  claim are_safe_runs(runs, firings, profile) and end_of(runs, runs.size) == firings.size

  runs.clear()
  var done: Size = 0
  while done < firings.size {
    decreases firings.size - done

    stretch_end = done + count_before_gap(firings[done..], profile.fastest_pace, profile)
    add_stretch(edit runs, firings, done, stretch_end, profile)
    done = stretch_end
  }
}

// Adds each piece of the stretch from `start` up to `end` to the last run, or else as a new one.
fn add_stretch(edit runs: List<Run>, firings: [Firing], start: Size, end: Size, profile: Profile) {
  proved require is_spaced(firings) and is_one_way(firings) and start < end <= firings.size
  proved require are_safe_runs(runs, firings, profile) and end_of(runs, runs.size) == start
  claim are_safe_runs(runs, firings, profile) and end_of(runs, runs.size) == end

  slowest = safe_pace(firings[start..end], profile)
  var done = start
  while done < end {
    invariant are_safe_runs(runs, firings, profile) and end_of(runs, runs.size) == done
    decreases end - done

    size = count_before_gap(firings[done..end], slowest, profile)
    pace = if size == end - start {
      slowest
    } else {
      safe_pace(firings[done..done + size], profile)
    }

    piece = Run { start: done, end: done + size, pace }
    if done > start and can_join(runs[runs.size - 1], piece, firings, profile) {
      runs[runs.size - 1].end = piece.end
    } else {
      runs.push(piece)
    }

    done = piece.end
  }
}

// A run takes in the next piece if they go at one pace, the gap is no quicker to skip at that pace,
// and every pin can recover across it.
fn can_join(run: Run, piece: Run, firings: [Firing], profile: Profile) -> Bool {
  proved require is_one_way(firings) and run.end == piece.start
  proved require is_safe(run, firings, profile) and is_safe(piece, firings, profile)
  claim if result { is_safe(Run { ..run, end: piece.end }, firings, profile) }

  gap = distance(firings[run.end - 1], firings[piece.start])
  piece.pace == run.pace
    and not is_worth_skipping(gap, run.pace, profile)
    and pins_recover_across(firings[run.start..piece.end], run.end - run.start, run.pace, profile)
}

// Returns how many firings come before the first gap that's quicker to skip than to cross at
// `pace`.
fn count_before_gap(firings: [Firing], pace: Pace, profile: Profile) -> Size {
  claim min(1, firings.size) <= result <= firings.size

  for at in 1..firings.size {
    if is_worth_skipping(distance(firings[at - 1], firings[at]), pace, profile) { return at }
  }

  firings.size
}

// A new pass takes time to start, and waits for every pin to recover. A pace that's set by the
// recovery has been rounded up, which is no reason to stop at each column.
fn is_worth_skipping(steps: Steps, pace: Pace, profile: Profile) -> Bool {
  steps * (pace - profile.move_pace) > profile.start_time and steps * (pace - 1) >= profile.recovery
}

// The first `count` runs end here.
pub spec fn end_of(runs: [Run], count: Int) -> Int { runs.get(count - 1)?.end else 0 }

pub spec fn are_safe_runs(runs: [Run], firings: [Firing], profile: Profile) -> Bool {
  every at, run in runs {
    run.start == end_of(runs, at) and is_safe(run, firings, profile)
  }
}

spec fn is_safe(run: Run, firings: [Firing], profile: Profile) -> Bool {
  run.start < run.end <= firings.size
    and run.pace >= profile.fastest_pace
    and lets_pins_recover(firings[run.start..run.end], run.pace, profile.recovery)
}
