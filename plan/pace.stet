// Decides how fast the carriage crosses a line.
import ../printer { Direction, Firing, Pace, Profile, pin_count, steps_per_column }
import ./model { apart, is_in_order, lets_pins_recover }

type Steps = Int where 0 <= it < 1 << 16

// The steps from one firing to another.
pub fn distance(a: Firing, b: Firing) -> Steps { (Int(a.position) - Int(b.position)).abs() }

// The firings are in order, with at most one for each column.
pub spec fn is_spaced(firings: [Firing]) -> Bool {
  every later in 0..firings.size {
    every earlier in 0..later {
      apart(firings[earlier], firings[later]) >= (later - earlier) * steps_per_column
    }
  }
}

pub proof fn order_gives_spacing(firings: [Firing], direction: Direction) {
  require is_in_order(firings, direction)
  claim is_spaced(firings)
}

// Returns how many firings come before the first gap that's quicker to skip than to cross at
// `pace`.
pub fn count_before_gap(firings: [Firing], pace: Pace, profile: Profile) -> Size {
  claim min(1, firings.size) <= result <= firings.size

  for at in 1..firings.size {
    if is_worth_skipping(distance(firings[at - 1], firings[at]), pace, profile) { return at }
  }

  firings.size
}

// Returns how many firings go in the first run of a stretch whose pins call for `slowest`.
//
// The stretch falls into pieces at the gaps that are worth skipping at that pace. But a piece may
// go faster by itself, and then it takes in the next ones for as long as they go at its pace too.
pub fn count_in_run(firings: [Firing], slowest: Pace, profile: Profile) -> Size {
  proved require is_spaced(firings)
  claim min(1, firings.size) <= result <= firings.size

  var size = count_before_gap(firings, slowest, profile)
  if size == firings.size { return size }
  pace = safe_pace(firings[..size], profile)
  while size < firings.size {
    if is_worth_skipping(distance(firings[size - 1], firings[size]), pace, profile) { break }
    end = size + count_before_gap(firings[size..], slowest, profile)
    if safe_pace(firings[size..end], profile) != pace { break }

    // A pin has to recover across the gap too. Among any ten firings some pin fires twice, so no
    // repeat from further back can be the closest.
    if safe_pace(firings[max(size - pin_count, 0)..end], profile) != pace { break }
    size = end
  }

  size
}

// To skip a gap is to stop, move and start again, and the new pass waits for every pin to recover.
// A pace that's set by the recovery has been rounded up, which is no reason to stop at each column.
fn is_worth_skipping(steps: Steps, pace: Pace, profile: Profile) -> Bool {
  steps * (pace - profile.move_pace) > profile.start_time and steps * (pace - 1) >= profile.recovery
}

// Returns the fastest pace at which every pin recovers before it fires again. Slowing down once
// takes no longer than sharing the dots among several passes would, and it adds no travel.
pub fn safe_pace(firings: [Firing], profile: Profile) -> Pace {
  proved require is_spaced(firings)
  claim result >= profile.fastest_pace

  // No pin fires again before its recovery time.
  claim lets_pins_recover(firings, result, profile.recovery)

  reach = profile.recovery.ceil_div(profile.fastest_pace)
  closest = closest_repeat(firings, u32(reach))
  if closest < reach { profile.recovery.ceil_div(closest) } else { profile.fastest_pace }
}

// Returns the least distance between two firings of one pin, or `reach` if that's less.
//
// It compares each firing with the next, then each with the next but one, and so on, since those
// loops have no branches. Firings are at least a column apart, so one round is usually enough.
simd fn closest_repeat(firings: [Firing], reach: u32) -> u32 {
  claim if is_spaced(firings) { repeats_are_apart(firings, firings.size, result) }

  var closest = reach, lag = 1
  while lag < firings.size and lag * steps_per_column < closest {
    // The earlier rounds have covered every smaller lag.
    invariant repeats_are_apart(firings, lag, closest)

    spec before = closest
    for at in lag..firings.size {
      invariant closest <= before

      (earlier, later) = (firings[at - lag], firings[at])
      steps = u32(distance(earlier, later))
      closest = min(closest, if (earlier.pins & later.pins) != 0 { steps } else { reach })
    }

    lag += 1
  }

  closest
}

// Firings of one pin that are fewer than `lag` places apart in the list are `steps` apart or more.
spec fn repeats_are_apart(firings: [Firing], lag: Int, steps: Int) -> Bool {
  every later in 0..firings.size {
    every earlier in 0..later {
      if later - earlier < lag and (firings[earlier].pins & firings[later].pins) != 0 {
        apart(firings[earlier], firings[later]) >= steps
      }
    }
  }
}
