// Decides how fast the carriage can cross some firings, which depends on the pins' recovery.
import ../printer { Direction, Firing, Pace, Profile, steps_per_column }
import ./model { apart, is_in_order, lets_pins_recover }

pub type Steps = Int where 0 <= it < 1 << 16

// The steps from one firing to another.
pub fn distance(a: Firing, b: Firing) -> Steps { (Int(a.position) - Int(b.position)).abs() }

// The firings are in order, with at most one for each column.
pub spec fn is_spaced(firings: [Firing]) -> Bool {
  every later in 0..firings.size {
    every earlier in 0..later {
      apart(firings[earlier], firings[later]) >= (later - earlier) * steps_per_column
    }
  }
}

// The firings never turn back, so two that are further apart in the list are so on the paper too.
pub spec fn is_one_way(firings: [Firing]) -> Bool {
  (every later in 0..firings.size {
    every earlier in 0..later { firings[earlier].position < firings[later].position }
  })
    or every later in 0..firings.size {
      every earlier in 0..later { firings[earlier].position > firings[later].position }
    }
}

pub proof fn order_gives_spacing(firings: [Firing], direction: Direction) {
  require is_in_order(firings, direction)
  claim is_spaced(firings) and is_one_way(firings)
}

// Returns the fastest pace at which every pin recovers before it fires again. Slowing down once
// takes no longer than sharing the dots among several passes would, and it adds no travel.
pub fn safe_pace(firings: [Firing], profile: Profile) -> Pace {
  proved require is_spaced(firings)
  claim result >= profile.fastest_pace

  // No pin fires again before its recovery time.
  claim lets_pins_recover(firings, result, profile.recovery)

  reach = profile.recovery.ceil_div(profile.fastest_pace)
  closest = closest_repeat(firings, u32(reach))
  if closest < reach { profile.recovery.ceil_div(closest) } else { profile.fastest_pace }
}

// No pin that fires before the firing at `middle` fires again too soon from there on.
//
// The loops end at the first firing that's far enough away. If each side is safe by itself, the
// nearer ones share no pin, so there are nine at most.
pub fn pins_recover_across(firings: [Firing], middle: Size, pace: Pace, profile: Profile) -> Bool {
  proved require is_one_way(firings) and middle < firings.size
  claim if result
      and lets_pins_recover(firings[..middle], pace, profile.recovery)
      and lets_pins_recover(firings[middle..], pace, profile.recovery) {
    lets_pins_recover(firings, pace, profile.recovery)
  }

  for earlier in reverse 0..middle {
    invariant every done in earlier..middle {
      recovers_for(firings, done, middle, firings.size, pace, profile)
    }

    if distance(firings[earlier], firings[middle]) * pace >= profile.recovery { break }
    for later in middle..firings.size {
      if distance(firings[earlier], firings[later]) * pace >= profile.recovery { break }
      if (firings[earlier].pins & firings[later].pins) != 0 { return false }
    }
  }

  true
}

// The pins of the firing at `at` recover before any of the firings from `start` up to `end`.
spec fn recovers_for(
  firings: [Firing],
  at: Int,
  start: Int,
  end: Int,
  pace: Int,
  profile: Profile,
) -> Bool {
  every later in start..end {
    if (firings[at].pins & firings[later].pins) != 0 {
      apart(firings[at], firings[later]) * pace >= profile.recovery
    }
  }
}

// Returns the least distance between two firings of one pin, or `reach` if that's less.
//
// It compares each firing with the next, then each with the next but one, and so on, since those
// loops have no branches. Firings are at least a column apart, so one round is usually enough.
simd fn closest_repeat(firings: [Firing], reach: u32) -> u32 {
  claim if is_spaced(firings) { repeats_are_apart(firings, firings.size, result) }

  var closest = reach, lag = 1
  while lag < firings.size and lag * steps_per_column < closest {
    // The earlier rounds have covered every smaller lag.
    invariant repeats_are_apart(firings, lag, closest)

    spec before = closest
    for at in lag..firings.size {
      invariant closest <= before

      (earlier, later) = (firings[at - lag], firings[at])
      steps = u32(distance(earlier, later))
      closest = min(closest, if (earlier.pins & later.pins) != 0 { steps } else { reach })
    }

    lag += 1
  }

  closest
}

// Firings of one pin that are fewer than `lag` places apart in the list are `steps` apart or more.
spec fn repeats_are_apart(firings: [Firing], lag: Int, steps: Int) -> Bool {
  every later in 0..firings.size {
    every earlier in 0..later {
      if later - earlier < lag and (firings[earlier].pins & firings[later].pins) != 0 {
        apart(firings[earlier], firings[later]) >= steps
      }
    }
  }
}
