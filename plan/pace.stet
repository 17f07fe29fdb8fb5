// Decides how fast the carriage crosses a line.
import ../printer { Firing, Pace, Profile, steps_per_column }

type Steps = Int where 0 <= it < 1 << 16

// The steps from one firing to another.
pub fn distance(a: Firing, b: Firing) -> Steps { (Int(a.position) - Int(b.position)).abs() }

// Returns how many firings come before the first gap that's quicker to skip, by stopping, moving
// and starting again, than to cross in a pass.
pub fn count_before_gap(firings: [Firing], profile: Profile) -> Size {
  saved_per_step = profile.fastest_pace - profile.move_pace
  for at in 1..firings.size {
    if distance(firings[at - 1], firings[at]) * saved_per_step > profile.start_time { return at }
  }

  firings.size
}

// Returns the fastest pace at which every pin recovers before it fires again. Slowing down once
// takes no longer than sharing the dots among several passes would, and it adds no travel.
pub fn safe_pace(firings: [Firing], profile: Profile) -> Pace {
  reach = profile.recovery.ceil_div(profile.fastest_pace)
  closest = closest_repeat(firings, u32(reach))
  if closest < reach { profile.recovery.ceil_div(closest) } else { profile.fastest_pace }
}

// Returns the least distance between two firings of one pin, or `reach` if that's less.
//
// It compares each firing with the next, then each with the next but one, and so on, since those
// loops have no branches. Firings are at least a column apart, so one round is usually enough.
simd fn closest_repeat(firings: [Firing], reach: u32) -> u32 {
  var closest = reach, lag = 1
  while lag < firings.size and lag * steps_per_column < closest {
    for at in lag..firings.size {
      (earlier, later) = (firings[at - lag], firings[at])
      steps = u32(distance(earlier, later))
      closest = min(closest, if (earlier.pins & later.pins) != 0 { steps } else { reach })
    }

    lag += 1
  }

  closest
}
