// Splits and delays passes, so that the head stays within its heat limit.
import ../printer { Firing, Heat, Micros, Pace, Profile }
import ./model { level_after }
import ./pace { distance }

// Firings that are a column apart can't number more, since a position has 16 bits.
pub const most_firings = 1 << 14

// The first `count` firings can be one pass, after this rest. They leave the head at `heat_after`.
pub data Allowance { count: Size, rest: Micros, heat_after: Heat }

// Decides how much of a run of firings the next pass takes. `heat` is what the head would have at
// the first firing if it didn't rest.
//
// The pass takes all that it could if the head first cooled to the profile's `resume_heat`, and the
// head then rests only as long as those firings need.
pub fn allowance(firings: [Firing], pace: Pace, heat: Heat, profile: Profile) -> Allowance {
  require not firings.is_empty()
  proved require firings.size <= most_firings
  claim never panics

  // Every pass gets something done.
  claim 1 <= result.count <= firings.size

  // No firing takes the head over its limit, and the estimate that's handed on is exact.
  claim every count in 1..=result.count {
    level_after(count, firings, pace, heat - result.rest, profile.strike_heat) <= profile.heat_limit
  }

  claim result.heat_after
    == level_after(result.count, firings, pace, heat - result.rest, profile.strike_heat)

  // The head never rests to below `resume_heat`.
  claim result.rest <= max(heat - profile.resume_heat, 0)

  // `level` follows a head that starts at `resume_heat` at most. `rise` is the heat that was added
  // less the heat that was shed, which is the change in a head too warm to go cold on the way.
  var level: Int = min(heat, profile.resume_heat), rise = 0, highest_rise = 0
  var count: Size = 0, previous = firings[0]
  spec coolest = level
  for at, firing in firings {
    invariant count == at and previous == firings[max(at - 1, 0)]
    invariant rise >= -at * (1 << 48)
    invariant 0 <= level <= profile.heat_limit and coolest + rise <= level
    invariant 0 <= highest_rise <= profile.heat_limit - coolest and rise <= highest_rise

    // The rest isn't known yet, so these speak of every heat that it could leave the head with.
    invariant every start in coolest..=heat {
      level_after(at, firings, pace, start, profile.strike_heat) == max(level, start + rise)
    }

    invariant every start in coolest..=heat {
      every done in 1..=at {
        level_after(done, firings, pace, start, profile.strike_heat)
          <= max(profile.heat_limit, start + highest_rise)
      }
    }

    shed = distance(previous, firing) * pace
    added = firing.pins.count_ones() * profile.strike_heat
    next_level = max(level - shed, 0) + added
    if next_level > profile.heat_limit { break }
    level = next_level
    rise += added - shed
    highest_rise = max(highest_rise, rise)
    previous = firing
    count += 1
  }

  rest = max(heat + highest_rise - profile.heat_limit, 0)
  Allowance { count, rest, heat_after: max(level, heat - rest + rise) }
}
