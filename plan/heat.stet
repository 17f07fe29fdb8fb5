// Splits and delays passes, so that the head stays within its heat limit.
import ../printer { Firing, Heat, Micros, Pace, Profile }
import ./pace { distance }

// The first `count` firings can be one pass, after this rest. They leave the head at `heat_after`.
pub data Allowance { count: Size, rest: Micros, heat_after: Heat }

// Decides how much of a run of firings the next pass takes. `heat` is what the head would have at
// the first firing if it didn't rest.
//
// The pass takes all that it could if the head first cooled to the profile's `resume_heat`, and the
// head then rests only as long as those firings need.
pub fn allowance(firings: [Firing], pace: Pace, heat: Heat, profile: Profile) -> Allowance {
  require not firings.is_empty()

  // `level` follows a head that starts at `resume_heat` at most. `rise` is the heat that was added
  // less the heat that was shed, which is the change in a head too warm to go cold on the way.
  var level: Int = min(heat, profile.resume_heat), rise = 0, highest_rise = 0
  var count: Size = 0, previous = firings[0]
  for firing in firings {
    shed = distance(previous, firing) * pace
    added = firing.pins.count_ones() * profile.strike_heat
    next_level = max(level - shed, 0) + added
    if next_level > profile.heat_limit { break }
    level = next_level
    rise += added - shed
    highest_rise = max(highest_rise, rise)
    previous = firing
    count += 1
  }

  rest = max(heat + highest_rise - profile.heat_limit, 0)
  Allowance { count, rest, heat_after: max(level, heat - rest + rise) }
}
