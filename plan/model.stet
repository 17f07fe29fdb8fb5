// What the printer does with its commands, and what it may be sent, as the proofs see it.
//
// The claims are only as good as this file, so it's written from printer.stet, and calls nothing
// in the planner.
import ../bitmap { Bitmap }
import ../printer { Command, Direction, Firing, Pass, Profile, steps_per_column }

// What follows from the commands so far. A real printer may take longer over them, so its head is
// no hotter than `heat`, and all its pins are ready once `recovering` has passed.
pub spec data State {
  position: Int?,  // This is none until the carriage has been homed.
  heat: Int,
  recovering: Int,
}

// A printer whose past isn't known, as at the start or after a fault. Only safe commands were ever
// sent to it, so at worst it has just fired and is at its limit.
pub spec fn unknown(profile: Profile) -> State {
  State { position: none, heat: profile.heat_limit, recovering: profile.recovery }
}

// The command can be sent to a printer in this state.
pub spec fn allows(state: State, command: Command, profile: Profile) -> Bool {
  match command {
    :home | :load | :feed(_) | :rest(_) | :eject => true
    :move(_) => state.position is not none
    :pass(pass) => allows_pass(waited(state, profile.start_time), pass, profile)
  }
}

// `state` is as the pass takes its first step.
pub spec fn allows_pass(state: State, pass: Pass, profile: Profile) -> Bool {
  pass.firings.size > 0
    and state.position == Int(pass.firings[0].position)
    and is_in_order(pass.firings, pass.direction)
    and pass.pace >= profile.fastest_pace
    and state.recovering == 0
    and lets_pins_recover(pass.firings, pass.pace, profile.recovery)
    and stays_cool(pass.firings, pass.pace, state.heat, profile)
}

// The state once the printer has confirmed a command.
pub spec fn confirmed(state: State, command: Command, profile: Profile) -> State {
  match command {
    :home => State { ..state, position: 0 }
    :load | :eject => state
    :feed(rows) => waited(state, rows * profile.feed_pace)
    :move(to) => {
      from = state.position else return state
      State { ..waited(state, max(to - from, from - to) * profile.move_pace), position: Int(to) }
    }
    :rest(time) => waited(state, time)
    :pass(pass) => {
      final = pass.firings.last() else return state
      start = waited(state, profile.start_time).heat
      State {
        ..state,
        position: Int(final.position),
        heat: level_after(pass.firings.size, pass.firings, pass.pace, start, profile.strike_heat),
        recovering: profile.recovery,
      }
    }
  }
}

pub spec fn waited(state: State, time: Int) -> State {
  State { ..state, heat: max(state.heat - time, 0), recovering: max(state.recovering - time, 0) }
}

// No firing of a pass takes a head that starts at `start` over its limit.
pub spec fn stays_cool(firings: [Firing], pace: Int, start: Int, profile: Profile) -> Bool {
  every count in 1..=firings.size {
    level_after(count, firings, pace, start, profile.strike_heat) <= profile.heat_limit
  }
}

// The heat of a head that starts at `start`, just after the first `count` firings of a pass.
pub spec fn level_after(
  count: Int,
  firings: [Firing],
  pace: Int,
  start: Int,
  strike_heat: Int,
) -> Int {
  if count <= 0 or count > firings.size { return start }
  steps = Int(firings[count - 1].position) - firings[max(count - 2, 0)].position
  cooled = level_after(count - 1, firings, pace, start, strike_heat) - max(steps, -steps) * pace
  max(cooled, 0) + firings[count - 1].pins.count_ones() * strike_heat
}

// No pin fires twice in a pass within its recovery time.
pub spec fn lets_pins_recover(firings: [Firing], pace: Int, recovery: Int) -> Bool {
  every later in 0..firings.size {
    every earlier in 0..later {
      if (firings[earlier].pins & firings[later].pins) != 0 {
        apart(firings[earlier], firings[later]) * pace >= recovery
      }
    }
  }
}

pub spec fn apart(a: Firing, b: Firing) -> Int {
  max(Int(a.position) - b.position, Int(b.position) - a.position)
}

// How many steps to the right of home a firing's dots land.
pub spec fn landing(firing: Firing, direction: Direction, offset: Int) -> Int {
  firing.position + (if direction is :leftward { offset } else { 0 })
}

// How many of the firings make this pin strike the paper at this step.
pub spec fn hits(firings: [Firing], direction: Direction, offset: Int, step: Int, pin: Int) -> Int {
  firings.count(firing => landing(firing, direction, offset) == step and has_bit(firing.pins, pin))
}

// How many strikes a form needs at a place. That's one at each dot, and none anywhere else, which
// includes the steps between two columns.
pub spec fn wanted(dots: Bitmap, step: Int, row: Int) -> Int {
  if step % steps_per_column == 0 and dots.is_dot(step / steps_per_column, row) { 1 } else { 0 }
}

// Each firing is at least a column further on than the one before.
pub spec fn is_in_order(firings: [Firing], direction: Direction) -> Bool {
  every at in 1..firings.size {
    steps = Int(firings[at].position) - firings[at - 1].position
    (if direction is :leftward { -steps } else { steps }) >= steps_per_column
  }
}
