// What the printer does with its commands, and what it may be sent, as the proofs see it.
//
// The claims are only as good as this file, so it's written from printer.stet, and calls nothing
// in the planner.
import ../bitmap { Bitmap }
import ../printer { Command, Direction, Firing, Pass, Profile, max_offset, steps_per_column }

// What follows from the commands so far. A real printer may take longer over them, so its head is
// no hotter than `heat`, and all its pins are ready once `recovering` has passed.
pub spec data State {
  position: Int?,  // This is none until the carriage has been homed.
  heat: Int,
  recovering: Int,
  row: Int?,  // The row under the top pin. This is none unless there's a form to print on.
  sheets: List<Sheet>,  // Every form that has been loaded.
}

// The passes that were sent while one form was in the printer.
pub spec data Sheet { passes: List<SentPass> }

pub spec data SentPass { row: Int, direction: Direction, firings: List<Firing> }

// A printer whose past isn't known, as at the start or after a fault. Only safe commands were ever
// sent to it, so at worst it has just fired and is at its limit.
pub spec fn unknown(sheets: [Sheet], profile: Profile) -> State {
  State {
    position: none,
    heat: profile.heat_limit,
    recovering: profile.recovery,
    row: none,
    sheets,
  }
}

pub spec fn is_unknown(state: State, profile: Profile) -> Bool {
  state == unknown(state.sheets, profile)
}

// The command can be sent to a printer in this state.
pub spec fn allows(state: State, command: Command, profile: Profile) -> Bool {
  match command {
    :home => true
    // The power may have dipped, and then the printer refuses all else until it's homed.
    _ if state.position is none => false
    :load | :rest(_) | :eject => true
    :feed(_) => state.row is not none
    :move(to) => is_on_rail(to, profile.columns)
    :pass(pass) => allows_pass(waited(state, profile.start_time), pass, profile)
  }
}

// `state` is as the pass takes its first step.
pub spec fn allows_pass(state: State, pass: Pass, profile: Profile) -> Bool {
  pass.firings.size > 0
    and state.row is not none
    and state.position == Int(pass.firings[0].position)
    and is_in_order(pass.firings, pass.direction)
    and are_on_rail(pass.firings, profile.columns)
    and pass.pace >= profile.fastest_pace
    and state.recovering == 0
    and lets_pins_recover(pass.firings, pass.pace, profile.recovery)
    and stays_cool(pass.firings, pass.pace, state.heat, profile)
}

// The carriage can go there in a printer whose paper has this many columns.
pub spec fn is_on_rail(position: Int, columns: Int) -> Bool {
  -max_offset <= position <= columns * steps_per_column + max_offset
}

pub spec fn are_on_rail(firings: [Firing], columns: Int) -> Bool {
  every firing in firings { is_on_rail(firing.position, columns) }
}

// The state once the printer has confirmed a command.
pub spec fn confirmed(state: State, command: Command, profile: Profile) -> State {
  match command {
    :home => State { ..state, position: 0 }
    :load => State { ..state, row: 0, sheets: state.sheets + [Sheet { passes: [] }] }
    :eject => State { ..state, row: none }
    :feed(rows) => {
      row = state.row else return state
      State { ..waited(state, rows * profile.feed_pace), row: row + rows }
    }
    :move(to) => {
      from = state.position else return state
      State { ..waited(state, max(to - from, from - to) * profile.move_pace), position: Int(to) }
    }
    :rest(time) => waited(state, time)
    :pass(pass) => {
      final = pass.firings.last() else return state
      start = waited(state, profile.start_time).heat
      State {
        ..state,
        position: Int(final.position),
        heat: level_after(pass.firings.size, pass.firings, pass.pace, start, profile.strike_heat),
        recovering: profile.recovery,
        sheets: marked(state, pass),
      }
    }
  }
}

// The state once a command has had any other answer. A pass counts against its sheet, since some or
// all of it may have been struck. A form that may have been loaded is left out, since it's blank.
pub spec fn unconfirmed(state: State, command: Command, profile: Profile) -> State {
  unknown(if command is :pass(pass) { marked(state, pass) } else { state.sheets }, profile)
}

// The sheets, with a pass added to the last.
spec fn marked(state: State, pass: Pass) -> [Sheet] {
  row = state.row else return state.sheets
  sheet = state.sheets.last() else return state.sheets
  sent = SentPass { row, direction: pass.direction, firings: pass.firings }
  state.sheets.with_item_at(state.sheets.size - 1, Sheet { passes: sheet.passes + [sent] })
}

pub spec fn waited(state: State, time: Int) -> State {
  State { ..state, heat: max(state.heat - time, 0), recovering: max(state.recovering - time, 0) }
}

// No firing of a pass takes a head that starts at `start` over its limit.
pub spec fn stays_cool(firings: [Firing], pace: Int, start: Int, profile: Profile) -> Bool {
  every count in 1..=firings.size {
    level_after(count, firings, pace, start, profile.strike_heat) <= profile.heat_limit
  }
}

// The heat of a head that starts at `start`, just after the first `count` firings of a pass.
pub spec fn level_after(
  count: Int,
  firings: [Firing],
  pace: Int,
  start: Int,
  strike_heat: Int,
) -> Int {
  if count <= 0 or count > firings.size { return start }
  steps = Int(firings[count - 1].position) - firings[max(count - 2, 0)].position
  cooled = level_after(count - 1, firings, pace, start, strike_heat) - max(steps, -steps) * pace
  max(cooled, 0) + firings[count - 1].pins.count_ones() * strike_heat
}

// No pin fires twice in a pass within its recovery time.
pub spec fn lets_pins_recover(firings: [Firing], pace: Int, recovery: Int) -> Bool {
  every later in 0..firings.size {
    every earlier in 0..later {
      if (firings[earlier].pins & firings[later].pins) != 0 {
        apart(firings[earlier], firings[later]) * pace >= recovery
      }
    }
  }
}

pub spec fn apart(a: Firing, b: Firing) -> Int {
  max(Int(a.position) - b.position, Int(b.position) - a.position)
}

// How many steps to the right of home a firing's dots land.
pub spec fn landing(firing: Firing, direction: Direction, offset: Int) -> Int {
  firing.position + (if direction is :leftward { offset } else { 0 })
}

// How many of the firings make this pin strike the paper at this step.
pub spec fn hits(firings: [Firing], direction: Direction, offset: Int, step: Int, pin: Int) -> Int {
  firings.count(firing => landing(firing, direction, offset) == step and has_bit(firing.pins, pin))
}

// How many times a sheet was struck at one place.
pub spec fn times_struck(sheet: Sheet, offset: Int, step: Int, row: Int) -> Int {
  sheet.passes.sum(pass => hits(pass.firings, pass.direction, offset, step, row - pass.row))
}

// Each of the dots was struck on the sheet exactly once, in its place, and nothing else was.
pub spec fn is_copy(sheet: Sheet, dots: Bitmap, offset: Int) -> Bool {
  every step: Int {
    every row: Int {
      times_struck(sheet, offset, step, row) == wanted(dots, step, row)
    }
  }
}

// How many strikes a form needs at a place. That's one at each dot, and none anywhere else, which
// includes the steps between two columns.
pub spec fn wanted(dots: Bitmap, step: Int, row: Int) -> Int {
  if step % steps_per_column == 0 and dots.is_dot(step / steps_per_column, row) { 1 } else { 0 }
}

// Each firing is at least a column further on than the one before.
pub spec fn is_in_order(firings: [Firing], direction: Direction) -> Bool {
  every at in 1..firings.size {
    steps = Int(firings[at].position) - firings[at - 1].position
    (if direction is :leftward { -steps } else { steps }) >= steps_per_column
  }
}
