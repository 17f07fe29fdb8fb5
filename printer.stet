// The invented printer: what it can be told, what it answers, and the figures on its data sheet.
//
// Its head has nine pins in an upright line, one row apart. The carriage takes the head across the
// paper in steps of a quarter of a column, and the paper only feeds forward.

pub module

import ./bitmap { Height, Width }

pub const pin_count = 9
pub const steps_per_column = 4

// Bit 0 is the top pin, which strikes the row that the paper was fed to.
pub type Pins = u16 where it < 1 << pin_count

// The carriage's distance in steps to the right of home, which is over column 0. Its rail goes
// `max_offset` steps past both edges of the paper, so that an offset can be corrected there too.
pub type Position = i16

pub type Offset = Int where -max_offset <= it <= max_offset
pub const max_offset = 64

// A time in microseconds.
pub type Micros = Int where 0 <= it < 1 << 32

// The microseconds that a motor takes for each step or row.
pub type Pace = Int where 1 <= it < 1 << 32

// Heat is measured by the microseconds that the head takes to shed it. So the head loses one unit
// in each microsecond, printing or not, until it's cold at 0.
pub type Heat = Int where 0 <= it < 1 << 32

// The defaults describe a printer of 120 columns and 72 rows to the inch, with 8 by 11 inch forms.
// A real printer may take longer than these times, since that only leaves its head cooler.
pub data Profile {
  columns: Width = 960,
  rows: Height = 792,

  // How many steps to the right of the carriage a dot lands in a leftward pass.
  offset: Offset = 3,

  fastest_pace: Pace = 100,     // The least time for each step of a pass.
  move_pace: Pace = 40,         // The time for each step of a move.
  feed_pace: Pace = 2500,       // The time for each row of a feed.
  start_time: Micros = 20_000,  // The time from a pass's command to its first step.
  recovery: Micros = 800,       // The least time between two firings of one pin.

  strike_heat: Heat = 300,  // What one pin adds when it fires.
  heat_limit: Heat = 1_500_000,

  // The driver delays a pass until the head is this cool at most. If the pass would still overheat
  // it, the pass is split. A lower figure gives fewer passes and longer pauses.
  resume_heat: Heat = 750_000,
} where resume_heat + pin_count * strike_heat <= heat_limit

// A form of this size fits on the paper.
internal fn Profile.takes(self, width: Width, height: Height) -> Bool {
  width <= @columns and height <= @rows
}

pub type Direction = rightward | leftward

pub data Firing { position: Position, pins: Pins }

// One run of the carriage at a steady pace. It starts where the carriage is, fires at each position
// in turn, and stops at the last.
pub data Pass { direction: Direction, pace: Pace, firings: [Firing] }

pub type Command =
  | home            // Takes the carriage to position 0, from wherever it is.
  | load            // Ejects any form, and puts row 0 of a fresh one under the top pin.
  | feed(Height)    // Moves the paper on by this many rows.
  | move(Position)  // Takes the carriage there without printing.
  | rest(Micros)    // Does nothing for this long.
  | pass(Pass)
  | eject

pub port Printer {
  // Carries out a command, and answers when it's over. After any answer but :done, none, some or
  // all of it was carried out. A power dip makes the printer lose its position, and it answers
  // :power_dip to everything else until it's sent :home.
  run(command: Command) within forever -> done | paper_out | power_dip
}

pub type Fault = paper_out | power_dip | no_answer

Fault is Shown {
  fn text(self) -> Text {
    match self {
      :paper_out => "the paper ran out"
      :power_dip => "the power dipped"
      :no_answer => "the printer didn't answer"
    }
  }
}
