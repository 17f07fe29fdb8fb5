// A printer in memory, for previews and tests. It can be told when to fail, and it panics if it's
// sent anything that would damage a real printer or misplace a dot.
//
// It judges the planner, so it works everything out for itself, one pin at a time.

pub module

import ./bitmap { Bitmap }
import ./printer { Command, Fault, Pass, Printer, Profile, max_offset, pin_count, steps_per_column }

pub type Simulator {
  profile: Profile,

  // Every form that has been loaded, with the dots that were struck on it.
  pub readonly sheets: List<Bitmap> = [],

  // These leave out homing, loading and ejecting, for which a profile has no figures.
  pub readonly passes: Int = 0,
  pub readonly travel: Int = 0,   // Steps of the carriage, printing or not.
  pub readonly rested: Int = 0,   // Microseconds.
  pub readonly elapsed: Int = 0,  // Microseconds.
  pub readonly heat: Int = 0,
  pub readonly peak_heat: Int = 0,

  position: Int? = none,  // This is none until the carriage has been homed.
  row: Int? = none,       // This is none unless there's a form to print on.
  has_dipped: Bool = false,
  ready_at: [Int; pin_count] = [0; pin_count],
  coming: ComingFault? = none,
}

data ComingFault { fault: Fault, events_left: Size }

pub fn Simulator.new(profile: Profile = Profile {}) -> Simulator { Simulator { profile } }

// Lets this many events go well, and has a fault stop the next. The start of a command, each of its
// firings and its answer are events, so a command can be left undone, half done or unconfirmed.
pub fn Simulator.fail_after(edit self, events: Size, fault: Fault) {
  @coming = ComingFault { fault, events_left: events }
}

pub Simulator is Printer {
  fn run(edit self, command: Command) -> Printer.run {
    @carry_out(command) catch fault {
      return match fault {
        :paper_out => {
          @row = none
          :paper_out
        }
        :power_dip => {
          @position = none
          @has_dipped = true
          :power_dip
        }
        :no_answer => :malformed
      }
    }

    :done
  }
}

fn Simulator.carry_out(edit self, command: Command) fails Fault {
  if @has_dipped and command is not :home { fail Fault.power_dip }
  @count_event()
  match command {
    :home => {
      @position = 0
      @has_dipped = false
    }
    :load => {
      @sheets.push(Bitmap.blank(@profile.columns, @profile.rows))
      @row = 0
    }
    :feed(rows) => {
      @row = (@row else panic("a feed with no form loaded")) + rows
      @wait(rows * @profile.feed_pace)
    }
    :move(position) => @travel_to(position, @profile.move_pace)
    :rest(time) => {
      @rested += time
      @wait(time)
    }
    :pass(pass) => @print(pass)
    :eject => @row = none
  }

  @count_event()
}

fn Simulator.count_event(edit self) fails Fault {
  coming = @coming else return
  if coming.events_left == 0 {
    @coming = none
    fail coming.fault
  }

  @coming = ComingFault { ..coming, events_left: coming.events_left - 1 }
}

fn Simulator.print(edit self, pass: Pass) fails Fault {
  top_row = @row else panic("a pass with no form loaded")
  if pass.pace < @profile.fastest_pace { panic("a pass is faster than the carriage can go") }
  @passes += 1
  @wait(@profile.start_time)
  for firing in pass.firings {
    @count_event()
    (is_ahead, landing) = match pass.direction {
      :rightward => (firing.position >= @carriage(), Int(firing.position))
      :leftward => (firing.position <= @carriage(), Int(firing.position) + @profile.offset)
    }

    if not is_ahead { panic("a firing is behind the carriage") }
    if landing % steps_per_column != 0 { panic("a dot landed between two columns") }
    @travel_to(firing.position, pass.pace)
    for pin in 0..pin_count {
      if ((firing.pins >> pin) & 1) == 1 { @strike(pin, landing / steps_per_column, top_row + pin) }
    }
  }
}

fn Simulator.strike(edit self, pin: Int, column: Int, row: Int) {
  if @elapsed < @ready_at[pin] { panic("a pin fired before it had recovered") }
  @ready_at[pin] = @elapsed + @profile.recovery

  @heat += @profile.strike_heat
  if @heat > @profile.heat_limit { panic("the head overheated") }
  @peak_heat = max(@peak_heat, @heat)

  edit sheet = @sheets[@sheets.size - 1]
  if not (0 <= column < sheet.width and row < sheet.height) { panic("a pin missed the paper") }
  if sheet.has_dot(column, row) { panic("a dot was struck twice") }
  sheet.set(column, row)
}

fn Simulator.carriage(self) -> Int { @position else panic("the carriage hasn't been homed") }

fn Simulator.travel_to(edit self, position: Int, pace: Int) {
  if not (-max_offset <= position <= @profile.columns * steps_per_column + max_offset) {
    panic("the carriage hit the end of its rail")
  }

  steps = (position - @carriage()).abs()
  @position = position
  @travel += steps
  @wait(steps * pace)
}

fn Simulator.wait(edit self, time: Int) {
  @elapsed += time
  @heat = max(@heat - time, 0)
}
