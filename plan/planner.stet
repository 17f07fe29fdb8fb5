// Turns a form's dots into feeds, moves, rests and passes.
import ../bitmap { Bitmap }
import ../printer { Direction, Fault, Firing, Heat, Micros, Pace, Pass, Position, Profile }
import ./heat { allowance, later_firings_add_nothing }
import ./lines { find_lines, write_firings }
import ./link { Link, counts_passes }
import ./model { State, is_in_order, lets_pins_recover, level_after, stays_cool, unknown }
import ./pace { count_before_gap, order_gives_spacing, safe_pace }
import ./route { choose_directions }

// What's known of the head. The real one is never hotter than `heat`, and all its pins will be
// ready once `recovering` has passed.
pub type Head { position: Position, heat: Heat, recovering: Micros }

// What's known of the head is what follows from the commands that were sent.
pub spec fn Head.matches(self, state: State) -> Bool {
  state.position == Int(@position) and state.heat == @heat and state.recovering == @recovering
}

// A head that has just been homed. Nothing is known of its past, so this assumes the worst.
pub fn Head.homed(profile: Profile) -> Head {
  claim result.matches(State { ..unknown(profile), position: 0 })

  Head { position: 0, heat: profile.heat_limit, recovering: profile.recovery }
}

// Sends the commands that strike `dots` on a form that has just been loaded. A pass borrows its
// firings from one buffer, so the memory that this takes doesn't grow with the number of dots.
pub fn Head.print(edit self, dots: Bitmap, edit link: Link) fails Fault {
  proved require @matches(link.state)
  claim if succeeds { @matches(link.state) } else { link.state == unknown(link.profile) }
  claim counts_passes(old link.passes, link.passes)

  profile = link.profile
  lines = find_lines(dots)
  directions = choose_directions(lines, @position, profile.offset)
  var buffer = List.filled(dots.width, Firing { position: 0, pins: 0 }), row = 0
  for at, line in lines {
    invariant @matches(link.state)

    if line.row > row {
      link.send(:feed(line.row - row))
      @wait((line.row - row) * profile.feed_pace)
      row = line.row
    }

    count = write_firings(dots, line, directions[at], profile.offset, edit buffer)
    var left = buffer[..count]
    while not left.is_empty() {
      invariant @matches(link.state) and is_in_order(left, directions[at])
      decreases left.size

      size = count_before_gap(left, profile)
      @print_run(left[..size], directions[at], edit link)
      left = left[size..]
    }
  }
}

// Prints firings that have no wide gap, in as many passes as the heat calls for. The passes follow
// one another in the same direction, so a split adds no travel.
fn Head.print_run(edit self, firings: [Firing], direction: Direction, edit link: Link) fails Fault {
  proved require @matches(link.state) and is_in_order(firings, direction)
  claim if succeeds { @matches(link.state) } else { link.state == unknown(link.profile) }
  claim counts_passes(old link.passes, link.passes)

  profile = link.profile
  proof order_gives_spacing(firings, direction)
  pace = safe_pace(firings, profile)
  var left = firings
  while not left.is_empty() {
    invariant @matches(link.state) and is_in_order(left, direction)
    invariant lets_pins_recover(left, pace, profile.recovery)
    decreases left.size

    start = left[0].position
    if start != @position {
      link.send(:move(start))
      @wait((Int(start) - @position).abs() * profile.move_pace)
      @position = start
    }

    (rest, count) = @plan_pass(left, pace, profile)
    if rest > 0 { link.send(:rest(rest)) }
    link.send(:pass(Pass { direction, pace, firings: left[..count] }))
    left = left[count..]
  }
}

// Returns the rest before the next pass and the number of firings in it, and brings the head up to
// the end of that pass.
fn Head.plan_pass(edit self, firings: [Firing], pace: Pace, profile: Profile) -> (Micros, Size) {
  require not firings.is_empty()
  claim 1 <= result.1 <= firings.size

  // After the rest, every pin is ready and the pass stays within the limit.
  spec pass = firings[..result.1]
  spec start = max(old @heat - result.0 - profile.start_time, 0)
  claim old @recovering <= result.0 + profile.start_time and stays_cool(pass, pace, start, profile)
  claim @heat == level_after(pass.size, pass, pace, start, profile.strike_heat)
  claim @position == pass[pass.size - 1].position and @recovering == profile.recovery

  to_recover = max(@recovering - profile.start_time, 0)
  @wait(to_recover + profile.start_time)
  allowed = allowance(firings, pace, @heat, profile)
  proof later_firings_add_nothing(
    allowed.count,
    firings,
    pace,
    @heat - allowed.rest,
    profile.strike_heat,
  )
  @position = firings[allowed.count - 1].position
  @heat = allowed.heat_after
  @recovering = profile.recovery
  (to_recover + allowed.rest, allowed.count)
}

fn Head.wait(edit self, time: Size) {
  @heat = max(@heat - time, 0)
  @recovering = max(@recovering - time, 0)
}
