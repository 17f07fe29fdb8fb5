// Turns a form's dots into feeds, moves, rests and passes.
import ../bitmap { Bitmap }
import ../printer { Direction, Fault, Firing, Heat, Micros, Pace, Pass, Position, Profile }
import ./heat { allowance }
import ./lines { find_lines, write_firings }
import ./link { Link, counts_passes }
import ./pace { count_before_gap, safe_pace }
import ./route { choose_directions }

// What's known of the head. The real one is never hotter than `heat`, and all its pins will be
// ready once `recovering` has passed.
pub type Head { position: Position, heat: Heat, recovering: Micros }

// A head that has just been homed. Nothing is known of its past, so this assumes the worst.
pub fn Head.homed(profile: Profile) -> Head {
  Head { position: 0, heat: profile.heat_limit, recovering: profile.recovery }
}

// Sends the commands that strike `dots` on a form that has just been loaded. A pass borrows its
// firings from one buffer, so the memory that this takes doesn't grow with the number of dots.
pub fn Head.print(edit self, dots: Bitmap, edit link: Link) fails Fault {
  claim counts_passes(old link.passes, link.passes)

  profile = link.profile
  lines = find_lines(dots)
  directions = choose_directions(lines, @position, profile.offset)
  var buffer = List.filled(dots.width, Firing { position: 0, pins: 0 }), row = 0
  for at, line in lines {
    if line.row > row {
      link.send(:feed(line.row - row))
      @wait((line.row - row) * profile.feed_pace)
      row = line.row
    }

    count = write_firings(dots, line, directions[at], profile.offset, edit buffer)
    var left = buffer[..count]
    while not left.is_empty() {
      decreases left.size

      size = count_before_gap(left, profile)
      @print_run(left[..size], directions[at], edit link)
      left = left[size..]
    }
  }
}

// Prints firings that have no wide gap, in as many passes as the heat calls for. The passes follow
// one another in the same direction, so a split adds no travel.
fn Head.print_run(edit self, firings: [Firing], direction: Direction, edit link: Link) fails Fault {
  claim counts_passes(old link.passes, link.passes)

  profile = link.profile
  pace = safe_pace(firings, profile)
  var left = firings
  while not left.is_empty() {
    decreases left.size

    start = left[0].position
    if start != @position {
      link.send(:move(start))
      @wait((Int(start) - @position).abs() * profile.move_pace)
      @position = start
    }

    (rest, count) = @plan_pass(left, pace, profile)
    if rest > 0 { link.send(:rest(rest)) }
    link.send(:pass(Pass { direction, pace, firings: left[..count] }))
    left = left[count..]
  }
}

// Returns the rest before the next pass and the number of firings in it, and brings the head up to
// the end of that pass.
fn Head.plan_pass(edit self, firings: [Firing], pace: Pace, profile: Profile) -> (Micros, Size) {
  require not firings.is_empty()
  claim 1 <= result.1 <= firings.size

  to_recover = max(@recovering - profile.start_time, 0)
  @wait(to_recover + profile.start_time)
  allowed = allowance(firings, pace, @heat, profile)
  @position = firings[allowed.count - 1].position
  @heat = allowed.heat_after
  @recovering = profile.recovery
  (to_recover + allowed.rest, allowed.count)
}

fn Head.wait(edit self, time: Size) {
  @heat = max(@heat - time, 0)
  @recovering = max(@recovering - time, 0)
}
