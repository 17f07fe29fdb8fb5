// Turns a form's dots into feeds, moves, rests and passes.
part proofs/planner

import ../bitmap { Bitmap }
import ../printer {
  Direction, Fault, Firing, Heat, Micros, Pace, Pass, Position, Printer, Profile, pin_count,
}
import ./gaps { Run, are_safe_runs, end_of, write_runs }
import ./heat { allowance, most_firings }
import ./lines { find_lines, row_after, write_firings }
import ./link { Link, counts_passes, ends_with_pass, has_met_fault, is_what_went_wrong }
import ./model {
  Sheet, State, apart, are_on_rail, hits, is_copy, is_in_order, is_unknown, lets_pins_recover,
  level_after, stays_cool, times_struck, unknown, wanted,
}
import ./pace { order_gives_spacing }
import ./route { choose_directions }

// What's known of the head. The real one is never hotter than `heat`, and all its pins will be
// ready once `recovering` has passed.
pub type Head { position: Position, heat: Heat, recovering: Micros }

// What's known of the head is what follows from the commands that were sent.
pub spec fn Head.matches(self, state: State) -> Bool {
  state.position == Int(@position) and state.heat == @heat and state.recovering == @recovering
}

// A head that has just been homed. Nothing is known of its past, so this assumes the worst.
pub fn Head.homed(profile: Profile) -> Head {
  claim result.matches(State { ..unknown([], profile), position: 0 })

  Head { position: 0, heat: profile.heat_limit, recovering: profile.recovery }
}

// Sends the commands that strike `dots` on a form that has just been loaded. A pass borrows its
// firings from one buffer, so the memory that this takes doesn't grow with the number of dots.
pub fn Head.print(edit self, dots: Bitmap, edit link: Link) fails Fault {
  proved require @is_ready(link, 0) and link.sheet().passes.is_empty()
  proved require dots.width <= link.profile.columns
  claim if succeeds { @matches(link.state) } else { is_unknown(link.state, link.profile) }
  claim link.is_on_same_sheet(old link)
  claim counts_passes(old link.passes, link.passes)
  claim fails == has_met_fault()
  claim if fails fault { is_what_went_wrong(fault) }

  // Every dot is struck exactly once, in its place, and no other is.
  claim if succeeds { is_copy(link.sheet(), dots, link.profile.offset) }
  claim if succeeds { ends_with_pass() or Printer.run never called }

  profile = link.profile
  lines = find_lines(dots)
  directions = choose_directions(lines, @position, profile.offset)
  var buffer = List.filled(dots.width, Firing { position: 0, pins: 0 }), runs = List<Run>(), row = 0
  for at, line in lines {
    invariant @is_ready(link, row) and link.is_on_same_sheet(old link)
    invariant row <= row_after(lines, at)
      and is_struck_above(row_after(lines, at), link.sheet(), dots, profile.offset)
    invariant ends_with_pass() or Printer.run never called

    spec before = link.sheet()
    prove is_struck_above(line.row, before, dots, profile.offset)
    if line.row > row {
      link.send(:feed(line.row - row))
      @wait((line.row - row) * profile.feed_pace)
      row = line.row
    }

    count = write_firings(dots, line, directions[at], profile.offset, edit buffer)
    proof order_gives_spacing(buffer[..count], directions[at])
    write_runs(buffer[..count], profile, edit runs)
    @print_line(buffer[..count], runs, directions[at], edit link)
    prove is_struck_above(line.row + pin_count, link.sheet(), dots, profile.offset)
  }
}

// Prints a line's firings run by run, and so skips the gaps between the runs.
fn Head.print_line(edit self, firings: [Firing], runs: [Run], direction: Direction, edit link: Link)
    fails Fault {
  spec row = old link.state.row else 0
  proved require @is_ready(link, row) and is_in_order(firings, direction)
  proved require are_on_rail(firings, link.profile.columns)
  proved require are_safe_runs(runs, firings, link.profile)
    and end_of(runs, runs.size) == firings.size
  claim if succeeds { @is_ready(link, row) } else { is_unknown(link.state, link.profile) }
  claim link.is_on_same_sheet(old link)
  claim counts_passes(old link.passes, link.passes)
  claim fails == has_met_fault()
  claim if fails fault { is_what_went_wrong(fault) }
  claim if succeeds { has_struck(link, old link, firings, direction) }
  claim if succeeds and firings.size > 0 { ends_with_pass() }

  for at, run in runs {
    invariant @is_ready(link, row) and link.is_on_same_sheet(old link)
    invariant has_struck(link, old link, firings[..end_of(runs, at)], direction)
    invariant at == 0 or ends_with_pass()

    @print_run(firings[run.start..run.end], direction, run.pace, edit link)
    proof hits_add_up(firings, run.start, run.end, direction, link.profile.offset)
  }
}

// Prints a run in as many passes as the heat calls for. The passes follow one another in the same
// direction, so a split adds no travel.
fn Head.print_run(edit self, firings: [Firing], direction: Direction, pace: Pace, edit link: Link)
    fails Fault {
  spec row = old link.state.row else 0
  proved require @is_ready(link, row) and is_in_order(firings, direction)
  proved require are_on_rail(firings, link.profile.columns)
  proved require pace >= link.profile.fastest_pace
    and lets_pins_recover(firings, pace, link.profile.recovery)
  claim if succeeds { @is_ready(link, row) } else { is_unknown(link.state, link.profile) }
  claim link.is_on_same_sheet(old link)
  claim counts_passes(old link.passes, link.passes)
  claim fails == has_met_fault()
  claim if fails fault { is_what_went_wrong(fault) }
  claim if succeeds { has_struck(link, old link, firings, direction) }
  claim if succeeds and firings.size > 0 { ends_with_pass() }

  var done: Size = 0
  while done < firings.size {
    invariant @is_ready(link, row) and link.is_on_same_sheet(old link)
    invariant done <= firings.size and has_struck(link, old link, firings[..done], direction)
    invariant done == 0 or ends_with_pass()
    decreases firings.size - done

    size = @print_pass(firings[done..], direction, pace, edit link)
    prove firings[done..][..size] == firings[done..done + size]
    proof hits_add_up(firings, done, done + size, direction, link.profile.offset)
    done += size
  }
}

// Prints as many of the firings as the heat allows in one pass, and returns how many that was.
fn Head.print_pass(
  edit self,
  firings: [Firing],
  direction: Direction,
  pace: Pace,
  edit link: Link,
) -> Size fails Fault {
  require not firings.is_empty()
  spec row = old link.state.row else 0
  proved require @is_ready(link, row) and is_in_order(firings, direction)
  proved require are_on_rail(firings, link.profile.columns)
  proved require pace >= link.profile.fastest_pace
    and lets_pins_recover(firings, pace, link.profile.recovery)
  claim if succeeds { @is_ready(link, row) } else { is_unknown(link.state, link.profile) }
  claim link.is_on_same_sheet(old link)
  claim counts_passes(old link.passes, link.passes)
  claim fails == has_met_fault()
  claim if fails fault { is_what_went_wrong(fault) }
  claim if succeeds { 1 <= result <= firings.size and ends_with_pass() }
  claim if succeeds { has_struck(link, old link, firings[..result], direction) }

  start = firings[0].position
  if start != @position {
    link.send(:move(start))
    @wait((Int(start) - @position).abs() * link.profile.move_pace)
    @position = start
  }

  prove firings.size <= most_firings by {
    order_gives_spacing(firings, direction)
    prove apart(firings[0], firings[firings.size - 1]) >= 4 * (firings.size - 1)
  }

  (rest, count) = @plan_pass(firings, pace, link.profile)
  if rest > 0 { link.send(:rest(rest)) }
  link.send(:pass(Pass { direction, pace, firings: firings[..count] }))
  count
}

// Returns the rest before the next pass and the number of firings in it, and brings the head up to
// the end of that pass.
fn Head.plan_pass(edit self, firings: [Firing], pace: Pace, profile: Profile) -> (Micros, Size) {
  require not firings.is_empty()
  proved require firings.size <= most_firings
  claim never panics
  claim 1 <= result.1 <= firings.size

  // After the rest, every pin is ready and the pass stays within the limit.
  spec pass = firings[..result.1]
  spec start = max(old @heat - result.0 - profile.start_time, 0)
  claim old @recovering <= result.0 + profile.start_time and stays_cool(pass, pace, start, profile)
  claim @heat == level_after(pass.size, pass, pace, start, profile.strike_heat)
  claim @position == pass[pass.size - 1].position and @recovering == profile.recovery

  to_recover = max(@recovering - profile.start_time, 0)
  @wait(to_recover + profile.start_time)
  allowed = allowance(firings, pace, @heat, profile)
  @position = firings[allowed.count - 1].position
  @heat = allowed.heat_after
  @recovering = profile.recovery
  (to_recover + allowed.rest, allowed.count)
}

fn Head.wait(edit self, time: Size) {
  @heat = max(@heat - time, 0)
  @recovering = max(@recovering - time, 0)
}
