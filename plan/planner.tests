import ../dotmatrix { Driver, Form }
import ../printer { Command, Printer }
import ../samples { Figures, Recorder, Sketch, Stroke, firings_of, pins_recover, struck_dots }
import ../simulator { Simulator }
import ./pace { safe_pace }

fn cold_head() -> Head { Head { position: 0, heat: 0, recovering: 0 } }

fn commands(take head: Head, rows: [Str], profile: Profile = Profile {}) -> List<Text> {
  var link = Link.new(profile), recorder = Recorder {}
  with Printer = edit recorder { head.print(Bitmap.from_picture(rows), edit link) }
  recorder.sent
}

test "two lines go there and back, and the way back is corrected" {
  rows = ["", "#.#", "..#", "", "", "", "", "", "", "", "", ".##"]
  expect commands(cold_head(), rows)
    == ["feed(1)", "rightward at 100: 0:1 8:3", "feed(10)", "move(5)", "leftward at 200: 5:1 1:1"]
}

test "the direction depends on where the last form left the carriage, and on the offset" {
  expect commands(Head { ..cold_head(), position: 3 }, ["#.#"])
    == ["move(5)", "leftward at 100: 5:1 -3:1"]
}

test "a wide gap is crossed by a move, and each side has its own pace" {
  expect commands(cold_head(), ["##" + ".".repeat(98) + "#.#"])
    == ["rightward at 200: 0:1 4:1", "move(400)", "rightward at 100: 400:1 408:1"]
}

test "a gap that a slowed pass would crawl across is skipped" {
  expect commands(cold_head(), ["##" + ".".repeat(48) + "#.#"])
    == ["rightward at 200: 0:1 4:1", "move(200)", "rightward at 100: 200:1 208:1"]

  // This carriage moves no faster than it can print, but the pins slow the pass twentyfold.
  profile = Profile { move_pace: 100, recovery: 8000 }
  expect commands(cold_head(), ["##" + ".".repeat(956) + "##"], profile)
    == ["rightward at 2000: 0:1 4:1", "move(3832)", "rightward at 2000: 3832:1 3836:1"]
}

test "a gap isn't skipped if a new pass would have to wait longer for the pins" {
  profile = Profile { start_time: 300, recovery: 50_000 }
  expect commands(cold_head(), ["#", "..#", "....#"], profile) == ["rightward at 100: 0:1 8:2 16:4"]
}

test "a line that's too heavy is split, with a rest between its passes" {
  profile = Profile { start_time: 1000, strike_heat: 2000, heat_limit: 18_000, resume_heat: 0 }
  expect commands(cold_head(), ["###", "###", "###", "###"], profile)
    == ["rightward at 200: 0:15 4:15", "move(8)", "rest(4040)", "rightward at 200: 8:15"]
}

test "a pin recovers between two passes, even if nothing else takes any time" {
  profile = Profile { start_time: 0, feed_pace: 1, offset: 0 }
  expect commands(cold_head(), ["#", "", "", "", "", "", "", "", "", "#"], profile)
    == ["rightward at 100: 0:1", "feed(9)", "rest(791)", "rightward at 100: 0:1"]
}

test "a blank form takes no commands" { expect commands(cold_head(), ["...", "..."]).is_empty() }

// The simulator panics at a second strike, an early firing or too much heat.
test "any form comes out right on any printer, and the estimate is the true heat" (
  sketch: Sketch,
  figures: Figures,
) {
  profile = figures.profile()
  var head = cold_head(), link = Link.new(profile), simulator = Simulator.new(profile)
  for copy_number in 0..2 {
    with Printer = edit simulator {
      if copy_number == 0 { link.send(:home) }
      link.send(:load)
      head.print(sketch.bitmap(), edit link)
    }

    expect struck_dots(simulator.sheets[copy_number]) == sketch.dots()
    expect head.heat == simulator.heat
  }
}

// Strokes in clusters, with this many more blank columns before each cluster.
type Clusters = List<(u8, Cluster)> where 1 <= it.size <= 6
type Cluster = List<Stroke> where 1 <= it.size <= 6

fn line_of(clusters: Clusters, direction: Direction) -> List<Firing> {
  var firings = List<Firing>()
  for (blank, strokes) in clusters {
    from = (firings.last()?.position else 0) + 4 * i16(blank)
    for firing in firings_of(strokes, :rightward) {
      firings.push(Firing { ..firing, position: from + firing.position })
    }
  }

  if direction is :leftward { firings.reverse() }
  firings
}

// A printer that adds up the time. It notes the steps and the pace of each gap within a pass, and
// the pace and the firings of each pass.
data Stopwatch {
  profile: Profile,
  position: Int,
  elapsed: Int = 0,
  crossed: List<(Int, Int)> = [],
  passes: List<(Int, List<Firing>)> = [],
}

fn Stopwatch.go_to(edit self, position: Int, pace: Int) -> Int {
  steps = (position - replace(edit @position, position)).abs()
  @elapsed += steps * pace
  steps
}

Stopwatch is Printer {
  fn run(edit self, command: Command) -> Printer.run {
    match command {
      :move(position) => { _ = @go_to(position, @profile.move_pace) }
      :rest(time) => @elapsed += time
      :pass(pass) => {
        @elapsed += @profile.start_time
        @passes.push((pass.pace, copy pass.firings))
        for firing in pass.firings[1..] {
          steps = @go_to(firing.position, pass.pace)
          @crossed.push((steps, pass.pace))
        }
      }
      else => panic("a line only takes moves, rests and passes")
    }

    :done
  }
}

// Heat is left out, since a rest would hide the time that a gap takes.
fn time_line(firings: [Firing], direction: Direction, profile: Profile) -> Stopwatch {
  var head = Head { ..cold_head(), position: firings[0].position }
  var link = Link.new(Profile { ..profile, strike_heat: 0 })
  var watch = Stopwatch { profile, position: firings[0].position }
  var runs = List<Run>()
  write_runs(firings, profile, edit runs)
  with Printer = edit watch { head.print_line(firings, runs, direction, edit link) }
  watch
}

test "a line is no slower than one pass, and crosses no gap that would be quicker to skip" (
  clusters: Clusters,
  direction: Direction,
  figures: Figures,
) {
  profile = figures.profile()
  firings = line_of(clusters, direction)
  (first, last) = (firings[0].position, firings[firings.size - 1].position)
  watch = time_line(firings, direction, profile)

  in_one_pass = profile.start_time + (Int(last) - first).abs() * safe_pace(firings, profile)
  expect watch.elapsed <= in_one_pass

  for (steps, pace) in watch.crossed {
    to_skip = max(steps * profile.move_pace + profile.start_time, profile.recovery)

    // A pace is a whole number, so it may have been rounded up by less than 1.
    expect steps * (pace - 1) < to_skip
  }
}

// Two passes at one pace are only parted by a gap that's no quicker to cross, or if crossing it
// would fire a pin early. And none goes slower than its own pins call for.
fn check_no_needless_stop(firings: [Firing], direction: Direction, profile: Profile) {
  passes = time_line(firings, direction, profile).passes
  for at, (pace, later) in passes {
    expect pace == profile.fastest_pace or not pins_recover(later, pace - 1, profile.recovery)
    if passes.get(at - 1) is some((earlier_pace, earlier)) and earlier_pace == pace {
      steps = (Int(later[0].position) - earlier[earlier.size - 1].position).abs()
      to_skip = max(steps * profile.move_pace + profile.start_time, profile.recovery)
      expect steps * pace >= to_skip or not pins_recover(earlier + later, pace, profile.recovery)
    }
  }
}

test "no gap is skipped at a loss between two passes at the same pace" (
  clusters: Clusters,
  direction: Direction,
  figures: Figures,
) {
  for profile in [Profile {}, figures.profile()] {
    check_no_needless_stop(line_of(clusters, direction), direction, profile)
  }
}

// A pin of this printer takes up to six columns to recover, so it matters across several gaps.
test "nor in any short line, where a pin's recovery reaches across the gaps" {
  profile = Profile { start_time: each(0, 3000), recovery: 2400 }
  var strokes = List<Stroke>()
  for _ in 0..4 {
    strokes.push(Stroke { columns_on: each(1, 2, 3, 5), pins: each(1, 2, 4) })
  }

  check_no_needless_stop(firings_of(strokes, :rightward), :rightward, profile)
}

// A ledger's rules, at columns 40, 80 and so on to 920, with two more dots in the top row.
fn ruled_line(columns: [Int]) -> Bitmap {
  var dots = Bitmap.blank(960, 9)
  for column in columns { dots.set(column, 0) }
  for column in 40..=920 by 40 {
    for row in 0..9 { dots.set(column, row) }
  }

  dots
}

test "two touching dots don't slow the rules of their line" {
  (columns, paces, micros) =
    each(([0, 1], "200 100", 399_040), ([958, 959], "100 200", 405_280), ([0, 2], "100", 388_000))
  forms = [Form { name: "Ledger", dots: ruled_line(columns) }]

  var driver = Driver.new(), simulator = Simulator.new(), recorder = Recorder {}
  with Printer = edit simulator { driver.print(forms) }
  expect simulator.elapsed == micros

  driver = Driver.new()
  with Printer = edit recorder { driver.print(forms) }
  expect recorder.sent.filter_map(sent => sent.strip_prefix("rightward at ")?.cut(':').0).join(" ")
    == paces
}

// Prints the dots with a new driver. Returns the microseconds that they take, and the commands
// between the load and the eject, with the first and last columns of each rightward pass.
fn print_timed(dots: Bitmap, profile: Profile = Profile {}) -> (Int, List<Text>) {
  forms = [Form { name: "Ledger", dots }]
  var driver = Driver.new(profile), simulator = Simulator.new(profile), outline = Outline {}
  with Printer = edit simulator { driver.print(forms) }
  driver = Driver.new(profile)
  with Printer = edit outline { driver.print(forms) }
  (simulator.elapsed, outline.sent)
}

data Outline { sent: List<Text> = [] }

Outline is Printer {
  fn run(edit self, command: Command) -> Printer.run {
    match command {
      :home | :load | :eject => {}
      :pass(pass) if pass.direction is :rightward => {
        (first, last) = (pass.firings[0], pass.firings[pass.firings.size - 1])
        @sent.push("{first.position / 4} to {last.position / 4} at {pass.pace}")
      }
      :pass(_) => @sent.push("a leftward pass")
      :move(_) => @sent.push("move")
      else => @sent.push("{command}")
    }

    :done
  }
}

test "two touching dots in the middle of a ruled line only slow the rules on either side of them" {
  (micros, sent) = print_timed(ruled_line([460, 461]))
  expect sent
    == ["move", "40 to 400 at 100", "move", "440 to 480 at 200", "move", "520 to 920 at 100"]
  expect micros == 415_200
}

test "one line can take passes at three paces, with no rest between them" {
  var dots = Bitmap.blank(64, 1)
  for column in [0, 1, 41, 43, 63] { dots.set(column, 0) }
  (micros, sent) = print_timed(dots, Profile { recovery: 1600 })
  expect sent == ["0 to 1 at 400", "move", "41 to 43 at 200", "move", "63 to 63 at 100"]
  expect micros == 72_800
}
