import ../printer { Printer }
import ../samples { Figures, Recorder, Sketch, struck_dots }
import ../simulator { Simulator }

fn cold_head() -> Head { Head { position: 0, heat: 0, recovering: 0 } }

fn commands(take head: Head, rows: [Str], profile: Profile = Profile {}) -> List<Text> {
  var link = Link.new(profile), recorder = Recorder {}
  with Printer = edit recorder { head.print(Bitmap.from_picture(rows), edit link) }
  recorder.sent
}

test "two lines go there and back, and the way back is corrected" {
  rows = ["", "#.#", "..#", "", "", "", "", "", "", "", "", ".##"]
  expect commands(cold_head(), rows)
    == ["feed(1)", "rightward at 100: 0:1 8:3", "feed(10)", "move(5)", "leftward at 200: 5:1 1:1"]
}

test "the direction depends on where the last form left the carriage, and on the offset" {
  expect commands(Head { ..cold_head(), position: 3 }, ["#.#"])
    == ["move(5)", "leftward at 100: 5:1 -3:1"]
}

test "a wide gap is crossed by a move, and each side has its own pace" {
  expect commands(cold_head(), ["##" + ".".repeat(98) + "#.#"])
    == ["rightward at 200: 0:1 4:1", "move(400)", "rightward at 100: 400:1 408:1"]
}

test "a gap that a slowed pass would crawl across is skipped" {
  expect commands(cold_head(), ["##" + ".".repeat(48) + "#.#"])
    == ["rightward at 200: 0:1 4:1", "move(200)", "rightward at 100: 200:1 208:1"]

  // This carriage moves no faster than it can print, but the pins slow the pass twentyfold.
  profile = Profile { move_pace: 100, recovery: 8000 }
  expect commands(cold_head(), ["##" + ".".repeat(956) + "##"], profile)
    == ["rightward at 2000: 0:1 4:1", "move(3832)", "rightward at 2000: 3832:1 3836:1"]
}

test "a gap isn't skipped if a new pass would have to wait longer for the pins" {
  profile = Profile { start_time: 300, recovery: 50_000 }
  expect commands(cold_head(), ["#", "..#", "....#"], profile) == ["rightward at 100: 0:1 8:2 16:4"]
}

test "a line that's too heavy is split, with a rest between its passes" {
  profile = Profile { start_time: 1000, strike_heat: 2000, heat_limit: 18_000, resume_heat: 0 }
  expect commands(cold_head(), ["###", "###", "###", "###"], profile)
    == ["rightward at 200: 0:15 4:15", "move(8)", "rest(4040)", "rightward at 200: 8:15"]
}

test "a pin recovers between two passes, even if nothing else takes any time" {
  profile = Profile { start_time: 0, feed_pace: 1, offset: 0 }
  expect commands(cold_head(), ["#", "", "", "", "", "", "", "", "", "#"], profile)
    == ["rightward at 100: 0:1", "feed(9)", "rest(791)", "rightward at 100: 0:1"]
}

test "a blank form takes no commands" { expect commands(cold_head(), ["...", "..."]).is_empty() }

// The simulator panics at a second strike, an early firing or too much heat.
test "any form comes out right on any printer, and the estimate is the true heat" (
  sketch: Sketch,
  figures: Figures,
) {
  profile = figures.profile()
  var head = cold_head(), link = Link.new(profile), simulator = Simulator.new(profile)
  for copy_number in 0..2 {
    with Printer = edit simulator {
      if copy_number == 0 { link.send(:home) }
      link.send(:load)
      head.print(sketch.bitmap(), edit link)
    }

    expect struck_dots(simulator.sheets[copy_number]) == sketch.dots()
    expect head.heat == simulator.heat
  }
}
