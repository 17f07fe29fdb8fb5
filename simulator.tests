import runtime
import sim
import tasks
import ./printer { Direction, Firing }

const small = Profile { columns: 4, rows: 9, heat_limit: 3000, resume_heat: 0 }
const quick = Profile { ..small, start_time: 0 }

fn loaded(profile: Profile = small) -> Simulator {
  var simulator = Simulator.new(profile)
  expect simulator.run(:home) == :done and simulator.run(:load) == :done
  simulator
}

fn Simulator.fire(edit self, direction: Direction, pace: u16, at: [(i16, u8)]) -> Printer.run {
  firings = at.map(((position, pins)) => Firing { position, pins })
  @run(:pass(Pass { direction, pace, firings }))
}

fn Simulator.restart_on_a_fresh_form(edit self, rest: Int) {
  @fail_after(0, :power_dip)
  expect @run(:eject) == :power_dip
  expect [Command.home, :load, :rest(rest)].all(command => @run(command) == :done)
}

// Returns the message of the panic that the commands cause.
fn complaint(commands: concurrent fn(edit Simulator) -> Printer.run) -> Text? {
  sim.allow_panics(1)
  _ = tasks.isolated(() => {
    var simulator = loaded()
    commands(edit simulator)
  }) catch _ {
    return runtime.last_stop()?.message
  }

  none
}

test "a leftward pass lands to the right of the carriage by the offset" {
  var simulator = loaded()
  expect simulator.fire(:rightward, 100, [(0, 0b01), (12, 0b11)]) == :done
  expect simulator.run(:feed(2)) == :done and simulator.run(:move(5)) == :done
  expect simulator.fire(:leftward, 200, [(5, 0b1), (1, 0b1)]) == :done
  expect simulator.sheets[0].picture()[..4] == ["#..#", "...#", ".##.", "...."]
  expect simulator.travel == 12 + 7 + 4
  expect simulator.elapsed == 2 * 20_000 + 12 * 100 + 2 * 2500 + 7 * 40 + 4 * 200
  expect simulator.peak_heat == 600 and simulator.heat == 300
}

test "a power dip stops a pass partway, and lasts until the carriage is homed" {
  var simulator = loaded()
  simulator.fail_after(2, :power_dip)
  expect simulator.fire(:rightward, 100, [(0, 1), (8, 1)]) == :power_dip
  expect simulator.sheets[0].picture()[0] == "#..."
  expect simulator.run(:load) == :power_dip
  expect simulator.run(:home) == :done and simulator.run(:load) == :done
}

test "a power dip loses the carriage's position, and other faults don't" {
  var simulator = loaded()
  expect simulator.run(:move(8)) == :done
  fault = each(Fault.all)
  simulator.fail_after(each(0, 1), fault)
  expect simulator.run(:rest(1)) != :done
  expect simulator.position == if fault is :power_dip { none } else { some(8) }
}

test "after a power dip, only homing is carried out" {
  var simulator = loaded()
  simulator.fail_after(0, :power_dip)
  expect simulator.run(:rest(1)) == :power_dip
  expect simulator.run(each(Command.load, :feed(1), :move(4), :rest(1), :eject)) == :power_dip
  expect simulator.fire(:rightward, 100, [(0, 1)]) == :power_dip
  expect simulator.elapsed == 0 and simulator.sheets.size == 1
}

test "there's no form to print on once the paper has run out, until one is loaded" {
  (events, then_loads) = (each(0, 1), each(false, true))
  expect complaint((edit s) => {
    s.fail_after(events, :paper_out)
    expect s.run(:feed(1)) == :paper_out
    if then_loads { _ = s.run(:load) }
    s.fire(:rightward, 100, [(0, 1)])
  }) == if then_loads { none } else { some("a pass with no form loaded") }
}

test "a pin's recovery outlasts a pass, a form and a fault" {
  (rest, pins, expected) = each(
    (799, u8(0b1), some("a pin fired before it had recovered")),
    (800, 0b1, none),
    (0, 0b10, none),
  )

  expect complaint((edit s) => {
    s = loaded(quick)
    _ = s.fire(:rightward, 100, [(0, 0b1)])
    s.restart_on_a_fresh_form(rest)
    s.fire(:rightward, 100, [(0, pins)])
  }) == expected
}

test "the head's heat outlasts a pass, a form and a fault" {
  // Two firings of eight pins add 4,800, which is 1,800 over the limit.
  pause = each(1799, 1800)
  expect complaint((edit s) => {
    s = loaded(quick)
    _ = s.fire(:rightward, 100, [(0, 255)])
    s.restart_on_a_fresh_form(pause)
    s.fire(:rightward, 100, [(0, 255)])
  }) == if pause == 1800 { none } else { some("the head overheated") }
}

test "the ends of the rail and the edges of the paper are exact" {
  expect complaint((edit s) => s.run(:move(-64))) is none
  expect complaint((edit s) => s.run(:move(80))) is none
  expect complaint((edit s) => s.run(:move(81))) == "the carriage hit the end of its rail"
  expect complaint((edit s) => s.fire(:leftward, 100, [(-7, 1)])) == "a pin missed the paper"

  rows = each(8, 9)
  expect complaint((edit s) => {
    _ = s.run(:feed(rows))
    s.fire(:rightward, 100, [(12, 1)])
  }) == if rows == 8 { none } else { some("a pin missed the paper") }
}

test "each broken rule is caught" {
  expect complaint((edit s) => s.fire(:rightward, 200, [(0, 1), (4, 1)])) is none
  expect complaint((edit s) => s.fire(:rightward, 199, [(0, 1), (4, 1)]))
    == "a pin fired before it had recovered"
  expect complaint((edit s) => s.fire(:rightward, 225, [(0, 255), (4, 31)])) is none
  expect complaint((edit s) => s.fire(:rightward, 224, [(0, 255), (4, 31)]))
    == "the head overheated"
  expect complaint((edit s) => s.fire(:rightward, 99, [(0, 1)]))
    == "a pass is faster than the carriage can go"
  expect complaint((edit s) => s.fire(:leftward, 100, [(0, 1)]))
    == "a dot landed between two columns"
  expect complaint((edit s) => s.fire(:leftward, 100, [(1, 1)]))
    == "a firing is behind the carriage"
  expect complaint((edit s) => s.fire(:rightward, 100, [(4, 1), (0, 2)]))
    == "a firing is behind the carriage"
  expect complaint((edit s) => s.fire(:rightward, 100, [(16, 1)])) == "a pin missed the paper"
  expect complaint((edit s) => s.run(:move(-65))) == "the carriage hit the end of its rail"
  expect complaint((edit s) => {
    _ = s.run(:eject)
    s.fire(:rightward, 100, [(0, 1)])
  }) == "a pass with no form loaded"

  expect complaint((edit s) => {
    _ = s.run(:eject)
    s.run(:feed(1))
  }) == "a feed with no form loaded"

  expect complaint((edit s) => {
    s = Simulator.new(small)
    s.run(:move(4))
  }) == "the carriage hasn't been homed"

  expect complaint((edit s) => {
    _ = s.fire(:rightward, 100, [(0, 1)])
    s.fire(:leftward, 100, [(-3, 1)])
  }) == "a dot was struck twice"
}
