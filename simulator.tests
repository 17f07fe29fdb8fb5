import runtime
import sim
import tasks
import ./printer { Direction, Firing }

const small = Profile { columns: 4, rows: 9, heat_limit: 3000, resume_heat: 0 }

fn loaded(profile: Profile = small) -> Simulator {
  var simulator = Simulator.new(profile)
  expect simulator.run(:home) == :done and simulator.run(:load) == :done
  simulator
}

fn Simulator.fire(edit self, direction: Direction, pace: u16, at: [(i16, u8)]) -> Printer.run {
  firings = at.map(((position, pins)) => Firing { position, pins })
  @run(:pass(Pass { direction, pace, firings }))
}

// Returns the message of the panic that the commands cause.
fn complaint(commands: concurrent fn(edit Simulator) -> Printer.run) -> Text? {
  sim.allow_panics(1)
  _ = tasks.isolated(() => {
    var simulator = loaded()
    commands(edit simulator)
  }) catch _ {
    return runtime.last_stop()?.message
  }

  none
}

test "a leftward pass lands to the right of the carriage by the offset" {
  var simulator = loaded()
  expect simulator.fire(:rightward, 100, [(0, 0b01), (12, 0b11)]) == :done
  expect simulator.run(:feed(2)) == :done and simulator.run(:move(5)) == :done
  expect simulator.fire(:leftward, 200, [(5, 0b1), (1, 0b1)]) == :done
  expect simulator.sheets[0].picture()[..4] == ["#..#", "...#", ".##.", "...."]
  expect simulator.travel == 12 + 7 + 4
  expect simulator.elapsed == 2 * 20_000 + 12 * 100 + 2 * 2500 + 7 * 40 + 4 * 200
  expect simulator.peak_heat == 600 and simulator.heat == 300
}

test "a power dip stops a pass partway, and lasts until the carriage is homed" {
  var simulator = loaded()
  simulator.fail_after(2, :power_dip)
  expect simulator.fire(:rightward, 100, [(0, 1), (8, 1)]) == :power_dip
  expect simulator.sheets[0].picture()[0] == "#..."
  expect simulator.run(:load) == :power_dip
  expect simulator.run(:home) == :done and simulator.run(:load) == :done
}

test "each broken rule is caught" {
  expect complaint((edit s) => s.fire(:rightward, 200, [(0, 1), (4, 1)])) is none
  expect complaint((edit s) => s.fire(:rightward, 199, [(0, 1), (4, 1)]))
    == "a pin fired before it had recovered"
  expect complaint((edit s) => s.fire(:rightward, 225, [(0, 255), (4, 31)])) is none
  expect complaint((edit s) => s.fire(:rightward, 224, [(0, 255), (4, 31)]))
    == "the head overheated"
  expect complaint((edit s) => s.fire(:rightward, 99, [(0, 1)]))
    == "a pass is faster than the carriage can go"
  expect complaint((edit s) => s.fire(:leftward, 100, [(0, 1)]))
    == "a dot landed between two columns"
  expect complaint((edit s) => s.fire(:leftward, 100, [(1, 1)]))
    == "a firing is behind the carriage"
  expect complaint((edit s) => s.fire(:rightward, 100, [(16, 1)])) == "a pin missed the paper"
  expect complaint((edit s) => s.run(:move(-65))) == "the carriage hit the end of its rail"
  expect complaint((edit s) => {
    _ = s.run(:eject)
    s.fire(:rightward, 100, [(0, 1)])
  }) == "a pass with no form loaded"

  expect complaint((edit s) => {
    s = Simulator.new(small)
    s.run(:move(4))
  }) == "the carriage hasn't been homed"

  expect complaint((edit s) => {
    _ = s.fire(:rightward, 100, [(0, 1)])
    s.fire(:leftward, 100, [(-3, 1)])
  }) == "a dot was struck twice"
}
