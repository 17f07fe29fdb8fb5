import ./printer { Printer }
import ./samples { Figures, Recorder, Sketch, sketch_columns, struck_dots }
import ./simulator { Simulator }

const small = Profile { columns: 3, rows: 10 }

fn form(name: Str, rows: [Str]) -> Form { Form { name, dots: Bitmap.from_picture(rows) } }

fn two_receipts() -> List<Form> {
  [form("Receipt 1", ["#.#"]), form("Receipt 2", ["##", "", "", "", "", "", "", "", "", ".##"])]
}

// Heat lingers in the first head, and the second's pins take long to recover.
const hot = Profile {
  ..small,
  start_time: 300,
  strike_heat: 5000,
  heat_limit: 45_000,
  resume_heat: 0,
}

const slow = Profile { ..small, start_time: 300, strike_heat: 0, recovery: 50_000 }

fn solid() -> Form { form("Solid", List.filled(10, "###"[..])) }

fn outcome(edit driver: Driver, edit simulator: Simulator, forms: [Form]) -> Stopped? {
  with Printer = edit simulator { driver.print(forms) } catch Stopped(stopped) { return stopped }
  none
}

fn stopped_after(events: Size, fault: Fault) -> Stopped? {
  var driver = Driver.new(small), simulator = Simulator.new(small)
  simulator.fail_after(events, fault)
  outcome(edit driver, edit simulator, two_receipts())
}

test "each form of a batch gets its own sheet" with Printer = Simulator.new(small) {
  var driver = Driver.new(small)
  driver.print(two_receipts() + [form("Blank", [])])
  expect Printer.sheets.map(struck_dots)
    == [Set.of([(0, 0), (2, 0)]), Set.of([(0, 0), (1, 0), (1, 9), (2, 9)]), Set<(Int, Int)>()]
}

test "each form is loaded, struck and ejected" with Printer = Recorder {} {
  var driver = Driver.new(Profile { ..small, strike_heat: 0 })
  driver.print([form("Dot", ["#"]), form("Blank", [])])
  expect Printer.sent == ["home", "load", "rightward at 100: 0:1", "eject", "load", "eject"]
}

type HomeCounter { count: Int = 0 }

HomeCounter is Printer {
  fn run(edit self, command: printer.Command) -> Printer.run {
    if command is :home { @count += 1 }
    :done
  }
}

test "the carriage is only homed once while all goes well" with Printer = HomeCounter {} {
  var driver = Driver.new(small)
  driver.print([])
  expect Printer.run never called
  driver.print(two_receipts())
  driver.print(two_receipts())
  expect Printer.count == 1
}

test "the head's heat, its recovery and its position carry over from one call to the next" {
  // The dash leaves the carriage away from home, which is where the dot has to be struck.
  forms = [form("Dash", ["###"]), form("Dot", ["#"]), solid(), solid()] + two_receipts()
  profile = each(small, hot, slow)
  var driver = Driver.new(profile), simulator = Simulator.new(profile)
  for next in forms { expect outcome(edit driver, edit simulator, [next]) is none }
  expect simulator.sheets.map(struck_dots) == forms.map(printed => struck_dots(printed.dots))
}

test "a form that's too large stops the batch before it starts"
    with Printer = Simulator.new(small) {
  var driver = Driver.new(small)
  large = Form { name: "Ledger", dots: each(Bitmap.blank(4, 10), Bitmap.blank(3, 11)) }
  expect driver.print(two_receipts() + [large]) fails TooLarge { at: 2, name: "Ledger" }
  expect Printer.run never called
  expect "{TooLarge { at: 2, name: "Ledger" }}"
    == "Ledger is larger than the paper, so nothing was printed"
}

test "a refusal names the first form that's too large, wherever it is in the batch"
    with Printer = Simulator.new(small) {
  var driver = Driver.new(small), forms = two_receipts()
  at = each(0..=2)
  forms.insert(at, Form { name: "Ledger", dots: Bitmap.blank(4, 10) })
  forms.push(each(solid(), Form { name: "Journal", dots: Bitmap.blank(3, 11) }))
  expect driver.print(forms) fails TooLarge(refused) and refused == TooLarge { at, name: "Ledger" }
}

test "a printer with every figure at either extreme still prints" {
  most = (1 << 32) - 1
  (pace, pause) = (each(1, most), each(0, most))
  heat_limit = each(9, most)
  profile = Profile {
    ..small,
    offset: each(-64, 64),
    fastest_pace: pace,
    move_pace: each(1, most),
    feed_pace: pace,
    start_time: pause,
    recovery: each(0, most),
    strike_heat: heat_limit / 9,
    heat_limit,
    resume_heat: 0,
  }

  print_despite([], [solid()] + two_receipts(), profile)
}

// Homing and loading are events 0 to 3, the first receipt's pass is 4 to 7, and its eject 8 and 9.
test "the report names the form to print again, and says whether a copy is spoiled" {
  expect "{try stopped_after(each(0..4), :paper_out)}"
    == "the paper ran out: nothing is spoiled, so print again from Receipt 1"
  expect "{try stopped_after(each(4..8), :power_dip)}"
    == "the power dipped: void the spoiled copy of Receipt 1, and print again from that form"
}

test "a form that sticks on its way out isn't asked for again" {
  expect stopped_after(each(8, 9), :power_dip)
    == Stopped { fault: :power_dip, completed: 1, reprint: :unstarted("Receipt 2") }

  var driver = Driver.new(small), simulator = Simulator.new(small)
  simulator.fail_after(8, :no_answer)
  stopped = try outcome(edit driver, edit simulator, two_receipts()[..1])
  expect stopped.completed == 1
  expect "{stopped}" == "the printer didn't answer, but every form is complete"
}

test "a spoiled copy is reported once, and not again by a retry that gets nowhere" {
  var driver = Driver.new(small), simulator = Simulator.new(small)
  simulator.fail_after(6, :power_dip)
  expect outcome(edit driver, edit simulator, two_receipts())?.reprint == :spoiled("Receipt 1")
  simulator.fail_after(0, :power_dip)
  expect outcome(edit driver, edit simulator, two_receipts())?.reprint == :unstarted("Receipt 1")
  expect simulator.sheets.map(struck_dots) == [Set.of([(0, 0)])]
}

test "a late or canceled answer stops the batch" with Printer = Simulator.new(small) {
  var driver = Driver.new(small)
  Printer.run.answer_next(each(:timed_out, :canceled, :malformed))
  expect driver.print(two_receipts()) fails Stopped { fault: :no_answer, completed: 0, .. }
  expect Printer.run.calls.size == 1
}

// A fault, and whether it also restarts the program.
data Mishap { after_events: u16, fault: Fault, restarts: Bool }

// Does as each report says until the batch is done. The sheets that the clerk neither voids nor
// finds blank have to be the forms, each once and in order.
fn print_despite(mishaps: [Mishap], forms: [Form], profile: Profile) {
  var driver = Driver.new(profile)
  var simulator = Simulator.new(profile)
  var done = 0
  var kept = List<Bitmap>()
  for attempt in 0..=mishaps.size {
    mishap = mishaps.get(attempt)
      else Mishap { after_events: 0, fault: :paper_out, restarts: false }
    simulator.fail_after(
      if attempt < mishaps.size { mishap.after_events } else { 1 << 40 },
      mishap.fault,
    )
    loaded = simulator.sheets.size
    stopped = outcome(edit driver, edit simulator, forms[done..])
    completed = stopped?.completed else (forms.size - done)
    done += completed
    kept.extend(simulator.sheets[loaded..loaded + completed])
    others = simulator.sheets[loaded + completed..]
    if stopped is some(report) {
      expect report.fault == mishap.fault
      match report.reprint {
        :spoiled(name) => { expect name == forms[done].name and others.size == 1 }
        :unstarted(name) => {
          expect name == forms[done].name and others.all(sheet => struck_dots(sheet).is_empty())
        }
        :nothing => { expect done == forms.size and others.is_empty() }
      }
    }

    if mishap.restarts { driver = Driver.new(profile) }
  }

  expect kept.map(struck_dots) == forms.map(each_form => struck_dots(each_form.dots))
}

test "a fault at any moment costs no form and repeats none, and harms no hot or slow head" {
  (profile, fault, restarts) = (each(hot, slow), each(Fault.all), each(false, true))
  for after_events in 0..100 {
    mishap = Mishap { after_events: u16(after_events), fault, restarts }
    print_despite([mishap], [solid()] + two_receipts(), profile)
  }
}

type Sketches = List<Sketch> where it.size <= 3
type Mishaps = List<Mishap> where it.size <= 4

test "any batch survives any faults" (sketches: Sketches, mishaps: Mishaps, figures: Figures) {
  forms =
    List.filled_by(sketches.size, at => Form { name: "Form {at}", dots: sketches[at].bitmap() })
  print_despite(mishaps, forms, figures.profile())
}

// What comes between two forms of a batch.
type Pause = same_call | new_call | empty_call | refused_call

fn commands_for(calls: [List<Form>], profile: Profile) -> List<Text> {
  var driver = Driver.new(profile), recorder = Recorder {}
  with Printer = edit recorder {
    for forms in calls {
      driver.print(forms) catch TooLarge(_) {}
    }
  }

  recorder.sent
}

test "the same commands are sent, however a batch is divided among calls" (
  sketches: [(Pause, Sketch); 3],
  figures: Figures,
) {
  too_wide = Form { name: "Too wide", dots: Bitmap.blank(sketch_columns + 1, 1) }
  var batch = List<Form>(), calls: List<List<Form>> = [[]]
  for (pause, sketch) in sketches {
    next = Form { name: "Form", dots: sketch.bitmap() }
    batch.push(next)
    match pause {
      :same_call => calls[calls.size - 1].push(next)
      :new_call => calls.push([next])
      :empty_call => calls.append([[], [next]])
      :refused_call => calls.append([[next, too_wide], [next]])
    }
  }

  expect commands_for(calls, figures.profile()) == commands_for([batch], figures.profile())
}

// The least travel that prints the dots, by trying both directions for each nine rows from a dot
// down.
fn least_travel(dots: [(Int, Int)], from: Int, offset: Int) -> Int {
  top = dots.map(dot => dot.1).min() else return 0
  steps = dots.filter(dot => dot.1 < top + 9).map(dot => 4 * dot.0).sorted()
  below = dots.filter(dot => dot.1 >= top + 9)
  (left, right) = (steps[0], steps[steps.size - 1])
  rightward = (from - left).abs() + least_travel(below, right, offset)
  leftward = (from - (right - offset)).abs() + least_travel(below, left - offset, offset)
  right - left + min(rightward, leftward)
}

test "the carriage really goes the least way, from wherever the last form left it" (
  sketch: Sketch,
  column: u8,
  figures: Figures,
) {
  // A lone dot is struck rightward from home, unless the offset brings it nearer.
  profile = figures.profile()
  var dot = Bitmap.blank(sketch_columns, 1)
  dot.set(column % sketch_columns, 0)
  step = 4 * (Int(column) % sketch_columns)
  from = if (step - profile.offset).abs() < step { step - profile.offset } else { step }

  var driver = Driver.new(profile), simulator = Simulator.new(profile)
  forms = [Form { name: "Dot", dots: dot }, Form { name: "Sketch", dots: sketch.bitmap() }]
  expect outcome(edit driver, edit simulator, forms) is none
  expect simulator.travel == from.abs() + least_travel(sketch.dots().keys(), from, profile.offset)
}
