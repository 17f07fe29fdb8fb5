// A printer for the queue's tests, which has trouble during the command that it's told to.
import system { FakeDisk }
import tasks
import ../../dotmatrix { Driver, Form }
import ../../printer { Command, Fault, Printer }
import ../../queue { Queue }
import ../../samples { Recorder }
import ../../simulator { Simulator }
import ./fixtures { forms, sheets_of }
import ./meddling { Aftermath, Visit }

with Fs, Disk, FileInfo, FileControl = FakeDisk.new()

// The stages of printing a two-dot form, and how each begins in `Desk.commands`. There's
// no carriage move if the head is already over the dots, as it is for A after homing.
pub table Stage | begins: Str {
  load          | "load"
  carriage_move | "move"
  first_pass    | "pass"
  feed          | "feed"
  last_pass     | "pass"
  eject         | "eject"
}

pub type Trouble =
  | fault(Fault)
  | stop  // The disk loses its power along with the printer.
  | disk_fills
  | visit(Visit)
  | late(LateAnswer)

// The printer is busy until the printing is canceled, and answers this long afterward.
pub data LateAnswer { confirms: Bool, lateness: Duration = 100ms }

pub data Desk {
  trouble: (Int, Trouble)? = none,  // This has the command's position, where homing is 0.
  simulator: Simulator = Simulator.new(),
  recorder: Recorder = Recorder {},
  aftermath: Aftermath = Aftermath {},
}

pub Desk is Printer {
  fn run(edit self, command: Command) -> Printer.run {
    var late: LateAnswer? = none
    if @trouble is some((at, trouble)) and at == @recorder.sent.size {
      match trouble {
        :fault(fault) => @simulator.fail_after(1, fault)
        :stop => {
          Fs.power_loss_after = 0
          @simulator.fail_after(1, :power_dip)
        }
        :disk_fills => Fs.fullness = :full
        :visit(visit) => @aftermath = visit.make()
        :late(how) => late = how
      }
    }

    _ = with Printer = edit @recorder { Printer.run(command) }
    answer = with Printer = edit @simulator { Printer.run(command) }
    how = late else return answer
    _ = tasks.sleep(forever)
    _ = tasks.uncanceled(forever, () => tasks.sleep(how.lateness))
    if how.confirms { answer } else { :canceled }
  }
}

// Prints with a new driver, and returns what the clerk is told.
pub fn Desk.print(edit self, edit queue: Queue, take trouble: (Int, Trouble)? = none) -> Text {
  (@trouble, @recorder) = (trouble, Recorder {})
  var driver = Driver.new()
  with Printer = edit self { queue.print(edit driver) } catch problem { return "{problem}" }
  "done"
}

// Prints with trouble at this stage of this form.
pub fn Desk.print_with(
  edit self,
  edit queue: Queue,
  trouble: Trouble,
  letter: Str,
  stage: Stage,
) -> Text {
  waiting = queue.list().filter(form => form.status is :waiting).map(form => form.name).join(" ")
  @print(edit queue, (position_of(waiting, letter, stage), trouble))
}

// The commands of the latest printing, as in "home load pass feed(9) pass eject".
pub fn Desk.commands(self) -> Text { @recorder.sent.map(sent => in_brief(sent)).join(" ") }

fn in_brief(sent: Str) -> Text {
  if sent.starts_with("rightward") or sent.starts_with("leftward") { "pass" } else { sent }
}

// The sheets of every printing so far.
pub fn Desk.sheets(self) -> Text { sheets_of(@simulator) }

// The commands that a new driver sends for the batch when nothing goes wrong.
pub fn commands_for(batch: [Form]) -> List<Text> {
  var driver = Driver.new(), recorder = Recorder {}
  with Printer = edit recorder { driver.print(batch) }
  recorder.sent
}

// Finds this stage of this form among the commands that print a batch such as "A B C".
pub fn position_of(letters: Str, letter: Str, stage: Stage) -> Int {
  (earlier, later) = letters.cut_text(letter)
  if later is none { panic("{letter} isn't in the batch") }
  sent = commands_for(forms("{earlier}{letter}")).map(command => in_brief(command))
  load = sent.find_last_where(command => command == "load") else panic("every form is loaded")
  found = List
    .filled_by(sent.size - load, step => load + step)
    .filter(position => sent[position].starts_with(stage.begins))
  (if stage is :last_pass { found.last() } else { found.first() })
    else panic("{letter} has no {stage}")
}
