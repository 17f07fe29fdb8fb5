// The clerk's whole routine with a queue, which is the same after a stop as on any other morning.
//
//     clerk FOLDER 1042 1043
//
// The numbers are the receipts that the books still show as due. The simulator's paper runs out
// during the second one. To stage a stop, kill the program while it waits, and run it again.
import dotmatrix { Driver, Form, Stopped }
import grants
import io
import system
import ../printer { Printer }
import ../queue { Queue, Refused }
import ../simulator { Simulator }
import ./font

type ClerkHasLeft {}

ClerkHasLeft is Shown {
  fn text(self) -> Text { "nobody answered, so the rest stays in the queue" }
}

fn run_routine(edit queue: Queue, edit driver: Driver, due: [Form]) {
  show("At start-up", queue)

  // A stop may have hidden whether a receipt was added, but a repeat is refused. They're added one
  // at a time, since a single repeat would have a whole batch refused.
  for receipt in due {
    queue.add([receipt]) catch Refused.duplicate(_) {}
  }

  loop {
    // The copy is only marked once the clerk has really voided it.
    if queue.list().first_where(form => form.status is :spoiled) is some(form) {
      ask_clerk("Void the last copy of {form.name}, even if it looks blank or whole")
      queue.mark_voided(form.name)
    }

    queue.print(edit driver) catch Stopped(stopped) {
      ask_clerk("Stopped, as {stopped.fault}. Put the printer right")
      continue
    }

    break
  }

  // A complete receipt stays for as long as it's due, or the next start-up would add it again.
  for form in queue.list() {
    if form.status is :complete and not due.any(receipt => receipt.name == form.name) {
      queue.remove(form.name)
    }
  }

  show("At the end", queue)
}

fn ask_clerk(request: Str) {
  Console.print("{request}, and press Enter.")
  if io.read_stdin_line(system.no_limit) is none { fail ClerkHasLeft {} }
}

fn show(title: Str, queue: Queue) {
  forms = queue.list()
  Console.print("{title}, the queue has {forms.size.with_noun("form", "forms")}.")
  for form in forms {
    Console.print("  {form.name}: {form.status}, {form.voided} voided")
  }
}

fn receipt(number: Int) -> Form {
  Form { name: "Receipt {number}", dots: font.typeset(["KORO CO-OP STORE", "RECEIPT {number}"]) }
}

fn main() -> u8 {
  usage: LogLine = "usage: clerk FOLDER NUMBER..."
  arguments = Env.args()
  folder = arguments.first() else return io.report(2, usage)
  var due = List<Form>()
  for argument in arguments[1..] {
    due.push(receipt(argument.to_int() else return io.report(2, usage)))
  }

  // A QueueError ends the program. Once the disk is put right, it's started again, as after a stop.
  var queue = Queue.open(grants.writable("{folder}"))
  var driver = Driver.new(), simulator = Simulator.new()
  simulator.fail_after(200, :paper_out)
  with Printer = edit simulator { run_routine(edit queue, edit driver, due) }
  0
}
