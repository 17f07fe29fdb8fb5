// Meddles with the folder of a queue that's open, as a person or another program might.
import grants
import io
import system { FakeDisk }
import ./dotmatrix { Bitmap, Driver, Form, Profile }
import ./printer { Command, Printer }
import ./queue { Queue, QueueError }
import ./samples { shown, struck_dots }
import ./simulator { Simulator }

with Fs, Disk, FileInfo, FileControl = FakeDisk.new()

// The usual printer, with paper that's quick to look over.
const paper = Profile { columns: 4, rows: 10 }

const was_moved = "the queue's folder or its lock file was moved, replaced or deleted, "
  + "so the queue has to be opened again"

fn open(folder: Path = "q") -> Queue { Queue.open(grants.writable(folder), paper) }

// A form's sheets are known by the column of its two dots.
fn form_in(column: Int, name: Str) -> Form {
  var dots = Bitmap.blank(4, 10)
  for row in [0, 9] { dots.set(column, row) }
  Form { name, dots }
}

fn queue_of(names: Str) -> Queue {
  var queue = open()
  queue.add(names.words().map(name => form_in(name[0] - 'A', name)))
  queue
}

// Gives the column of each sheet's two dots, a - if it's blank, or else a ?.
fn sheets_of(simulator: Simulator) -> Text {
  simulator.sheets
    .map(sheet => {
      column = [0, 1, 2, 3].find_where(at => sheet == form_in(at, "").dots)
      if column is some(at) { "{at}" } else if struck_dots(sheet).is_empty() { "-" } else { "?" }
    })
    .join(" ")
}

// Prints the waiting forms, and returns their sheets.
fn print_all(edit queue: Queue) -> Text {
  var driver = Driver.new(paper), simulator = Simulator.new(paper)
  with Printer = edit simulator { queue.print(edit driver) }
  sheets_of(simulator)
}

type Meddling = replace_with_copy

fn meddle(meddling: Meddling) {
  match meddling {
    :replace_with_copy => {
      io.rename("q", "q.aside")
      io.make_folders("q")
      for name in io.list_names("q.aside") { io.copy_file("q.aside/{name}", "q/{name}") }
    }
  }
}

// During one of this printer's commands, someone meddles, and a second program prints what it can.
type Desk {
  at: Int,
  meddling: Meddling,
  simulator: Simulator = Simulator.new(paper),
  sent: List<Text> = [],
  second_sheets: Text = "",
}

Desk is Printer {
  fn run(edit self, command: Command) -> Printer.run {
    if @sent.size == @at {
      meddle(@meddling) catch cause { panic("{cause}") }
      @second_sheets = {
        var second = open()
        print_all(edit second)
      } catch _ {
        ""
      }
    }

    @sent.push(if command is :pass(_) { "pass" } else { "{command}" })
    with Printer = edit @simulator { Printer.run(command) }
  }
}

// Returns what the clerk is told. Command 0 is :home, and then A has 1 to 5, and B has 6 to 11.
fn Desk.print(edit self, edit queue: Queue) -> Text {
  var driver = Driver.new(paper)
  with Printer = edit self { queue.print(edit driver) } catch problem { return "{problem}" }
  "done"
}

test "a queue whose folder was moved adds nothing to a new queue in its place" {
  var first = queue_of("A B")
  expect print_all(edit first) == "0 1"
  io.rename("q", "q.aside")
  var second = open()
  second.add([form_in(0, "X")])
  second.close()

  expect first.add([form_in(1, "Y")]) fails QueueError(problem) and "{problem}" == was_moved
  expect first.list() fails :closed
  var again = open()
  expect shown(again) == "X waiting" and print_all(edit again) == "0"
  expect shown(open("q.aside")) == "A complete, B complete"
}

test "nor to an empty folder in its place" {
  var first = queue_of("A B")
  expect print_all(edit first) == "0 1"
  io.rename("q", "q.aside")
  io.make_folders("q")
  expect first.add([form_in(1, "Y")]) fails QueueError(problem) and "{problem}" == was_moved
  expect io.list_names("q").is_empty()
}

test "a form isn't printed twice if a copy takes its folder's place during its load" {
  var first = queue_of("A"), desk = Desk { at: 1, meddling: :replace_with_copy }
  expect desk.print(edit first) == was_moved and desk.sent == ["home", "load"]
  expect sheets_of(desk.simulator) == "-" and desk.second_sheets == "0"
  expect shown(open()) == "A complete"
}
