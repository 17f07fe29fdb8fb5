// Keeping a second program out, and what happens if the lock file is lost.
import io
import sim
import system { FakeDisk }
import tasks
import ../dotmatrix { Driver, Form }
import ../printer { Printer }
import ../queue { QueueError }
import ../simulator { Simulator }
import ./helpers/desk { Desk }
import ./helpers/fixtures { delete_lock, form_in, open, queue_of, sheets_of, shown }
import ./helpers/meddling { Meddling, Visit, at_any_disk_call, meddle, was_moved }

with Fs, Disk, FileInfo, FileControl = FakeDisk.new()

test "a second opening is refused until the first is closed" {
  first = open()
  expect open() fails :in_use
  expect open() fails :in_use
  first.close()
  expect open().list().is_empty()
}

// The paper runs out at B's first pass, and then the queue is closed and its lock file deleted.
fn spoil_b_and_delete_lock() {
  var queue = queue_of("A B"), desk = Desk {}
  expect desk.print_with(edit queue, :fault(:paper_out), "B", :first_pass)
    .starts_with("the paper ran")
  expect desk.sheets() == "A -"
  queue.close()
  meddle(:delete_lock)
}

test "a queue that lacks only its lock file opens with all its forms, and is locked again" {
  spoil_b_and_delete_lock()
  queue = open()
  expect open() fails :in_use
  expect shown(queue) == "A complete, B spoiled"
}

test "a queue that lacks its lock file and is damaged too is refused, and left as it is" {
  spoil_b_and_delete_lock()
  Fs.files["q/dotmatrix.progress"][0] ^= 1
  before = copy Fs.files
  expect open() fails QueueError.damaged("dotmatrix.progress")
  expect Fs.files == before
}

test "if the lock file is deleted during a load, only the second program goes on" {
  var first = queue_of("A"), desk = Desk {}
  visit = Visit { meddling: each(Meddling.delete_lock, :remake_lock), second_adds: [] }
  expect desk.print_with(edit first, :visit(visit), "A", :load) == was_moved
  expect desk.sheets() == "-" and desk.aftermath.sheets == "A"
  expect shown(open()) == "A complete"
}

test "if the lock file is deleted during a pass, the form is finished but listed as spoiled" {
  var queue = queue_of("A B"), desk = Desk {}
  visit = Visit { meddling: :delete_lock }
  expect desk.print_with(edit queue, :visit(visit), "A", :first_pass) == was_moved
  expect desk.commands() == "home load pass feed(9) pass" and desk.sheets() == "A"
  expect shown(open()) == "A spoiled, B waiting"
}

// Opens the queue and prints what it can, and then notes the sheets in a file.
fn print_to(record: Str) {
  var driver = Driver.new(), simulator = Simulator.new()
  with Printer = edit simulator {
    var queue = open()
    queue.print(edit driver)
  } catch _ {}

  Fs.write_file(record, sheets_of(simulator))
}

test "two programs never both print a form, at whatever call of the disk the lock file is deleted" {
  queue_of("A").close()
  meddling = each(Meddling.delete_lock, :remake_lock)
  Fs.write_file("second.txt", "")
  _ = at_any_disk_call(
    () => print_to("first.txt"),
    () => {
      meddle(meddling)
      print_to("second.txt")
    },
  )

  sheets = "{io.read_text("first.txt")} {io.read_text("second.txt")}"
  expect sheets.words().filter(sheet => sheet != "-").size <= 1
}

test "a queue without its lock file isn't called damaged because another program got in first" {
  queue_of("A").close()
  meddle(:delete_lock)
  has_succeeded = at_any_disk_call(() => queue_of("B").close(), () => print_to("second.txt"))
  expect has_succeeded and open().list().map(form => form.name) == ["A", "B"]
}

// Opens the queue and adds a form, waiting for as long as another program has it open.
fn add_in_turn(column: Int) -> Bool {
  loop {
    {
      var queue = open()
      queue.add([form_in(column, "Form {column}")])
      return true
    } catch problem {
      if problem is not QueueError.in_use { return false }
      sim.sleep(1s)
    }
  }
}

fn names_after_stop() -> List<Text> {
  Disk.restart(Sim.below(9))
  open().list().map(form => form.name).sorted()
}

test "programs that race to make the queue take turns" {
  expect simulate(only: [], () => tasks.map_index(3, add_in_turn)) == [true, true, true]
  expect names_after_stop() == ["Form 0", "Form 1", "Form 2"]
}

test "programs that race to open a queue that has lost its lock file take turns" {
  expect add_in_turn(3)
  delete_lock()
  expect simulate(only: [], () => tasks.map_index(3, add_in_turn)) == [true, true, true]
  expect names_after_stop() == ["Form 0", "Form 1", "Form 2", "Form 3"]
}

test "however the disk fails in the race to make the queue, no add that was reported is lost" {
  added = simulate(() => tasks.map_index(3, add_in_turn))
  names = names_after_stop()
  expect Set.of(names).size == names.size
  for column, was_added in added { expect names.has("Form {column}") or not was_added }
}
