// Meddles with the folder of a queue that's open, as a person or another program might.
import file_details
import io
import system { FakeDisk }
import ./dotmatrix { Driver }
import ./printer { Printer }
import ./queue { Queue, QueueError }
import ./queue_tests/helpers/desk { Desk, position_of }
import ./queue_tests/helpers/fixtures { forms, open, print_all, queue_of, sheets_of, shown }
import ./queue_tests/helpers/meddling {
  Meddling, Visit, any_visit, at_any_disk_call, meddle, was_moved,
}
import ./samples { Recorder }
import ./simulator { Simulator }

with Fs, Disk, FileInfo, FileControl = FakeDisk.new()

test "a queue whose folder was moved adds nothing to a new queue in its place" {
  var first = queue_of("A B")
  expect print_all(edit first) == "A B"
  io.rename("q", "q.aside")
  var second = open()
  second.add(forms("X"))
  second.close()

  expect first.add(forms("Y")) fails QueueError(problem) and "{problem}" == was_moved
  expect first.list() fails :closed
  var again = open()
  expect shown(again) == "X waiting" and print_all(edit again) == "X"
  expect shown(open("q.aside")) == "A complete, B complete"
}

test "nor to an empty folder in its place" {
  var first = queue_of("A B")
  expect print_all(edit first) == "A B"
  io.rename("q", "q.aside")
  io.make_folders("q")
  expect first.add(forms("Y")) fails QueueError(problem) and "{problem}" == was_moved
  expect io.list_names("q").is_empty()
}

test "a form isn't printed twice if a copy takes its folder's place during its load" {
  var first = queue_of("A"), desk = Desk {}
  visit = Visit { meddling: :replace_with_copy, second_adds: [] }
  expect desk.print_with(edit first, :visit(visit), "A", :load) == was_moved
  expect desk.commands() == "home load"
  expect desk.sheets() == "-" and desk.aftermath.sheets == "A"
  expect shown(open()) == "A complete"
}

type Call = add | print | void | remove | put_next

fn make(call: Call, edit queue: Queue) {
  var driver = Driver.new()
  match call {
    :add => queue.add(forms("Y"))
    :print => queue.print(edit driver)
    :void => queue.mark_voided("A")
    :remove => queue.remove("B")
    :put_next => queue.put_next("B")
  }
}

test "after any meddling, any call that would change the queue fails and does no harm" {
  var first = queue_of("A B C"), desk = Desk {}
  (visit, call) = (any_visit(), each(Call.all))
  if call is :void {
    _ = desk.print_with(edit first, :fault(:paper_out), "A", :first_pass)
    expect shown(first) == "A spoiled, B waiting, C waiting"
  }

  aftermath = visit.make()
  with Printer = Recorder {} {
    expect make(call, edit first) fails QueueError(problem) and "{problem}" == was_moved
    expect Printer.sent.is_empty()
  }

  aftermath.check_unharmed(first, desk.sheets())
}

test "after any meddling during any command, no other form is started and no harm is done" {
  var first = queue_of("A B C"), desk = Desk {}
  (end_of_a, end_of_b) = (position_of("A B C", "A", :eject), position_of("A B C", "B", :eject))
  at = each(0..=end_of_b)
  expect desk.print(edit first, (at, :visit(any_visit()))) == was_moved
  expect desk.simulator.sheets.size == if at <= end_of_a { 1 } else { 2 }
  desk.aftermath.check_unharmed(first, desk.sheets())
}

test "an add isn't reported as made if the folder was moved in the middle of it" {
  queue_of("A").close()
  was_added = at_any_disk_call(() => queue_of("B").close(), () => meddle(:replace_with_copy))
  if was_added { expect shown(open()) == "A waiting, B waiting" }
}

fn long_file() -> List<u8> { List.filled(500, u8('x')) }

test "a long file with the name of the queue's next one doesn't stop an add from lasting" {
  var queue = queue_of("A")
  Fs.write_file(each("q/3.dots", "q/4.list", "q/dotmatrix.draft"), long_file())
  queue.add(forms("B"))
  queue.close()
  queue = open()
  expect shown(queue) == "A waiting, B waiting" and print_all(edit queue) == "A B"
}

test "nor a move" {
  var queue = queue_of("A B")
  Fs.write_file("q/dotmatrix.draft", long_file())
  queue.put_next("B")
  queue.close()
  queue = open()
  expect shown(queue) == "B waiting, A waiting" and print_all(edit queue) == "B A"
}

// A link leads to a file that the queue needs.
type Stray = long_file | empty_file | hard_link | symbolic_link | empty_folder

// Puts a stray at every name that the queue might come to use, and that's free.
fn scatter(stray: Stray) {
  var names: List<Text> = ["dotmatrix.draft"]
  for number in 0..10 { names.append(["{number}.dots", "{number}.list"]) }
  taken = io.list_names("q")
  for name in names.filter(name => not taken.has(name)) {
    match stray {
      :long_file => Fs.write_file("q/{name}", long_file())
      :empty_file => Fs.write_file("q/{name}", "")
      :hard_link => file_details.make_hard_link("q/dotmatrix.progress", "q/{name}")
      :symbolic_link => file_details.make_symlink("dotmatrix.progress", "q/{name}")
      :empty_folder => io.make_folders("q/{name}")
    }
  }
}

test "whatever strays arrive at whatever moment, every change succeeds and lasts" {
  queue_of("A").close()
  stray = each(Stray.all)
  has_succeeded = at_any_disk_call(
    () => {
      var queue = open()
      expect print_all(edit queue) == "A"
      queue.add(forms("B C"))
      queue.put_next("C")
      queue.remove("A")
    },
    () => scatter(stray),
  )

  expect has_succeeded
  var queue = open()
  expect shown(queue) == "C waiting, B waiting" and print_all(edit queue) == "C B"
}

test "a stray folder with files in it is kept, and only fails the change that needs its name" {
  var queue = queue_of("A")
  name = each("3.dots", "4.list", "dotmatrix.draft")
  Fs.write_file("q/{name}/shopping.txt", "rice")
  expect queue.add(forms("B")) fails QueueError.not_saved(_)
  expect shown(open()) == "A waiting" and Fs.files.has("q/{name}/shopping.txt")
}

// The paper runs out at B's first pass, and then the queue is closed and its lock file deleted.
fn spoil_b_and_delete_lock() {
  var queue = queue_of("A B"), desk = Desk {}
  expect desk.print_with(edit queue, :fault(:paper_out), "B", :first_pass)
    .starts_with("the paper ran")
  expect desk.sheets() == "A -"
  queue.close()
  meddle(:delete_lock)
}

test "a queue that lacks only its lock file opens with all its forms, and is locked again" {
  spoil_b_and_delete_lock()
  queue = open()
  expect open() fails :in_use
  expect shown(queue) == "A complete, B spoiled"
}

test "one that's damaged as well is refused, and left as it is" {
  spoil_b_and_delete_lock()
  Fs.files["q/dotmatrix.progress"][0] ^= 1
  before = copy Fs.files
  expect open() fails QueueError.damaged("dotmatrix.progress")
  expect Fs.files == before
}

test "if the lock file is deleted during a load, only the second program goes on" {
  var first = queue_of("A"), desk = Desk {}
  visit = Visit { meddling: each(Meddling.delete_lock, :remake_lock), second_adds: [] }
  expect desk.print_with(edit first, :visit(visit), "A", :load) == was_moved
  expect desk.sheets() == "-" and desk.aftermath.sheets == "A"
  expect shown(open()) == "A complete"
}

// Opens the queue and prints what it can, and then notes the sheets in a file.
fn print_to(record: Str) {
  var driver = Driver.new(), simulator = Simulator.new()
  with Printer = edit simulator {
    var queue = open()
    queue.print(edit driver)
  } catch _ {}

  Fs.write_file(record, sheets_of(simulator))
}

test "nor do both print a form if it's deleted at any call of the disk" {
  queue_of("A").close()
  meddling = each(Meddling.delete_lock, :remake_lock)
  Fs.write_file("second.txt", "")
  _ = at_any_disk_call(
    () => print_to("first.txt"),
    () => {
      meddle(meddling)
      print_to("second.txt")
    },
  )

  sheets = "{io.read_text("first.txt")} {io.read_text("second.txt")}"
  expect sheets.words().filter(sheet => sheet != "-").size <= 1
}

test "a queue without its lock file isn't called damaged because another program got in first" {
  queue_of("A").close()
  meddle(:delete_lock)
  has_succeeded = at_any_disk_call(() => queue_of("B").close(), () => print_to("second.txt"))
  expect has_succeeded and open().list().map(form => form.name) == ["A", "B"]
}
