// Meddles with the folder of a queue that's open, as a person or another program might.
import file_details
import io
import sim
import system { FakeDisk }
import ./dotmatrix { Driver, Form, Stopped }
import ./printer { Command, Printer }
import ./queue { Queue, QueueError, Refused }
import ./queue_tests/helpers/fixtures { forms, open, print_all, queue_of, sheets_of, shown }
import ./samples { Recorder }
import ./simulator { Simulator }

with Fs, Disk, FileInfo, FileControl = FakeDisk.new()

const was_moved = "the queue's folder or its lock file was moved, replaced or deleted, "
  + "so the queue has to be opened again"

type Meddling =
  | move
  | delete
  | replace_with_empty
  | replace_with_copy
  | replace_with_links
  | delete_lock
  | remake_lock

fn meddle(meddling: Meddling) {
  match meddling {
    :move => io.rename("q", "q.aside")
    :delete => io.remove_tree("q")
    :replace_with_empty => replace_folder((_, _) => {})
    :replace_with_copy => replace_folder((from, to) => io.copy_file(from, to))
    :replace_with_links => replace_folder(file_details.make_hard_link)
    :delete_lock => io.remove("q/dotmatrix.lock")
    :remake_lock => {
      io.remove("q/dotmatrix.lock")
      io.save("q/dotmatrix.lock", "")
    }
  }
}

fn replace_folder(bring_back: fn(Path, Path) fails io.Error) {
  io.rename("q", "q.aside")
  io.make_folders("q")
  for name in io.list_names("q.aside") { bring_back("q.aside/{name}", "q/{name}") }
}

// Someone meddles. Then a second program may open q, and add these forms and print all that it can.
type Visit {
  meddling: Meddling,
  second_adds: List<Form>? = none,
  has_added: Bool = false,
  sheets: Text = "",
  files_left: Map<Text, List<u8>> = Map(),
}

fn Visit.make(edit self) {
  meddle(@meddling) catch cause { panic("{cause}") }
  if @second_adds is some(forms) {
    {
      var second = open()
      second.add(forms)
      @has_added = true
      @sheets = print_all(edit second)
    } catch problem {
      expect problem is QueueError.in_use | Refused.spoiled(_)
    }
  }

  @files_left = Fs.files
}

// A printer that has the visit made during one of its commands.
type Desk { at: Int, visit: Visit, simulator: Simulator = Simulator.new(), sent: List<Text> = [] }

Desk is Printer {
  fn run(edit self, command: Command) -> Printer.run {
    if @sent.size == @at { @visit.make() }
    @sent.push(if command is :pass(_) { "pass" } else { "{command}" })
    with Printer = edit @simulator { Printer.run(command) }
  }
}

// Returns what the clerk is told. Command 0 is :home, and then A has 1 to 5, and B has 6 to 11.
fn Desk.print(edit self, edit queue: Queue) -> Text {
  var driver = Driver.new()
  with Printer = edit self { queue.print(edit driver) } catch problem { return "{problem}" }
  "done"
}

test "a queue whose folder was moved adds nothing to a new queue in its place" {
  var first = queue_of("A B")
  expect print_all(edit first) == "A B"
  io.rename("q", "q.aside")
  var second = open()
  second.add(forms("X"))
  second.close()

  expect first.add(forms("Y")) fails QueueError(problem) and "{problem}" == was_moved
  expect first.list() fails :closed
  var again = open()
  expect shown(again) == "X waiting" and print_all(edit again) == "X"
  expect shown(open("q.aside")) == "A complete, B complete"
}

test "nor to an empty folder in its place" {
  var first = queue_of("A B")
  expect print_all(edit first) == "A B"
  io.rename("q", "q.aside")
  io.make_folders("q")
  expect first.add(forms("Y")) fails QueueError(problem) and "{problem}" == was_moved
  expect io.list_names("q").is_empty()
}

test "a form isn't printed twice if a copy takes its folder's place during its load" {
  var first = queue_of("A")
  var desk = Desk { at: 1, visit: Visit { meddling: :replace_with_copy, second_adds: [] } }
  expect desk.print(edit first) == was_moved and desk.sent == ["home", "load"]
  expect sheets_of(desk.simulator) == "-" and desk.visit.sheets == "A"
  expect shown(open()) == "A complete"
}

fn any_visit() -> Visit {
  second_adds: List<Form>? = if each(false, true) { forms("X") } else { none }
  Visit { meddling: each(Meddling.all), second_adds }
}

// The first program has changed no file since the visit and has closed, the second one's form is
// still there, and no form has two sheets.
fn Visit.check_unharmed(self, first: Queue, first_sheets: Str) {
  expect Fs.files == @files_left and first.list() fails :closed
  if @has_added { expect open().list().any(form => form.name == "X") }
  expect @sheets.words().all(sheet => not first_sheets.words().has(sheet))
}

type Call = add | print | void | remove | put_next

fn make(call: Call, edit queue: Queue) {
  var driver = Driver.new()
  match call {
    :add => queue.add(forms("Y"))
    :print => queue.print(edit driver)
    :void => queue.mark_voided("A")
    :remove => queue.remove("B")
    :put_next => queue.put_next("B")
  }
}

test "after any meddling, any call that would change the queue fails and does no harm" {
  var first = queue_of("A B C"), visit = any_visit(), call = each(Call.all)
  var driver = Driver.new(), simulator = Simulator.new()
  if call is :void {
    simulator.fail_after(5, :paper_out)
    with Printer = edit simulator { expect first.print(edit driver) fails Stopped(_) }
  }

  visit.make()
  with Printer = Recorder {} {
    expect make(call, edit first) fails QueueError(problem) and "{problem}" == was_moved
    expect Printer.sent.is_empty()
  }

  visit.check_unharmed(first, sheets_of(simulator))
}

test "after any meddling during any command, no other form is started and no harm is done" {
  var first = queue_of("A B C"), desk = Desk { at: each(0..12), visit: any_visit() }
  expect desk.print(edit first) == was_moved
  expect desk.simulator.sheets.size == if desk.at <= 5 { 1 } else { 2 }
  desk.visit.check_unharmed(first, sheets_of(desk.simulator))
}

// Runs the work as a program, and has the intruder act just before one of its calls of the disk.
// Returns whether the work succeeded. The last moment is past its end, so none is missed.
fn at_any_disk_call<E>(work: concurrent fn() fails E, intrude: concurrent fn() fails E) -> Bool {
  moment = each(1..=200)
  (code, intruded) = sim.pause_at_file_operation(
    moment,
    1m,
    () => sim.process(() => {
      work() catch _ { return 1 }
      0
    }),
    _ => {
      intrude() catch _ { panic("the intruder failed") }
    },
  )

  if moment is 1 | 200 { expect (intruded is none) == (moment == 200) }
  code == 0
}

test "an add isn't reported as made if the folder was moved in the middle of it" {
  queue_of("A").close()
  was_added = at_any_disk_call(() => queue_of("B").close(), () => meddle(:replace_with_copy))
  if was_added { expect shown(open()) == "A waiting, B waiting" }
}

fn long_file() -> List<u8> { List.filled(500, u8('x')) }

test "a long file with the name of the queue's next one doesn't stop an add from lasting" {
  var queue = queue_of("A")
  Fs.write_file(each("q/3.dots", "q/4.list", "q/dotmatrix.draft"), long_file())
  queue.add(forms("B"))
  queue.close()
  queue = open()
  expect shown(queue) == "A waiting, B waiting" and print_all(edit queue) == "A B"
}

test "nor a move" {
  var queue = queue_of("A B")
  Fs.write_file("q/dotmatrix.draft", long_file())
  queue.put_next("B")
  queue.close()
  queue = open()
  expect shown(queue) == "B waiting, A waiting" and print_all(edit queue) == "B A"
}

// A link leads to a file that the queue needs.
type Stray = long_file | empty_file | hard_link | symbolic_link | empty_folder

// Puts a stray at every name that the queue might come to use, and that's free.
fn scatter(stray: Stray) {
  var names: List<Text> = ["dotmatrix.draft"]
  for number in 0..10 { names.append(["{number}.dots", "{number}.list"]) }
  taken = io.list_names("q")
  for name in names.filter(name => not taken.has(name)) {
    match stray {
      :long_file => Fs.write_file("q/{name}", long_file())
      :empty_file => Fs.write_file("q/{name}", "")
      :hard_link => file_details.make_hard_link("q/dotmatrix.progress", "q/{name}")
      :symbolic_link => file_details.make_symlink("dotmatrix.progress", "q/{name}")
      :empty_folder => io.make_folders("q/{name}")
    }
  }
}

test "whatever strays arrive at whatever moment, every change succeeds and lasts" {
  queue_of("A").close()
  stray = each(Stray.all)
  has_succeeded = at_any_disk_call(
    () => {
      var queue = open()
      expect print_all(edit queue) == "A"
      queue.add(forms("B C"))
      queue.put_next("C")
      queue.remove("A")
    },
    () => scatter(stray),
  )

  expect has_succeeded
  var queue = open()
  expect shown(queue) == "C waiting, B waiting" and print_all(edit queue) == "C B"
}

test "a stray folder with files in it is kept, and only fails the change that needs its name" {
  var queue = queue_of("A")
  name = each("3.dots", "4.list", "dotmatrix.draft")
  Fs.write_file("q/{name}/shopping.txt", "rice")
  expect queue.add(forms("B")) fails QueueError.not_saved(_)
  expect shown(open()) == "A waiting" and Fs.files.has("q/{name}/shopping.txt")
}

// The paper runs out at B's first pass, and then the queue is closed and its lock file deleted.
fn spoil_b_and_delete_lock() {
  var queue = queue_of("A B"), driver = Driver.new(), simulator = Simulator.new()
  simulator.fail_after(18, :paper_out)
  with Printer = edit simulator { expect queue.print(edit driver) fails Stopped(_) }
  expect sheets_of(simulator) == "A -"
  queue.close()
  meddle(:delete_lock)
}

test "a queue that lacks only its lock file opens with all its forms, and is locked again" {
  spoil_b_and_delete_lock()
  queue = open()
  expect open() fails :in_use
  expect shown(queue) == "A complete, B spoiled"
}

test "one that's damaged as well is refused, and left as it is" {
  spoil_b_and_delete_lock()
  Fs.files["q/dotmatrix.progress"][0] ^= 1
  before = copy Fs.files
  expect open() fails QueueError.damaged("dotmatrix.progress")
  expect Fs.files == before
}

test "if the lock file is deleted during a load, only the second program goes on" {
  var first = queue_of("A")
  visit = Visit { meddling: each(Meddling.delete_lock, :remake_lock), second_adds: [] }
  var desk = Desk { at: 1, visit }
  expect desk.print(edit first) == was_moved
  expect sheets_of(desk.simulator) == "-" and desk.visit.sheets == "A"
  expect shown(open()) == "A complete"
}

// Opens the queue and prints what it can, and then notes the sheets in a file.
fn print_to(record: Str) {
  var driver = Driver.new(), simulator = Simulator.new()
  with Printer = edit simulator {
    var queue = open()
    queue.print(edit driver)
  } catch _ {}

  Fs.write_file(record, sheets_of(simulator))
}

test "nor do both print a form if it's deleted at any call of the disk" {
  queue_of("A").close()
  meddling = each(Meddling.delete_lock, :remake_lock)
  Fs.write_file("second.txt", "")
  _ = at_any_disk_call(
    () => print_to("first.txt"),
    () => {
      meddle(meddling)
      print_to("second.txt")
    },
  )

  sheets = "{io.read_text("first.txt")} {io.read_text("second.txt")}"
  expect sheets.words().filter(sheet => sheet != "-").size <= 1
}

test "a queue without its lock file isn't called damaged because another program got in first" {
  queue_of("A").close()
  meddle(:delete_lock)
  has_succeeded = at_any_disk_call(() => queue_of("B").close(), () => print_to("second.txt"))
  expect has_succeeded and open().list().map(form => form.name) == ["A", "B"]
}
