// Renaming, replacing or deleting the folder of a queue that's open. The tests of any meddling
// also delete or remake its lock file.
import io
import system { FakeDisk }
import ../dotmatrix { Driver }
import ../printer { Printer }
import ../queue { Queue, QueueError }
import ../samples { Recorder }
import ./helpers/desk { Desk, position_of }
import ./helpers/fixtures { forms, open, print_all, queue_of, shown }
import ./helpers/meddling { Visit, any_visit, at_any_disk_call, meddle, was_moved }

with Fs, Disk, FileInfo, FileControl = FakeDisk.new()

test "a queue whose folder was moved adds nothing to a new queue in its place" {
  var first = queue_of("A B")
  expect print_all(edit first) == "A B"
  io.rename("q", "q.aside")
  var second = open()
  second.add(forms("X"))
  second.close()

  expect first.add(forms("Y")) fails QueueError(problem) and "{problem}" == was_moved
  expect first.list() fails :closed
  var again = open()
  expect shown(again) == "X waiting" and print_all(edit again) == "X"
  expect shown(open("q.aside")) == "A complete, B complete"
}

test "a queue whose folder was moved adds nothing to an empty folder in its place" {
  var first = queue_of("A B")
  expect print_all(edit first) == "A B"
  io.rename("q", "q.aside")
  io.make_folders("q")
  expect first.add(forms("Y")) fails QueueError(problem) and "{problem}" == was_moved
  expect io.list_names("q").is_empty()
}

test "a form isn't printed twice if a copy takes its folder's place during its load" {
  var first = queue_of("A"), desk = Desk {}
  visit = Visit { meddling: :replace_with_copy, second_adds: [] }
  expect desk.print_with(edit first, :visit(visit), "A", :load) == was_moved
  expect desk.commands() == "home load"
  expect desk.sheets() == "-" and desk.aftermath.sheets == "A"
  expect shown(open()) == "A complete"
}

type Call = add | print | void | remove | put_next

fn make(call: Call, edit queue: Queue) {
  var driver = Driver.new()
  match call {
    :add => queue.add(forms("Y"))
    :print => queue.print(edit driver)
    :void => queue.mark_voided("A")
    :remove => queue.remove("B")
    :put_next => queue.put_next("B")
  }
}

test "after any meddling, any call that would change the queue fails and does no harm" {
  var first = queue_of("A B C"), desk = Desk {}
  (visit, call) = (any_visit(), each(Call.all))
  if call is :void {
    _ = desk.print_with(edit first, :fault(:paper_out), "A", :first_pass)
    expect shown(first) == "A spoiled, B waiting, C waiting"
  }

  aftermath = visit.make()
  with Printer = Recorder {} {
    expect make(call, edit first) fails QueueError(problem) and "{problem}" == was_moved
    expect Printer.sent.is_empty()
  }

  aftermath.check_unharmed(first, desk.sheets())
}

test "after any meddling during any command, no other form is started and no harm is done" {
  var first = queue_of("A B C"), desk = Desk {}
  (end_of_a, end_of_b) = (position_of("A B C", "A", :eject), position_of("A B C", "B", :eject))
  at = each(0..=end_of_b)
  expect desk.print(edit first, (at, :visit(any_visit()))) == was_moved
  expect desk.simulator.sheets.size == if at <= end_of_a { 1 } else { 2 }
  desk.aftermath.check_unharmed(first, desk.sheets())
}

test "an add isn't reported as made if the folder was moved in the middle of it" {
  queue_of("A").close()
  was_added = at_any_disk_call(() => queue_of("B").close(), () => meddle(:replace_with_copy))
  if was_added { expect shown(open()) == "A waiting, B waiting" }
}
