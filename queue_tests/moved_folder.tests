// Renaming, replacing or deleting the folder of a queue that's open. The tests of any meddling
// also delete or remake its lock file.
import io
import sim
import system { FakeDisk }
import ../dotmatrix { Driver }
import ../printer { Printer }
import ../queue { Queue, QueueError, Refused }
import ../samples { Recorder }
import ./helpers/desk { Desk, position_of }
import ./helpers/fixtures { forms, open, print_all, queue_of, shown }
import ./helpers/meddling { Visit, any_visit, at_any_disk_call, meddle, was_moved }

with Fs, Disk, FileInfo, FileControl = FakeDisk.new()

test "a queue whose folder was moved adds nothing to a new queue in its place" {
  var first = queue_of("A B")
  expect print_all(edit first) == "A B"
  io.rename("q", "q.aside")
  var second = open()
  second.add(forms("X"))
  second.close()

  expect first.add(forms("Y")) fails QueueError(problem) and "{problem}" == was_moved
  expect first.list() fails :closed
  var again = open()
  expect shown(again) == "X waiting" and print_all(edit again) == "X"
  expect shown(open("q.aside")) == "A complete, B complete"
}

test "a queue whose folder was moved adds nothing to an empty folder in its place" {
  var first = queue_of("A B")
  expect print_all(edit first) == "A B"
  io.rename("q", "q.aside")
  io.make_folders("q")
  expect first.add(forms("Y")) fails QueueError(problem) and "{problem}" == was_moved
  expect io.list_names("q").is_empty()
}

test "a renamed folder isn't noticed until a call has something to save" {
  var queue = queue_of("A B")
  io.rename("q", "q.aside")
  expect shown(queue) == "A waiting, B waiting"
  expect queue.put_next("A") succeeds
  expect queue.add(forms("A")) fails Refused(refused)
    and "{refused}" == "there's already a form called A, so nothing was added"
  expect queue.mark_voided("A") fails Refused(refused)
    and "{refused}" == "A has no spoiled copy to void"
  expect queue.remove("C") fails Refused(refused)
    and "{refused}" == "there's no form called C in the queue"

  expect queue.put_next("B") fails QueueError.moved
  expect queue.list() fails :closed
  expect not io.exists("q")
}

test "a folder that's renamed and then put back between two calls is still the queue's" {
  var queue = queue_of("A B")
  io.rename("q", "q.aside")
  io.rename("q.aside", "q")
  queue.put_next("B")
  queue.close()
  expect shown(open()) == "B waiting, A waiting"
}

test "a form isn't printed twice if a copy takes its folder's place during its load" {
  var first = queue_of("A"), desk = Desk {}
  visit = Visit { meddling: :replace_with_copy, second_adds: [] }
  expect desk.print_with(edit first, :visit(visit), "A", :load) == was_moved
  expect desk.commands() == "home load"
  expect desk.sheets() == "-" and desk.aftermath.sheets == "A"
  expect shown(open()) == "A complete"
}

type Call = add | print | void | remove | put_next

fn make(call: Call, edit queue: Queue) {
  var driver = Driver.new()
  match call {
    :add => queue.add(forms("Y"))
    :print => queue.print(edit driver)
    :void => queue.mark_voided("A")
    :remove => queue.remove("B")
    :put_next => queue.put_next("B")
  }
}

test "after any meddling, any call that would change the queue fails and does no harm" {
  var first = queue_of("A B C"), desk = Desk {}
  (visit, call) = (any_visit(), each(Call.all))
  if call is :void {
    _ = desk.print_with(edit first, :fault(:paper_out), "A", :first_pass)
    expect shown(first) == "A spoiled, B waiting, C waiting"
  }

  aftermath = visit.make()
  with Printer = Recorder {} {
    expect make(call, edit first) fails QueueError(problem) and "{problem}" == was_moved
    expect Printer.sent.is_empty()
  }

  aftermath.check_unharmed(first, desk.sheets())
}

test "after any meddling during any command, no other form is started and no harm is done" {
  var first = queue_of("A B C"), desk = Desk {}
  (end_of_a, end_of_b) = (position_of("A B C", "A", :eject), position_of("A B C", "B", :eject))
  at = each(0..=end_of_b)
  expect desk.print(edit first, (at, :visit(any_visit()))) == was_moved
  expect desk.simulator.sheets.size == if at <= end_of_a { 1 } else { 2 }
  desk.aftermath.check_unharmed(first, desk.sheets())
}

test "an add isn't reported as made if the folder was moved in the middle of it" {
  queue_of("A").close()
  was_added = at_any_disk_call(() => queue_of("B").close(), () => meddle(:replace_with_copy))
  if was_added { expect shown(open()) == "A waiting, B waiting" }
}

// Opens the queue as a program, and has the intruder act at the first of its calls of the disk that
// follows its reading of this file. Returns whether the opening failed as moved.
fn is_moved_after_reading<E>(name: Str, intrude: concurrent fn() fails E) -> Bool {
  for moment in 1..=200 {
    (contents, earlier) = (copy Fs.files[name], Fs.read.calls.size)
    (code, intruded) = sim.pause_at_file_operation(
      moment,
      1m,
      () => sim.process(() => {
        _ = open() catch problem {
          return if problem is :moved { 1 } else { 2 }
        }

        0
      }),
      _ => {
        has_read = Fs.read.calls[earlier..].any(call => call.result == :ok(contents))
        if has_read {
          intrude() catch _ { panic("the intruder failed") }
        }

        has_read
      },
    )

    if intruded == true { return code == 1 }
  }

  panic("the opening never read {name}")
}

test "an opening whose folder is replaced by a copy deletes none of a second program's files" {
  queue_of("A").close()
  expect is_moved_after_reading("q/1.dots", () => {
    meddle(:replace_with_copy)
    queue_of("B").close()
  })

  var queue = open()
  expect shown(queue) == "A waiting, B waiting" and print_all(edit queue) == "A B"
}
