// Putting a form ahead of the others that are still to be printed.
import system { FakeDisk }
import ../dotmatrix { Driver, Profile, TooLarge }
import ../printer { Printer }
import ../queue { Queue, QueueError, Refused }
import ../samples { Recorder }
import ./helpers/desk { Desk, Stage }
import ./helpers/fixtures { after_stop, count_files, forms, open, queue_of, shown, wide }

with Fs, Disk, FileInfo, FileControl = FakeDisk.new()

test "a form that's put next is printed first, as it would be without a queue" {
  var queue = queue_of("A B C"), driver = Driver.new()
  var queued = Recorder {}, direct = Recorder {}
  with Printer = edit queued { queue.put_next("C") }
  expect queued.sent.is_empty() and shown(queue) == "C waiting, A waiting, B waiting"

  with Printer = edit queued { queue.print(edit driver) }
  driver = Driver.new()
  with Printer = edit direct { driver.print(forms("C A B")) }
  expect queued.sent == direct.sent
  expect shown(queue) == "C complete, A complete, B complete" and count_files(".dots") == 0
}

test "the form that was put next last goes first, and new forms still go at the end" {
  var queue = queue_of("A B C")
  queue.put_next("C")
  queue.put_next("B")
  expect shown(queue) == "B waiting, C waiting, A waiting"

  changes = Fs.changes_tried
  queue.put_next("B")
  expect shown(queue) == "B waiting, C waiting, A waiting" and Fs.changes_tried == changes
  queue.add(forms("D"))
  expect shown(queue) == "B waiting, C waiting, A waiting, D waiting"
}

test "a form that's put next goes behind the complete ones, and a report names it" {
  var queue = queue_of("A B C"), desk = Desk {}
  _ = desk.print_with(edit queue, :fault(:paper_out), "B", :load)
  expect desk.commands().ends_with("load")
  queue.add(forms("D"))
  queue.put_next("D")
  expect shown(queue) == "A complete, D waiting, B waiting, C waiting"
  expect desk.print_with(edit queue, :fault(:power_dip), "D", :load)
    == "the power dipped: nothing is spoiled, so print again from D"

  // In the simulator, each load that failed has used up a sheet.
  expect desk.print(edit queue) == "done" and desk.sheets() == "A - - D B C"
}

test "a form keeps its count of voided copies, whether it's put next or passed" {
  var queue = queue_of("A B C"), desk = Desk {}
  _ = desk.print_with(edit queue, :fault(:paper_out), "A", :first_pass)
  queue.mark_voided("A")
  queue.put_next("C")
  expect shown(queue) == "C waiting, A waiting (1 voided), B waiting"
  queue.put_next("A")
  expect shown(queue) == "A waiting (1 voided), C waiting, B waiting"
}

test "only a name that's exactly one in the queue can be put next" {
  var queue = queue_of("A B C")
  name = each("D", "c", "C ", "")
  expect queue.put_next(name) fails Refused.unknown(refused) and refused == name
  expect shown(queue) == "A waiting, B waiting, C waiting"
}

// The first moment is before the call and the last is past its end, so none is missed.
test "a stop leaves putting a form next whole or undone, and each form with its own dots" {
  var queue = queue_of("A B C"), desk = Desk {}, was_made = true
  moment = each(0..=16)
  (Fs.power_loss_after, Fs.garbles_torn_writes) = (moment, true)
  queue.put_next("C") catch QueueError(_) { was_made = false }
  if moment is 0 | 16 { expect was_made == (moment == 16) }
  queue.close()
  Disk.restart(each(0..32))
  Fs.power_loss_after = -1

  queue = open()
  order = queue.list().map(form => form.name).join(" ")
  expect order == "C A B" or order == "A B C" and not was_made
  expect queue.list().all(form => form.status is :waiting and form.voided == 0)
  expect desk.print(edit queue) == "done" and desk.sheets() == order
}

test "if putting a form next can't be saved, the queue closes and keeps its order" {
  var queue = queue_of("A B C")
  Fs.fullness = :full
  expect queue.put_next("C") fails QueueError.not_saved(_)
  Fs.fullness = :not_full
  expect queue.put_next(each("A", "C", "D")) fails QueueError.closed
  expect shown(open()) == "A waiting, B waiting, C waiting"
}

test "a complete form can't be put next" {
  var queue = queue_of("A B C"), desk = Desk {}
  _ = match each(some(Stage.load), :first_pass, none) {
    some(stage) => desk.print_with(edit queue, :fault(:paper_out), "B", stage)
    none => desk.print(edit queue)
  }

  (listed, before) = (queue.list(), copy Fs.files)
  expect queue.put_next("A") fails Refused.complete("A")
  expect queue.list() == listed and Fs.files == before
  expect "{Refused.complete("A")}" == "A is complete, so it won't be printed again"
}

// A is complete, B is spoiled, and C and D are waiting.
fn spoil_b(edit desk: Desk) -> Queue {
  var queue = queue_of("A B C D")
  _ = desk.print_with(edit queue, :fault(:paper_out), "B", :last_pass)
  queue
}

test "a spoiled form that's passed is still spoiled, and has to be voided before any is printed" {
  var desk = Desk {}, queue = spoil_b(edit desk)
  queue.put_next("D")
  queue = after_stop(queue)
  expect shown(queue) == "A complete, D waiting, B spoiled, C waiting"
  expect desk.print(edit queue) == "B has a spoiled copy, which has to be voided first"
  expect desk.commands() == ""
  expect queue.mark_voided("D") fails Refused.not_spoiled("D")
  expect queue.remove("B") fails Refused.spoiled("B")

  queue.mark_voided("B")
  expect shown(queue) == "A complete, D waiting, B waiting (1 voided), C waiting"
  expect desk.print(edit queue) == "done" and desk.sheets() == "A ? D B C"
}

test "a spoiled form that's put next is still spoiled" {
  var desk = Desk {}, queue = spoil_b(edit desk)
  if each(false, true) { queue.put_next("C") }
  queue.put_next("B")
  expect shown(after_stop(queue)) == "A complete, B spoiled, C waiting, D waiting"
}

test "removing a form from either side of a spoiled one that was passed leaves it spoiled" {
  (name, expected) = each(
    ("A", "D waiting, B spoiled, C waiting"),
    ("D", "A complete, B spoiled, C waiting"),
    ("C", "A complete, D waiting, B spoiled"),
  )

  var desk = Desk {}, queue = spoil_b(edit desk)
  queue.put_next("D")
  queue.remove(name)
  expect shown(after_stop(queue)) == expected
}

test "a refusal for size follows the new order" with Printer = Recorder {} {
  var queue = open(profile: Profile { columns: 961 })
  var driver = Driver.new()
  queue.add([wide("V"), wide("W")] + forms("A"))
  queue.put_next("W")
  queue.put_next("A")
  expect queue.print(edit driver) fails TooLarge { at: 1, name: "W" }
}
