// Printing the waiting forms through faults, and voiding the copies that they spoil.
import sim
import system { FakeDisk }
import ../dotmatrix { Bitmap, Driver, Form, Profile, TooLarge }
import ../printer { Fault, Printer }
import ../queue { Queue, QueueError, Refused }
import ../samples { Figures, Recorder, Sketch, struck_dots }
import ../simulator { Simulator }
import ./helpers/desk { Desk, Stage, commands_for }
import ./helpers/direct { compare_with_direct, sketched }
import ./helpers/fixtures { after_stop, count_files, forms, open, queue_of, shown, wide }

with Fs, Disk, FileInfo, FileControl = FakeDisk.new()

test "each waiting form is printed once, and then no dots are kept" {
  var queue = after_stop(queue_of("A B C")), desk = Desk {}
  expect shown(queue) == "A waiting, B waiting, C waiting" and count_files(".dots") == 3
  expect desk.print(edit queue) == "done"
  expect desk.commands()
    == "home load pass feed(9) pass eject"
      + " load move(1) pass feed(9) pass eject"
      + " load move(5) pass feed(9) pass eject"
  expect shown(queue) == "A complete, B complete, C complete"
  expect desk.print(edit queue) == "done" and desk.commands() == ""
  queue.close()
  Disk.restart(0)
  expect count_files(".dots") == 0 and shown(open()) == "A complete, B complete, C complete"
}

test "a stop partway through a form spoils it, and nothing is printed until it's voided" {
  var queue = queue_of("A B C"), desk = Desk {}
  _ = desk.print_with(edit queue, :stop, "B", :feed)
  queue = after_stop(queue)
  expect shown(queue) == "A complete, B spoiled, C waiting"
  expect desk.print(edit queue) == "B has a spoiled copy, which has to be voided first"
  expect desk.commands() == ""
  expect queue.remove("B") fails Refused.spoiled("B")

  queue.mark_voided("B")
  queue = after_stop(queue)
  expect desk.print(edit queue) == "done"
  expect desk.commands()
    == "home load move(1) pass feed(9) pass eject load move(5) pass feed(9) pass eject"
  expect desk.simulator.sheets.map(sheet => struck_dots(sheet).size) == [2, 1, 2, 2]
  expect shown(queue) == "A complete, B complete (1 voided), C complete"
}

test "a stop during an eject or a load spoils nothing" {
  (stage, expected) = each(
    (Stage.eject, "A complete, B complete, C waiting"),
    (Stage.load, "A complete, B waiting, C waiting"),
  )

  var queue = queue_of("A B C"), desk = Desk {}
  _ = desk.print_with(edit queue, :stop, "B", stage)
  expect shown(after_stop(queue)) == expected
}

test "the queue remembers a spoiled copy, and a report covers just its own call" {
  var queue = queue_of("A B C"), desk = Desk {}
  expect desk.print_with(edit queue, :fault(:paper_out), "B", :first_pass)
    == "the paper ran out: void the spoiled copy of B, and print again from that form"
  expect shown(queue) == "A complete, B spoiled, C waiting"
  queue = after_stop(queue)
  expect shown(queue) == "A complete, B spoiled, C waiting"
  expect queue.mark_voided("A") fails Refused.not_spoiled("A")
  expect queue.mark_voided("C") fails Refused.not_spoiled("C")
  expect queue.mark_voided("b") fails Refused.unknown("b")

  queue.mark_voided("B")
  expect desk.print_with(edit queue, :fault(:power_dip), "B", :load)
    == "the power dipped: nothing is spoiled, so print again from B"
  expect queue.mark_voided("B") fails Refused.not_spoiled("B")
  expect shown(queue) == "A complete, B waiting (1 voided), C waiting"

  _ = desk.print_with(edit queue, :fault(:paper_out), "B", :first_pass)
  queue.mark_voided("B")
  expect shown(queue) == "A complete, B waiting (2 voided), C waiting"
}

test "nothing more is sent once the disk takes no writes" {
  (stage, sent, expected) = each(
    (Stage.last_pass, "home load pass feed(9) pass", "A spoiled, B waiting, C waiting"),
    (Stage.load, "home load", "A waiting, B waiting, C waiting"),
  )

  var queue = queue_of("A B C"), desk = Desk {}
  told = desk.print_with(edit queue, :disk_fills, "A", stage)
  expect told.starts_with("the queue couldn't be saved")
  expect desk.commands() == sent
  Fs.fullness = :not_full
  expect desk.print(edit queue) == "the queue has to be opened again" and desk.commands() == ""
  expect queue.mark_voided("A") fails QueueError.closed
  expect shown(open()) == expected
}

test "a form with no dots uses a sheet, and a stop never spoils it" {
  blank = Form { name: "A", dots: each(Bitmap.blank(0, 0), Bitmap.blank(0, 5), Bitmap.blank(9, 9)) }
  var queue = open(), desk = Desk {}
  queue.add([blank])
  Fs.power_loss_after = each(0..8)
  _ = desk.print(edit queue)
  queue = after_stop(queue)
  expect desk.print(edit queue) == "done" and shown(queue) == "A complete"
  expect not desk.simulator.sheets.is_empty() and desk.simulator.passes == 0
}

test "a waiting form that's wider than the driver's paper stops the printing before it starts"
    with Printer = Recorder {} {
  var queue = open(profile: Profile { columns: 961 })
  var wide_driver = Driver.new(Profile { columns: 961 }), driver = Driver.new()
  queue.add([wide("V")])
  queue.print(edit wide_driver)
  queue.add(forms("A") + [wide("W")])
  expect queue.print(edit driver) fails TooLarge { at: 1, name: "W" }
  expect Printer.sent == ["home", "load", "eject"]
  expect shown(queue) == "V complete, A waiting, W waiting"
}

test "a waiting form that's taller than the driver's paper isn't printed, but one that just fits is"
    with Printer = Simulator.new() {
  var queue = queue_of("A"), driver = Driver.new(Profile { rows: 9 })
  expect queue.print(edit driver) fails TooLarge(refused)
    and refused.at == 0
    and "{refused}" == "A is larger than the paper, so nothing was printed"
  expect Printer.run never called
  expect shown(queue) == "A waiting"

  driver = Driver.new(Profile { rows: 10 })
  queue.print(edit driver)
  expect shown(queue) == "A complete"
    and Printer.sheets.map(struck_dots) == [Set.of([(0, 0), (0, 9)])]
}

test "a fault at any command is reported as it is without a queue, and the list agrees" {
  // The low form has a feed and a carriage move between its load and its first pass.
  low = Form { name: "Low", dots: Bitmap.from_picture(["", "..#"]) }
  blank = Form { name: "Blank", dots: Bitmap.blank(2, 2) }
  batch = [low, blank] + forms("A")
  at = each(0..=commands_for(batch).size)
  compare_with_direct(batch, Profile {}, (at, :fault(each(Fault.all))))
}

test "any batch gets the same commands and report as it does without a queue" (
  sketches: [Sketch; 2],
  figures: Figures,
  at: u8,
  fault: Fault,
) {
  compare_with_direct(sketched(sketches), figures.profile(), (at, :fault(fault)))
}

data DiskWork { operations: Int, changes: Int, bytes_written: Int }

// Prints A, and stops there.
fn work_of_printing_a(edit queue: Queue) -> DiskWork {
  var desk = Desk {}
  (operations, changes, writes) =
    (sim.file_operations(), Fs.changes_tried, Disk.write_at.calls.size)
  _ = desk.print_with(edit queue, :fault(:power_dip), "A", :eject)
  DiskWork {
    operations: sim.file_operations() - operations,
    changes: Fs.changes_tried - changes,
    bytes_written: Disk.write_at.calls[writes..].sum(call => call.args.data.size),
  }
}

fn compare_work_of_printing() {
  var queue = queue_of("A")
  alone = work_of_printing_a(edit queue)
  expect alone.operations > 0 and alone.changes > 0 and alone.bytes_written > 0

  queue.remove("A")
  queue.add(forms("A"))
  queue.add(List.filled_by(999, at => Form { name: "Form {at}", dots: Bitmap.blank(1, 1) }))

  // The list's number takes two more bytes, in each of the two saves.
  expect work_of_printing_a(edit queue)
    == DiskWork { ..alone, bytes_written: alone.bytes_written + 4 }
}

test "saving a form's progress is the same work with 1,000 forms waiting as with one" {
  // Only a simulated process has its file operations counted.
  code = sim.process(() => {
    compare_work_of_printing() catch _ { return 1 }
    0
  })

  expect code == 0
}
