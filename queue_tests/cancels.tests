// Ending a printing by a cancel or a deadline.
import system { FakeDisk }
import ../dotmatrix { Driver, Profile }
import ../printer { Printer }
import ../queue { QueueError }
import ../samples { Figures, Recorder, Sketch }
import ./helpers/desk { Desk, LateAnswer, Stage, Trouble, commands_for, position_of }
import ./helpers/direct { Ending, check_list_agrees, compare_with_direct, report_of, sketched }
import ./helpers/fixtures { after_stop, forms, open, queue_of, shown }

with Fs, Disk, FileInfo, FileControl = FakeDisk.new()

test "a cancel during a last pass that's confirmed, or before a first pass, spoils nothing" {
  var queue = queue_of("A B"), driver = Driver.new(), desk = Desk {}
  (letter, stage, confirms) = each(("A", Stage.last_pass, true), ("B", Stage.carriage_move, false))
  at = position_of("A B", letter, stage)
  with Printer = Desk { trouble: (at, :late(LateAnswer { confirms })) } {
    report = try report_of(each(Ending.all), 1m, () => queue.print(edit driver))
    expect "{report}" == "the printer didn't answer: nothing is spoiled, so print again from B"
  }

  expect shown(queue) == "A complete, B waiting"
  if each(false, true) { queue = after_stop(queue) }
  expect shown(queue) == "A complete, B waiting"
  expect desk.print(edit queue) == "done" and desk.sheets() == "B"
}

test "a cancel at any command is reported as it is without a queue, and the list agrees" {
  late = LateAnswer { confirms: each(true, false), lateness: each(0ms, 4500ms) }
  at = each(0..commands_for(forms("A B")).size)
  compare_with_direct(forms("A B"), Profile {}, (at, :late(late)), each(Ending.all))
}

test "a cancel at any command of any batch is reported as it is without a queue" (
  sketches: [Sketch; 2],
  figures: Figures,
  at: u8,
  confirms: Bool,
  ending: Ending,
) {
  trouble: Trouble = :late(LateAnswer { confirms })
  compare_with_direct(sketched(sketches), figures.profile(), (at, trouble), ending)
}

test "an answer that comes over 5 s after a cancel closes the queue, and frees no form for a copy" {
  var queue = queue_of("A B"), driver = Driver.new()
  late = LateAnswer { confirms: true, lateness: 5100ms }
  with Printer = Desk { trouble: (position_of("A B", "A", :last_pass), :late(late)) } {
    expect report_of(
      each(Ending.all),
      1m,
      () => queue.print(edit driver),
    ) fails QueueError.not_saved(_)
  }

  expect shown(open()) == "A spoiled, B waiting"
}

// The disk's waits take simulated time. The first moment is before the printing and the last is
// past its end, so none is missed.
test "a cancel while the disk is busy leaves the queue open, and its list agrees with the passes"
    with Printer = Recorder {} {
  var queue = queue_of("A B"), driver = Driver.new()
  (ending, moment) = (each(Ending.all), each(0..=200))
  report = report_of(ending, Duration.from_ms(moment), () => queue.print(edit driver))
  if moment is 0 | 200 { expect (report is none) == (moment == 200) }

  (sent, confirmed) =
    (Printer.run.calls.size, Printer.run.calls.count(call => call.result is :done))
  for form in queue.list() {
    expect (form.status is :complete) == (confirmed > position_of("A B", form.name, :last_pass))
    expect (form.status is :waiting) == (sent <= position_of("A B", form.name, :first_pass))
  }

  check_list_agrees(queue, 0, report)
}
