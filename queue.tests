import codec
import sim
import system { FakeDisk }
import ./bitmap { Bitmap }
import ./printer { Printer }
import ./queue_tests/helpers/desk { Desk, LateAnswer, Stage, Trouble, commands_for, position_of }
import ./queue_tests/helpers/direct {
  Ending, check_list_agrees, compare_with_direct, report_of, sketched,
}
import ./queue_tests/helpers/fixtures {
  after_stop, count_files, delete_lock, forms, open, queue_of, shown, wide,
}
import ./samples { Figures, Recorder, Sketch, struck_dots }

with Fs, Disk, FileInfo, FileControl = FakeDisk.new()

test "the first opening makes an empty queue, in a new folder or an empty one" {
  if each(false, true) { Fs.folders["q"] = true }
  expect open().list().is_empty()
  Disk.restart(0)
  expect Fs.files.keys().sorted() == ["q/0.list", "q/dotmatrix.lock", "q/dotmatrix.progress"]
  expect open().list().is_empty()
}

test "a second opening is refused until the first is closed" {
  first = open()
  expect open() fails :in_use
  expect open() fails :in_use
  first.close()
  expect open().list().is_empty()
}

test "a shopping list at the queue's place, or in its folder, is refused and left as it is" {
  Fs.write_file(each("q", "q/shopping.txt", "q/0.list"), each("rice\ntea\n", ""))
  before = copy Fs.files
  expect open() fails :not_a_queue
  expect Fs.files == before
}

test "forms that were added are waiting after a stop, in order" {
  var queue = after_stop(queue_of("C A"))
  queue.add([])
  queue.add(forms("B"))
  expect shown(after_stop(queue)) == "C waiting, A waiting, B waiting"
}

test "a batch is refused for its first form that's too large, or else its first repeated name" {
  var queue = queue_of("A B C")
  before = copy Fs.files
  expect queue.add(forms("D C A")) fails Refused.duplicate("C")
  expect queue.add(forms("D E E A")) fails Refused.duplicate("E")
  long = Form { name: "L", dots: Bitmap.blank(1, 793) }
  expect queue.add(forms("A") + [wide("W"), long]) fails TooLarge { at: 1, name: "W" }
  expect queue.add([long, wide("W")]) fails TooLarge { at: 0, name: "L" }
  expect Fs.files == before and shown(queue) == "A waiting, B waiting, C waiting"
}

test "a name can be any text, and only an exact repeat is refused" {
  names: List<Text> = [
    "A",
    "a",
    "A ",
    "",
    "../A",
    "0.list",
    "é",
    "e\u{301}",
    "A\nB",
    "A".repeat(5000),
  ]
  var queue = open()
  queue.add(names.map(name => Form { name, dots: Bitmap.blank(960, 792) }))
  expect after_stop(queue).list().map(form => form.name) == names
}

test "an add that can't be saved closes the queue, and leaves nothing behind" {
  var queue = queue_of("A")
  before = copy Fs.files
  Fs.syncs_before_failure = each(0..5)
  expect queue.add(forms("B C")) fails QueueError.not_saved(_)
  Fs.syncs_before_failure = none
  expect queue.add(forms("B C")) fails QueueError.closed
  expect queue.list() fails :closed
  expect shown(open()) == "A waiting" and Fs.files == before
}

test "a queue with any byte changed, or any file cut, grown or lost, is refused and left as it is" {
  queue_of("A B").close()
  has_lock = each(true, false)
  if not has_lock { delete_lock() }
  whole = copy Fs.files
  for name, contents in whole {
    if name == "q/dotmatrix.lock" { continue }
    var versions: List<List<u8>?> = [none, contents + [0]]
    for at, byte in contents {
      versions.push(copy contents[..at])
      versions.push(contents[..at] + [byte ^ (u8(1) << (at % 8))] + contents[at + 1..])
    }

    for version in versions {
      if version is some(changed) {
        Fs.write_file(name, changed)
      } else {
        _ = Fs.files.swap_remove(name)
      }

      damaged = copy Fs.files
      if has_lock or Fs.files.has("q/dotmatrix.progress") {
        expect open() fails QueueError.damaged(file) and "q/{file}" == name
      } else {
        expect open() fails :not_a_queue
      }

      expect Fs.files == damaged
    }

    Fs.write_file(name, contents)
  }

  expect shown(open()) == "A waiting, B waiting"
}

test "other files in a queue's folder are left alone" {
  queue_of("A").close()
  for name in [".DS_Store", "shopping.list", "7.txt"] { Fs.write_file("q/{name}", "rice") }
  before = copy Fs.files
  expect shown(open()) == "A waiting" and Fs.files == before
}

test "each waiting form is printed once, and then no dots are kept" {
  var queue = after_stop(queue_of("A B C")), desk = Desk {}
  expect shown(queue) == "A waiting, B waiting, C waiting" and count_files(".dots") == 3
  expect desk.print(edit queue) == "done"
  expect desk.commands()
    == "home load pass feed(9) pass eject"
      + " load move(1) pass feed(9) pass eject"
      + " load move(5) pass feed(9) pass eject"
  expect shown(queue) == "A complete, B complete, C complete"
  expect desk.print(edit queue) == "done" and desk.commands() == ""
  queue.close()
  Disk.restart(0)
  expect count_files(".dots") == 0 and shown(open()) == "A complete, B complete, C complete"
}

test "a stop partway through a form spoils it, and nothing is printed until it's voided" {
  var queue = queue_of("A B C"), desk = Desk {}
  _ = desk.print_with(edit queue, :stop, "B", :feed)
  queue = after_stop(queue)
  expect shown(queue) == "A complete, B spoiled, C waiting"
  expect desk.print(edit queue) == "B has a spoiled copy, which has to be voided first"
  expect desk.commands() == ""
  expect queue.remove("B") fails Refused.spoiled("B")

  queue.mark_voided("B")
  queue = after_stop(queue)
  expect desk.print(edit queue) == "done"
  expect desk.commands()
    == "home load move(1) pass feed(9) pass eject load move(5) pass feed(9) pass eject"
  expect desk.simulator.sheets.map(sheet => struck_dots(sheet).size) == [2, 1, 2, 2]
  expect shown(queue) == "A complete, B complete (1 voided), C complete"
}

test "a stop during an eject or a load spoils nothing" {
  (stage, expected) = each(
    (Stage.eject, "A complete, B complete, C waiting"),
    (Stage.load, "A complete, B waiting, C waiting"),
  )

  var queue = queue_of("A B C"), desk = Desk {}
  _ = desk.print_with(edit queue, :stop, "B", stage)
  expect shown(after_stop(queue)) == expected
}

test "the queue remembers a spoiled copy, and a report covers just its own call" {
  var queue = queue_of("A B C"), desk = Desk {}
  expect desk.print_with(edit queue, :fault(:paper_out), "B", :first_pass)
    == "the paper ran out: void the spoiled copy of B, and print again from that form"
  expect shown(queue) == "A complete, B spoiled, C waiting"
  queue = after_stop(queue)
  expect shown(queue) == "A complete, B spoiled, C waiting"
  expect queue.mark_voided("A") fails Refused.not_spoiled("A")
  expect queue.mark_voided("C") fails Refused.not_spoiled("C")
  expect queue.mark_voided("b") fails Refused.unknown("b")

  queue.mark_voided("B")
  expect desk.print_with(edit queue, :fault(:power_dip), "B", :load)
    == "the power dipped: nothing is spoiled, so print again from B"
  expect queue.mark_voided("B") fails Refused.not_spoiled("B")
  expect shown(queue) == "A complete, B waiting (1 voided), C waiting"

  _ = desk.print_with(edit queue, :fault(:paper_out), "B", :first_pass)
  queue.mark_voided("B")
  expect shown(queue) == "A complete, B waiting (2 voided), C waiting"
}

test "nothing more is sent once the disk takes no writes" {
  (stage, sent, expected) = each(
    (Stage.last_pass, "home load pass feed(9) pass", "A spoiled, B waiting, C waiting"),
    (Stage.load, "home load", "A waiting, B waiting, C waiting"),
  )

  var queue = queue_of("A B C"), desk = Desk {}
  told = desk.print_with(edit queue, :disk_fills, "A", stage)
  expect told.starts_with("the queue couldn't be saved")
  expect desk.commands() == sent
  Fs.fullness = :not_full
  expect desk.print(edit queue) == "the queue has to be opened again" and desk.commands() == ""
  expect queue.mark_voided("A") fails QueueError.closed
  expect shown(open()) == expected
}

test "a form with no dots uses a sheet, and a stop never spoils it" {
  blank = Form { name: "A", dots: each(Bitmap.blank(0, 0), Bitmap.blank(0, 5), Bitmap.blank(9, 9)) }
  var queue = open(), desk = Desk {}
  queue.add([blank])
  Fs.power_loss_after = each(0..8)
  _ = desk.print(edit queue)
  queue = after_stop(queue)
  expect desk.print(edit queue) == "done" and shown(queue) == "A complete"
  expect not desk.simulator.sheets.is_empty() and desk.simulator.passes == 0
}

test "dots that are damaged while the queue is open aren't printed" {
  var queue = queue_of("A B C"), desk = Desk {}
  at = each(0..20)
  Fs.files["q/1.dots"][at] ^= 1
  before = copy Fs.files
  expect desk.print(edit queue) == "the queue is damaged: 1.dots is missing or has been changed"
  expect queue.add(forms("D")) fails QueueError.closed
  expect desk.commands() == "" and Fs.files == before
}

test "a waiting form that's larger than the driver's paper stops the printing before it starts"
    with Printer = Recorder {} {
  var queue = open(profile: Profile { columns: 961 })
  var wide_driver = Driver.new(Profile { columns: 961 }), driver = Driver.new()
  queue.add([wide("V")])
  queue.print(edit wide_driver)
  queue.add(forms("A") + [wide("W")])
  expect queue.print(edit driver) fails TooLarge { at: 1, name: "W" }
  expect Printer.sent == ["home", "load", "eject"]
  expect shown(queue) == "V complete, A waiting, W waiting"
}

test "a fault at any command is reported as it is without a queue, and the list agrees" {
  // The low form has a feed and a move between its load and its first pass.
  low = Form { name: "Low", dots: Bitmap.from_picture(["", "..#"]) }
  blank = Form { name: "Blank", dots: Bitmap.blank(2, 2) }
  batch = [low, blank] + forms("A")
  at = each(0..=commands_for(batch).size)
  compare_with_direct(batch, Profile {}, (at, :fault(each(Fault.all))))
}

test "any batch gets the same commands and report as it does without a queue" (
  sketches: [Sketch; 2],
  figures: Figures,
  at: u8,
  fault: Fault,
) {
  compare_with_direct(sketched(sketches), figures.profile(), (at, :fault(fault)))
}

test "a cancel during a last pass that's confirmed, or before a first pass, spoils nothing" {
  var queue = queue_of("A B"), driver = Driver.new(), desk = Desk {}
  (letter, stage, confirms) = each(("A", Stage.last_pass, true), ("B", Stage.carriage_move, false))
  at = position_of("A B", letter, stage)
  with Printer = Desk { trouble: (at, :late(LateAnswer { confirms })) } {
    report = try report_of(each(Ending.all), 1m, () => queue.print(edit driver))
    expect "{report}" == "the printer didn't answer: nothing is spoiled, so print again from B"
  }

  expect shown(queue) == "A complete, B waiting"
  if each(false, true) { queue = after_stop(queue) }
  expect shown(queue) == "A complete, B waiting"
  expect desk.print(edit queue) == "done" and desk.sheets() == "B"
}

test "a cancel at any command is reported as it is without a queue, and the list agrees" {
  late = LateAnswer { confirms: each(true, false), lateness: each(0ms, 4500ms) }
  at = each(0..commands_for(forms("A B")).size)
  compare_with_direct(forms("A B"), Profile {}, (at, :late(late)), each(Ending.all))
}

test "so is a cancel at any command of any batch" (
  sketches: [Sketch; 2],
  figures: Figures,
  at: u8,
  confirms: Bool,
  ending: Ending,
) {
  trouble: Trouble = :late(LateAnswer { confirms })
  compare_with_direct(sketched(sketches), figures.profile(), (at, trouble), ending)
}

test "an answer that comes over 5 s after a cancel closes the queue, and frees no form for a copy" {
  var queue = queue_of("A B"), driver = Driver.new()
  late = LateAnswer { confirms: true, lateness: 5100ms }
  with Printer = Desk { trouble: (position_of("A B", "A", :last_pass), :late(late)) } {
    expect report_of(
      each(Ending.all),
      1m,
      () => queue.print(edit driver),
    ) fails QueueError.not_saved(_)
  }

  expect shown(open()) == "A spoiled, B waiting"
}

// The disk's waits take simulated time. The first moment is before the printing and the last is
// past its end, so none is missed.
test "a cancel while the disk is busy leaves the queue open, and its list agrees with the passes"
    with Printer = Recorder {} {
  var queue = queue_of("A B"), driver = Driver.new()
  (ending, moment) = (each(Ending.all), each(0..=200))
  report = report_of(ending, Duration.from_ms(moment), () => queue.print(edit driver))
  if moment is 0 | 200 { expect (report is none) == (moment == 200) }

  (sent, confirmed) =
    (Printer.run.calls.size, Printer.run.calls.count(call => call.result is :done))
  for form in queue.list() {
    expect (form.status is :complete) == (confirmed > position_of("A B", form.name, :last_pass))
    expect (form.status is :waiting) == (sent <= position_of("A B", form.name, :first_pass))
  }

  check_list_agrees(queue, 0, report)
}

test "a complete form keeps its name until it's removed" {
  var queue = queue_of("A B C"), desk = Desk {}
  expect desk.print(edit queue) == "done"
  expect queue.add(forms("D A")) fails Refused.duplicate("A")
  expect queue.add(forms("D D")) fails Refused.duplicate("D")
  expect queue.add(forms("A") + [wide("W")]) fails TooLarge { at: 1, name: "W" }
  expect queue.remove("D") fails Refused.unknown("D")
  queue.remove("A")
  queue.add(forms("D A"))
  expect shown(after_stop(queue)) == "B complete, C complete, D waiting, A waiting"
}

test "removing a form leaves another one spoiled" {
  (name, expected) = each(("A", "B spoiled, C waiting"), ("C", "A complete, B spoiled"))
  var queue = queue_of("A B C"), desk = Desk {}
  _ = desk.print_with(edit queue, :fault(:paper_out), "B", :first_pass)
  queue.remove(name)
  expect shown(queue) == expected
  expect shown(after_stop(queue)) == expected
}

test "removing the last waiting form leaves no dots, and forgets its voided copies" {
  var queue = queue_of("A B"), desk = Desk {}
  _ = desk.print_with(edit queue, :fault(:paper_out), "B", :first_pass)
  queue.mark_voided("B")
  queue.remove("B")
  expect count_files(".dots") == 0
  queue.add(forms("B"))
  expect shown(queue) == "A complete, B waiting"
}

test "a form that's put next is printed first, as it would be without a queue" {
  var queue = queue_of("A B C"), driver = Driver.new()
  var queued = Recorder {}, direct = Recorder {}
  with Printer = edit queued { queue.put_next("C") }
  expect queued.sent.is_empty() and shown(queue) == "C waiting, A waiting, B waiting"

  with Printer = edit queued { queue.print(edit driver) }
  driver = Driver.new()
  with Printer = edit direct { driver.print(forms("C A B")) }
  expect queued.sent == direct.sent
  expect shown(queue) == "C complete, A complete, B complete" and count_files(".dots") == 0
}

test "the form that was put next last goes first, and new forms still go at the end" {
  var queue = queue_of("A B C")
  queue.put_next("C")
  queue.put_next("B")
  expect shown(queue) == "B waiting, C waiting, A waiting"

  changes = Fs.changes_tried
  queue.put_next("B")
  expect shown(queue) == "B waiting, C waiting, A waiting" and Fs.changes_tried == changes
  queue.add(forms("D"))
  expect shown(queue) == "B waiting, C waiting, A waiting, D waiting"
}

test "a form that's put next goes behind the complete ones, and a report names it" {
  var queue = queue_of("A B C"), desk = Desk {}
  _ = desk.print_with(edit queue, :fault(:paper_out), "B", :load)
  expect desk.commands().ends_with("load")
  queue.add(forms("D"))
  queue.put_next("D")
  expect shown(queue) == "A complete, D waiting, B waiting, C waiting"
  expect desk.print_with(edit queue, :fault(:power_dip), "D", :load)
    == "the power dipped: nothing is spoiled, so print again from D"

  // In the simulator, each load that failed has used up a sheet.
  expect desk.print(edit queue) == "done" and desk.sheets() == "A - - D B C"
}

test "a form keeps its count of voided copies, whether it's put next or passed" {
  var queue = queue_of("A B C"), desk = Desk {}
  _ = desk.print_with(edit queue, :fault(:paper_out), "A", :first_pass)
  queue.mark_voided("A")
  queue.put_next("C")
  expect shown(queue) == "C waiting, A waiting (1 voided), B waiting"
  queue.put_next("A")
  expect shown(queue) == "A waiting (1 voided), C waiting, B waiting"
}

test "only a name that's exactly one in the queue can be put next" {
  var queue = queue_of("A B C")
  name = each("D", "c", "C ", "")
  expect queue.put_next(name) fails Refused.unknown(refused) and refused == name
  expect shown(queue) == "A waiting, B waiting, C waiting"
}

// The first moment is before the move and the last is past its end, so none is missed.
test "a stop at any moment of a move leaves it whole or undone, and each form with its own dots" {
  var queue = queue_of("A B C"), desk = Desk {}, was_made = true
  moment = each(0..=16)
  (Fs.power_loss_after, Fs.garbles_torn_writes) = (moment, true)
  queue.put_next("C") catch QueueError(_) { was_made = false }
  if moment is 0 | 16 { expect was_made == (moment == 16) }
  queue.close()
  Disk.restart(each(0..32))
  Fs.power_loss_after = -1

  queue = open()
  order = queue.list().map(form => form.name).join(" ")
  expect order == "C A B" or order == "A B C" and not was_made
  expect queue.list().all(form => form.status is :waiting and form.voided == 0)
  expect desk.print(edit queue) == "done" and desk.sheets() == order
}

test "a move that can't be saved closes the queue, and isn't made" {
  var queue = queue_of("A B C")
  Fs.fullness = :full
  expect queue.put_next("C") fails QueueError.not_saved(_)
  Fs.fullness = :not_full
  expect queue.put_next(each("A", "C", "D")) fails QueueError.closed
  expect shown(open()) == "A waiting, B waiting, C waiting"
}

test "a complete form can't be put next" {
  var queue = queue_of("A B C"), desk = Desk {}
  _ = match each(some(Stage.load), :first_pass, none) {
    some(stage) => desk.print_with(edit queue, :fault(:paper_out), "B", stage)
    none => desk.print(edit queue)
  }

  (listed, before) = (queue.list(), copy Fs.files)
  expect queue.put_next("A") fails Refused.complete("A")
  expect queue.list() == listed and Fs.files == before
  expect "{Refused.complete("A")}" == "A is complete, so it won't be printed again"
}

// A is complete, B is spoiled, and C and D are waiting.
fn spoil_b(edit desk: Desk) -> Queue {
  var queue = queue_of("A B C D")
  _ = desk.print_with(edit queue, :fault(:paper_out), "B", :last_pass)
  queue
}

test "a spoiled form that's passed is still spoiled, and has to be voided before any is printed" {
  var desk = Desk {}, queue = spoil_b(edit desk)
  queue.put_next("D")
  queue = after_stop(queue)
  expect shown(queue) == "A complete, D waiting, B spoiled, C waiting"
  expect desk.print(edit queue) == "B has a spoiled copy, which has to be voided first"
  expect desk.commands() == ""
  expect queue.mark_voided("D") fails Refused.not_spoiled("D")
  expect queue.remove("B") fails Refused.spoiled("B")

  queue.mark_voided("B")
  expect shown(queue) == "A complete, D waiting, B waiting (1 voided), C waiting"
  expect desk.print(edit queue) == "done" and desk.sheets() == "A ? D B C"
}

test "a spoiled form that's put next is still spoiled" {
  var desk = Desk {}, queue = spoil_b(edit desk)
  if each(false, true) { queue.put_next("C") }
  queue.put_next("B")
  expect shown(after_stop(queue)) == "A complete, B spoiled, C waiting, D waiting"
}

test "removing a form from either side of a spoiled one that was passed leaves it spoiled" {
  (name, expected) = each(
    ("A", "D waiting, B spoiled, C waiting"),
    ("D", "A complete, B spoiled, C waiting"),
    ("C", "A complete, D waiting, B spoiled"),
  )

  var desk = Desk {}, queue = spoil_b(edit desk)
  queue.put_next("D")
  queue.remove(name)
  expect shown(after_stop(queue)) == expected
}

test "a refusal for size follows the new order" with Printer = Recorder {} {
  var queue = open(profile: Profile { columns: 961 })
  var driver = Driver.new()
  queue.add([wide("V"), wide("W")] + forms("A"))
  queue.put_next("W")
  queue.put_next("A")
  expect queue.print(edit driver) fails TooLarge { at: 1, name: "W" }
}

test "saving a form's progress is the same work with 1,000 forms waiting as with one" {
  var queue = queue_of("A"), desk = Desk {}
  var work = List<(Int, Int, Int)>()
  for others in [0, 999] {
    queue.add(List.filled_by(others, at => Form { name: "Form {at}", dots: Bitmap.blank(1, 1) }))
    (calls, changes, writes) = (sim.file_operations(), Fs.changes_tried, Disk.write_at.calls.size)
    _ = desk.print_with(edit queue, :fault(:power_dip), "A", :eject)
    written = Disk.write_at.calls[writes..].sum(call => call.args.data.size)
    work.push((sim.file_operations() - calls, Fs.changes_tried - changes, written))
    queue.remove("A")
    queue.add(forms("A"))
  }

  // The list's number takes two more bytes, in each of the two saves.
  expect work[0].2 > 0 and work[1] == (work[0].0, work[0].1, work[0].2 + 4)
}

// The first release wrote these files for A, B and C, and then printed A and voided a copy of B.
fn write_first_release_queue(progress: Str) {
  list = "81abeda305df30ff6e51e21bef98fb41410a0082766b87ab011f75d50a072402cc570441420a0182766b87ab"
    + "021f1bb79ce7bd9b0bb00441430a0082766b87ab031f426dbe89a5075ced04"
  files = [
    ("dotmatrix.lock", ""),
    ("dotmatrix.progress", progress),
    ("5.list", list[..]),
    ("2.dots", "83ff6e3df698fb0a4a0200000000000000000204"),
    ("3.dots", "83ff6e3df698fb0a4a0400000000000000000404"),
  ]
  for (name, hex) in files {
    Fs.write_file("q/{name}", codec.from_hex(hex) else panic("these are all hex"))
  }
}

test "a queue that the first release saved still opens and prints" {
  write_first_release_queue(
    "827a544e8582766b87ab051f1bfeff927b37470a826675b57b0100a78ab41ce485b1a8"
  )
  var queue = open(), desk = Desk {}
  expect shown(queue) == "A complete, B waiting (1 voided), C waiting"
  expect desk.print(edit queue) == "done" and desk.sheets() == "B C"
  expect shown(after_stop(queue)) == "A complete, B complete (1 voided), C complete"
}

test "a form that the first release saved as spoiled is still spoiled" {
  write_first_release_queue(
    "827a544e8582766b87ab051f1bfeff927b37470a826675b57b0101c8d5131f5ac99f1b"
  )
  var queue = open()
  expect shown(queue) == "A complete, B spoiled (1 voided), C waiting"
  queue.put_next("C")
  expect shown(after_stop(queue)) == "A complete, C waiting, B spoiled (1 voided)"
}
