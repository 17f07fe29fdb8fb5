// Adding forms to the list, and removing them.
import system { FakeDisk }
import ../dotmatrix { Bitmap, Form, TooLarge }
import ../queue { QueueError, Refused }
import ./helpers/desk { Desk }
import ./helpers/fixtures { after_stop, count_files, forms, open, queue_of, shown, wide }

with Fs, Disk, FileInfo, FileControl = FakeDisk.new()

test "forms that were added are waiting after a stop, in order" {
  var queue = after_stop(queue_of("C A"))
  queue.add([])
  queue.add(forms("B"))
  expect shown(after_stop(queue)) == "C waiting, A waiting, B waiting"
}

test "a batch is refused for its first form that's too large, or else its first repeated name" {
  var queue = queue_of("A B C")
  before = copy Fs.files
  expect queue.add(forms("D C A")) fails Refused.duplicate("C")
  expect queue.add(forms("D E E A")) fails Refused.duplicate("E")
  long = Form { name: "L", dots: Bitmap.blank(1, 793) }
  expect queue.add(forms("A") + [wide("W"), long]) fails TooLarge { at: 1, name: "W" }
  expect queue.add([long, wide("W")]) fails TooLarge { at: 0, name: "L" }
  expect Fs.files == before and shown(queue) == "A waiting, B waiting, C waiting"
}

test "a name can be any text, and only an exact repeat is refused" {
  names: List<Text> = [
    "A",
    "a",
    "A ",
    "",
    "../A",
    "0.list",
    "é",
    "e\u{301}",
    "A\nB",
    "A".repeat(5000),
  ]
  var queue = open()
  queue.add(names.map(name => Form { name, dots: Bitmap.blank(960, 792) }))
  expect after_stop(queue).list().map(form => form.name) == names
}

test "an add that can't be saved closes the queue, and leaves nothing behind" {
  var queue = queue_of("A")
  before = copy Fs.files
  Fs.syncs_before_failure = each(0..5)
  expect queue.add(forms("B C")) fails QueueError.not_saved(_)
  Fs.syncs_before_failure = none
  expect queue.add(forms("B C")) fails QueueError.closed
  expect queue.list() fails :closed
  expect shown(open()) == "A waiting" and Fs.files == before
}

test "a complete form keeps its name until it's removed" {
  var queue = queue_of("A B C"), desk = Desk {}
  expect desk.print(edit queue) == "done"
  expect queue.add(forms("D A")) fails Refused.duplicate("A")
  expect queue.add(forms("D D")) fails Refused.duplicate("D")
  expect queue.add(forms("A") + [wide("W")]) fails TooLarge { at: 1, name: "W" }
  expect queue.remove("D") fails Refused.unknown("D")
  queue.remove("A")
  queue.add(forms("D A"))
  expect shown(after_stop(queue)) == "B complete, C complete, D waiting, A waiting"
}

test "removing a form leaves another one spoiled" {
  (name, expected) = each(("A", "B spoiled, C waiting"), ("C", "A complete, B spoiled"))
  var queue = queue_of("A B C"), desk = Desk {}
  _ = desk.print_with(edit queue, :fault(:paper_out), "B", :first_pass)
  queue.remove(name)
  expect shown(queue) == expected
  expect shown(after_stop(queue)) == expected
}

test "removing the last waiting form leaves no dots, and forgets its voided copies" {
  var queue = queue_of("A B"), desk = Desk {}
  _ = desk.print_with(edit queue, :fault(:paper_out), "B", :first_pass)
  queue.mark_voided("B")
  queue.remove("B")
  expect count_files(".dots") == 0
  queue.add(forms("B"))
  expect shown(queue) == "A complete, B waiting"
}
