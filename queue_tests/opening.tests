// Making a queue, and opening one that an earlier release saved.
import codec
import system { FakeDisk }
import ./helpers/desk { Desk }
import ./helpers/fixtures { after_stop, open, shown }

with Fs, Disk, FileInfo, FileControl = FakeDisk.new()

test "the first opening makes an empty queue, in a new folder or an empty one" {
  if each(false, true) { Fs.folders["q"] = true }
  expect open().list().is_empty()
  Disk.restart(0)
  expect Fs.files.keys().sorted() == ["q/0.list", "q/dotmatrix.lock", "q/dotmatrix.progress"]
  expect open().list().is_empty()
}

test "a shopping list at the queue's place, or in its folder, is refused and left as it is" {
  Fs.write_file(each("q", "q/shopping.txt", "q/0.list"), each("rice\ntea\n", ""))
  before = copy Fs.files
  expect open() fails :not_a_queue
  expect Fs.files == before
}

// The first release wrote these files for A, B and C, and then printed A and voided a copy of B.
fn write_first_release_queue(progress: Str) {
  list = "81abeda305df30ff6e51e21bef98fb41410a0082766b87ab011f75d50a072402cc570441420a0182766b87ab"
    + "021f1bb79ce7bd9b0bb00441430a0082766b87ab031f426dbe89a5075ced04"
  files = [
    ("dotmatrix.lock", ""),
    ("dotmatrix.progress", progress),
    ("5.list", list[..]),
    ("2.dots", "83ff6e3df698fb0a4a0200000000000000000204"),
    ("3.dots", "83ff6e3df698fb0a4a0400000000000000000404"),
  ]
  for (name, hex) in files {
    Fs.write_file("q/{name}", codec.from_hex(hex) else panic("these are all hex"))
  }
}

test "a queue that the first release saved still opens and prints" {
  write_first_release_queue(
    "827a544e8582766b87ab051f1bfeff927b37470a826675b57b0100a78ab41ce485b1a8"
  )
  var queue = open(), desk = Desk {}
  expect shown(queue) == "A complete, B waiting (1 voided), C waiting"
  expect desk.print(edit queue) == "done" and desk.sheets() == "B C"
  expect shown(after_stop(queue)) == "A complete, B complete (1 voided), C complete"
}

test "a form that the first release saved as spoiled is still spoiled" {
  write_first_release_queue(
    "827a544e8582766b87ab051f1bfeff927b37470a826675b57b0101c8d5131f5ac99f1b"
  )
  var queue = open()
  expect shown(queue) == "A complete, B spoiled (1 voided), C waiting"
  queue.put_next("C")
  expect shown(after_stop(queue)) == "A complete, C waiting, B spoiled (1 voided)"
}
