import grants
import system { FakeDisk }
import ./bitmap { Bitmap }

with Fs, Disk, FileInfo, FileControl = FakeDisk.new()

fn open() -> Queue { Queue.open(grants.writable("queue")) }

// Each takes five commands: load, pass, feed 9, pass, eject.
fn forms(names: Str) -> List<Form> {
  dots = Bitmap.from_picture(["#", "", "", "", "", "", "", "", "", "#"])
  names.words().map(name => Form { name, dots })
}

fn wide() -> Form { Form { name: "W", dots: Bitmap.blank(961, 1) } }

fn queue_of(batch: [Form]) -> Queue {
  var queue = open()
  queue.add(batch)
  queue
}

fn shown(queue: Queue) -> Text {
  queue.list()
    .map(form => {
      "{form.name} {form.status}" + if form.voided > 0 { " ({form.voided} voided)" } else { "" }
    })
    .join(", ")
}

// Halts the computer, which loses all that wasn't synced, and opens the queue again.
fn after_stop(take queue: Queue) -> Queue {
  queue.close()
  Disk.restart(0)
  open()
}

fn dots_files() -> List<Text> {
  Fs.files.keys().filter(name => name.ends_with(".dots")).sorted()
}

test "the first opening makes an empty queue, in a new folder or an empty one" {
  if each(false, true) { Fs.folders["queue"] = true }
  expect open().list().is_empty()
  Disk.restart(0)
  expect Fs.files.keys().sorted()
    == ["queue/0.list", "queue/dotmatrix.lock", "queue/dotmatrix.progress"]
  expect open().list().is_empty()
}

test "a second opening is refused until the first is closed" {
  first = open()
  expect open() fails :in_use
  expect open() fails :in_use
  first.close()
  expect open().list().is_empty()
}

test "a shopping list at the queue's place, or in its folder, is refused and left as it is" {
  Fs.write_file(each("queue", "queue/shopping.txt", "queue/0.list"), each("rice\ntea\n", ""))
  before = copy Fs.files
  expect open() fails :not_a_queue
  expect Fs.files == before
}

test "forms that were added are waiting after a stop, in order" {
  var queue = after_stop(queue_of(forms("C A")))
  queue.add([])
  queue.add(forms("B"))
  expect shown(after_stop(queue)) == "C waiting, A waiting, B waiting"
}

test "a batch is refused for its first form that's too large, or else its first repeated name" {
  var queue = queue_of(forms("A B C"))
  before = copy Fs.files
  expect queue.add(forms("D C A")) fails Refused.duplicate("C")
  expect queue.add(forms("D E E A")) fails Refused.duplicate("E")
  long = Form { name: "L", dots: Bitmap.blank(1, 793) }
  expect queue.add(forms("A") + [wide(), long]) fails TooLarge { at: 1, name: "W" }
  expect queue.add([long, wide()]) fails TooLarge { at: 0, name: "L" }
  expect Fs.files == before and shown(queue) == "A waiting, B waiting, C waiting"
}

test "a name can be any text, and only an exact repeat is refused" {
  names: List<Text> = [
    "A",
    "a",
    "A ",
    "",
    "../A",
    "0.list",
    "é",
    "e\u{301}",
    "A\nB",
    "A".repeat(5000),
  ]
  queue = queue_of(names.map(name => Form { name, dots: Bitmap.blank(960, 792) }))
  expect after_stop(queue).list().map(form => form.name) == names
}

test "an add that can't be saved closes the queue, and leaves nothing behind" {
  var queue = queue_of(forms("A"))
  before = copy Fs.files
  Fs.syncs_before_failure = each(0..5)
  expect queue.add(forms("B C")) fails QueueError.not_saved(_)
  Fs.syncs_before_failure = none
  expect queue.add(forms("B C")) fails QueueError.closed
  expect queue.list() fails :closed
  expect shown(open()) == "A waiting" and Fs.files == before
}

test "a queue with any byte changed, or any file cut, grown or lost, is refused and left as it is" {
  queue_of(forms("A B")).close()
  whole = copy Fs.files
  for name, contents in whole {
    var versions: List<List<u8>?> = [none]
    if not contents.is_empty() { versions.push(contents + [0]) }
    for at, byte in contents {
      versions.push(copy contents[..at])
      versions.push(contents[..at] + [byte ^ (u8(1) << (at % 8))] + contents[at + 1..])
    }

    for version in versions {
      if version is some(changed) {
        Fs.write_file(name, changed)
      } else {
        _ = Fs.files.swap_remove(name)
      }

      damaged = copy Fs.files
      expect open() fails QueueError.damaged(file) and "queue/{file}" == name
      expect Fs.files == damaged
    }

    Fs.write_file(name, contents)
  }

  expect shown(open()) == "A waiting, B waiting"
}

test "other files in a queue's folder are left alone" {
  queue_of(forms("A")).close()
  for name in [".DS_Store", "shopping.list", "7.txt"] { Fs.write_file("queue/{name}", "rice") }
  before = copy Fs.files
  expect shown(open()) == "A waiting" and Fs.files == before
}
