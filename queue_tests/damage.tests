// Changes to the queue's own files, which have it refused.
import system { FakeDisk }
import ../queue { QueueError }
import ./helpers/desk { Desk }
import ./helpers/fixtures { delete_lock, forms, open, queue_of, shown }

with Fs, Disk, FileInfo, FileControl = FakeDisk.new()

test "a queue with any byte changed, or any file cut, grown or lost, is refused and left as it is" {
  queue_of("A B").close()
  has_lock = each(true, false)
  if not has_lock { delete_lock() }
  whole = copy Fs.files
  for name, contents in whole {
    if name == "q/dotmatrix.lock" { continue }
    var versions: List<List<u8>?> = [none, contents + [0]]
    for at, byte in contents {
      versions.push(copy contents[..at])
      versions.push(contents[..at] + [byte ^ (u8(1) << (at % 8))] + contents[at + 1..])
    }

    for version in versions {
      if version is some(changed) {
        Fs.write_file(name, changed)
      } else {
        _ = Fs.files.swap_remove(name)
      }

      damaged = copy Fs.files
      if has_lock or Fs.files.has("q/dotmatrix.progress") {
        expect open() fails QueueError.damaged(file) and "q/{file}" == name
      } else {
        expect open() fails :not_a_queue
      }

      expect Fs.files == damaged
    }

    Fs.write_file(name, contents)
  }

  expect shown(open()) == "A waiting, B waiting"
}

test "dots that are damaged while the queue is open aren't printed" {
  var queue = queue_of("A B C"), desk = Desk {}
  at = each(0..20)
  Fs.files["q/1.dots"][at] ^= 1
  before = copy Fs.files
  expect desk.print(edit queue) == "the queue is damaged: 1.dots is missing or has been changed"
  expect queue.add(forms("D")) fails QueueError.closed
  expect desk.commands() == "" and Fs.files == before
}
