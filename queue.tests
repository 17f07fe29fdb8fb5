import grants
import system { FakeDisk }

with Fs, Disk, FileInfo, FileControl = FakeDisk.new()

fn open() -> Queue { Queue.open(grants.writable("queue")) }

test "the first opening makes an empty queue, in a new folder or an empty one" {
  if each(false, true) { Fs.folders["queue"] = true }
  expect open().list().is_empty()
  Disk.restart(0)
  expect Fs.files.keys().sorted()
    == ["queue/0.list", "queue/dotmatrix.lock", "queue/dotmatrix.progress"]
  expect open().list().is_empty()
}

test "a second opening is refused until the first is closed" {
  first = open()
  expect open() fails :in_use
  expect open() fails :in_use
  first.close()
  expect open().list().is_empty()
}

test "a shopping list at the queue's place, or in its folder, is refused and left as it is" {
  Fs.write_file(each("queue", "queue/shopping.txt", "queue/0.list"), each("rice\ntea\n", ""))
  before = copy Fs.files
  expect open() fails :not_a_queue
  expect Fs.files == before
}
