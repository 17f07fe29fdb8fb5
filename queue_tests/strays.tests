// Other files that arrive in the queue's folder.
import file_details
import io
import system { FakeDisk }
import ../queue { QueueError }
import ./helpers/fixtures { forms, open, print_all, queue_of, shown }
import ./helpers/meddling { at_any_disk_call }

with Fs, Disk, FileInfo, FileControl = FakeDisk.new()

test "other files in a queue's folder are left alone" {
  queue_of("A").close()
  for name in [".DS_Store", "shopping.list", "7.txt"] { Fs.write_file("q/{name}", "rice") }
  before = copy Fs.files
  expect shown(open()) == "A waiting" and Fs.files == before
}

fn long_file() -> List<u8> { List.filled(500, u8('x')) }

test "a long file with the name of the queue's next one doesn't stop an add from lasting" {
  var queue = queue_of("A")
  Fs.write_file(each("q/3.dots", "q/4.list", "q/dotmatrix.draft"), long_file())
  queue.add(forms("B"))
  queue.close()
  queue = open()
  expect shown(queue) == "A waiting, B waiting" and print_all(edit queue) == "A B"
}

test "a long file with the draft's name doesn't stop putting a form next from lasting" {
  var queue = queue_of("A B")
  Fs.write_file("q/dotmatrix.draft", long_file())
  queue.put_next("B")
  queue.close()
  queue = open()
  expect shown(queue) == "B waiting, A waiting" and print_all(edit queue) == "B A"
}

// A link leads to a file that the queue needs.
type Stray = long_file | empty_file | hard_link | symbolic_link | empty_folder

// Puts a stray at every name that the queue might come to use, and that's free.
fn scatter(stray: Stray) {
  var names: List<Text> = ["dotmatrix.draft"]
  for number in 0..10 { names.append(["{number}.dots", "{number}.list"]) }
  taken = io.list_names("q")
  for name in names.filter(name => not taken.has(name)) {
    match stray {
      :long_file => Fs.write_file("q/{name}", long_file())
      :empty_file => Fs.write_file("q/{name}", "")
      :hard_link => file_details.make_hard_link("q/dotmatrix.progress", "q/{name}")
      :symbolic_link => file_details.make_symlink("dotmatrix.progress", "q/{name}")
      :empty_folder => io.make_folders("q/{name}")
    }
  }
}

test "whatever strays arrive at whatever moment, every change succeeds and lasts" {
  queue_of("A").close()
  stray = each(Stray.all)
  has_succeeded = at_any_disk_call(
    () => {
      var queue = open()
      expect print_all(edit queue) == "A"
      queue.add(forms("B C"))
      queue.put_next("C")
      queue.remove("A")
    },
    () => scatter(stray),
  )

  expect has_succeeded
  var queue = open()
  expect shown(queue) == "C waiting, B waiting" and print_all(edit queue) == "C B"
}

test "a stray folder with files in it is kept, and only fails the change that needs its name" {
  var queue = queue_of("A")
  name = each("3.dots", "4.list", "dotmatrix.draft")
  Fs.write_file("q/{name}/shopping.txt", "rice")
  expect queue.add(forms("B")) fails QueueError.not_saved(_)
  expect shown(open()) == "A waiting" and Fs.files.has("q/{name}/shopping.txt")
}
