// The forms and queues that the queue's tests start from, and how they read the list and the paper.
import grants
import system { FakeDisk }
import ../../dotmatrix { Bitmap, Driver, Form, Profile }
import ../../printer { Printer }
import ../../queue { Queue }
import ../../simulator { Simulator }

with Fs, Disk, FileInfo, FileControl = FakeDisk.new()

// A form's sheets are known by the column of its two dots. These are nine rows apart, so each takes
// a pass of its own.
pub fn form_in(column: Int, name: Str) -> Form {
  var dots = Bitmap.blank(max(column + 1, 4), 10)
  for row in [0, 9] { dots.set(column, row) }
  Form { name, dots }
}

// Makes a form for each letter. A's dots are in column 0, B's in column 1, and so on.
pub fn forms(letters: Str) -> List<Form> {
  letters.words().map(letter => form_in(letter[0] - 'A', letter))
}

// This is one column too wide for the usual printer.
pub fn wide(name: Str) -> Form { Form { name, dots: Bitmap.blank(961, 1) } }

pub fn open(folder: Path = "q", profile: Profile = Profile {}) -> Queue {
  Queue.open(grants.writable(folder), profile)
}

// Opens the queue in q, and adds a form for each letter.
pub fn queue_of(letters: Str) -> Queue {
  var queue = open()
  queue.add(forms(letters))
  queue
}

// Halts the computer, which loses all that wasn't synced, and opens the queue again.
pub fn after_stop(take queue: Queue) -> Queue {
  queue.close()
  Disk.restart(0)
  open()
}

pub fn delete_lock() { _ = Fs.files.swap_remove("q/dotmatrix.lock") }

pub fn count_files(ending: Str) -> Int { Fs.files.keys().count(name => name.ends_with(ending)) }

// Gives the list, as in "A complete, B waiting (1 voided)".
pub fn shown(queue: Queue) -> Text {
  queue.list()
    .map(form => {
      "{form.name} {form.status}" + if form.voided > 0 { " ({form.voided} voided)" } else { "" }
    })
    .join(", ")
}

// Gives the letter of the form that each sheet is a whole copy of, a - if it's blank, or else a ?.
pub fn sheets_of(simulator: Simulator) -> Text { simulator.sheets.map(letter_on).join(" ") }

// Comparing whole bitmaps is much quicker than looking for the sheet's dots one by one.
fn letter_on(sheet: Bitmap) -> Text {
  var expected = Bitmap.blank(sheet.width, sheet.height)
  if sheet == expected { return "-" }
  for column, letter in "ABCDEFGHIJKLMNOPQRSTUVWXYZ".char_list() {
    if sheet.has_dot(column, 0) {
      for row in [0, 9] { expected.set(column, row) }
      if sheet == expected { return "{letter}" }
      break
    }
  }

  "?"
}

// Prints the waiting forms with no trouble, and returns their sheets.
pub fn print_all(edit queue: Queue) -> Text {
  var driver = Driver.new(), simulator = Simulator.new()
  with Printer = edit simulator { queue.print(edit driver) }
  sheets_of(simulator)
}
