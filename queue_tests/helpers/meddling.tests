// Meddles with a queue's folder, as a person or another program might.
import file_details
import io
import sim
import system { FakeDisk }
import ../../dotmatrix { Form }
import ../../queue { Queue, QueueError, Refused }
import ./fixtures { forms, open, print_all }

with Fs, Disk, FileInfo, FileControl = FakeDisk.new()

pub const was_moved = "the queue's folder or its lock file was moved, replaced or deleted, "
  + "so the queue has to be opened again"

pub type Meddling =
  | rename
  | delete
  | replace_with_empty
  | replace_with_copy
  | replace_with_links
  | delete_lock
  | remake_lock

pub fn meddle(meddling: Meddling) {
  match meddling {
    :rename => io.rename("q", "q.aside")
    :delete => io.remove_tree("q")
    :replace_with_empty => replace_folder((_, _) => {})
    :replace_with_copy => replace_folder((from, to) => io.copy_file(from, to))
    :replace_with_links => replace_folder(file_details.make_hard_link)
    :delete_lock => io.remove("q/dotmatrix.lock")
    :remake_lock => {
      io.remove("q/dotmatrix.lock")
      io.save("q/dotmatrix.lock", "")
    }
  }
}

fn replace_folder(bring_back: fn(Path, Path) fails io.Error) {
  io.rename("q", "q.aside")
  io.make_folders("q")
  for name in io.list_names("q.aside") { bring_back("q.aside/{name}", "q/{name}") }
}

// Someone meddles. Then a second program may open q, and add these forms and print all that it can.
pub data Visit { meddling: Meddling, second_adds: List<Form>? = none }

// What the second program did, and the files that the visit left.
pub data Aftermath {
  has_added: Bool = false,
  sheets: Text = "",
  files: Map<Text, List<u8>> = Map(),
}

pub fn any_visit() -> Visit {
  second_adds: List<Form>? = if each(false, true) { forms("X") } else { none }
  Visit { meddling: each(Meddling.all), second_adds }
}

pub fn Visit.make(self) -> Aftermath {
  meddle(@meddling) catch cause { panic("{cause}") }
  var aftermath = Aftermath {}
  if @second_adds is some(batch) {
    {
      var second = open()
      second.add(batch)
      aftermath.has_added = true
      aftermath.sheets = print_all(edit second)
    } catch problem {
      expect problem is QueueError.in_use | Refused.spoiled(_)
    }
  }

  aftermath.files = Fs.files
  aftermath
}

// The first program has changed no file since the visit and has closed, the second one's form is
// still there, and no form has two sheets.
pub fn Aftermath.check_unharmed(self, first: Queue, first_sheets: Str) {
  expect Fs.files == @files and first.list() fails :closed
  if @has_added { expect open().list().any(form => form.name == "X") }
  expect @sheets.words().all(sheet => not first_sheets.words().has(sheet))
}

// Runs the work as a program, and has the intruder act just before one of its calls of the disk.
// Returns whether the work succeeded. The last moment is past its end, so none is missed.
pub fn at_any_disk_call<E>(
  work: concurrent fn() fails E,
  intrude: concurrent fn() fails E,
) -> Bool {
  moment = each(1..=200)
  (code, intruded) = sim.pause_at_file_operation(
    moment,
    1m,
    () => sim.process(() => {
      work() catch _ { return 1 }
      0
    }),
    _ => {
      intrude() catch _ { panic("the intruder failed") }
    },
  )

  if moment is 1 | 200 { expect (intruded is none) == (moment == 200) }
  code == 0
}
