// A queue's files, which are laid out so that a change is made whole or not at all, and damage is
// noticed.
//
//     dotmatrix.lock       An empty file, which is locked while the queue is open. If it's lost,
//                          the next opening makes another.
//     dotmatrix.progress   How far the printing has got, and which list is current.
//     N.list               The forms, in order.
//     N.dots               The dots of one form that isn't complete.
//
// A numbered file never changes, and counts for nothing until the progress file leads to it. That
// file is small, and is replaced by a rename, which is the moment when any change takes effect. So
// no file that's in use is ever half written, and a wrong checksum can only mean damage.
import bytes { Bytes }
import crc
import grants { Writable }
import io
import ./contents { Entry, Progress, SavedFile }
import ./disk { read_file, write_new }
import ./errors { QueueError }

pub const progress_name = "dotmatrix.progress"
pub const draft_name = "dotmatrix.draft"

// What the progress file holds, before its checksum.
pub data Root { list: SavedFile, progress: Progress }
Root is Bytes { is_saved = true }

// What a list's file holds.
pub data Entries { entries: List<Entry> }
pub Entries is Bytes

pub fn list_name(file: SavedFile) -> Text { "{file.number}.list" }

pub fn dots_name(file: SavedFile) -> Text { "{file.number}.dots" }

// Other files are left alone, such as those that a file manager puts in a folder.
pub fn is_ours(name: Str) -> Bool {
  (number, kind) = name.cut('.')
  name == draft_name or number.to_u64() is not none and kind is some("list" | "dots")
}

pub fn checksum(contents: [u8]) -> u64 { crc.crc64(0, contents) }

// Checks every file of the queue, and changes none.
pub fn read_queue(place: Writable) -> (Root, List<Entry>) fails QueueError {
  claim if succeeds { result.0.progress.is_within(result.1.size) }

  root = read_root(place)
  name = list_name(root.list)
  saved = bytes.try_decode<Entries>(read_checked(place, name, root.list.checksum))
    else fail QueueError.damaged(name)
  if not root.progress.is_within(saved.entries.size) { fail QueueError.damaged(progress_name) }

  for entry in saved.entries[root.progress.completed..] {
    _ = read_checked(place, dots_name(entry.dots), entry.dots.checksum)
  }

  (root, saved.entries)
}

fn read_root(place: Writable) -> Root fails QueueError {
  contents = read_file(place, progress_name)
  end = contents.size - 8
  if end < 0 or contents.le64(end) != checksum(contents[..end]) {
    fail QueueError.damaged(progress_name)
  }

  bytes.try_decode<Root>(contents[..end]) else fail QueueError.damaged(progress_name)
}

pub fn read_checked(place: Writable, name: Str, expected: u64) -> List<u8> fails QueueError {
  contents = read_file(place, name)
  if checksum(contents) != expected { fail QueueError.damaged(name) }
  contents
}

pub fn commit_list(edit place: Writable, encoded: [u8], root: Root) fails io.Error {
  write_new(edit place, list_name(root.list), encoded)

  // The names of the list and of any new dots have to last before anything leads to them.
  place.sync_parent(list_name(root.list))
  replace_root(edit place, root)
}

pub fn replace_root(edit place: Writable, root: Root) fails io.Error {
  encoded = bytes.encode(root)
  write_new(edit place, draft_name, concat([encoded, checksum(encoded).le_bytes()]))
  place.rename(draft_name, progress_name)
}
