// Keeps a queue in a folder, so that a change is made whole or not at all, and damage is noticed.
//
//     dotmatrix.lock       An empty file, which is locked while the queue is open. If it's lost,
//                          the next opening makes another.
//     dotmatrix.progress   How far the printing has got, and which list is current.
//     N.list               The forms, in order.
//     N.dots               The dots of one form that isn't complete.
//
// A numbered file never changes, and counts for nothing until the progress file leads to it. That
// file is small, and is replaced by a rename, which is the moment when any change takes effect. So
// no file that's in use is ever half written, and a wrong checksum can only mean damage.
import bytes { Bytes }
import crc
import grants { Writable }
import io
import ../bitmap { Bitmap }
import ./contents { Entry, Progress, SavedFile }
import ./disk { list_names, read_file, write_new }
import ./errors { QueueError, reading, saving }
import ./lock { Lock, lock_name }

const progress_name = "dotmatrix.progress"
const draft_name = "dotmatrix.draft"

// What the progress file holds, before its checksum.
data Root { list: SavedFile, progress: Progress }
Root is Bytes { is_saved = true }

data Entries is Bytes { entries: List<Entry> }

// The entries and the progress are only changed here once they have been saved. Each use of the
// disk goes between `begin_unless_moved` and `finish_unless_moved`, which notice a moved folder or
// lock file.
//
// The three methods that printing uses wait for the disk in `as_cleanup`. A cancel only stops the
// printer's next command, and what has reached the paper by then still has to be saved.
pub unique type Folder {
  pub readonly entries: List<Entry>,
  pub readonly progress: Progress,
  place: Writable,
  list: SavedFile,
  last_number: Size,
  lock: Lock?,
}
  claim @progress.is_within(@entries.size)

pub spec fn Folder.is_open(self) -> Bool { @lock is not none }

pub fn Folder.open(take place: Writable) -> Folder fails QueueError {
  check_place(place)
  lock = Lock.acquire(edit place)
  names = list_names(place)
  if not names.has(progress_name) { create(edit place, names) }

  (root, entries) = read_queue(place)

  // The last program may have ended between a rename and its sync. What it left mustn't be listed
  // while a stop could still undo it.
  saving(() => place.sync_parent(progress_name))

  // Reading all the dots takes a while, and another queue's files mustn't be taken for leftovers.
  lock.check_in_place(place)

  // A stop can leave the files of a change that wasn't made, or those that a change had finished
  // with.
  var in_use = Set.of(entries[root.progress.completed..].map(entry => dots_name(entry.dots)))
  in_use.add(list_name(root.list))
  for found in list_names(place) {
    if is_ours(found) and not in_use.has(found) {
      // A folder with files in it is someone else's, and is no reason to refuse the queue.
      saving(() => place.remove(found) catch io.Error { reason: :not_empty, .. } {})
    }
  }

  Folder {
    entries,
    progress: root.progress,
    place,
    list: root.list,
    last_number: root.list.number,  // A list is written after all the dots that it names.
    lock,
  }
}

pub fn Folder.check_open(self) fails QueueError {
  if @lock is none { fail QueueError.closed }
}

// The file is no part of the queue until it's in a list that has been saved.
pub fn Folder.write_dots(edit self, dots: Bitmap) -> SavedFile fails QueueError {
  claim @is_open() == succeeds and @entries == old @entries and @progress == old @progress

  lock = @begin_unless_moved()
  encoded = dots.encode()
  file = @next_file(encoded)
  saving(() => write_new(edit @place, dots_name(file), encoded))
  @finish_unless_moved(lock)
  file
}

// Replaces the entries and the progress together.
pub fn Folder.save_list(edit self, take entries: List<Entry>, progress: Progress) fails QueueError {
  proved require progress.is_within(entries.size)
  claim @is_open() == succeeds
  claim if succeeds { @entries == old entries and @progress == progress }

  lock = @begin_unless_moved()
  saved = Entries { entries }
  encoded = bytes.encode(saved)
  list = @next_file(encoded)
  saving(() => {
    commit_list(edit @place, encoded, Root { list, progress })
    @place.remove(list_name(@list))
  })

  @finish_unless_moved(lock)
  (@entries, @progress, @list) = (saved.entries, progress, list)
}

// This doesn't touch the list, so it takes the same time however long that is.
pub fn Folder.save_progress(edit self, progress: Progress) fails QueueError {
  proved require progress.is_within(@entries.size)
  claim @is_open() == succeeds and @entries == old @entries
  claim @progress == if succeeds { progress } else { old @progress }

  lock = @begin_unless_moved()
  as_cleanup(() => saving(() => replace_root(edit @place, Root { list: @list, progress })))
  @finish_unless_moved(lock)
  @progress = progress
}

// The file is checked again, since the queue may have been open for a long time.
pub fn Folder.read_dots(edit self, entry: Entry) -> Bitmap fails QueueError {
  claim if succeeds {
    result.width == entry.width and result.height == entry.height
  }

  claim @is_open() == succeeds and @entries == old @entries and @progress == old @progress

  lock = @begin_unless_moved()
  name = dots_name(entry.dots)
  dots = Bitmap.decode(as_cleanup(() => read_checked(@place, name, entry.dots.checksum)))
    else fail QueueError.damaged(name)
  if dots.width != entry.width or dots.height != entry.height { fail QueueError.damaged(name) }
  @finish_unless_moved(lock)
  dots
}

pub fn Folder.delete_dots(edit self, file: SavedFile) fails QueueError {
  claim @is_open() == succeeds and @entries == old @entries and @progress == old @progress

  lock = @begin_unless_moved()
  as_cleanup(() => saving(() => @place.remove(dots_name(file))))
  @finish_unless_moved(lock)
}

// The lock is taken out of the Folder until the work is finished, so any failure closes the queue.
fn Folder.begin_unless_moved(edit self) -> Lock fails QueueError {
  lock = @lock.take() else fail QueueError.closed
  lock.check_in_place(@place)
  lock
}

// If the folder was moved during the work, some of it went astray, so nothing may rely on it.
fn Folder.finish_unless_moved(edit self, take lock: Lock) fails QueueError {
  lock.check_in_place(@place)
  @lock = lock
}

fn Folder.next_file(edit self, contents: [u8]) -> SavedFile {
  @last_number += 1
  SavedFile { number: @last_number, checksum: checksum(contents) }
}

// The lock file is only made in a place that's missing, empty or a queue, so that any other is left
// as it is.
fn check_place(place: Writable) fails QueueError {
  found = reading(() => place.readable.stat(".")) else return
  if found.kind is not :folder { fail QueueError.not_a_queue }
  names = list_names(place)
  if names.is_empty() or names.has(lock_name) { return }
  if not names.has(progress_name) { fail QueueError.not_a_queue }
  check_sound_without_lock(place)
}

// A damaged queue is left as it is, so only a sound one gets a new lock file. But if another
// program has made one meanwhile, what looked like damage may have been its work.
fn check_sound_without_lock(place: Writable) fails QueueError {
  _ = read_queue(place) catch problem {
    if not list_names(place).has(lock_name) { fail problem }
  }
}

// Makes an empty queue, in a folder that has these files and no progress file.
fn create(edit place: Writable, names: [Text]) fails QueueError {
  encoded = bytes.encode(Entries { entries: [] })
  list = SavedFile { number: 0, checksum: checksum(encoded) }

  // An opening that was cut short leaves at most these. Any other file is from a queue in use.
  leftovers = names.filter(name => name != lock_name)
  if leftovers.any(name => name != list_name(list) and name != draft_name) {
    fail QueueError.damaged(progress_name)
  }

  saving(() => {
    for name in leftovers { place.remove(name) }
    place.sync_parent(lock_name)
    commit_list(edit place, encoded, Root { list, progress: Progress {} })
  })
}

fn commit_list(edit place: Writable, encoded: [u8], root: Root) fails io.Error {
  write_new(edit place, list_name(root.list), encoded)

  // The names of the list and of any new dots have to last before anything leads to them.
  place.sync_parent(list_name(root.list))
  replace_root(edit place, root)
}

fn list_name(file: SavedFile) -> Text { "{file.number}.list" }

fn dots_name(file: SavedFile) -> Text { "{file.number}.dots" }

// Other files are left alone, such as those that a file manager puts in a folder.
fn is_ours(name: Str) -> Bool {
  (number, kind) = name.cut('.')
  name == draft_name or number.to_u64() is not none and kind is some("list" | "dots")
}

fn checksum(contents: [u8]) -> u64 { crc.crc64(0, contents) }

// Checks every file of the queue, and changes none.
fn read_queue(place: Writable) -> (Root, List<Entry>) fails QueueError {
  claim if succeeds { result.0.progress.is_within(result.1.size) }

  root = read_root(place)
  name = list_name(root.list)
  saved = bytes.try_decode<Entries>(read_checked(place, name, root.list.checksum))
    else fail QueueError.damaged(name)
  if not root.progress.is_within(saved.entries.size) { fail QueueError.damaged(progress_name) }

  for entry in saved.entries[root.progress.completed..] {
    _ = read_checked(place, dots_name(entry.dots), entry.dots.checksum)
  }

  (root, saved.entries)
}

fn read_root(place: Writable) -> Root fails QueueError {
  contents = read_file(place, progress_name)
  end = contents.size - 8
  if end < 0 or contents.le64(end) != checksum(contents[..end]) {
    fail QueueError.damaged(progress_name)
  }

  bytes.try_decode<Root>(contents[..end]) else fail QueueError.damaged(progress_name)
}

fn replace_root(edit place: Writable, root: Root) fails io.Error {
  encoded = bytes.encode(root)
  write_new(edit place, draft_name, concat([encoded, checksum(encoded).le_bytes()]))
  place.rename(draft_name, progress_name)
}

fn read_checked(place: Writable, name: Str, expected: u64) -> List<u8> fails QueueError {
  contents = read_file(place, name)
  if checksum(contents) != expected { fail QueueError.damaged(name) }
  contents
}
