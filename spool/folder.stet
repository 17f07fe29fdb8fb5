// An open queue's folder, through which every change is saved. format.stet describes its files.
import bytes
import grants { Writable }
import ../bitmap { Bitmap }
import ./contents { Entry, Progress, SavedFile }
import ./disk { write_new }
import ./errors { QueueError, saving }
import ./format {
  Entries, Root, checksum, commit_list, dots_name, list_name, progress_name, read_checked,
  read_queue, replace_root,
}
import ./lock { Lock }
import ./opening { check_place, create_if_new, sweep_leftovers }

// The entries and the progress are only changed here once they have been saved. Each use of the
// disk goes between `begin_unless_moved` and `finish_unless_moved`, which notice a moved folder or
// lock file.
//
// The three methods that printing uses wait for the disk in `as_cleanup`. A cancel only stops the
// printer's next command, and what has reached the paper by then still has to be saved.
pub unique type Folder {
  pub readonly entries: List<Entry>,
  pub readonly progress: Progress,
  place: Writable,
  list: SavedFile,
  last_number: Size,
  lock: Lock?,
}
  claim @progress.is_within(@entries.size)

pub spec fn Folder.is_open(self) -> Bool { @lock is not none }

pub fn Folder.open(take place: Writable) -> Folder fails QueueError {
  check_place(place)
  lock = Lock.acquire(edit place)
  create_if_new(edit place)
  (root, entries) = read_queue(place)

  // The last program may have ended between a rename and its sync. What it left mustn't be listed
  // while a stop could still undo it.
  saving(() => place.sync_parent(progress_name))

  // Reading all the dots takes a while, and another queue's files mustn't be taken for leftovers.
  lock.check_in_place(place)
  sweep_leftovers(edit place, root, entries)

  Folder {
    entries,
    progress: root.progress,
    place,
    list: root.list,
    last_number: root.list.number,  // A list is written after all the dots that it names.
    lock,
  }
}

pub fn Folder.check_open(self) fails QueueError {
  if @lock is none { fail QueueError.closed }
}

// The file is no part of the queue until it's in a list that has been saved.
pub fn Folder.write_dots(edit self, dots: Bitmap) -> SavedFile fails QueueError {
  claim @is_open() == succeeds and @entries == old @entries and @progress == old @progress

  lock = @begin_unless_moved()
  encoded = dots.encode()
  file = @next_file(encoded)
  saving(() => write_new(edit @place, dots_name(file), encoded))
  @finish_unless_moved(lock)
  file
}

// Replaces the entries and the progress together.
pub fn Folder.save_list(edit self, take entries: List<Entry>, progress: Progress) fails QueueError {
  proved require progress.is_within(entries.size)
  claim @is_open() == succeeds
  claim if succeeds { @entries == old entries and @progress == progress }

  lock = @begin_unless_moved()
  saved = Entries { entries }
  encoded = bytes.encode(saved)
  list = @next_file(encoded)
  saving(() => {
    commit_list(edit @place, encoded, Root { list, progress })
    @place.remove(list_name(@list))
  })

  @finish_unless_moved(lock)
  (@entries, @progress, @list) = (saved.entries, progress, list)
}

// This doesn't touch the list, so it takes the same time however long that is.
pub fn Folder.save_progress(edit self, progress: Progress) fails QueueError {
  proved require progress.is_within(@entries.size)
  claim @is_open() == succeeds and @entries == old @entries
  claim @progress == if succeeds { progress } else { old @progress }

  lock = @begin_unless_moved()
  as_cleanup(() => saving(() => replace_root(edit @place, Root { list: @list, progress })))
  @finish_unless_moved(lock)
  @progress = progress
}

// The file is checked again, since the queue may have been open for a long time.
pub fn Folder.read_dots(edit self, entry: Entry) -> Bitmap fails QueueError {
  claim if succeeds {
    result.width == entry.width and result.height == entry.height
  }

  claim @is_open() == succeeds and @entries == old @entries and @progress == old @progress

  lock = @begin_unless_moved()
  name = dots_name(entry.dots)
  dots = Bitmap.decode(as_cleanup(() => read_checked(@place, name, entry.dots.checksum)))
    else fail QueueError.damaged(name)
  if dots.width != entry.width or dots.height != entry.height { fail QueueError.damaged(name) }
  @finish_unless_moved(lock)
  dots
}

pub fn Folder.delete_dots(edit self, file: SavedFile) fails QueueError {
  claim @is_open() == succeeds and @entries == old @entries and @progress == old @progress

  lock = @begin_unless_moved()
  as_cleanup(() => saving(() => @place.remove(dots_name(file))))
  @finish_unless_moved(lock)
}

// The lock is taken out of the Folder until the work is finished, so any failure closes the queue.
fn Folder.begin_unless_moved(edit self) -> Lock fails QueueError {
  lock = @lock.take() else fail QueueError.closed
  lock.check_in_place(@place)
  lock
}

// If the folder was moved during the work, some of it went astray, so nothing may rely on it.
fn Folder.finish_unless_moved(edit self, take lock: Lock) fails QueueError {
  lock.check_in_place(@place)
  @lock = lock
}

fn Folder.next_file(edit self, contents: [u8]) -> SavedFile {
  @last_number += 1
  SavedFile { number: @last_number, checksum: checksum(contents) }
}
