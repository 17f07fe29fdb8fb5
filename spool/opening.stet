// The steps of opening a queue that decide what's in its place, and put that in order.
import bytes
import grants { Writable }
import io
import ./contents { Entry, Progress, SavedFile }
import ./disk { list_names }
import ./errors { QueueError, reading, saving }
import ./format {
  Entries, Root, checksum, commit_list, dots_name, draft_name, is_ours, list_name, progress_name,
  read_queue,
}
import ./lock { lock_name }

// The lock file is only made in a place that's missing, empty or a queue, so that any other is left
// as it is.
pub fn check_place(place: Writable) fails QueueError {
  found = reading(() => place.readable.stat(".")) else return
  if found.kind is not :folder { fail QueueError.not_a_queue }
  names = list_names(place)
  if names.is_empty() or names.has(lock_name) { return }
  if not names.has(progress_name) { fail QueueError.not_a_queue }
  check_sound_without_lock(place)
}

// A damaged queue is left as it is, so only a sound one gets a new lock file. But if another
// program has made one meanwhile, what looked like damage may have been its work.
fn check_sound_without_lock(place: Writable) fails QueueError {
  _ = read_queue(place) catch problem {
    if not list_names(place).has(lock_name) { fail problem }
  }
}

// Makes an empty queue, if the folder has no progress file.
pub fn create_if_new(edit place: Writable) fails QueueError {
  names = list_names(place)
  if names.has(progress_name) { return }
  encoded = bytes.encode(Entries { entries: [] })
  list = SavedFile { number: 0, checksum: checksum(encoded) }

  // An opening that was cut short leaves at most these. Any other file is from a queue in use.
  leftovers = names.filter(name => name != lock_name)
  if leftovers.any(name => name != list_name(list) and name != draft_name) {
    fail QueueError.damaged(progress_name)
  }

  saving(() => {
    for name in leftovers { place.remove(name) }
    place.sync_parent(lock_name)
    commit_list(edit place, encoded, Root { list, progress: Progress {} })
  })
}

// A stop can leave the files of a change that wasn't made, or those that a change had finished
// with.
pub fn sweep_leftovers(edit place: Writable, root: Root, entries: [Entry]) fails QueueError {
  proved require root.progress.is_within(entries.size)

  var in_use = Set.of(entries[root.progress.completed..].map(entry => dots_name(entry.dots)))
  in_use.add(list_name(root.list))
  for found in list_names(place) {
    if is_ours(found) and not in_use.has(found) {
      // A folder with files in it is someone else's, and is no reason to refuse the queue.
      saving(() => place.remove(found) catch io.Error { reason: :not_empty, .. } {})
    }
  }
}
