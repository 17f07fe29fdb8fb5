// Keeps other programs out of a queue's folder, and notices when it no longer can.
import grants { Writable }
import io
import system { Disk }
import ./errors { QueueError, reading, saving }

pub const lock_name = "dotmatrix.lock"

// The locked file, and the folder that it was in. The system drops the lock when the file is
// closed, however the program ends.
pub type Lock { file: io.File, folder: io.Stat }

// This makes the folder and the lock file if they're missing.
pub fn Lock.acquire(edit place: Writable) -> Lock fails QueueError {
  saving(() => place.make_folders("."))
  file = saving(() => place.open(lock_name, :open_or_create, none))
  folder = reading(() => place.readable.stat(".")) else fail QueueError.moved
  match Disk.lock(file.handle, 0, 1, :exclusive) {
    :done => Lock { file, folder }
    :failed(:busy) => fail QueueError.in_use
    :failed(reason) => fail QueueError.unreadable(file.error(reason))
  }
}

// Files are reached by the folder's path, but a lock stays with its file. So it only keeps other
// programs out for as long as that path leads to it.
pub fn Lock.check_in_place(self, place: Writable) fails QueueError {
  is_in_place = reading(() => {
    leads_to(place, ".", @folder) and leads_to(place, lock_name, @file.stat())
  })

  if not is_in_place { fail QueueError.moved }
}

fn leads_to(place: Writable, name: Str, expected: io.Stat) -> Bool fails io.Error {
  place.readable.stat(name) is some(found) and found.is_same_file(expected)
}
