// A print queue that's saved on disk, so that it outlives the computer.
//
// A "stop" is the computer halting at any moment, with no warning. Every change that a call reports
// as made survives one. After a QueueError, the queue has to be opened again, as after a stop.

pub module

import grants { Writable }
import ./printer { Profile }
import ./spool/contents
import ./spool/folder { Folder }

pub type Status = contents.Status
pub type QueueError = folder.QueueError

// A form in the queue, and how many of its copies have been marked as voided.
pub data QueuedForm { name: Text, voided: Size, status: Status }

// No other opening is accepted until this one is closed or dropped, or its program ends.
pub unique type Queue { folder: Folder, profile: Profile }

// Opens the queue in a folder of its own, such as `grants.writable("receipts")`. If the folder is
// missing or empty, this makes an empty queue there. `profile` gives the largest form to accept.
pub fn Queue.open(take place: Writable, profile: Profile = Profile {}) -> Queue fails QueueError
    uses files {
  Queue { folder: Folder.open(place), profile }
}

pub fn Queue.close(take self) {}

// Returns the forms in the order that they were added.
pub fn Queue.list(self) -> List<QueuedForm> fails QueueError {
  @folder.check_open()
  List.filled_by(@folder.entries.size, at => {
    entry = @folder.entries[at]
    QueuedForm { name: entry.name, voided: entry.voided, status: @folder.progress.status_of(at) }
  })
}
