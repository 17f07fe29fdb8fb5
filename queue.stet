// A print queue that's saved on disk, so that it outlives the computer.
//
// A "stop" is the computer halting at any moment, with no warning. Every change that a call reports
// as made survives one. After a QueueError, the queue has to be opened again, as after a stop.

pub module

import grants { Writable }
import ./dotmatrix { Form, TooLarge }
import ./printer { Profile }
import ./spool/contents { Entry }
import ./spool/folder { Folder }

pub type Status = contents.Status
pub type QueueError = folder.QueueError

// A form in the queue, and how many of its copies have been marked as voided.
pub data QueuedForm { name: Text, voided: Size, status: Status }

// Why a call changed nothing, with the name of the form. The queue is still open.
pub type Refused = duplicate(Text)

Refused is Shown {
  fn text(self) -> Text {
    match self {
      :duplicate(name) => "there's already a form called {name}, so nothing was added"
    }
  }
}

// No other opening is accepted until this one is closed or dropped, or its program ends.
pub unique type Queue { folder: Folder, profile: Profile }

// Opens the queue in a folder of its own, such as `grants.writable("receipts")`. If the folder is
// missing or empty, this makes an empty queue there. `profile` gives the largest form to accept.
pub fn Queue.open(take place: Writable, profile: Profile = Profile {}) -> Queue fails QueueError
    uses files {
  Queue { folder: Folder.open(place), profile }
}

pub fn Queue.close(take self) {}

// Returns the forms in the order that they were added.
pub fn Queue.list(self) -> List<QueuedForm> fails QueueError {
  @folder.check_open()
  List.filled_by(@folder.entries.size, at => {
    entry = @folder.entries[at]
    QueuedForm { name: entry.name, voided: entry.voided, status: @folder.progress.status_of(at) }
  })
}

// Adds the whole batch with its dots, or none of it. A name can't be used twice, so it's safe to
// repeat an add that may have been made.
pub fn Queue.add(edit self, forms: [Form]) fails TooLarge | Refused | QueueError uses files {
  @folder.check_open()
  for at, form in forms {
    if not @profile.takes(form.dots.width, form.dots.height) {
      fail TooLarge { at, name: form.name }
    }
  }

  var names = Set.of(@folder.entries.map(entry => entry.name))
  for form in forms {
    if names.has(form.name) { fail Refused.duplicate(form.name) }
    names.add(form.name)
  }

  var entries = copy @folder.entries
  for form in forms {
    (width, height) = (form.dots.width, form.dots.height)
    dots = @folder.write_dots(form.dots)
    entries.push(Entry { name: form.name, voided: 0, width, height, dots })
  }

  @folder.save_list(entries, @folder.progress)
}
