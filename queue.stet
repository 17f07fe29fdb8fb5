// A print queue that's saved on disk, so that it outlives the computer.
//
// A "stop" is the computer halting at any moment, with no warning. Every change that a call reports
// as made survives one. After a QueueError, the queue has to be opened again, as after a stop.

pub module

import grants { Writable }
import ./dotmatrix { Driver, Form, Reprint, Stopped, TooLarge }
import ./printer { Fault, Profile }
import ./spool/contents { Entry, Progress }
import ./spool/folder { Folder }

pub type Status = contents.Status
pub type QueueError = folder.QueueError

// A form in the queue, and how many of its copies have been marked as voided.
pub data QueuedForm { name: Text, voided: Size, status: Status }

// Why a call changed nothing, with the name of the form. The queue is still open.
pub type Refused = duplicate(Text) | spoiled(Text) | not_spoiled(Text) | unknown(Text)

Refused is Shown {
  fn text(self) -> Text {
    match self {
      :duplicate(name) => "there's already a form called {name}, so nothing was added"
      :spoiled(name) => "{name} has a spoiled copy, which has to be voided first"
      :not_spoiled(name) => "{name} has no spoiled copy to void"
      :unknown(name) => "there's no form called {name} in the queue"
    }
  }
}

// No other opening is accepted until this one is closed or dropped, or its program ends.
pub unique type Queue { folder: Folder, profile: Profile }

// Opens the queue in a folder of its own, such as `grants.writable("receipts")`. If the folder is
// missing or empty, this makes an empty queue there. `profile` gives the largest form to accept.
pub fn Queue.open(take place: Writable, profile: Profile = Profile {}) -> Queue fails QueueError
    uses files {
  Queue { folder: Folder.open(place), profile }
}

pub fn Queue.close(take self) {}

// Returns the forms in the order that they were added.
pub fn Queue.list(self) -> List<QueuedForm> fails QueueError {
  @folder.check_open()
  List.filled_by(@folder.entries.size, at => {
    entry = @folder.entries[at]
    QueuedForm { name: entry.name, voided: entry.voided, status: @folder.progress.status_of(at) }
  })
}

// Adds the whole batch with its dots, or none of it. A name can't be used twice, so it's safe to
// repeat an add that may have been made.
pub fn Queue.add(edit self, forms: [Form]) fails TooLarge | Refused | QueueError uses files {
  @folder.check_open()
  for at, form in forms {
    if not @profile.takes(form.dots.width, form.dots.height) {
      fail TooLarge { at, name: form.name }
    }
  }

  var names = Set.of(@folder.entries.map(entry => entry.name))
  for form in forms {
    if names.has(form.name) { fail Refused.duplicate(form.name) }
    names.add(form.name)
  }

  var entries = copy @folder.entries
  for form in forms {
    (width, height) = (form.dots.width, form.dots.height)
    dots = @folder.write_dots(form.dots)
    entries.push(Entry { name: form.name, voided: 0, width, height, dots })
  }

  @folder.save_list(entries, @folder.progress)
}

// Prints the waiting forms in order, as `Driver.print` would, and saves each one's progress. A
// position or a count in a failure is among the forms that were waiting.
pub fn Queue.print(edit self, edit driver: Driver) fails TooLarge | Stopped | Refused | QueueError
    uses files, printer.Printer {
  @folder.check_open()
  first = @folder.progress.completed
  if @folder.progress.is_next_spoiled { fail Refused.spoiled(@folder.entries[first].name) }

  // The driver's paper may be smaller than the one that the forms were added for.
  for at, entry in @folder.entries[first..] {
    if not driver.profile().takes(entry.width, entry.height) {
      fail TooLarge { at, name: entry.name }
    }
  }

  for _ in first..@folder.entries.size {
    @print_next(edit driver) catch Fault(fault) {
      fail Stopped { fault, completed: @folder.progress.completed - first, reprint: @reprint() }
    }
  }
}

// The form is saved as spoiled for as long as a stop could leave it with some of its dots.
fn Queue.print_next(edit self, edit driver: Driver) fails Fault | QueueError {
  at = @folder.progress.completed
  file = @folder.entries[at].dots
  dots = @folder.read_dots(file)
  driver.load()
  if not dots.is_blank() {
    @folder.save_progress(Progress { completed: at, is_next_spoiled: true })
    earlier_passes = driver.passes()
    driver.fill(dots) catch fault {
      if driver.passes() == earlier_passes { @folder.save_progress(Progress { completed: at }) }
      fail fault
    }
  }

  @folder.save_progress(Progress { completed: at + 1 })
  @folder.delete_dots(file)
  driver.eject()
}

// A fault's report is read from what was saved, so it always agrees with the list.
fn Queue.reprint(self) -> Reprint {
  next = @folder.entries.get(@folder.progress.completed) else return :nothing
  if @folder.progress.is_next_spoiled { :spoiled(next.name) } else { :unstarted(next.name) }
}

// Records that the clerk has voided a form's spoiled copy. The form waits again in its old place.
pub fn Queue.mark_voided(edit self, name: Str) fails Refused | QueueError uses files {
  at = @position_of(name)
  if @folder.progress.status_of(at) is not :spoiled { fail Refused.not_spoiled(name) }
  var entries = copy @folder.entries
  entries[at].voided += 1
  @folder.save_list(entries, Progress { completed: at })
}

// Removes a waiting or complete form, which frees its name.
pub fn Queue.remove(edit self, name: Str) fails Refused | QueueError uses files {
  at = @position_of(name)
  progress = @folder.progress
  var entries = copy @folder.entries
  removed = entries.remove(at)
  match progress.status_of(at) {
    :spoiled => fail Refused.spoiled(name)
    :complete =>
      @folder.save_list(entries, Progress { ..progress, completed: progress.completed - 1 })
    :waiting => {
      @folder.save_list(entries, progress)
      @folder.delete_dots(removed.dots)
    }
  }
}

fn Queue.position_of(self, name: Str) -> Size fails Refused | QueueError {
  @folder.check_open()
  @folder.entries.find_where(entry => entry.name == name) else fail Refused.unknown(name)
}
