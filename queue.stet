// A print queue that's saved on disk, so that it outlives the computer.
//
// A "stop" is the computer halting at any moment, with no warning. Every change that a call reports
// as made survives one. After a QueueError, the queue has to be opened again, as after a stop.

pub module

import grants { Writable }
import ./dotmatrix { Driver, Form, Reprint, Stopped, TooLarge }
import ./plan/link { has_met_fault, has_sent_pass, is_what_went_wrong }
import ./printer { Fault, Printer, Profile }
import ./spool/contents { Entry, Progress }
import ./spool/errors
import ./spool/folder { Folder }

pub type Status = contents.Status
pub type QueueError = errors.QueueError

// A form in the queue, and how many of its copies have been marked as voided.
pub data QueuedForm { name: Text, voided: Size, status: Status }

// Why a call changed nothing, with the name of the form. The queue is still open.
pub type Refused =
  | duplicate(Text)
  | spoiled(Text)
  | not_spoiled(Text)
  | unknown(Text)
  | complete(Text)

Refused is Shown {
  fn text(self) -> Text {
    match self {
      :duplicate(name) => "there's already a form called {name}, so nothing was added"
      :spoiled(name) => "{name} has a spoiled copy, which has to be voided first"
      :not_spoiled(name) => "{name} has no spoiled copy to void"
      :unknown(name) => "there's no form called {name} in the queue"
      :complete(name) => "{name} is complete, so it won't be printed again"
    }
  }
}

// No other opening is accepted until this one is closed or dropped, or its program ends.
pub unique type Queue { folder: Folder, profile: Profile }

// Opens the queue in a folder of its own, such as `grants.writable("receipts")`. If the folder is
// missing or empty, this makes an empty queue there. `profile` gives the largest form to accept.
pub fn Queue.open(take place: Writable, profile: Profile = Profile {}) -> Queue fails QueueError
    uses files {
  Queue { folder: Folder.open(place), profile }
}

pub fn Queue.close(take self) {}

// Returns the complete forms, and then the rest in the order that they'll be printed.
pub fn Queue.list(self) -> List<QueuedForm> fails QueueError {
  @folder.check_open()
  List.filled_by(@folder.entries.size, at => {
    entry = @folder.entries[at]
    QueuedForm { name: entry.name, voided: entry.voided, status: @folder.progress.status_of(at) }
  })
}

// Adds the whole batch with its dots, or none of it. A name can't be used twice, so it's safe to
// repeat an add that may have been made.
pub fn Queue.add(edit self, forms: [Form]) fails TooLarge | Refused | QueueError uses files {
  // The batch is saved in one change, behind the forms that were there, which stay as they were.
  spec earlier = old @folder.entries
  claim Folder.save_list.calls.size <= 1
  claim if succeeds {
    @folder.progress == old @folder.progress
      and earlier.is_prefix_of(@folder.entries)
      and @folder.entries.size == earlier.size + forms.size
      and every at, form in forms { is_new_entry(@folder.entries[earlier.size + at], form) }
  }

  // Size is looked at first. A batch that isn't refused is added, unless the disk fails.
  claim (fails TooLarge(_))
    == ((old @folder).is_open() and any form in forms {
      form.dots.width > @profile.columns or form.dots.height > @profile.rows
    })

  claim if fails QueueError(_) {
    not (old @folder).is_open() or Folder.write_dots failed _ or Folder.save_list failed _
  }

  // No name is added twice, and a refusal names the first form that repeats one.
  claim if succeeds {
    every at in 0..forms.size { not is_repeat(forms, at, earlier) }
  }

  claim if fails Refused(refused) {
    any at, form in forms {
      refused == :duplicate(form.name)
        and is_repeat(forms, at, earlier)
        and every other in 0..at { not is_repeat(forms, other, earlier) }
    }
  }

  @folder.check_open()
  for at, form in forms {
    if not @profile.takes(form.dots.width, form.dots.height) {
      fail TooLarge { at, name: form.name }
    }
  }

  var names = Set.of(@folder.entries.map(entry => entry.name))
  for at, form in forms {
    invariant every name: Text { names.has(name) == is_taken(name, earlier, forms[..at]) }
    invariant every other in 0..at { not is_repeat(forms, other, earlier) }

    if names.has(form.name) { fail Refused.duplicate(form.name) }
    names.add(form.name)
  }

  var entries = copy @folder.entries
  for form in forms {
    (width, height) = (form.dots.width, form.dots.height)
    dots = @folder.write_dots(form.dots)
    entries.push(Entry { name: form.name, voided: 0, width, height, dots })
  }

  @folder.save_list(entries, @folder.progress)
}

spec fn is_new_entry(entry: Entry, form: Form) -> Bool {
  entry.name == form.name
    and entry.voided == 0
    and entry.width == form.dots.width
    and entry.height == form.dots.height
}

spec fn is_repeat(forms: [Form], at: Int, entries: [Entry]) -> Bool {
  forms.get(at) is some(form) and is_taken(form.name, entries, forms[..at])
}

spec fn is_taken(name: Str, entries: [Entry], forms: [Form]) -> Bool {
  (any entry in entries { entry.name == name }) or any form in forms { form.name == name }
}

// Prints the waiting forms in order, as `Driver.print` would, and saves each one's progress. A
// position or a count in a failure is among the forms that were waiting.
pub fn Queue.print(edit self, edit driver: Driver) fails TooLarge | Stopped | Refused | QueueError
    uses files, Printer {
  // The claims of `print_next` cover every command that's sent, and all that's saved.
  claim never uses Printer except [Queue.print_next]
  claim never uses files except [Queue.print_next]

  // No form is lost, and a complete one stays complete.
  spec start = old @folder.progress
  claim @folder.entries == old @folder.entries and @folder.progress.completed >= start.completed
  claim if succeeds { @folder.progress.completed == @folder.entries.size }

  // Nothing is sent while a form is spoiled, or once saving or the printer has failed.
  claim if start.spoiled is not none or not (old @folder).is_open() {
    fails and Printer.run never called
  }

  claim before Printer.run(_) { not has_met_fault() and not has_disk_failed() }
  claim if succeeds { not has_met_fault() and not has_disk_failed() }

  // Printing is only refused for a spoiled form, which it names.
  claim if fails Refused(refused) {
    start.spoiled is some(at) and refused == :spoiled(@folder.entries[at].name)
  }

  // The report agrees with the list.
  claim if fails Stopped(stopped) {
    next = start.completed + stopped.completed
    is_what_went_wrong(stopped.fault)
      and @folder.progress.completed == next
      and @folder.progress.spoiled == (if stopped.reprint is :spoiled(_) { next } else { none })
      and match stopped.reprint {
        :spoiled(name) | :unstarted(name) => @folder.entries.get(next)?.name == name
        :nothing => next == @folder.entries.size
      }
  }

  @folder.check_open()
  first = @folder.progress.completed
  if @folder.progress.spoiled is some(at) { fail Refused.spoiled(@folder.entries[at].name) }

  // The driver's paper may be smaller than the one that the forms were added for.
  for at, entry in @folder.entries[first..] {
    if not driver.profile().takes(entry.width, entry.height) {
      fail TooLarge { at, name: entry.name }
    }
  }

  for at in first..@folder.entries.size {
    invariant @folder.entries == old @folder.entries
      and @folder.progress == Progress { completed: at }

    @print_next(edit driver) catch Fault(fault) {
      fail Stopped { fault, completed: @folder.progress.completed - first, reprint: @reprint() }
    }
  }
}

// The form is saved as spoiled for as long as a stop could leave it with some of its dots.
fn Queue.print_next(edit self, edit driver: Driver) fails Fault | QueueError {
  spec next = old @folder.progress.completed
  proved require @folder.progress.spoiled is none
  proved require next < @folder.entries.size
    and @folder.entries[next].width <= driver.profile().columns
  claim @folder.entries == old @folder.entries and driver.profile() == (old driver).profile()
  claim next <= @folder.progress.completed <= next + 1
  claim if succeeds { @folder.progress == Progress { completed: next + 1 } }
  claim if succeeds { not has_met_fault() and not has_disk_failed() }
  claim if fails Fault(fault) { is_what_went_wrong(fault) }

  // After a fault, the form is spoiled just if it was sent a pass and isn't complete.
  claim if fails Fault(_) {
    @folder.progress.spoiled
      == if @folder.progress.completed == next and has_sent_pass() { next } else { none }
  }

  // The rest hold at each call, and so at whatever moment the computer stops.
  claim before Printer.run(_) { not has_met_fault() and not has_disk_failed() }

  // A pass is only sent while the form is saved as spoiled, and its eject once it's saved as
  // complete.
  claim before Printer.run(command) {
    if command is :pass(_) { is_saved_as(:spoiled, next) }
  }

  claim before Printer.run(command) {
    if command is :eject { is_saved_as(:complete, next) }
  }

  // Nothing is saved until the load is confirmed. A form that has had a pass is never saved as
  // waiting, and none is saved as complete without all its dots.
  claim before Folder.save_progress(_, saved) {
    Driver.load returned _ and match saved.status_of(next) {
      :waiting => saved == Progress { completed: next } and not has_sent_pass()
      :spoiled => saved == Progress { completed: next, spoiled: next }
      :complete => saved == Progress { completed: next + 1 } and has_struck_dots_read()
    }
  }

  // There's no second copy: the form gets one sheet, and once it's saved as complete, it stays so.
  claim Driver.load.calls.size <= 1
  claim before Folder.save_progress(_, _) { not is_saved_as(:complete, next) }
  claim never uses files except [Folder.read_dots, Folder.save_progress, Folder.delete_dots]

  claim before Folder.read_dots(_, entry) { entry == old @folder.entries[next] }
  claim before Folder.delete_dots(_, file) {
    file == old @folder.entries[next].dots and is_saved_as(:complete, next)
  }

  at = @folder.progress.completed
  entry = @folder.entries[at]
  dots = @folder.read_dots(entry)
  driver.load()
  if not dots.is_blank() {
    @folder.save_progress(Progress { completed: at, spoiled: at })
    earlier_passes = driver.passes()
    driver.strike(dots) catch fault {
      if driver.passes() == earlier_passes { @folder.save_progress(Progress { completed: at }) }
      fail fault
    }
  }

  @folder.save_progress(Progress { completed: at + 1 })
  @folder.delete_dots(entry.dots)
  driver.eject()
}

spec fn is_saved_as(status: Status, at: Int) -> Bool {
  last Folder.save_progress(_, saved) returned _ and saved.status_of(at) == status
}

spec fn has_disk_failed() -> Bool {
  Folder.save_progress failed _ or Folder.read_dots failed _ or Folder.delete_dots failed _
}

// The dots that were read from the disk have been struck, on a sheet that has no others.
spec fn has_struck_dots_read() -> Bool {
  any Folder.read_dots(_, _) returned dots {
    dots.is_blank() and not has_sent_pass()
      or any Driver.strike(driver, struck) returned _ {
        struck == dots and driver.holds_copy_of(dots)
      }
  }
}

// A fault's report is read from what was saved, so it always agrees with the list.
fn Queue.reprint(self) -> Reprint {
  if @folder.progress.spoiled is some(at) { return :spoiled(@folder.entries[at].name) }
  next = @folder.entries.get(@folder.progress.completed) else return :nothing
  :unstarted(next.name)
}

// Records that the clerk has voided a form's spoiled copy. The form waits again where it is.
pub fn Queue.mark_voided(edit self, name: Str) fails Refused | QueueError uses files {
  // Only the spoiled form is voided, and nothing else changes.
  spec earlier = old @folder.entries
  spec start = old @folder.progress
  claim if succeeds {
    start.spoiled is some(at)
      and earlier[at].name == name
      and @folder.progress == Progress { completed: start.completed }
      and @folder.entries
        == earlier.with_item_at(at, Entry { ..earlier[at], voided: earlier[at].voided + 1 })
  }

  at = @position_of(name)
  if @folder.progress.status_of(at) is not :spoiled { fail Refused.not_spoiled(name) }
  var entries = copy @folder.entries
  entries[at].voided += 1
  @folder.save_list(entries, Progress { ..@folder.progress, spoiled: none })
}

// Puts a form ahead of every other that's still to be printed. This changes no form's status,
// since a complete or spoiled one that waited again would get a second copy.
pub fn Queue.put_next(edit self, name: Str) fails Refused | QueueError uses files {
  // The named form goes just behind the complete ones. The others keep their order, and every form
  // keeps its dots, its count and its status.
  spec earlier = old @folder.entries
  spec start = old @folder.progress
  spec first = start.completed
  claim if succeeds {
    any at, entry in earlier {
      entry.name == name
        and at >= first
        and @folder.entries == earlier[..first] + [entry] + earlier[first..at] + earlier[at + 1..]
        and every was in 0..earlier.size {
          now = if was == at { first } else if first <= was < at { was + 1 } else { was }
          @folder.progress.status_of(now) == start.status_of(was)
        }
    }
  }

  // No form can get a second copy: one that's complete or spoiled is still so, wherever it is now.
  claim if succeeds {
    @folder.progress.completed == first
      and @folder.entries[..first] == earlier[..first]
      and if start.spoiled is some(was) {
        @folder.progress.spoiled is some(now) and @folder.entries[now] == earlier[was]
      }
  }

  // It's made in one save, which is the only use of the disk. A refusal saves nothing, and nor does
  // a form that's already next.
  claim never uses files except [Folder.save_list]
  claim Folder.save_list.calls.size <= 1
  claim if fails Refused(_) or earlier.get(first)?.name == name { Folder.save_list never called }

  // A form that's still to be printed is put next, unless the disk fails.
  claim if fails QueueError(_) { not (old @folder).is_open() or Folder.save_list failed _ }
  claim if fails Refused(refused) {
    refused == :unknown(name) and not is_taken(name, earlier, [])
      or refused == :complete(name) and is_taken(name, earlier[..first], [])
  }

  at = @position_of(name)
  next = @folder.progress.completed
  if at < next { fail Refused.complete(name) }
  if at == next { return }
  var entries = copy @folder.entries
  urgent = entries.remove(at)
  entries.insert(next, urgent)
  @folder.save_list(entries, @folder.progress.with_next(at))
}

// Removes a waiting or complete form, which frees its name.
pub fn Queue.remove(edit self, name: Str) fails Refused | QueueError uses files {
  // Only the named form goes, which isn't spoiled, and each of the others keeps its status.
  spec earlier = old @folder.entries
  spec start = old @folder.progress
  claim if succeeds {
    any at, entry in earlier {
      entry.name == name
        and start.status_of(at) is not :spoiled
        and @folder.entries == earlier[..at] + earlier[at + 1..]
        and every other in 0..@folder.entries.size {
          @folder.progress.status_of(other)
            == start.status_of(if other < at { other } else { other + 1 })
        }
    }
  }

  at = @position_of(name)
  status = @folder.progress.status_of(at)
  if status is :spoiled { fail Refused.spoiled(name) }
  var entries = copy @folder.entries
  removed = entries.remove(at)
  @folder.save_list(entries, @folder.progress.without(at))
  if status is :waiting { @folder.delete_dots(removed.dots) }
}

fn Queue.position_of(self, name: Str) -> Size fails Refused | QueueError {
  @folder.check_open()
  @folder.entries.find_where(entry => entry.name == name) else fail Refused.unknown(name)
}
