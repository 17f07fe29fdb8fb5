// A driver for a nine-pin impact printer, for receipts and ledgers on carbon-copy forms.
//
// Put each form's dots in a Bitmap, provide the Printer port, and call Driver.print.

pub module

import ./bitmap
import ./plan/planner { Head }
import ./printer { Printer }

pub type Bitmap = bitmap.Bitmap
pub type Profile = printer.Profile
pub type Fault = printer.Fault

// The name is how the clerk knows the form, as in "Receipt 1042".
pub data Form { name: Text, dots: Bitmap }

// The form at this position in the batch is larger than the paper. Nothing has been printed.
pub data TooLarge { at: Size, name: Text }

TooLarge is Shown {
  fn text(self) -> Text { "{@name} is larger than the paper, so nothing was printed" }
}

// A fault ended a batch. Its first `completed` forms are whole, and the rest still need printing.
pub data Stopped { fault: Fault, completed: Size, reprint: Reprint }

// The name of the first form that still needs printing, and what became of it.
pub type Reprint =
  | spoiled(Text)    // A copy may have some or all of its dots, and has to be voided.
  | unstarted(Text)  // No dot of it was struck.
  | nothing          // Every form is whole, though the last may still be in the printer.

Stopped is Shown {
  fn text(self) -> Text {
    match @reprint {
      :spoiled(name) => "{@fault}: void the spoiled copy of {name}, and print again from that form"
      :unstarted(name) => "{@fault}: nothing is spoiled, so print again from {name}"
      :nothing => "{@fault}, but every form is complete"
    }
  }
}

// Keep one for each printer, since it carries the estimate of the head's heat from form to form. It
// can't be copied, as a copy's estimate would go stale.
pub unique type Driver { profile: Profile, head: Head? = none }

pub fn Driver.new(profile: Profile = Profile {}) -> Driver { Driver { profile } }

// Prints each form on fresh paper, in order, and stops at the first fault. Once that's put right,
// call this again with `forms[stopped.completed..]`.
pub fn Driver.print(edit self, forms: [Form]) fails TooLarge | Stopped uses Printer {
  // A batch is refused just when a form doesn't fit, and then the printer isn't touched.
  claim (fails TooLarge(_)) == any form in forms { not fits(form, @profile) }
  claim if fails TooLarge(_) { Printer.run never called }

  // The refusal names the first form that doesn't fit.
  claim if fails TooLarge(refused) {
    forms.get(refused.at) is some(form)
      and refused.name == form.name
      and not fits(form, @profile)
      and every earlier in forms[..refused.at] { fits(earlier, @profile) }
  }

  // Nothing is sent after a fault, and every fault is reported.
  claim before Printer.run(_) {
    every Printer.run(_) returned answer { answer is :done }
  }

  claim (fails Stopped(_)) == any Printer.run(_) returned answer { answer is not :done }

  // The forms are struck in order, and one counts as complete just when that has succeeded.
  claim before Driver.strike(_, dots, _) {
    Driver.strike.calls.size < forms.size and dots == forms[Driver.strike.calls.size].dots
  }

  claim if succeeds {
    Driver.strike.calls.size == forms.size and not Driver.strike failed _
  }

  claim if fails Stopped(stopped) {
    stopped.completed == Driver.strike.calls.size - (if Driver.strike failed _ { 1 } else { 0 })
  }

  // The report names the first form that isn't complete.
  claim if fails Stopped(stopped) {
    match stopped.reprint {
      :spoiled(name) | :unstarted(name) => forms.get(stopped.completed)?.name == name
      :nothing => stopped.completed == forms.size
    }
  }

  for at, form in forms {
    if form.dots.width > @profile.columns or form.dots.height > @profile.rows {
      fail TooLarge { at, name: form.name }
    }
  }

  for at, form in forms {
    var is_marked = false
    @strike(form.dots, edit is_marked) catch fault {
      reprint: Reprint = if is_marked { :spoiled(form.name) } else { :unstarted(form.name) }
      fail Stopped { fault, completed: at, reprint }
    }

    // The form is whole even if it then sticks, and a second copy would be a duplicate receipt.
    send(:eject) catch fault {
      @head = none
      reprint: Reprint = if forms.get(at + 1) is some(next) {
        :unstarted(next.name)
      } else {
        :nothing
      }

      fail Stopped { fault, completed: at + 1, reprint }
    }
  }
}

spec fn fits(form: Form, profile: Profile) -> Bool {
  form.dots.width <= profile.columns and form.dots.height <= profile.rows
}

// Loads a fresh form and strikes its dots. Sets `is_marked` before the first pass is sent.
fn Driver.strike(edit self, dots: Bitmap, edit is_marked: Bool) fails Fault {
  // No dot is struck until a fresh form is in, and no pass goes unnoted.
  claim before Printer.run(command) {
    if command is :pass(_) {
      any Printer.run(sent) returned answer { sent is :load and answer is :done }
    }
  }

  claim is_marked == (old is_marked or any Printer.run(sent) returned _ { sent is :pass(_) })
  claim fails == any Printer.run(_) returned answer { answer is not :done }

  // The head is only put back if all goes well, since a fault leaves its position and heat unknown.
  var head = @head.take() else {
    send(:home)
    Head.homed(@profile)
  }

  send(:load)
  head.print(dots, @profile, command => {
    if command is :pass(_) { is_marked = true }
    send(command)
  })

  @head = head
}

fn send(command: printer.Command) fails Fault {
  match Printer.run(command) {
    :done => {}
    :paper_out => fail Fault.paper_out
    :power_dip => fail Fault.power_dip
    :timed_out | :canceled | :malformed => fail Fault.no_answer
  }
}
