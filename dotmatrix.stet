// A driver for a nine-pin impact printer, for receipts and ledgers on carbon-copy forms.
//
// Put each form's dots in a Bitmap, provide the Printer port, and call Driver.print.

pub module

import ./bitmap
import ./plan/link {
  Link, counts_passes, ends_with_pass, has_met_fault, has_sent_pass, is_what_went_wrong,
}
import ./plan/model { Sheet, is_copy, is_unknown }
import ./plan/planner { Head }
import ./printer { Printer }

// Every command goes through a link, whose claims cover heat, recovery and position.
claim never uses Printer except [Link.send]

pub type Bitmap = bitmap.Bitmap
pub type Profile = printer.Profile
pub type Fault = printer.Fault

// The name is how the clerk knows the form, as in "Receipt 1042".
pub data Form { name: Text, dots: Bitmap }

// The form at this position in the batch is larger than the paper. Nothing has been printed.
pub data TooLarge { at: Size, name: Text }

TooLarge is Shown {
  fn text(self) -> Text { "{@name} is larger than the paper, so nothing was printed" }
}

// A fault ended a batch. Its first `completed` forms are whole, and the rest still need printing.
pub data Stopped { fault: Fault, completed: Size, reprint: Reprint }

// The name of the first form that still needs printing, and what became of it in this call.
pub type Reprint =
  | spoiled(Text)    // A copy may have some or all of its dots, and has to be voided.
  | unstarted(Text)  // No dot of it was struck.
  | nothing          // Every form is whole, though the last may still be in the printer.

Stopped is Shown {
  fn text(self) -> Text {
    match @reprint {
      :spoiled(name) => "{@fault}: void the spoiled copy of {name}, and print again from that form"
      :unstarted(name) => "{@fault}: nothing is spoiled, so print again from {name}"
      :nothing => "{@fault}, but every form is complete"
    }
  }
}

// Keep one for each printer, since it carries the estimate of the head's heat from form to form. It
// can't be copied, as a copy's estimate would go stale.
pub unique type Driver { link: Link, head: Head? = none }
  // Between calls, the head is as the commands left it, or else nothing is assumed of the printer.
  claim if @head is some(head) {
    head.matches(@link.state)
  } else {
    is_unknown(@link.state, @link.profile)
  }

pub fn Driver.new(profile: Profile = Profile {}) -> Driver {
  claim result.profile() == profile

  Driver { link: Link.new(profile) }
}

// Prints each form on fresh paper, in order, and stops at the first fault. Once that's put right,
// call this again with `forms[stopped.completed..]`.
pub fn Driver.print(edit self, forms: [Form]) fails TooLarge | Stopped uses Printer {
  // The driver keeps its one link, which has seen every command so far.
  claim never uses Link.new
  claim @profile() == (old self).profile()

  // A batch is refused just when a form doesn't fit, and then the printer isn't touched.
  claim (fails TooLarge(_)) == any form in forms { not fits(form, @profile()) }
  claim if fails TooLarge(_) { Printer.run never called }

  // The refusal names the first form that doesn't fit.
  claim if fails TooLarge(refused) {
    forms.get(refused.at) is some(form)
      and refused.name == form.name
      and not fits(form, @profile())
      and every earlier in forms[..refused.at] { fits(earlier, @profile()) }
  }

  // Nothing is sent after a fault, and every fault is reported.
  claim before Printer.run(_) { not has_met_fault() }
  claim (fails Stopped(_)) == has_met_fault()
  claim if fails Stopped(stopped) { is_what_went_wrong(stopped.fault) }

  // The forms are struck in order, and one counts as complete just when that has succeeded.
  claim before Driver.strike(_, dots) {
    Driver.strike.calls.size < forms.size and dots == forms[Driver.strike.calls.size].dots
  }

  // Each confirmed load is followed at once by its strike, so a form with no dots is complete then.
  claim before Driver.strike(_, _) {
    Driver.load.calls.size == Driver.strike.calls.size + 1
      and last Printer.run(sent) returned answer
      and sent is :load
      and answer is :done
  }

  claim if fails Stopped(_) {
    Driver.load.calls.size == Driver.strike.calls.size + (if Driver.load failed _ { 1 } else { 0 })
  }

  claim if succeeds {
    Driver.strike.calls.size == forms.size and not Driver.strike failed _
  }

  claim if fails Stopped(stopped) {
    stopped.completed == Driver.strike.calls.size - (if Driver.strike failed _ { 1 } else { 0 })
  }

  // The last form is ejected, as loading the next would eject any other.
  claim if succeeds and not forms.is_empty() { @link.state.row is none }

  // The report names the first form that isn't complete.
  claim if fails Stopped(stopped) {
    match stopped.reprint {
      :spoiled(name) | :unstarted(name) => forms.get(stopped.completed)?.name == name
      :nothing => stopped.completed == forms.size
    }
  }

  // A sheet from an earlier call is never struck again, whether it was whole or spoiled.
  spec earlier = (old self).sheets()
  claim earlier.is_prefix_of(@sheets())

  // Each form that's called complete has a sheet of its own, on which each of its dots was struck
  // exactly once, in its place, and nothing else was.
  claim if succeeds {
    @sheets().size == earlier.size + forms.size
      and has_copies(@sheets(), earlier.size, forms, @profile())
  }

  claim if fails Stopped(stopped) {
    stopped.completed <= forms.size
      and has_copies(@sheets(), earlier.size, forms[..stopped.completed], @profile())
  }

  // At most one more sheet was loaded, and it's called spoiled just if it was sent a pass.
  claim if fails Stopped(stopped) {
    next = earlier.size + stopped.completed
    @sheets().size <= next + 1
      and (stopped.reprint is :spoiled(_))
        == (@sheets().get(next) is some(sheet) and sheet.passes.size > 0)
  }

  for at, form in forms {
    if not @profile().takes(form.dots.width, form.dots.height) {
      fail TooLarge { at, name: form.name }
    }
  }

  for at, form in forms {
    invariant earlier.is_prefix_of(@sheets()) and @sheets().size == earlier.size + at
    invariant has_copies(@sheets(), earlier.size, forms[..at], @profile())

    @load() catch fault {
      fail Stopped { fault, completed: at, reprint: :unstarted(form.name) }
    }

    earlier_passes = @passes()
    @strike(form.dots) catch fault {
      is_marked = @passes() > earlier_passes
      reprint: Reprint = if is_marked { :spoiled(form.name) } else { :unstarted(form.name) }
      fail Stopped { fault, completed: at, reprint }
    }

    // The form is whole even if it then sticks, and a second copy would be a duplicate receipt.
    @eject() catch fault {
      reprint: Reprint = if forms.get(at + 1) is some(next) {
        :unstarted(next.name)
      } else {
        :nothing
      }

      fail Stopped { fault, completed: at + 1, reprint }
    }
  }
}

internal fn Driver.profile(self) -> Profile { @link.profile }

// How many passes have been sent, whether or not they were confirmed.
internal fn Driver.passes(self) -> Int { @link.passes }

// Every form that the driver has loaded, with the passes that it sent for it.
spec fn Driver.sheets(self) -> [Sheet] { @link.state.sheets }

spec fn fits(form: Form, profile: Profile) -> Bool {
  form.dots.width <= profile.columns and form.dots.height <= profile.rows
}

// The sheets from `first` on begin with a copy of each form, in order.
spec fn has_copies(sheets: [Sheet], first: Int, forms: [Form], profile: Profile) -> Bool {
  every at, form in forms {
    sheets.get(first + at) is some(sheet) and is_copy(sheet, form.dots, profile.offset)
  }
}

// Printing a form takes three steps, `load`, `strike` and `eject`, with or without a queue. The
// head is only put back if a step goes well, since a fault leaves its position and heat unknown.
internal fn Driver.load(edit self) fails Fault {
  claim if succeeds { @has_fresh_form() }
  claim fails == has_met_fault()
  claim if fails fault { is_what_went_wrong(fault) }

  // No dot is struck, and nothing follows the load, which is all that a form with no dots needs.
  claim not has_sent_pass() and @passes() == (old self).passes()
  claim if succeeds { last Printer.run(sent) returned _ and sent is :load }

  // There's one more sheet at most, which is blank, and the earlier ones are as they were.
  spec earlier = (old self).sheets()
  claim earlier.is_prefix_of(@sheets()) and @sheets().size <= earlier.size + 1
  claim if @sheets().size > earlier.size { @link.sheet().passes.is_empty() } else { fails }

  var head = @head.take() else {
    @link.send(:home)
    Head.homed(@link.profile)
  }

  @link.send(:load)
  @head = head
}

// Strikes the dots on the form that has just been loaded.
internal fn Driver.strike(edit self, dots: Bitmap) fails Fault {
  // No dot is struck until a fresh form is in.
  proved require @has_fresh_form() and dots.width <= @profile().columns

  // No pass goes unnoted.
  claim counts_passes((old self).passes(), @passes())
  claim fails == has_met_fault()
  claim if fails fault { is_what_went_wrong(fault) }

  // Nothing follows the last pass, since a fault then would have a finished form asked for again.
  claim if succeeds { ends_with_pass() or Printer.run never called }

  // Only that sheet is struck, and if all goes well it's a copy of the form.
  claim @link.is_on_same_sheet(old @link)
  claim if succeeds { @holds_copy_of(dots) }

  var head = @head.take() else panic("no form has been loaded")
  head.print(dots, edit @link)
  @head = head
}

internal fn Driver.eject(edit self) fails Fault {
  proved require @head is not none

  head = @head.take()
  @link.send(:eject)
  @head = head
}

// The form that was loaded last has each of these dots exactly once, and no other.
internal spec fn Driver.holds_copy_of(self, dots: Bitmap) -> Bool {
  @sheets().size > 0 and is_copy(@link.sheet(), dots, @profile().offset)
}

spec fn Driver.has_fresh_form(self) -> Bool {
  @head is some(head) and head.is_ready(@link, 0) and @link.sheet().passes.is_empty()
}
