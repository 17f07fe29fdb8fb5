// The one way to reach the printer, so that a rule about what's sent covers every command.
import ../printer { Command, Fault, Printer, Profile }
import ./model { Sheet, State, allows, confirmed, unconfirmed, unknown }

// The driver's end of the cable to a printer with this profile.
pub unique type Link {
  pub readonly profile: Profile,
  pub readonly passes: Int = 0,  // How many have been sent, whether or not they were confirmed.
  pub readonly state: ProofOnly<State>,
}

pub fn Link.new(profile: Profile) -> Link {
  claim result.profile == profile and result.state == unknown([], profile)

  Link { profile, state: proof_only(unknown([], profile)) }
}

pub fn Link.send(edit self, command: Command) fails Fault {
  // No command overheats the head, fires a pin early, leaves the rail or starts in the wrong place.
  proved require allows(@state, command, @profile)

  // The printer gets just this command, and the state follows its answer.
  claim Printer.run.calls.size == 1
  claim before Printer.run(sent) { sent == command }
  claim succeeds == Printer.run returned :done
  claim if fails fault { is_what_went_wrong(fault) }
  claim @state
    == if succeeds {
      confirmed(old @state, command, @profile)
    } else {
      unconfirmed(old @state, command, @profile)
    }

  claim @passes == old @passes + (if command is :pass(_) { 1 } else { 0 })
  claim if command is not :load and old @state.sheets.size > 0 { @is_on_same_sheet(old self) }

  if command is :pass(_) { @passes = @passes.checked_add(1) else too_many_passes() }
  fault: Fault = match Printer.run(command) {
    :done => {
      @state = proof_only(confirmed(@state, command, @profile))
      return
    }
    :paper_out => :paper_out
    :power_dip => :power_dip
    :timed_out | :canceled | :malformed => :no_answer
  }

  @state = proof_only(unconfirmed(@state, command, @profile))
  fail fault
}

pub fn too_many_passes() -> never { panic("2^63 passes have been sent") }

// The form that was loaded last.
pub spec fn Link.sheet(self) -> Sheet { @state.sheets.last() else Sheet { passes: [] } }

// Since `before`, no form has been loaded, and each pass has been counted against the last one.
pub spec fn Link.is_on_same_sheet(self, before: Link) -> Bool {
  @state.sheets.size == before.state.sheets.size
    and (every at in 0..@state.sheets.size - 1 { @state.sheets[at] == before.state.sheets[at] })
    and @sheet().passes.size - before.sheet().passes.size == @passes - before.passes
}

// The link's count has gone up from `before` to `after` just if a pass has been sent.
pub spec fn counts_passes(before: Int, after: Int) -> Bool {
  after >= before and (after > before) == has_sent_pass()
}

pub spec fn has_sent_pass() -> Bool {
  any Printer.run(sent) returned _ { sent is :pass(_) }
}

pub spec fn has_met_fault() -> Bool {
  any Printer.run(_) returned answer { answer is not :done }
}

// Any answer but :done was this kind of fault.
pub spec fn is_what_went_wrong(fault: Fault) -> Bool {
  every Printer.run(_) returned answer {
    answer is :done
      or ((fault is :paper_out) == (answer is :paper_out)
        and (fault is :power_dip) == (answer is :power_dip))
  }
}

pub spec fn ends_with_pass() -> Bool { last Printer.run(sent) returned _ and sent is :pass(_) }
