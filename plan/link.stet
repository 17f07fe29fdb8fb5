// The one way to reach the printer, so that a rule about what's sent covers every command.
import ../printer { Command, Fault, Printer, Profile }
import ./model { State, allows, confirmed, unknown }

// The driver's end of the cable to a printer with this profile.
pub unique type Link {
  pub readonly profile: Profile,
  pub readonly passes: Int = 0,  // How many have been sent, whether or not they were confirmed.
  pub readonly state: ProofOnly<State>,
}

pub fn Link.new(profile: Profile) -> Link {
  claim result.profile == profile and result.state == unknown(profile)

  Link { profile, state: proof_only(unknown(profile)) }
}

pub fn Link.send(edit self, command: Command) fails Fault {
  // No command overheats the head, fires a pin early or starts from the wrong place.
  proved require allows(@state, command, @profile)

  // The printer gets just this command, and the state follows its answer.
  claim Printer.run.calls.size == 1
  claim before Printer.run(sent) { sent == command }
  claim succeeds == Printer.run returned :done
  claim @state
    == if succeeds { confirmed(old @state, command, @profile) } else { unknown(@profile) }

  if command is :pass(_) { @passes += 1 }
  fault: Fault = match Printer.run(command) {
    :done => {
      @state = proof_only(confirmed(@state, command, @profile))
      return
    }
    :paper_out => :paper_out
    :power_dip => :power_dip
    :timed_out | :canceled | :malformed => :no_answer
  }

  @state = proof_only(unknown(@profile))
  fail fault
}

// The link's count has gone up from `before` to `after` just if a pass has been sent.
pub spec fn counts_passes(before: Int, after: Int) -> Bool {
  after >= before and (after > before) == any Printer.run(sent) returned _ { sent is :pass(_) }
}
