// The one way to reach the printer, so that a rule about what's sent covers every command.
import ../printer { Command, Fault, Printer, Profile }

// The driver's end of the cable to a printer with this profile.
pub unique type Link {
  pub readonly profile: Profile,
  pub readonly passes: Int = 0,  // How many have been sent, whether or not they were confirmed.
}

pub fn Link.new(profile: Profile) -> Link { Link { profile } }

pub fn Link.send(edit self, command: Command) fails Fault {
  if command is :pass(_) { @passes += 1 }
  match Printer.run(command) {
    :done => {}
    :paper_out => fail Fault.paper_out
    :power_dip => fail Fault.power_dip
    :timed_out | :canceled | :malformed => fail Fault.no_answer
  }
}

// The link's count has gone up from `before` to `after` just if a pass has been sent.
pub spec fn counts_passes(before: Int, after: Int) -> Bool {
  after >= before and (after > before) == any Printer.run(sent) returned _ { sent is :pass(_) }
}
