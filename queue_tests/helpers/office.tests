// Has a mishap befall the computer, the disk or the printer at a given moment, and then judges what
// the queue says by the paper that came out.
import system { FakeDisk }
import ../../dotmatrix { Driver, Profile }
import ../../printer { Command, Fault, Printer }
import ../../queue { Queue, QueuedForm }
import ../../samples { struck_dots }
import ../../simulator { Simulator }

with Fs, Disk, FileInfo, FileControl = FakeDisk.new()

const paper = Profile { columns: 32, rows: 10 }

pub type DiskCalls = Int where 0 <= it <= 320

pub type Mishap =
  | nothing
  | stop_at_disk(u8)       // After this many writes, syncs, renames and so on.
  | disk_error(DiskCalls)  // After this many calls of any kind. A write is left half done.
  | stop_at_printer(u8)    // After this many of the simulator's events.
  | fault(u8, Fault)

// The printer, and the sheets that the clerk has voided.
pub data Office {
  simulator: Simulator = Simulator.new(paper),
  voided: Set<Int> = Set(),
  mishap: Mishap = :nothing,
}

pub Office is Printer {
  fn run(edit self, command: Command) -> Printer.run {
    answer = with Printer = edit @simulator { Printer.run(command) }
    if answer is not :done and @mishap is :stop_at_printer(_) { Fs.power_loss_after = 0 }
    answer
  }
}

pub fn Office.await(edit self, mishap: Mishap) {
  @mishap = mishap
  (Fs.power_loss_after, Fs.failing_calls, Fs.garbles_torn_writes) = (-1, [], true)
  @simulator.fail_after(1 << 40, :power_dip)
  match mishap {
    :nothing => {}
    :stop_at_disk(changes) => Fs.power_loss_after = changes
    :disk_error(calls) => Fs.failing_calls = [calls]
    :stop_at_printer(events) => @simulator.fail_after(events, :power_dip)
    :fault(events, fault) => @simulator.fail_after(events, fault)
  }
}

// The disk has had too little work to reach the mishap that it awaits.
pub fn Office.is_disk_spared(self) -> Bool {
  Fs.power_loss_after > 0 or not Fs.failing_calls.is_empty()
}

// Puts everything right. After a stop, the seed chooses what survives of all that wasn't synced.
pub fn Office.recover(edit self, seed: Int) {
  if @mishap is :stop_at_disk(_) | :stop_at_printer(_) { Disk.restart(seed) }
  @await(:nothing)
}

pub fn Office.print(edit self, edit queue: Queue) {
  var driver = Driver.new(paper)
  with Printer = edit self { queue.print(edit driver) }
}

pub fn Office.unvoided_copies(self, column: Int) -> List<Int> {
  List.filled_by(@simulator.sheets.size, at => at).filter(at => {
    sheet = @simulator.sheets[at]
    not @voided.has(at) and (sheet.has_dot(column, 0) or sheet.has_dot(column, 9))
  })
}

// A complete form has one whole copy, a spoiled one has at most one copy, and a waiting one has
// none.
pub fn Office.check_paper(self, form: QueuedForm, column: Int) {
  copies = @unvoided_copies(column).map(at => struck_dots(@simulator.sheets[at]))
  match form.status {
    :complete => { expect copies == [Set.of([(column, 0), (column, 9)])] }
    :spoiled => { expect copies.size <= 1 }
    :waiting => { expect copies.is_empty() }
  }
}
