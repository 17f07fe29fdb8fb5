// Holds printing through a queue to what `Driver.print` does directly.
import system { FakeDisk }
import tasks
import ../../dotmatrix { Driver, Form, Profile, Stopped, TooLarge }
import ../../printer { Printer }
import ../../queue { Queue, QueueError, Refused }
import ../../samples { Sketch }
import ../../simulator { Simulator }
import ./desk { Desk, Trouble }
import ./fixtures { after_stop, forms, open, print_all }

with Fs, Disk, FileInfo, FileControl = FakeDisk.new()

// Prints the batch both ways with the same trouble. The commands and the report have to be the
// same, and the list has to agree with them. A late answer needs an ending to wait for.
pub fn compare_with_direct(
  batch: [Form],
  profile: Profile,
  trouble: (Int, Trouble),
  ending: Ending? = none,
) {
  desk = Desk { trouble, simulator: Simulator.new(profile) }
  var driver = Driver.new(profile), direct = copy desk
  expected = with Printer = edit direct { report_of(ending, 1h, () => driver.print(batch)) }

  // The queue may start with a complete form, which a report mustn't count.
  var queue = open(), queued = copy desk
  earlier = forms(each("", "E"))
  queue.add(earlier)
  expect print_all(edit queue).size == earlier.size
  queue.add(batch)

  driver = Driver.new(profile)
  report = with Printer = edit queued { report_of(ending, 1h, () => queue.print(edit driver)) }
  expect queued.recorder.sent == direct.recorder.sent and report == expected
  check_list_agrees(queue, earlier.size, report)
}

// The queue is still open, and from its form at `first` on, it has saved what the report says.
pub fn check_list_agrees(take queue: Queue, first: Int, report: Stopped?) {
  listed = queue.list()
  completed = report?.completed else (listed.size - first)
  for position, form in listed[first..] {
    expect (form.status is :complete) == (position < completed)
    expect (form.status is :spoiled) == (report?.reprint == :spoiled(form.name))
  }

  expect after_stop(queue).list() == listed
}

pub type Ending = cancel | deadline

// Returns the report of a printing. If there's an ending, it comes after this long.
pub fn report_of(
  ending: Ending?,
  time: Duration,
  print: fn() fails TooLarge | Stopped | Refused | QueueError,
) -> Stopped? {
  match ending {
    some(:cancel) => tasks.cancel_when(print, () => _ = tasks.sleep(time))
    some(:deadline) => tasks.limit_waits(time, print)
    none => print()
  } catch Stopped(stopped) {
    return stopped
  }

  none
}

pub fn sketched(sketches: [Sketch]) -> List<Form> {
  List.filled_by(sketches.size, at => Form { name: "Form {at}", dots: sketches[at].bitmap() })
}
