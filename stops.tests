// Stops the computer, and fails the disk and the printer, at every moment of a queue's work. What
// the queue says afterward is judged by the paper that came out.
import sim
import system { FakeDisk }
import tasks
import ./dotmatrix { Driver, Profile }
import ./printer { Command, Fault, Printer }
import ./queue { Queue, QueueError, QueuedForm, Refused }
import ./queue_tests/helpers/fixtures { count_files, delete_lock, form_in, forms, open }
import ./samples { struck_dots }
import ./simulator { Simulator }

with Fs, Disk, FileInfo, FileControl = FakeDisk.new()

const paper = Profile { columns: 32, rows: 10 }

type DiskCalls = Int where 0 <= it <= 320

type Mishap =
  | nothing
  | stop_at_disk(u8)       // After this many writes, syncs, renames and so on.
  | disk_error(DiskCalls)  // After this many calls of any kind. A write is left half done.
  | stop_at_printer(u8)    // After this many of the simulator's events.
  | fault(u8, Fault)

// The printer, and the sheets that the clerk has voided.
type Office {
  simulator: Simulator = Simulator.new(paper),
  voided: Set<Int> = Set(),
  mishap: Mishap = :nothing,
}

Office is Printer {
  fn run(edit self, command: Command) -> Printer.run {
    answer = with Printer = edit @simulator { Printer.run(command) }
    if answer is not :done and @mishap is :stop_at_printer(_) { Fs.power_loss_after = 0 }
    answer
  }
}

fn Office.await(edit self, mishap: Mishap) {
  @mishap = mishap
  (Fs.power_loss_after, Fs.failing_calls, Fs.garbles_torn_writes) = (-1, [], true)
  @simulator.fail_after(1 << 40, :power_dip)
  match mishap {
    :nothing => {}
    :stop_at_disk(changes) => Fs.power_loss_after = changes
    :disk_error(calls) => Fs.failing_calls = [calls]
    :stop_at_printer(events) => @simulator.fail_after(events, :power_dip)
    :fault(events, fault) => @simulator.fail_after(events, fault)
  }
}

// Puts everything right. After a stop, the seed chooses what survives of all that wasn't synced.
fn Office.recover(edit self, seed: Int) {
  if @mishap is :stop_at_disk(_) | :stop_at_printer(_) { Disk.restart(seed) }
  @await(:nothing)
}

fn Office.print(edit self, edit queue: Queue) {
  var driver = Driver.new(paper)
  with Printer = edit self { queue.print(edit driver) }
}

fn Office.unvoided_copies(self, column: Int) -> List<Int> {
  List.filled_by(@simulator.sheets.size, at => at).filter(at => {
    sheet = @simulator.sheets[at]
    not @voided.has(at) and (sheet.has_dot(column, 0) or sheet.has_dot(column, 9))
  })
}

// A complete form has one whole copy, a spoiled one has at most one copy, and a waiting one has
// none.
fn Office.check_paper(self, form: QueuedForm, column: Int) {
  copies = @unvoided_copies(column).map(at => struck_dots(@simulator.sheets[at]))
  match form.status {
    :complete => { expect copies == [Set.of([(column, 0), (column, 9)])] }
    :spoiled => { expect copies.size <= 1 }
    :waiting => { expect copies.is_empty() }
  }
}

// Returns whether the mishap came before the work was over.
fn start_day_and_recover(mishap: Mishap, seed: Int) -> Bool {
  var office = Office {}, was_added = false, was_cut_short = false
  office.await(mishap)
  {
    var first = open()
    first.add(forms("A B C"))
    was_added = true
    office.print(edit first)
  } catch _ {
    was_cut_short = true
  }

  office.recover(seed)

  // What an opening lists has to last, even if the last program had failed to sync it.
  listed = open().list()
  Disk.restart(seed)
  var queue = open()
  expect queue.list() == listed
  expect listed.map(form => form.name) == ["A", "B", "C"] or listed.is_empty() and not was_added
  expect count_files(".dots") == listed.count(form => form.status is not :complete)
  if listed.is_empty() {
    queue.add(forms("A B C"))
  } else {
    expect queue.add(forms("A B C")) fails Refused.duplicate("A")
  }

  for column, form in listed {
    office.check_paper(form, column)
    if form.status is :spoiled {
      office.voided.extend(office.unvoided_copies(column))
      queue.mark_voided(form.name)
    }
  }

  office.print(edit queue)
  for column, form in queue.list() {
    expect form.status is :complete
    office.check_paper(form, column)
  }

  expect Fs.files.size == 3
  was_cut_short
}

// In each of these, the last moment is past the end of the work, which shows that none was missed.
test "a stop at any write loses no form and repeats none" {
  (moment, seed) = (each(0..=80), each(0..32))
  was_cut_short = start_day_and_recover(:stop_at_disk(u8(moment)), seed)
  expect moment < 80 or not was_cut_short
}

test "nor does an error from any call of the disk" {
  (moment, seed) = (each(0..=320), each(0, 1))
  was_cut_short = start_day_and_recover(:disk_error(moment), seed)
  expect moment < 320 or not was_cut_short
}

test "nor does a stop or a fault at any moment of the printing" {
  moment = u8(each(0..=42))
  mishap =
    each(Mishap.stop_at_printer(moment), :fault(moment, :paper_out), :fault(moment, :no_answer))
  expect start_day_and_recover(mishap, each(0, 1)) == (moment < 42)
}

type Name = a | b | c | d
type Action = add(Name, Name?) | print | void | remove(Name) | put_next(Name) | reopen | lose_lock

data Step { action: Action, mishap: Mishap, seed: u8 }

type Steps = List<Step> where it.size <= 16

// What the ticket says that a change does to the list. It's none if the change is refused.
fn changed(list: [QueuedForm], action: Action) -> List<QueuedForm>? {
  match action {
    :add(first, second) => {
      var longer = copy list
      for name in names_of(first, second) {
        if longer.any(form => form.name == name) { return none }
        longer.push(QueuedForm { name, voided: 0, status: :waiting })
      }

      longer
    }
    :print => {
      if list.any(form => form.status is :spoiled) { return none }
      list.map(form => QueuedForm { ..form, status: :complete })
    }
    :void => {
      at = try list.find_where(form => form.status is :spoiled)
      var voided = copy list
      voided[at] = QueuedForm { ..list[at], voided: list[at].voided + 1, status: :waiting }
      voided
    }
    :remove(name) => {
      if not list.any(form => form.name == name.name and form.status is not :spoiled) {
        return none
      }

      list.filter(form => form.name != name.name)
    }
    :put_next(name) => {
      urgent = try list.first_where(form => form.name == name.name and form.status is not :complete)
      rest = list.filter(form => form.status is not :complete and form.name != name.name)
      list.filter(form => form.status is :complete) + [urgent] + rest
    }
    :reopen | :lose_lock => copy list
  }
}

fn names_of(first: Name, second: Name?) -> List<Text> {
  if second is some(other) { [first.name, other.name] } else { [first.name] }
}

// Printing that's cut short only takes waiting forms further.
fn is_further_on(now: [QueuedForm], before: [QueuedForm]) -> Bool {
  now.size == before.size and every at, was in before {
    now[at] == was
      or was.status is :waiting and now[at] == QueuedForm { ..was, status: now[at].status }
  }
}

fn follow(steps: [Step]) {
  var office = Office {}, queue: Queue? = open(), columns = Map<Text, Int>()
  for turn, step in steps {
    var current = queue.take() else panic("each step ends with the queue open")
    before = current.list()
    expected = changed(before, step.action)
    var outcome: Text = "made"
    office.await(step.mishap)
    {
      match step.action {
        :add(first, second) => {
          names = names_of(first, second)
          if expected is not none {
            for at, name in names { columns[name] = 2 * turn + at }
          }

          current.add(List.filled_by(names.size, at => form_in(2 * turn + at, names[at])))
        }
        :print => office.print(edit current)
        :void => {
          name = before.first_where(form => form.status is :spoiled)?.name
          if name is some(spoiled) {
            office.voided.extend(office.unvoided_copies(columns[spoiled]))
          }

          current.mark_voided(name else "a")
        }
        :remove(name) => current.remove(name.name)
        :put_next(name) => current.put_next(name.name)
        :reopen | :lose_lock => {}
      }
    } catch problem {
      outcome = match problem {
        Refused(_) => "refused"
        QueueError(_) => "not saved"
        else => "fault"
      }
    }

    if outcome == "not saved"
        or step.action is :reopen | :lose_lock
        or step.mishap is :stop_at_disk(_) | :stop_at_printer(_) {
      current.close()
      if step.action is :lose_lock { delete_lock() }
      if step.action is :reopen | :lose_lock {
        _ = open() catch _ {}
      }

      office.recover(step.seed)
      current = open()
    }

    office.await(:nothing)
    now = current.list()
    expect (outcome == "refused") == (expected is none)
    match outcome {
      "made" => { expect now == expected }
      "refused" => { expect now == before }
      _ if step.action is :print => { expect is_further_on(now, before) }
      else => { expect now == before or now == expected }
    }

    for form in now { office.check_paper(form, columns[form.name]) }
    expect count_files(".dots") == now.count(form => form.status is not :complete)
    expect count_files(".list") == 1
    queue = current
  }
}

test "any work with any mishaps agrees with a plain list, and with the paper" (steps: Steps) {
  follow(steps)
}

test "a mishap at any moment of a void, a removal or an opening leaves it whole or undone" {
  action = each(Action.void, :remove(:a), :remove(:c), :reopen, :lose_lock)
  moment = u8(each(0..60))
  mishap = each(Mishap.stop_at_disk(moment), :disk_error(moment))
  follow([
    Step { action: :add(:a, :b), mishap: :nothing, seed: 0 },
    Step { action: :add(:c, none), mishap: :nothing, seed: 0 },
    Step { action: :print, mishap: :stop_at_printer(20), seed: 0 },
    Step { action, mishap, seed: each(0, 1, 2) },
    Step { action: :void, mishap: :nothing, seed: 0 },
    Step { action: :print, mishap: :stop_at_disk(255), seed: 0 },
  ])
}

// Then a is complete, b is spoiled, and c and d are waiting.
fn steps_that_spoil_b() -> List<Step> {
  [smoothly(:add(:a, :b)), smoothly(:add(:c, :d))]
    + [Step { action: :print, mishap: :stop_at_printer(20), seed: 0 }]
}

fn smoothly(action: Action) -> Step { Step { action, mishap: :nothing, seed: 0 } }

test "so does one at any moment of a move past a spoiled form, or of that form's own move" {
  moment = u8(each(0..40))
  mishap = each(Mishap.stop_at_disk(moment), :disk_error(moment))
  move = Step { action: :put_next(each(Name.b, :c)), mishap, seed: each(0, 1, 2) }
  follow(steps_that_spoil_b() + [smoothly(:put_next(:d)), move, smoothly(:void), smoothly(:print)])
}

test "any three moves or removals around a spoiled form agree with the list and the paper" {
  var steps = steps_that_spoil_b()
  for _ in 0..3 {
    name = each(Name.all)
    steps.push(smoothly(each(Action.put_next(name), :remove(name))))
  }

  follow(steps + [smoothly(:print), smoothly(:void), smoothly(:print)])
}

// Opens the queue and adds a form, waiting for as long as another program has it open.
fn add_in_turn(column: Int) -> Bool {
  loop {
    {
      var queue = open()
      queue.add([form_in(column, "Form {column}")])
      return true
    } catch problem {
      if problem is not QueueError.in_use { return false }
      sim.sleep(1s)
    }
  }
}

fn names_after_stop() -> List<Text> {
  Disk.restart(Sim.below(9))
  open().list().map(form => form.name).sorted()
}

test "programs that race to make the queue take turns" {
  expect simulate(only: [], () => tasks.map_index(3, add_in_turn)) == [true, true, true]
  expect names_after_stop() == ["Form 0", "Form 1", "Form 2"]
}

test "so do programs that race to open a queue that has lost its lock file" {
  expect add_in_turn(3)
  delete_lock()
  expect simulate(only: [], () => tasks.map_index(3, add_in_turn)) == [true, true, true]
  expect names_after_stop() == ["Form 0", "Form 1", "Form 2", "Form 3"]
}

test "however the disk fails in the race to make the queue, no add that was reported is lost" {
  added = simulate(() => tasks.map_index(3, add_in_turn))
  names = names_after_stop()
  expect Set.of(names).size == names.size
  for column, was_added in added { expect names.has("Form {column}") or not was_added }
}
