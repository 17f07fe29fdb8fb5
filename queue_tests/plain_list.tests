// Compares any work on a queue, with any mishaps, with a plain list and with the paper.
import system { FakeDisk }
import ../queue { Queue, QueueError, QueuedForm, Refused }
import ./helpers/fixtures { count_files, delete_lock, form_in, open, shown }
import ./helpers/office { Mishap, Office }

with Fs, Disk, FileInfo, FileControl = FakeDisk.new()

type Name = a | b | c | d
type Action = add(Name, Name?) | print | void | remove(Name) | put_next(Name) | reopen | lose_lock

data Step { action: Action, mishap: Mishap, seed: u8 }

type Steps = List<Step> where it.size <= 16

// What README.md says that a change does to the list. It's none if the change is refused.
fn changed(list: [QueuedForm], action: Action) -> List<QueuedForm>? {
  match action {
    :add(first, second) => {
      var longer = copy list
      for name in names_of(first, second) {
        if longer.any(form => form.name == name) { return none }
        longer.push(QueuedForm { name, voided: 0, status: :waiting })
      }

      longer
    }
    :print => {
      if list.any(form => form.status is :spoiled) { return none }
      list.map(form => QueuedForm { ..form, status: :complete })
    }
    :void => {
      at = try list.find_where(form => form.status is :spoiled)
      var voided = copy list
      voided[at] = QueuedForm { ..list[at], voided: list[at].voided + 1, status: :waiting }
      voided
    }
    :remove(name) => {
      if not list.any(form => form.name == name.name and form.status is not :spoiled) {
        return none
      }

      list.filter(form => form.name != name.name)
    }
    :put_next(name) => {
      urgent = try list.first_where(form => form.name == name.name and form.status is not :complete)
      rest = list.filter(form => form.status is not :complete and form.name != name.name)
      list.filter(form => form.status is :complete) + [urgent] + rest
    }
    :reopen | :lose_lock => copy list
  }
}

fn names_of(first: Name, second: Name?) -> List<Text> {
  if second is some(other) { [first.name, other.name] } else { [first.name] }
}

// Printing that's cut short only takes waiting forms further.
fn is_further_on(now: [QueuedForm], before: [QueuedForm]) -> Bool {
  now.size == before.size and every at, was in before {
    now[at] == was
      or was.status is :waiting and now[at] == QueuedForm { ..was, status: now[at].status }
  }
}

// Returns, for each step, whether its work was over before the mishap that its disk awaited.
fn follow(steps: [Step]) -> List<Bool> {
  var spared = List<Bool>()
  var office = Office {}, queue: Queue? = open(), columns = Map<Text, Int>()
  for turn, step in steps {
    var current = queue.take() else panic("each step ends with the queue open")
    before = current.list()
    expected = changed(before, step.action)
    var outcome: Text = "made"
    office.await(step.mishap)
    {
      match step.action {
        :add(first, second) => {
          names = names_of(first, second)
          if expected is not none {
            for at, name in names { columns[name] = 2 * turn + at }
          }

          current.add(List.filled_by(names.size, at => form_in(2 * turn + at, names[at])))
        }
        :print => office.print(edit current)
        :void => {
          name = before.first_where(form => form.status is :spoiled)?.name
          if name is some(spoiled) {
            office.voided.extend(office.unvoided_copies(columns[spoiled]))
          }

          current.mark_voided(name else "a")
        }
        :remove(name) => current.remove(name.name)
        :put_next(name) => current.put_next(name.name)
        :reopen | :lose_lock => {}
      }
    } catch problem {
      outcome = match problem {
        Refused(_) => "refused"
        QueueError(_) => "not saved"
        else => "fault"
      }
    }

    must_reopen = outcome == "not saved"
      or step.action is :reopen | :lose_lock
      or step.mishap is :stop_at_disk(_) | :stop_at_printer(_)
    if must_reopen {
      current.close()
      if step.action is :lose_lock { delete_lock() }
      if step.action is :reopen | :lose_lock {
        _ = open() catch _ {}
      }

      spared.push(office.is_disk_spared())
      office.recover(step.seed)
      current = open()
    } else {
      spared.push(office.is_disk_spared())
    }

    office.await(:nothing)
    now = current.list()
    expect (outcome == "refused") == (expected is none)
    match outcome {
      "made" => { expect now == expected }
      "refused" => { expect now == before }
      _ if step.action is :print => { expect is_further_on(now, before) }
      else => { expect now == before or now == expected }
    }

    for form in now { office.check_paper(form, columns[form.name]) }
    expect count_files(".dots") == now.count(form => form.status is not :complete)
    expect count_files(".list") == 1
    queue = current
  }

  spared
}

test "any work with any mishaps agrees with a plain list, and with the paper" (steps: Steps) {
  _ = follow(steps)
}

fn smoothly(action: Action) -> Step { Step { action, mishap: :nothing, seed: 0 } }

// The simulator has this many events up to b's first dot, when a is ahead of it.
const up_to_b_first_dot = 20

// Adds these forms behind a and b, and prints. Then a is complete, b is spoiled and the rest wait.
fn steps_that_spoil_b(third: Name, fourth: Name?) -> List<Step> {
  stopped = Step { action: :print, mishap: :stop_at_printer(up_to_b_first_dot), seed: 0 }
  [smoothly(:add(:a, :b)), smoothly(:add(third, fourth)), stopped]
}

test "the steps that spoil b do so" {
  _ = follow(steps_that_spoil_b(:c, :d))
  expect shown(open()) == "a complete, b spoiled, c waiting, d waiting"
}

// Takes the action between the other steps, with a stop or an error at each moment of the disk's
// work. The last moment has to be past the end of that work, so that none is missed.
fn follow_with_any_mishap(before: [Step], action: Action, last_moment: u8, after: [Step]) {
  moment = u8(each(0..=last_moment))
  mishap = each(Mishap.stop_at_disk(moment), :disk_error(moment))
  spared = follow(before + [Step { action, mishap, seed: each(0, 1, 2) }] + after)
  if moment == 0 or moment == last_moment { expect spared[before.size] == (moment > 0) }
}

test "a mishap at any moment of a void, a removal or an opening leaves it whole or undone" {
  action = each(Action.void, :remove(:a), :remove(:c), :reopen, :lose_lock)

  // The stop comes too late to cut the printing short, but loses whatever wasn't synced.
  print_and_stop = Step { action: :print, mishap: :stop_at_disk(255), seed: 0 }
  follow_with_any_mishap(steps_that_spoil_b(:c, none), action, 60, [
    smoothly(:void),
    print_and_stop,
  ])
}

test "a mishap leaves putting next whole or undone, for a spoiled form or one that passes it" {
  before = steps_that_spoil_b(:c, :d) + [smoothly(:put_next(:d))]
  action: Action = :put_next(each(Name.b, :c))
  follow_with_any_mishap(before, action, 40, [smoothly(:void), smoothly(:print)])
}

test "any three forms put next or removed around a spoiled one agree with the list and the paper" {
  var steps = steps_that_spoil_b(:c, :d)
  for _ in 0..3 {
    name = each(Name.all)
    steps.push(smoothly(each(Action.put_next(name), :remove(name))))
  }

  _ = follow(steps + [smoothly(:print), smoothly(:void), smoothly(:print)])
}
