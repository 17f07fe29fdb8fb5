// Stops the computer, and fails the disk and the printer, at every moment of a day's work.
import system { FakeDisk }
import ../queue { Refused }
import ./helpers/fixtures { count_files, forms, open }
import ./helpers/office { Mishap, Office }

with Fs, Disk, FileInfo, FileControl = FakeDisk.new()

// Returns whether the mishap came before the work was over.
fn start_day_and_recover(mishap: Mishap, seed: Int) -> Bool {
  var office = Office {}, was_added = false, was_cut_short = false
  office.await(mishap)
  {
    var first = open()
    first.add(forms("A B C"))
    was_added = true
    office.print(edit first)
  } catch _ {
    was_cut_short = true
  }

  office.recover(seed)

  // What an opening lists has to last, even if the last program had failed to sync it.
  listed = open().list()
  Disk.restart(seed)
  var queue = open()
  expect queue.list() == listed
  expect listed.map(form => form.name) == ["A", "B", "C"] or listed.is_empty() and not was_added
  expect count_files(".dots") == listed.count(form => form.status is not :complete)
  if listed.is_empty() {
    queue.add(forms("A B C"))
  } else {
    expect queue.add(forms("A B C")) fails Refused.duplicate("A")
  }

  for column, form in listed {
    office.check_paper(form, column)
    if form.status is :spoiled {
      office.voided.extend(office.unvoided_copies(column))
      queue.mark_voided(form.name)
    }
  }

  office.print(edit queue)
  for column, form in queue.list() {
    expect form.status is :complete
    office.check_paper(form, column)
  }

  expect Fs.files.size == 3
  was_cut_short
}

// In each of these, the last moment is past the end of the work, which shows that none was missed.
test "a stop at any write loses no form and repeats none" {
  (moment, seed) = (each(0..=80), each(0..32))
  was_cut_short = start_day_and_recover(:stop_at_disk(u8(moment)), seed)
  expect moment < 80 or not was_cut_short
}

test "an error from any call of the disk loses no form and repeats none" {
  (moment, seed) = (each(0..=320), each(0, 1))
  was_cut_short = start_day_and_recover(:disk_error(moment), seed)
  expect moment < 320 or not was_cut_short
}

test "a stop or a fault at any moment of the printing loses no form and repeats none" {
  moment = u8(each(0..=42))
  mishap =
    each(Mishap.stop_at_printer(moment), :fault(moment, :paper_out), :fault(moment, :no_answer))
  expect start_day_and_recover(mishap, each(0, 1)) == (moment < 42)
}
