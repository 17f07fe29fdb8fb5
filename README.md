# dotmatrix

A driver for an invented nine-pin impact printer, for receipts and ledgers on carbon-copy forms. You
give it rows of dots, and it sends the printer feeds, carriage moves and passes of pin firings.

- It skips blank rows, margins and wide gaps, and prints in whichever directions give the least
  travel. It corrects the offset of leftward passes.
- It slows a pass if a pin wouldn't recover in time, and delays or splits one that would overheat
  the head.
- If the paper runs out or the power dips, it stops and says which form to print again.
- Its print queue is saved on disk, and knows which forms came out even if the computer stopped too.

## Using it
Add the package with `stet add DIR koro/dotmatrix`. This program prints on the simulator that comes
with it:

```stet
import koro/dotmatrix { Bitmap, Driver, Form, Stopped }
import koro/dotmatrix/printer { Printer }
import koro/dotmatrix/simulator { Simulator }

fn main() {
  tick = Bitmap.from_picture(["....#", "#..#.", ".##.."])
  forms = [Form { name: "Receipt 1", dots: tick }, Form { name: "Receipt 2", dots: tick }]

  var driver = Driver.new(), simulator = Simulator.new()
  simulator.fail_after(20, :paper_out)
  with Printer = edit simulator {
    var done = 0
    while done < forms.size {
      driver.print(forms[done..]) catch Stopped(stopped) {
        Console.print("{stopped}")  // A real program waits here for the clerk to put it right.
        done += stopped.completed
        continue
      }

      done = forms.size
    }
  }

  Console.print("{simulator.sheets.size} sheets were used")
}
```
```text
the paper ran out: void the spoiled copy of Receipt 2, and print again from that form
3 sheets were used
```

| For | Use |
|-|-|
| A form's dots | `Bitmap.from_picture(rows)`, `Bitmap.from_packed(width, bytes)`, or `Bitmap.blank(width, height)` and `set(column, row)`. The printer's counters reach 8,000 columns and 65,535 rows. |
| Another paper size, offset, speed or heat limit | `Driver.new(Profile { columns: 480, offset: -2 })`. printer.stet explains each figure. `resume_heat` has to be nine strikes or more below `heat_limit`, so lower the two together. |
| A real printer | Provide the `Printer` port. Its one operation carries out a `Command`, and answers when it's over. printer.stet lists the seven commands. |
| A preview or a test | `Simulator`, which keeps each sheet, can be told when to fail, and panics if a rule of the printer is broken. |

Keep one `Driver` for each printer. It touches no disk, so if a power dip could stop your computer
too, print through a queue.

demo/main.stet prints two receipts through a power dip, and draws the sheets in the terminal. Build
it with `stet build demo/main.stet -o tmp/demo`, and run `tmp/demo`.

## The queue
A queue keeps forms in a folder that you name. It outlives a *stop*, which is the computer halting at
any moment, with no warning. To use one, add `may use files` below the package's entry in your
package.stet. This program can be stopped and run again any number of times, and issues one receipt:

```stet
import grants
import io
import koro/dotmatrix { Bitmap, Driver, Form }
import koro/dotmatrix/printer { Printer }
import koro/dotmatrix/queue { Queue, Refused }
import koro/dotmatrix/simulator { Simulator }

fn main() {
  var queue = Queue.open(grants.writable("receipts"))
  if queue.list().first_where(form => form.status is :spoiled) is some(form) {
    Console.print("Void the last copy of {form.name}, and press Enter.")
    if io.read_stdin_line(100) is none { return }
    queue.mark_voided(form.name)
  }

  tick = Bitmap.from_picture(["....#", "#..#.", ".##.."])
  queue.add([Form { name: "Receipt 1", dots: tick }]) catch Refused.duplicate(_) {}

  var driver = Driver.new()
  with Printer = Simulator.new() { queue.print(edit driver) }
  for form in queue.list() { Console.print("{form.name} is {form.status}") }
}
```

demo/clerk.stet is the clerk's whole routine, with faults and the removal of old receipts. Build it
with `stet build demo/clerk.stet -o tmp/clerk`, and run `tmp/clerk tmp/receipts 1042 1043`. When it
waits for you, kill it with Ctrl-C, and run it again.

| Call | What it does | How it's refused |
|-|-|-|
| `Queue.open(place, profile)` | Opens the queue, or makes an empty one in a missing or empty folder. The profile, which is optional, gives the largest form to accept. `close()` or dropping the queue lets the next opening in. | `QueueError`: `in_use`, `not_a_queue`, `damaged` |
| `list()` | Gives each form's `name`, `voided` count and `status`. The complete forms come first, and then the rest in the order that they'll be printed. A form is `waiting`, `spoiled` or `complete`. | |
| `add(forms)` | Adds a whole batch at the end with its dots, or none of it. | `TooLarge`, or else `Refused.duplicate` |
| `put_next(name)` | Moves a form ahead of every other that's still to be printed. It keeps its dots, its `voided` count and its status. Nothing is sent to the printer, and if the form is already next, nothing changes. | `Refused.complete` or `unknown` |
| `print(edit driver)` | Prints the waiting forms as `driver.print` would, and fails with the same `Stopped`. | `Refused.spoiled`, or else `TooLarge` |
| `mark_voided(name)` | Counts a spoiled form's copy as voided. The form waits again where it's listed. | `Refused.not_spoiled` or `unknown` |
| `remove(name)` | Removes a waiting or complete form, and frees its name. | `Refused.spoiled` or `unknown` |

A spoiled copy may look blank or whole, and has to be voided anyway. Remove a complete form only when
your program will never repeat its add, since that would print it again.

For an urgent receipt, `add` it, `put_next` its name, and `print`. If two forms are put next in turn,
the later one goes first. A spoiled form stays spoiled whether it's passed or put next, and nothing
is printed until it's voided, not even a form that's ahead of it.

If the disk fails, a call fails with the `QueueError` `not_saved` or `unreadable`. Nothing more goes
to the printer, and the change was made in full or not at all. The queue has then closed itself, and
every call fails with `closed`, so open it again and read its list.

A cancel or a deadline stops `print` at the printer's next command, with the report that
`driver.print` would give. If that command is a pass, it counts as sent, and its form is spoiled.
The list agrees with the report, and the queue stays open. For that, the printer's last answer and
the saves that follow it have to be over within 5 seconds of the cancel. Any later, the call can
fail as if the disk had, and leave a finished or untouched form listed as spoiled. A cancel of any
other call can close the queue too, with its change made in full or not at all.

A queue that was saved by a release without `put_next` still opens. Don't go back to such a release,
since it would refuse a queue that this one has saved as `damaged`.

### If the folder is moved, or its lock file deleted
Once an open queue's folder or its dotmatrix.lock has been moved, replaced or deleted, the next call
that would save something or start a form fails with `moved`, and the queue closes itself. Open it
again, wherever it now is. A queue that lacks only dotmatrix.lock opens with all its forms.

The folder is left as a stop would leave it. So a form that was being struck is finished on paper,
but listed as spoiled. The queue looks before and after each save, which leaves two limits:
- If it happens in the middle of a save or an opening, the rest of that work may go to whatever is
  then in the folder's place, before the queue notices. A queue there, or one that a second program
  has just opened, can be damaged, or lose or repeat a form.
- If the same folder or file is put back before the queue next looks, nothing is noticed.

### If the queue is damaged
A damaged queue is refused whole. There's no repair, and no way to list it. The clerk should:
1. Set the folder aside, by moving or renaming it.
2. Check the paper, to see which forms came out whole. Void any copy that didn't.
3. Open a new queue, and add what's still due.

### What damage is noticed
Every file with contents has a 64-bit checksum. Opening checks all of them, and printing checks each
form's dots again before loading its paper. So if one of them is changed, cut short, lengthened or
missing, the queue is refused as `damaged`, and the folder is left as it is. The limits are these:
- A change within eight bytes in a row is always noticed. A wider one is missed about once in 2^64
  times. The checksum is no defense against someone who forges it.
- An older copy of the whole folder is a valid queue, so restoring a backup can print forms again.
  So can an older copy of dotmatrix.progress, if a form has only been started since.
- A folder that's deleted, or emptied of all but dotmatrix.lock, is taken for a new queue.
- Damage that's done while the queue is open is found when that form's turn comes, or else at the
  next opening.

Other files in a queue's folder are left alone, unless they're named like its own, as 7.dots, 7.list
and dotmatrix.draft are. A new one of those does no harm, and is deleted when the queue needs its
name, or at the next opening. But a folder with files in it is kept, and a save that needs its name
fails with `not_saved` until you take it away.

The disk has to keep what it has synced, honor locks, and rename a file in one step. FAT and exFAT,
as on most USB sticks, can lose a file if the power fails during a rename.

## Speed
bench/main.stet times the driver alone. On one core, planning a full ledger page takes about 0.2 ms,
and the largest form, filled with noise, takes 0.6 s. The driver holds one line's firings at a time.

A queue saves a form's progress by replacing one file of under 50 bytes, however many forms are
waiting. In test/long_queue.stet, a page of noise takes about 2 ms to read, plan and save, whether
it's alone or one of 1,000. Adding those 1,000 takes 0.4 s, and opening them 25 ms. A slower disk
takes longer, as printing a form waits for five syncs. Adding, voiding, removing and putting a form
next rewrite the list of names, so remove old forms now and then. Putting the last of those 1,000
next takes about 5 ms.

## What's proved
These hold for any forms, any profile, a fault at any command, and any number of calls of
`Driver.print` on one driver.
- **Dots.** Each form that's called complete has a sheet of its own. Each of its dots is struck there
  exactly once and in its place, whichever way the head was going, and nothing else is struck.
- **Recovery.** No pin fires again before its recovery time.
- **Heat.** No firing takes the head over its limit. This and recovery hold within a pass, and from
  one pass, form or call to the next, and after a fault.
- **Faults.** Nothing is sent after a fault, and every fault is reported. Forms are printed in order,
  and one counts as complete just when the printer has confirmed its last pass, or its load if it
  has none. The report gives the kind of fault, names the first form that isn't complete, and calls
  it spoiled just if that call sent one of its passes.
- **Carriage.** It's homed before any other command, at the start and after a fault, and it stays on
  its rail.
- **Fresh paper.** No pass is sent until the printer has confirmed a fresh form, and a sheet from an
  earlier call is never struck again. A batch that ends without a fault ejects its last form.
- **Size.** A batch is refused just when a form is larger than the paper. Then nothing is sent, and
  the refusal names the first such form.
- **No panics.** `Driver.print` doesn't panic, unless your `Printer` does, or it has sent 2^63
  passes.

Two more are about the parts.
- **Bitmaps.** A bitmap that `blank`, `set`, `from_picture` or `from_packed` gives you has just the
  dots that you asked for, and `has_dot` reports them. The two readers never panic, give a bitmap
  of the picture's own size, and refuse just what's malformed or beyond the printer's counters.
- **Travel.** The directions that are chosen for a form's lines give the least travel. That the
  choice is given the true margins and carriage position, and is then followed, is only tested.

These are about one call on an open queue. The first four hold at each command and each save, and so
at whatever moment the computer stops.
- **Order.** No pass is sent unless its form is saved as spoiled, and no eject unless it's saved as
  complete. Printing saves nothing for a form until its load is confirmed.
- **No second copy.** Printing starts at the first form that isn't complete, and sends nothing if
  any form is already spoiled. Once a form has had a pass, printing never saves it as waiting.
- **Complete.** Printing only saves a form as complete once the dots that were read for it have each
  been struck exactly once on a fresh sheet. It deletes the form's dots only after that.
- **Failures.** Nothing is sent after a fault or a failure of the disk. Heat, recovery and the
  carriage are as safe as they are without a queue.
- **Reports.** A fault's report agrees with what's saved, and calls a form spoiled just if it was
  sent a pass and isn't complete.
- **The list.** Printing takes no form off it. An add that succeeds lists the whole batch at the end,
  in one save. An add is refused just when a form is too large or a name is repeated. A void or a
  removal that succeeds changes only the named form's entry. Only a spoiled form can be voided, and a
  spoiled form can't be removed.
- **Putting a form next.** When it succeeds, the named form is just behind the complete ones, and the
  others are in the order that they were. Every form keeps its status, its count of voided copies
  and its file of dots, so none that's complete or spoiled is freed for a second copy. It takes one
  save at most, and none if the form is already next. Only an unknown name or a complete form is
  refused, and then nothing is saved. Nothing is sent to the printer.
- **Dots as bytes.** Turning a form's dots into bytes and back gives the same dots.

The queue's main promises are that no form is lost or printed twice, and that a change or a move is
made in full or not at all. They also rest on three things that are only tested:
- What's saved survives a stop. Above, "saved" only means that spool/folder.stet said so.
- Each form keeps its own dots: an add stores the right ones, a removal deletes no other form's, and
  printing reads the right ones back.
- An add, a void or a removal that's refused changes nothing.

### Where the proofs stop
They're about the commands that are sent, and take plan/model.stet's word for what a printer does
with them. So a reviewer should read that file. It assumes that:
- the profile's figures are right, and a command that's confirmed was carried out in full
- nothing else sends the printer commands while the driver is in use, not even a second `Driver`
- a printer that the driver hasn't seen yet is no hotter than its limit

No real printer has been tried, and no real power cut.

## What's only tested
- Each form is ejected before the next is loaded, and no pass is blank.
- The wording of a report.
- The economy of the work. Blank rows and margins are skipped, and so is a gap when that saves time.
  Two passes at the same pace aren't parted by a gap that's quicker to cross, unless heat or
  recovery calls for it. Dots with no skipped gap between them go at the fastest pace that's safe
  for them all. A rest for heat is no longer than it must be. Nothing says that a form takes the
  least time that it could.
- The reason that's given for refusing a picture, and what `Bitmap.picture` draws.
- The queue's disk: that a change lasts and is whole, the lock, the noticing of damage or of a
  moved folder or lock file, that stray files do no harm, the deleting of dots after a stop, and the
  cost of saving.
- That a queue sends the same commands as direct printing, that it won't print a form that's too
  wide for the driver's paper, that `list` shows what's saved, and that a fair void or removal isn't
  refused. It won't print a form that's too tall either, but that has no test yet.
- That canceling a printing gives the report of direct printing, and leaves the queue open.
- That a queue from an earlier release opens with the same forms and statuses.
- The simulator, whose tests break each of its rules in turn, and that it agrees with the model.
  That's only tried on the commands that the driver sends.

The tests compare the fast code with plain versions, and print generated forms on generated printers
in the simulator, which checks every strike's place, time and heat, and shares no code with the
model. They put a fault at every moment of a small batch, and check that a batch gives the same
commands however it's divided among calls. test/largest.stet prints the largest form.

stops.tests cuts the power of a simulated disk at each write, fails each of its calls, and stops the
printer at each moment, and then judges the queue by the paper. It also compares generated work with a
plain list, and races programs to open one queue. test/clerk.sh kills a real program on a real disk.
meddling.tests moves, replaces and deletes the folder and its lock file, before each call and during
each command. It also puts stray files and links there at each call of the disk.

A `Profile`'s ranges, the size given to `Bitmap.blank` and the bounds of `Bitmap.set` are checked at
run time, and panic if they're broken.
