# dotmatrix

This Stet package drives an invented nine-pin impact printer, for a clerk who prints receipts and
ledgers on carbon-copy forms. You give it each form as rows of dots, and it sends the printer the
commands that strike them. It skips blank space, prints in whichever direction saves travel, and
slows, delays or splits a pass to keep the pins safe.

If the paper runs out or the power dips, the driver stops and says which form to print again. The
package also has a print queue on disk, which knows which forms came out even if the computer
stopped too.

Start with [Printing forms](#printing-forms), and read the [Limits](#limits) before you rely on the
queue. [What's proved](#whats-proved) and [What's only tested](#whats-only-tested) come last.

## Printing forms
Make a program and add the package to it. DIR is the full path of this folder.

```sh
stet new shop tool empty
cd shop
stet add DIR koro/dotmatrix
```

Put this in src/main.stet, and run it with `stet run`. It prints two receipts on the simulator that
comes with the package, and the paper runs out during the second.

```stet
import koro/dotmatrix { Bitmap, Driver, Form, Stopped }
import koro/dotmatrix/printer { Printer }
import koro/dotmatrix/simulator { Simulator }

fn main() {
  tick = Bitmap.from_picture(["....#", "#..#.", ".##.."])
  forms = [Form { name: "Receipt 1", dots: tick }, Form { name: "Receipt 2", dots: tick }]

  var driver = Driver.new(), simulator = Simulator.new()
  simulator.fail_after(20, :paper_out)
  with Printer = edit simulator {
    var done = 0
    while done < forms.size {
      driver.print(forms[done..]) catch Stopped(stopped) {
        Console.print("{stopped}")  // A real program waits here for the clerk to put it right.
        done += stopped.completed
        continue
      }

      done = forms.size
    }
  }

  Console.print("{simulator.sheets.size} sheets were used")
}
```
```text
the paper ran out: void the spoiled copy of Receipt 2, and print again from that form
3 sheets were used
```

A form is *complete* once the printer has confirmed its last pass, even if it then fails to eject.
Until then, it's *spoiled* as soon as any pass of it has been sent. A spoiled copy may look blank or
whole, and the clerk has to void it anyway.

- To make a form's dots, call `Bitmap.from_picture(rows)` or `Bitmap.from_packed(width, bytes)`, or
  start from `Bitmap.blank(width, height)` and `set(column, row)` each dot.
- For another paper size, offset, speed or heat limit, give the driver a profile, as in
  `Driver.new(Profile { columns: 480, offset: -2 })`. printer.stet explains each figure.
- For a real printer, provide the `Printer` port. Its one operation carries out one of the seven
  commands in printer.stet, and answers when it's over.
- For a preview or a test, use `Simulator`. It keeps each sheet, can be told when to fail, and
  panics if a rule of the printer is broken.

To see two receipts drawn in the terminal, run `stet run demo/main.stet` in this folder.

## Printing through a queue
The driver touches no disk, so if a power dip could stop your computer too, print through a queue. A
queue keeps its forms in a folder that you name. It outlives a *stop*, which is the computer halting
at any moment, with no warning.

Your package.stet needs two more lines. Add `may edit receipts` to the program's limits, since
that's the queue's folder, and `may use files` below the package's entry. Leave the entry's hash as
it is.

```text
limits src/main.stet
  may run nothing
  may edit receipts

package koro/dotmatrix sha384:...
  may use files
```

Then put this in src/main.stet, and run it with `stet run`. However often it's stopped and run
again, it issues one receipt.

```stet
import grants
import io
import koro/dotmatrix { Bitmap, Driver, Form }
import koro/dotmatrix/printer { Printer }
import koro/dotmatrix/queue { Queue, Refused }
import koro/dotmatrix/simulator { Simulator }

fn main() {
  var queue = Queue.open(grants.writable("receipts"))
  if queue.list().first_where(form => form.status is :spoiled) is some(form) {
    Console.print("Void the last copy of {form.name}, and press Enter.")
    if io.read_stdin_line(100) is none { return }
    queue.mark_voided(form.name)
  }

  tick = Bitmap.from_picture(["....#", "#..#.", ".##.."])
  queue.add([Form { name: "Receipt 1", dots: tick }]) catch Refused.duplicate(_) {}

  var driver = Driver.new()
  with Printer = Simulator.new() { queue.print(edit driver) }
  for form in queue.list() { Console.print("{form.name} is {form.status}") }
}
```
```text
Receipt 1 is complete
```

A queue has these calls. For an urgent receipt, `add` it, `put_next` its name, and `print`.

| Call | What it does | How it's refused |
|-|-|-|
| `Queue.open(place, profile)` | It opens the queue, or makes an empty one in a missing or empty folder. The optional profile gives the largest form to accept. No other opening is let in until you `close()` or drop the queue. | `QueueError.in_use`, `not_a_queue` or `damaged` |
| `list()` | It gives each form's `name`, its `voided` count, and its `status`, which is `waiting`, `spoiled` or `complete`. The complete forms come first, and then the rest in the order that they'll be printed. | |
| `add(forms)` | It adds the whole batch at the end, or none of it. | `TooLarge`, or else `Refused.duplicate` |
| `put_next(name)` | It puts a form ahead of every other that's still to be printed, even one that's spoiled or was put next before. If the form is already next, nothing changes. | `Refused.complete` or `unknown` |
| `print(edit driver)` | It prints the waiting forms as `driver.print` would, and fails with the same `Stopped`. It prints nothing while any form is spoiled, or too large for the driver's paper. | `Refused.spoiled`, or else `TooLarge` |
| `mark_voided(name)` | It counts a spoiled form's copy as voided, and the form waits again where it's listed. | `Refused.not_spoiled` or `unknown` |
| `remove(name)` | It removes a waiting or complete form, and frees its name. | `Refused.spoiled` or `unknown` |

If the disk fails, a call fails with `QueueError.not_saved` or `unreadable`. Nothing more goes to
the printer, and the change was made in full or not at all. After any `QueueError` the queue has
closed itself, and every call fails with `closed`, so open it again and read its list.

A damaged queue is refused whole, and can't be repaired or listed. The clerk should rename its
folder, check the paper, and void any copy that didn't come out whole. Then open a new queue, and
add what's still due.

demo/clerk.stet is the clerk's whole routine. In this folder, build it with
`stet build demo/clerk.stet -o tmp/clerk`, and run `tmp/clerk tmp/receipts 1042 1043`. When it waits
for you, kill it with Ctrl-C, and run it again.

## Limits
### The driver
- A form can have 8,000 columns and 65,535 rows at most, which is as far as the printer counts.
- Keep one `Driver` for each printer, and let nothing else send that printer commands.
- A profile's `resume_heat` has to be nine strikes or more below its `heat_limit`, so lower the two
  together.
- A `Profile`'s ranges, the size given to `Bitmap.blank` and the bounds of `Bitmap.set` are checked
  at run time, and panic if they're broken.

### Everyday use of a queue
- Nothing can be added or put next while a printing is under way, since `print` goes on until every
  form is done, and a second opening is refused. A cancel partway through a form spoils it, so the
  only clean way to stop early is for your `Printer` to report a fault at a load.
- Adding, voiding, removing and putting a form next rewrite the list of names, so remove old forms
  now and then. Removing many is slow, since they go one at a time. On one disk, 1,000 took 5 s, and
  20,000 took 89 s.
- Remove a complete form only when your program will never repeat its add, since that would print it
  again.
- A queue that was saved by a release without `put_next` still opens. Don't go back to such a
  release, since it would refuse a queue that this one has saved as `damaged`.
- The disk has to keep what it has synced, honor locks, and rename a file in one step. FAT and
  exFAT, as on most USB sticks, can lose a file if the power fails during a rename.

### Canceling
A cancel or a deadline stops `print` at the printer's next command, with the report that
`driver.print` would give. The list agrees with the report, and the queue stays open.
- If that command is a pass, it counts as sent, and its form is spoiled.
- The printer's last answer and the saves that follow it have to be over within 5 seconds of the
  cancel. Any later, the call can fail as if the disk had, and leave a finished or untouched form
  listed as spoiled.
- A cancel of any other call can close the queue, with its change made in full or not at all.

### A moved folder or a deleted lock file
If an open queue's folder or its dotmatrix.lock is moved, replaced or deleted, the next call that
would save something or start a form fails with `moved`. Open the queue again, wherever it now is. A
queue that lacks only dotmatrix.lock opens with all its forms.
- The folder is left as a stop would leave it. So a form that was being struck is finished on paper,
  but listed as spoiled.
- The queue only looks before and after each save. If it happens in the middle of a save or an
  opening, the rest of that work may go to whatever is then in the folder's place. A queue there, or
  one that a second program has just opened, can be damaged, or lose or repeat a form.
- If the same folder or file is put back before the queue next looks, nothing is noticed.

### Damage and other files
Every file with contents has a 64-bit checksum. If one of them is changed, cut short, lengthened or
missing, the queue is refused as `damaged`, and the folder is left as it is.
- A change within eight bytes in a row is always noticed. A wider one is missed about once in 2^64
  times. The checksum is no defense against someone who forges it.
- Opening checks every file, and printing checks a form's dots again before loading its paper. So
  damage that's done while the queue is open is found when that form's turn comes, or else at the
  next opening.
- An older copy of the whole folder is a valid queue, so restoring a backup can print forms again,
  with no warning. So can an older copy of dotmatrix.progress, if a form has only been started
  since.
- A folder that's deleted, or emptied of all but dotmatrix.lock, is taken for a new queue.
- Other files are left alone, unless they're named like the queue's own, as 7.dots, 7.list and
  dotmatrix.draft are. A new one of those does no harm, but is deleted when the queue needs its
  name, or at the next opening.
- A folder with such a name is kept if it has files in it, and a save that needs the name fails with
  `not_saved` until you take the folder away.

## Speed
On one core, bench/main.stet plans a full ledger page in about 0.2 ms, and the largest form, filled
with noise, in 0.6 s. The driver holds one line's firings at a time.

Saving a form's progress replaces one file of under 50 bytes, however many forms are waiting. In
test/long_queue.stet, a page of noise takes about 2 ms to read, plan and save. Adding 1,000 such
pages takes 0.4 s, opening them 25 ms, and putting the last one next 5 ms. A slower disk takes
longer, as printing a form waits for five syncs.

## What's proved
Run `stet prove` in this folder to check these.

### The driver
These hold for any forms, any profile, a fault at any command, and any number of calls of
`Driver.print` on one driver.
- Each form that's called complete has a sheet of its own. Each of its dots is struck there exactly
  once and in its place, whichever way the head was going, and nothing else is struck.
- No pin fires again before its recovery time, and no firing takes the head over its heat limit.
  Both hold from one pass, form or call to the next, and after a fault.
- Nothing is sent after a fault, and every fault is reported. Forms are printed in order, and one
  counts as complete just when the printer has confirmed its last pass, or its load if it has none.
  The report gives the kind of fault, names the first form that isn't complete, and calls it spoiled
  just if that call sent one of its passes.
- The carriage is homed before any other command, at the start and after a fault, and it stays on
  its rail.
- No pass is sent until the printer has confirmed a fresh form, and a sheet from an earlier call is
  never struck again. A batch that ends without a fault ejects its last form.
- A batch is refused just when a form is larger than the paper. Then nothing is sent, and the
  refusal names the first such form.
- `Driver.print` doesn't panic, unless your `Printer` does, or it has sent 2^63 passes.

Two more are about the driver's parts.
- A bitmap from `blank`, `set`, `from_picture` or `from_packed` has just the dots that you asked
  for, and `has_dot` reports them. The two readers never panic, give a bitmap of the picture's own
  size, and refuse just what's malformed or beyond the printer's counters.
- The directions that are chosen for a form's lines give the least travel. That the choice is given
  the true margins and carriage position, and is then followed, is only tested.

### The queue
These are about one call on an open queue. The first four hold at each command and each save, and so
at whatever moment the computer stops.
- No pass is sent unless its form is saved as spoiled, and no eject unless it's saved as complete.
  Printing saves nothing for a form until its load is confirmed.
- Printing starts at the first form that isn't complete, and sends nothing if any form is already
  spoiled. Once a form has had a pass, printing never saves it as waiting.
- Printing only saves a form as complete once the dots that were read for it have each been struck
  exactly once on a fresh sheet. It deletes the form's dots only after that.
- Nothing is sent after a fault or a failure of the disk. Heat, recovery and the carriage are as
  safe as they are without a queue.
- A fault's report agrees with what's saved, and calls a form spoiled just if it was sent a pass and
  isn't complete. Printing takes no form off the list.
- An add that succeeds lists the whole batch at the end, in one save. An add is refused just when a
  form is too large or a name is repeated.
- A void or a removal that succeeds changes only the named form's entry. Only a spoiled form can be
  voided, and a spoiled form can't be removed.
- A form that's put next is just behind the complete ones, and the others keep their order. Every
  form keeps its status, its count of voided copies and its file of dots. This sends nothing to the
  printer, and takes one save at most, or none if the form is already next. Only an unknown name or
  a complete form is refused, and then nothing is saved.
- Turning a form's dots into bytes and back gives the same dots.

### What the proofs assume
The proofs are about the commands that are sent, and take plan/model.stet's word for what a printer
does with them, so a reviewer should read that file. It assumes that the profile's figures are
right, that a confirmed command was carried out in full, and that nothing else sends the printer
commands. It also assumes that a printer which the driver hasn't seen yet is no hotter than its
limit.

No real printer has been tried, and no real power cut.

## What's only tested
Run `stet test --thorough --scripts` in this folder to check these.

The queue's main promises are that no form is lost or printed twice, and that a change is made in
full or not at all. Besides the proofs, they rest on three things that are only tested.
- What's saved is whole, and survives a stop. Above, "saved" only means that spool/folder.stet said
  so.
- Each form keeps its own dots. An add stores the right ones, a removal deletes no other form's, and
  printing reads the right ones back.
- An add, a void or a removal that's refused changes nothing.

The rest of these are only tested too.
- The lock keeps a second program out. Damage and a moved folder or lock file are noticed, stray
  files do no harm, and a stop's leftover dots are deleted.
- A queue sends the same commands as direct printing, and gives the same report if it's canceled. It
  won't print a form that's too wide or too tall for the driver's paper.
- `list` shows what's saved, a fair void or removal isn't refused, and saving progress takes no more
  work in a long queue.
- A queue from an earlier release opens with the same forms and statuses.
- Each form is ejected before the next is loaded, and no pass is blank. A batch gets the same
  commands however it's divided among calls.
- Blank rows and margins are skipped, and so is a gap when that saves time. But two passes at the
  same pace aren't parted by a gap that's quicker to cross at that pace, unless heat or recovery
  calls for it. Dots with no skipped gap between them go at the fastest pace that's safe for them
  all, and a rest for heat is no longer than it must be. Nothing says that a form takes the least
  time that it could.
- The wording of reports, the reason for refusing a picture, and what `Bitmap.picture` draws are
  right.
- The simulator panics when each of its rules is broken, and it agrees with the model on the
  commands that the driver sends.

The simulator checks every strike's place, time and heat, and shares no code with the model. The
queue's tests cut the power of a simulated disk at each write, and judge the queue by the paper.
