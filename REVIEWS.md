# Reviews

## 2027-01-07, at 795b3ed

### Bugs, worst first

**1. If a queue's folder is moved or replaced while it's open, a form can be lost or printed twice,
with no warning.** On a real disk, with the usual printer:
1. Program 1 opens `q`, adds A and B, prints them, and keeps the queue open.
2. The folder is renamed to `q.aside`.
3. Program 2 opens `q`, which is a new queue, and adds X. The add succeeds.
4. Program 1 adds Y. That succeeds too.
5. Both programs end, and `q` is opened again.

The right answer is that `q` still has X, by rule 8: a form that was added is never lost. Program 1's
add should fail, or go to its own queue in `q.aside`. Instead `q` opens without complaint as A and B,
complete, and Y, waiting. X is in neither folder, and that opening deletes its dots.

A clerk can get here by following README.md. Program 2 is told that the queue is already open, so
she deletes dotmatrix.lock as stale. It's then told that the queue is damaged, and "If the queue is
damaged" gives steps 2 and 3. I ran that too, and X was lost in the same way.

Three variations:
- If A and B are still waiting at step 2, both adds succeed, and `q` is then refused as damaged.
- With one program, and an empty folder made at `q` after step 2, Y's add succeeds. `q` is then
  refused as damaged, and `q.aside` doesn't have Y.
- With A waiting, put a copy of the folder at `q` after step 2. Program 2 can open it. If it prints
  while program 1 is loading paper for A, both print A whole, and both list it as complete with no
  voided copy. That breaks rule 7.

**2. Two touching dots make the rest of their line skip gaps at a loss.** This only costs time. On
the usual printer, take a form of 960 by 9, with a dot in every row of columns 40, 80, ... 920, like
a ledger's rules, and with dots at columns 0 and 1 of row 0.

The rules should go in one pass. README.md says that a gap is skipped "when that saves time", and
NOTES.md weighs it "at the pace that the dots around it call for". The rules call for pace 100, at
which a gap takes 16 ms to cross and 26.4 ms to skip. So the line should take 2 passes and 399 ms.
The driver skips every gap, and takes 24 passes and 628 ms. With the second dot at column 2 instead,
it crosses those same gaps, and takes 1 pass and 388 ms.

### For the owner to decide
README.md or NOTES.md names each of these, and I saw each happen.
- **Restoring a backup prints receipts again,** since forms that were completed after it are waiting.
  An older dotmatrix.progress alone turns a spoiled form into a waiting one, so its copy is never
  voided. Nothing warns of either.
- **A deleted folder opens as an empty queue.** The caller can't tell that from a first opening, so
  waiting forms vanish unnoticed.
- **Opening deletes a file of the clerk's that's named like `2026.list`,** without a word. A folder
  named `2027.list` with files in it stops the queue from opening.
- **Losing the empty dotmatrix.lock gets a sound queue refused as damaged,** and the clerk is sent to
  check the paper by hand. Making an empty file of that name brings every form back. People often
  delete lock files, and this is also the way into bug 1.

One check is missing. Nothing proves or tests that `Queue.print` refuses a form that's too tall for
the driver's paper. With the height left out of that check in a scratch copy, its claims were still
proved and `stet test` passed. The committed code does refuse such a form.

### What I tried, and found right
All through a separate caller, on a real disk.
- 1,000 random runs of 40 adds, prints, voids, removals, moves and kills, with faults, odd names and
  extreme profiles. A plain list and a printer of my own checked the order, each dot, recovery and
  heat. Half of the runs began on the build before `put_next`, and changed builds midway.
- Old queues with up to 300 complete forms and a spoiled one.
- 400 kills at random moments around a move, and 50 races of four programs to make a queue.
- Each file cut at every length, changed at every byte, zeroed and doubled. All were refused.
- A folder reached through a link, one queue inside another, and stray files with odd names.
- The largest form, blank and nearly so, a form with no rows, and a queue of 50,000 forms.
- Both programs in README.md, as an added package, and demo/clerk.stet with odd and repeated numbers.

I tried no real printer, power cut or full disk.

## 2027-01-07, second review, at c67443c
The code is as it was at 795b3ed, so the two bugs above are still open. I looked where that review
didn't.

### Bugs, worst first

**1. Canceling `Queue.print` can have a finished form printed again, and blames a sound disk.** A
program cancels it with `tasks.cancel_when`, `tasks.limit_waits`, or `sockets.until_signal` and
Ctrl-C. All three did this. Use a real disk and the usual printer, and add A and B from TICKET.md's
cases. The `Printer` passes each command to the simulator, and takes 300 ms over one of them. Cancel
after 200 ms.

| The slow command | Its answer | The right report and list | Listed after opening again |
|-|-|-|-|
| A's last pass | `:done`, as it finishes the pass | "print again from B", and A is complete | A is **spoiled** |
| B's move, before any pass of B | `:canceled` | "print again from B", and B is waiting | B is **spoiled** |

In both, the call fails with `the queue couldn't be saved, and has to be opened again:
"dotmatrix.draft": the system reported an error`, and the queue closes itself. Nothing is wrong with
the disk. The clerk then has to void a whole receipt or a blank sheet, and the form is printed again.

`Driver.print`, canceled at the same moments, gives the right report: "the printer didn't answer:
nothing is spoiled, so print again from B". README.md says that the queue fails with the same
`Stopped`. NOTES.md says that a canceled answer stops the batch as a power dip does, that a form whose
passes were all confirmed is complete, and that a fault before the first pass spoils nothing. Rule 5
says that a finished form is never asked for twice.

A cancel during a load or an eject that's then confirmed also closes the queue, as `not_saved` or
`unreadable`, though its list is right. No test cancels a queue's call.

**2. An add can succeed and leave the whole queue damaged, if a longer file has its next name.** This
is narrow, as the file has to arrive while the queue is open.
1. Run `clerk old 1042 1043 1044 </dev/null`, which leaves 3.dots and 5.dots in `old`.
2. A program opens a new queue `q`, adds A from TICKET.md's cases, and keeps the queue open.
3. Run `cp old/*.dots q/`, as someone might who hopes to get back a set-aside queue's forms. No file
   of `q`'s is replaced.
4. The program adds B. That succeeds, and it lists A and B as waiting.
5. It ends, and `q` is opened again.

The right answer is A and B, waiting, by rule 8, or else a failed add and A alone. Instead the queue
is refused whole: "3.dots is missing or has been changed". So both forms are lost. A 500-byte file
named 4.list or dotmatrix.draft at step 3 does the same. README.md warns that files with such names
aren't left alone, but not that they can cost the queue.

### For the owner to decide
- **A receipt can't be added or put next while the forty pages are printing.** `print` goes on until
  every form is done, and a second opening is refused meanwhile. So a customer who arrives in those
  fifteen minutes still waits. There's no call to stop after the present form. A cancel partway
  through a page spoils it, so the only clean way is for the `Printer` to report a fault at a load.
- **Clearing out old forms is slow,** since they can only be removed one at a time. Removing 1,000
  complete forms took 5 s, 5,000 took 30 s, and 20,000 took 89 s. README.md only says to remove
  them now and then.

### What I tried, and found right
All on a real disk, and mostly through a separate program that adds the package.
- 1,425 runs of opening, adding, moving, printing and removing, with an error injected at each of
  their file calls in turn: one I/O error, one interruption, or no space from then on. The queue
  always opened again, each change was whole or undone, and the list agreed with the passes sent.
- An add that hits the limit on a file's size partway through its list.
- Canceling an add, a move and a removal every 7 ms on a slowed disk, and opening again at once. Each
  was whole or undone. Canceling a print at each command never lost a form or left one waiting that
  had been struck.
- The order of a real run's writes, syncs and renames, from making nested folders to the first add.
- Three full pages on 47 profiles, changing one figure at a time. Every sheet was right, and no
  quicker motor, quicker pin or higher heat limit made a page slower.
- The release before `put_next` refuses a queue that this one saved, as README.md says, and leaves it
  as it is. `stet release` passes.

I tried no real printer or power cut, and no second user account.
