# Reviews

## 2027-01-07, at 795b3ed

### Bugs, worst first

**1. If a queue's folder is moved or replaced while it's open, a form can be lost or printed twice,
with no warning.** On a real disk, with the usual printer:
1. Program 1 opens `q`, adds A and B, prints them, and keeps the queue open.
2. The folder is renamed to `q.aside`.
3. Program 2 opens `q`, which is a new queue, and adds X. The add succeeds.
4. Program 1 adds Y. That succeeds too.
5. Both programs end, and `q` is opened again.

The right answer is that `q` still has X, by rule 8: a form that was added is never lost. Program 1's
add should fail, or go to its own queue in `q.aside`. Instead `q` opens without complaint as A and B,
complete, and Y, waiting. X is in neither folder, and that opening deletes its dots.

A clerk can get here by following README.md. Program 2 is told that the queue is already open, so
she deletes dotmatrix.lock as stale. It's then told that the queue is damaged, and "If the queue is
damaged" gives steps 2 and 3. I ran that too, and X was lost in the same way.

Three variations:
- If A and B are still waiting at step 2, both adds succeed, and `q` is then refused as damaged.
- With one program, and an empty folder made at `q` after step 2, Y's add succeeds. `q` is then
  refused as damaged, and `q.aside` doesn't have Y.
- With A waiting, put a copy of the folder at `q` after step 2. Program 2 can open it. If it prints
  while program 1 is loading paper for A, both print A whole, and both list it as complete with no
  voided copy. That breaks rule 7.

**2. Two touching dots make the rest of their line skip gaps at a loss.** This only costs time. On
the usual printer, take a form of 960 by 9, with a dot in every row of columns 40, 80, ... 920, like
a ledger's rules, and with dots at columns 0 and 1 of row 0.

The rules should go in one pass. README.md says that a gap is skipped "when that saves time", and
NOTES.md weighs it "at the pace that the dots around it call for". The rules call for pace 100, at
which a gap takes 16 ms to cross and 26.4 ms to skip. So the line should take 2 passes and 399 ms.
The driver skips every gap, and takes 24 passes and 628 ms. With the second dot at column 2 instead,
it crosses those same gaps, and takes 1 pass and 388 ms.

### For the owner to decide
README.md or NOTES.md names each of these, and I saw each happen.
- **Restoring a backup prints receipts again,** since forms that were completed after it are waiting.
  An older dotmatrix.progress alone turns a spoiled form into a waiting one, so its copy is never
  voided. Nothing warns of either.
- **A deleted folder opens as an empty queue.** The caller can't tell that from a first opening, so
  waiting forms vanish unnoticed.
- **Opening deletes a file of the clerk's that's named like `2026.list`,** without a word. A folder
  named `2027.list` with files in it stops the queue from opening.
- **Losing the empty dotmatrix.lock gets a sound queue refused as damaged,** and the clerk is sent to
  check the paper by hand. Making an empty file of that name brings every form back. People often
  delete lock files, and this is also the way into bug 1.

One check is missing. Nothing proves or tests that `Queue.print` refuses a form that's too tall for
the driver's paper. With the height left out of that check in a scratch copy, its claims were still
proved and `stet test` passed. The committed code does refuse such a form.

### What I tried, and found right
All through a separate caller, on a real disk.
- 1,000 random runs of 40 adds, prints, voids, removals, moves and kills, with faults, odd names and
  extreme profiles. A plain list and a printer of my own checked the order, each dot, recovery and
  heat. Half of the runs began on the build before `put_next`, and changed builds midway.
- Old queues with up to 300 complete forms and a spoiled one.
- 400 kills at random moments around a move, and 50 races of four programs to make a queue.
- Each file cut at every length, changed at every byte, zeroed and doubled. All were refused.
- A folder reached through a link, one queue inside another, and stray files with odd names.
- The largest form, blank and nearly so, a form with no rows, and a queue of 50,000 forms.
- Both programs in README.md, as an added package, and demo/clerk.stet with odd and repeated numbers.

I tried no real printer, power cut or full disk.
