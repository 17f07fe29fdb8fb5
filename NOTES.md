# Notes

## Open questions
None.

## Rules that must always hold
A stop is the computer halting at any moment, with no warning.
1. Every dot that I ask for on a completed form is struck exactly once, and no other dot is.
2. A dot lands in its proper place, whichever way the head was going.
3. No pin fires again before its recovery time.
4. The head never passes its heat limit. A pass that would take it there is split or delayed.
5. When the paper runs out or the power dips, I'm told which form to print again. An unfinished
   form is never called complete, and a finished one is never asked for twice.
6. A form that's printed again starts on fresh paper, and never on top of the spoiled copy.
7. Whatever stops and faults occur, a form in the queue never has two unvoided copies with dots on
   them, and one that was listed as complete is never printed again.
8. A form that was added to the queue is never lost, and is listed as complete only if every dot of
   it was struck exactly once on one sheet.
9. Putting a form next never changes the order of the other forms among themselves, or any form's
   dots, status or count of voided copies.
10. A change to the queue that's reported as made survives a stop, and one that's cut short is made
    in full or not at all.
11. Within README.md's limits, no form is lost or printed twice because its folder was moved, the
    lock file was deleted, or another file arrived. A new file never damages the queue.
12. Wherever a printing is canceled, a finished form is listed as complete, and one that was sent
    no pass is listed as waiting. README.md limits how late the printer may answer.

## Other rules
### The driver
- Heat is one figure for the whole head, which sheds it at a steady rate. Time between calls, and
  time spent loading, ejecting and homing, isn't counted as cooling, so the estimate errs on the hot
  side.
- A new driver, or one that has met a fault, assumes that the head is at its limit and that every
  pin has just fired.
- A pass is delayed if the head needn't cool below the profile's `resume_heat` to let it through.
  Otherwise it's split between two columns, and its parts keep the direction and the pace of the
  whole.
- A gap in a line is skipped if moving and starting again, with any wait for the pins, is quicker
  than crossing it at the slowest pace that its stretch calls for. A stretch ends at a gap that's
  worth skipping at any pace. README.md gives the one exception, for two passes at the same pace.
- Each pass waits until all nine pins have recovered, even if it uses none that the last one did.
- Travel is made least for each form by itself, without a look at the next. A tie goes rightward.
- A late, canceled or garbled answer stops the batch as a power dip does, as the fault `no_answer`.
- A form with no dots still uses a sheet.
- A form is too large if its bitmap is, even where the part that overhangs is blank.
- A report covers only its own call. It's the queue that remembers a spoiled copy.

### The queue
- Anything at the queue's place but a queue or an empty folder is refused as `not_a_queue`, and left
  as it is. So is a folder that has lost both dotmatrix.progress and its lock file.
- The lock keeps out a second opening from any program, and a stop never leaves the queue locked. If
  the lock file is deleted, a second opening is let in.
- A batch is refused for its first form that's too large, or else for its first whose name is
  exactly that of one in the queue, or of an earlier one in the batch.
- When the queue prints, a refusal's position and a report's count are among the waiting forms.
- A stop between a form's load and its first pass spoils it. A fault there doesn't, since the driver
  knows that it sent no pass. A form with no dots is never spoiled.
- While a form is spoiled, forms can still be added or put next, and others removed.
- Removing a form forgets its count of voided copies.
- A call that has nothing to save or print, such as `list` or a refusal, doesn't notice that the
  folder or its lock file has gone, and answers from what the queue last saved.
- A form's dots are deleted when it's complete or removed, or after a stop, at the next opening.
