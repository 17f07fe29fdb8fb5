# Notes

## Open questions
None.

## Rules that must always hold
1. Every dot that I ask for on a completed form is struck exactly once, and no other dot is.
2. A dot lands in its proper place, whichever way the head was going.
3. No pin fires again before its recovery time.
4. The head never passes its heat limit. A pass that would take it there is split or delayed.
5. When the paper runs out or the power dips, I'm told which form to print again. An unfinished
   form is never called complete, and a finished one is never asked for twice.
6. A form that's printed again starts on fresh paper, and never on top of the spoiled copy.
7. Whatever stops and faults occur, a form in the queue never has two unvoided copies with dots on
   them, and one that was listed as complete is never printed again.
8. A form that was added to the queue is never lost, and is listed as complete only if every dot of
   it was struck exactly once on one sheet.
9. Putting a form next never changes the order of the other forms among themselves, or any form's
   dots or count of voided copies.
10. A move that's reported as made survives a stop, and one that a stop cuts short is made in full or
    not at all.
11. Within README.md's limits, no form is lost or printed twice because its folder was moved, the
    lock file was deleted, or another file arrived. A new file never damages the queue.
12. Wherever a printing is canceled, a finished form is listed as complete, and one that was sent
    no pass is listed as waiting. README.md limits how late the printer may answer.

## Other rules
- Heat is one figure for the whole head, which sheds it at a steady rate. Time between calls, and
  time spent loading, ejecting and homing, isn't counted as cooling, so the estimate errs on the hot
  side.
- A new driver, or one that has met a fault, homes the carriage and assumes that the head is at its
  limit and that every pin has just fired.
- A pass is delayed if the head needn't cool below the profile's `resume_heat` to let it through.
  Otherwise it's split between two columns, and its parts go in the same direction.
- A gap in a line is skipped if moving and starting again, with any wait for the pins, is quicker
  than crossing it at the slowest pace that its stretch calls for. A stretch ends at a gap that's
  worth skipping at any pace. But two passes that go at the same pace aren't parted by a gap that's
  quicker to cross at that pace, unless heat or recovery calls for it.
- The parts of a split pass keep the pace of the whole. Each pass waits until all nine pins have
  recovered, even if it uses none that the last one did.
- Travel is made least for each form by itself, without a look at the next. A tie goes rightward.
- A form is spoiled as soon as a pass of it has been sent, and until its last pass is confirmed. So
  a spoiled copy may look blank, or whole.
- A form whose passes were all confirmed is complete, even if a fault then stops it being ejected.
- A late, canceled or garbled answer stops the batch as a power dip does, as the fault `no_answer`.
- A form with no dots still uses a sheet. A form is too large if its bitmap is, even where the part
  that overhangs is blank. If several are, the refusal names the first.
- A report covers only its own call. It's the queue that remembers a spoiled copy.

### The queue
A stop is the computer halting at any moment, with no warning.
- A queue has a folder to itself. The first opening makes it, or takes over an empty one. Anything
  else at that place is refused and left as it is. So is a damaged queue, whole, with no repair and
  no list.
- While a queue is open, a second opening is refused, from any program. A stop never leaves it locked.
  If the lock file is deleted, a second opening is let in, and it's the first that stops. It stops
  even if there's no second.
- A folder that has lost dotmatrix.progress as well as its lock file is refused as `not_a_queue`.
- A batch is added whole or not at all. It's refused for its first form that's too large, or else
  for its first whose name is exactly that of one in the queue, or of an earlier one in the batch.
- Printing the waiting forms is like printing them directly, so a refusal's position and a report's
  count are among those forms. They're measured again, against the driver's own paper.
- A form is saved as spoiled once its load is confirmed, and as complete after its last pass is
  confirmed and before it's ejected. So a stop between the load and the first pass spoils it. A fault
  there doesn't, since the driver knows that it sent no pass. A form with no dots is never spoiled.
- A form that's put next goes behind the complete forms and ahead of all the rest, even one that's
  spoiled or was put next before. The list, printing, reports and refusals all follow that order.
  Nothing is sent to the printer, and no form's status changes. A complete form is refused.
- Putting next the first form that isn't complete succeeds and saves nothing, even if it's spoiled.
- While a form is spoiled, printing is refused, even if another is too large or is ahead of it. Forms
  can still be added or put next, and others removed.
- Only a spoiled form can be marked voided. That adds one to its count, and it waits where it's listed.
- Only a waiting or complete form can be removed. That frees its name, and forgets its count.
- A change that's reported as made survives a stop, and one that's cut short is made in full or not
  at all. If saving fails, or a form's dots can't be read back, nothing more goes to the printer, and
  the queue closes itself. It then refuses every call, even for its list, and can be opened at once.
- A call that has nothing to save or print, such as `list` or a refusal, doesn't notice that the
  folder or its lock file has gone, and answers from what the queue last saved.
- Saving a form's progress takes no longer when more forms are waiting.
- A form's dots are deleted when it's complete or removed, or after a stop, at the next opening.
