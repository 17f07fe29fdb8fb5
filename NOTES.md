# Notes

## Open questions
- **Is heat per pin, or for the whole head?** The spec speaks of one estimate and one limit, so
  the nine pins share one figure, as they would share a heat sink. With the default figures, one pin
  that rules a line never warms the head. If a pin can overheat by itself, each needs a figure.
- **What if the power dip also stops the computer?** The package keeps no files, so it can't say
  afterward which form it was on. A caller that has to survive that prints one form in each call,
  and saves its name first. A new driver is safe to use at once, whatever the old one was doing.
- **Should a report repeat an earlier one's spoiled copy?** Each covers just its own call, so that a
  copy is voided once. If a retry fails before its first pass, it says "nothing is spoiled", though
  the earlier copy may still be in the printer. So a caller has to show the clerk every report.

## Rules that must always hold
1. Every dot that I ask for on a completed form is struck exactly once, and no other dot is.
2. A dot lands in its proper place, whichever way the head was going.
3. No pin fires again before its recovery time.
4. The head never passes its heat limit. A pass that would take it there is split or delayed.
5. When the paper runs out or the power dips, I'm told which form to print again. An unfinished
   form is never called complete, and a finished one is never asked for twice.
6. A form that's printed again starts on fresh paper, and never on top of the spoiled copy.

## Other rules
- The head sheds heat at a steady rate. Time between calls, and time spent loading, ejecting and
  homing, isn't counted as cooling, so the estimate errs on the hot side.
- A new driver, or one that has met a fault, homes the carriage and assumes that the head is at its
  limit and that every pin has just fired.
- A pass is delayed if the head needn't cool below the profile's `resume_heat` to let it through.
  Otherwise it's split between two columns, and its parts go in the same direction.
- A gap in a line is skipped if moving and starting again, with any wait for the pins, is quicker
  than crossing it at the pace that the dots around it call for.
- The parts of a split pass keep the pace of the whole. Each pass waits until all nine pins have
  recovered, even if it uses none that the last one did.
- Travel is made least for each form by itself, without a look at the next. A tie goes rightward.
- A form is spoiled as soon as a pass of it has been sent, and until its last pass is confirmed. So
  a spoiled copy may look blank, or whole.
- A form whose passes were all confirmed is complete, even if a fault then stops it being ejected.
- A late, canceled or garbled answer stops the batch as a power dip does, as the fault `no_answer`.
- A form with no dots still uses a sheet. A form is too large if its bitmap is, even where the part
  that overhangs is blank. If several are, the refusal names the first.
