# Notes

## Open questions
- **Is heat per pin, or for the whole head?** The spec speaks of one estimate and one limit, so
  the nine pins share one figure, as they would share a heat sink.
- **What if the power dip also stops the computer?** The package keeps no files, so it can't say
  afterward which form it was on. A caller that has to survive that prints one form in each call,
  and saves its name first. A new driver is safe to use at once, whatever the old one was doing.

## Rules that must always hold
1. Every dot that I ask for on a completed form is struck exactly once, and no other dot is.
2. A dot lands in its proper place, whichever way the head was going.
3. No pin fires again before its recovery time.
4. The head never passes its heat limit. A pass that would take it there is split or delayed.
5. When the paper runs out or the power dips, I'm told which form to print again. An unfinished
   form is never called complete, and a finished one is never asked for twice.
6. A form that's printed again starts on fresh paper, and never on top of the spoiled copy.
