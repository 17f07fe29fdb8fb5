# dotmatrix

A driver for an invented nine-pin impact printer, for receipts and ledgers on carbon-copy forms. You
give it rows of dots, and it sends the printer feeds, carriage moves and passes of pin firings.

- It skips blank rows, margins and wide gaps, and prints in whichever directions give the least
  travel. It corrects the offset of leftward passes.
- It slows a pass if a pin wouldn't recover in time, and delays or splits one that would overheat
  the head.
- If the paper runs out or the power dips, it stops and says which form to print again.

## Using it
Add the package with `stet add DIR koro/dotmatrix`. This program prints on the simulator that comes
with it:

```stet
import koro/dotmatrix { Bitmap, Driver, Form, Stopped }
import koro/dotmatrix/printer { Printer }
import koro/dotmatrix/simulator { Simulator }

fn main() {
  tick = Bitmap.from_picture(["....#", "#..#.", ".##.."])
  forms = [Form { name: "Receipt 1", dots: tick }, Form { name: "Receipt 2", dots: tick }]

  var driver = Driver.new(), simulator = Simulator.new()
  simulator.fail_after(20, :paper_out)
  with Printer = edit simulator {
    var done = 0
    while done < forms.size {
      driver.print(forms[done..]) catch Stopped(stopped) {
        Console.print("{stopped}")  // A real program waits here for the clerk to put it right.
        done += stopped.completed
        continue
      }

      done = forms.size
    }
  }

  Console.print("{simulator.sheets.size} sheets were used")
}
```
```text
the paper ran out: void the spoiled copy of Receipt 2, and print again from that form
3 sheets were used
```

| For | Use |
|-|-|
| A form's dots | `Bitmap.from_picture(rows)`, `Bitmap.from_packed(width, bytes)`, or `Bitmap.blank(width, height)` and `set(column, row)`. The printer's counters reach 8,000 columns and 65,535 rows. |
| Another paper size, offset, speed or heat limit | `Driver.new(Profile { columns: 480, offset: -2 })`. printer.stet explains each figure. |
| A real printer | Provide the `Printer` port. Its one operation carries out a `Command`, and answers when it's over. printer.stet lists the seven commands. |
| A preview or a test | `Simulator`, which keeps each sheet, can be told when to fail, and panics if a rule of the printer is broken. |

Keep one `Driver` for each printer. It saves nothing, so if a power dip could stop your computer too,
print one form in each call and save its name first.

demo/main.stet prints two receipts through a power dip, and draws the sheets in the terminal. Build
it with `stet build demo/main.stet -o tmp/demo`, and run `tmp/demo`.

## Speed
bench/main.stet times the driver alone. On one core, planning a full ledger page takes about 0.2 ms,
and the largest form, filled with noise, takes 0.6 s. The driver holds one line's firings at a time.

## What's proved
- **Faults.** Nothing is sent after a fault, and every fault is reported. Forms are printed in order,
  and one counts as complete just when the printer has confirmed each command before its eject. The
  report names the first that isn't. No pass is sent until the printer has confirmed a fresh form.
- **Size.** A batch is refused just when a form is larger than the paper, and then nothing is sent.
- **Heat.** Given the head's heat at its start, a pass stays within the limit after the rest that's
  planned for it, and the estimate that it leaves is exact.
- **Recovery.** Given firings that are in order and a column or more apart, the pace that's chosen
  lets every pin recover within the pass.
- **Offset.** The firing position for a column puts the dot on that column, in both directions.
- **Travel.** Given a form's lines and the carriage's position, no other directions for those lines
  give less travel.

## What's only tested
That every dot is struck exactly once and in its place is only tested. So are reading a bitmap,
finding its lines and firings, carrying the heat and the pins' recovery from one pass to the next,
and whether a report says "spoiled" or "unstarted".

The tests compare the fast code with plain versions, and print generated forms on generated printers
in the simulator, which checks every strike's place, time and heat. They put a fault at every moment
of a small batch, and test/largest.stet prints the largest form. No real printer has been tried.

A `Profile`'s ranges and the bounds of `Bitmap.set` are checked at run time, and panic if they're
broken.
