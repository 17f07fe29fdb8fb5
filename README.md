# dotmatrix

A driver for an invented nine-pin impact printer, for receipts and ledgers on carbon-copy forms. You
give it rows of dots, and it sends the printer feeds, carriage moves and passes of pin firings.

- It skips blank rows, margins and wide gaps, and prints in whichever directions give the least
  travel. It corrects the offset of leftward passes.
- It slows a pass if a pin wouldn't recover in time, and delays or splits one that would overheat
  the head.
- If the paper runs out or the power dips, it stops and says which form to print again.

## Using it
Add the package with `stet add DIR koro/dotmatrix`. This program prints on the simulator that comes
with it:

```stet
import koro/dotmatrix { Bitmap, Driver, Form, Stopped }
import koro/dotmatrix/printer { Printer }
import koro/dotmatrix/simulator { Simulator }

fn main() {
  tick = Bitmap.from_picture(["....#", "#..#.", ".##.."])
  forms = [Form { name: "Receipt 1", dots: tick }, Form { name: "Receipt 2", dots: tick }]

  var driver = Driver.new(), simulator = Simulator.new()
  simulator.fail_after(20, :paper_out)
  with Printer = edit simulator {
    var done = 0
    while done < forms.size {
      driver.print(forms[done..]) catch Stopped(stopped) {
        Console.print("{stopped}")  // A real program waits here for the clerk to put it right.
        done += stopped.completed
        continue
      }

      done = forms.size
    }
  }

  Console.print("{simulator.sheets.size} sheets were used")
}
```
```text
the paper ran out: void the spoiled copy of Receipt 2, and print again from that form
3 sheets were used
```

| For | Use |
|-|-|
| A form's dots | `Bitmap.from_picture(rows)`, `Bitmap.from_packed(width, bytes)`, or `Bitmap.blank(width, height)` and `set(column, row)`. The printer's counters reach 8,000 columns and 65,535 rows. |
| Another paper size, offset, speed or heat limit | `Driver.new(Profile { columns: 480, offset: -2 })`. printer.stet explains each figure. `resume_heat` has to be nine strikes or more below `heat_limit`, so lower the two together. |
| A real printer | Provide the `Printer` port. Its one operation carries out a `Command`, and answers when it's over. printer.stet lists the seven commands. |
| A preview or a test | `Simulator`, which keeps each sheet, can be told when to fail, and panics if a rule of the printer is broken. |

Keep one `Driver` for each printer. It saves nothing, so if a power dip could stop your computer too,
print one form in each call and save its name first.

demo/main.stet prints two receipts through a power dip, and draws the sheets in the terminal. Build
it with `stet build demo/main.stet -o tmp/demo`, and run `tmp/demo`.

## Speed
bench/main.stet times the driver alone. On one core, planning a full ledger page takes about 0.2 ms,
and the largest form, filled with noise, takes 0.6 s. The driver holds one line's firings at a time.

## What's proved
These hold for any forms, any profile, a fault at any command, and any number of calls of
`Driver.print` on one driver.
- **Dots.** Each form that's called complete has a sheet of its own. Each of its dots is struck there
  exactly once and in its place, whichever way the head was going, and nothing else is struck.
- **Recovery.** No pin fires again before its recovery time.
- **Heat.** No firing takes the head over its limit. This and recovery hold within a pass, and from
  one pass, form or call to the next, and after a fault.
- **Faults.** Nothing is sent after a fault, and every fault is reported. Forms are printed in order,
  and one counts as complete just when the printer has confirmed its last pass, or its load if it
  has none. The report gives the kind of fault, names the first form that isn't complete, and calls
  it spoiled just if that call sent one of its passes.
- **Carriage.** It's homed before any other command, at the start and after a fault, and it stays on
  its rail.
- **Fresh paper.** No pass is sent until the printer has confirmed a fresh form, and a sheet from an
  earlier call is never struck again. A batch that ends without a fault ejects its last form.
- **Size.** A batch is refused just when a form is larger than the paper. Then nothing is sent, and
  the refusal names the first such form.
- **No panics.** `Driver.print` doesn't panic, unless your `Printer` does, or it has sent 2^63
  passes.

Two more are about the parts.
- **Bitmaps.** A bitmap that `blank`, `set`, `from_picture` or `from_packed` gives you has just the
  dots that you asked for, and `has_dot` reports them. The two readers never panic, give a bitmap
  of the picture's own size, and refuse just what's malformed or beyond the printer's counters.
- **Travel.** Given a form's lines and the carriage's position, no other directions for those lines
  give less travel.

### Where the proofs stop
They're about the commands that are sent, and take plan/model.stet's word for what a printer does
with them. So a reviewer should read that file. It assumes that:
- the profile's figures are right, and a command that's confirmed was carried out in full
- nothing else sends the printer commands while the driver is in use, not even a second `Driver`
- a printer that the driver hasn't seen yet is no hotter than its limit

No real printer has been tried.

## What's only tested
- Each form is ejected before the next is loaded, and no pass is blank.
- The wording of a report.
- The economy of the work. Blank rows and margins are skipped, and so is a gap when that saves time.
  Dots with no such gap between them go at the fastest pace that's safe for them all. A rest for
  heat is no longer than it must be. The directions are chosen for the form's true margins and the
  carriage's true position. Nothing says that a form takes the least time that it could.
- The reason that's given for refusing a picture, and what `Bitmap.picture` draws.
- The simulator, whose tests break each of its rules in turn, and that it agrees with the model.
  That's only tried on the commands that the driver sends.

The tests compare the fast code with plain versions, and print generated forms on generated printers
in the simulator, which checks every strike's place, time and heat, and shares no code with the
model. They put a fault at every moment of a small batch, and check that a batch gives the same
commands however it's divided among calls. test/largest.stet prints the largest form.

A `Profile`'s ranges, the size given to `Bitmap.blank` and the bounds of `Bitmap.set` are checked at
run time, and panic if they're broken.
