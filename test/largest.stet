// Prints the largest form that there can be on the simulator, which checks every strike. A third of
// it is solid, a third noise and a third nearly blank.
import dotmatrix { Bitmap, Driver, Form, Profile }
import random
import ../bitmap { max_columns, max_rows }
import ../printer { Printer, max_offset }
import ../simulator { Simulator }

fn main() -> u8 {
  var rng = random.new(1)
  row_size = max_columns / 8
  bytes = List.filled_by(row_size * max_rows, at => match 3 * (at / row_size) / max_rows {
    0 => if rng.below(5000) == 0 { u8(1) << rng.below(8) } else { 0 }
    1 => u8(rng.below(256))
    else => 0xff
  })

  forms = [Form { name: "Largest", dots: Bitmap.from_packed(max_columns, bytes) }]
  profile = Profile { columns: max_columns, rows: max_rows, offset: -max_offset }
  var driver = Driver.new(profile), simulator = Simulator.new(profile)
  with Printer = edit simulator { driver.print(forms) }
  if simulator.sheets.size != 1 or simulator.sheets[0] != forms[0].dots {
    Log.line("the sheet isn't what was asked for")
    return 1
  }

  Console.print("{simulator.passes} passes, with a peak heat of {simulator.peak_heat}")
  0
}
