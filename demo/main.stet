// Prints two receipts on the simulator, with a power dip during the second, and shows every sheet
// that comes out.
import dotmatrix { Bitmap, Driver, Form, Profile, Stopped }
import ../printer { Printer }
import ../simulator { Simulator }
import ./font

fn receipt(number: Int, item: Str, amount: Str) -> Form {
  dots = font.typeset([
    "## KORO CO-OP STORE ##",
    "RECEIPT {number}",
    "",
    item.pad_end(14) + amount.pad_start(8),
    "______________________",
    "VINAKA VAKALEVU",
  ])

  Form { name: "Receipt {number}", dots }
}

// Draws a sheet in Braille cells, which are two dots wide and four tall. A printer's columns are
// about half as far apart as its rows, so each Braille dot stands for two of them.
fn show(sheet: Bitmap) {
  cell_bits = [[0x01, 0x02, 0x04, 0x40], [0x08, 0x10, 0x20, 0x80]]
  edge = "─".repeat(sheet.width.ceil_div(4))
  Console.print("┌{edge}┐")
  for top in 0..sheet.height by 4 {
    var line = ""
    for left in 0..sheet.width by 4 {
      var cell = 0x2800
      for x in 0..4 {
        for y in 0..4 {
          if sheet.has_dot(left + x, top + y) { cell |= cell_bits[x / 2][y] }
        }
      }

      line.push_char(Char.of(u32(cell)) else panic("every Braille cell is a character"))
    }

    Console.print("│{line}│")
  }

  Console.print("└{edge}┘")
}

fn main() {
  // A narrow receipt printer, whose small head can't take a solid bar in one pass.
  profile = Profile { columns: 264, rows: 72, heat_limit: 40_000, resume_heat: 5000 }
  forms = [receipt(1042, "COPRA 40 KG", "$52.00"), receipt(1043, "YAQONA 2 KG", "$180.00")]

  var driver = Driver.new(profile), simulator = Simulator.new(profile)
  simulator.fail_after(860, :power_dip)
  with Printer = edit simulator {
    driver.print(forms) catch Stopped(stopped) {
      Console.print("Stopped, as {stopped}.")
      driver.print(forms[stopped.completed..])
    }
  }

  for sheet in simulator.sheets { show(sheet) }
  Console.print(
    "{simulator.passes} passes took {simulator.elapsed / 1000} ms, of which "
      + "{simulator.rested / 1000} ms were rests. The head reached "
      + "{100 * simulator.peak_heat / profile.heat_limit}% of its heat limit."
  )
}
