// Times the driver alone, against a printer that answers at once.
import dotmatrix { Bitmap, Driver, Form, Profile }
import random
import ../demo/font
import ../printer { Command, Printer }

type Counter { firings: Int = 0 }

Counter is Printer {
  fn run(edit self, command: Command) -> Printer.run {
    if command is :pass(pass) { @firings += pass.firings.size }
    :done
  }
}

fn ledger_page(edit rng: random.Rng) -> Bitmap {
  items = ["COPRA", "YAQONA", "DALO AND CASSAVA", "OUTBOARD FUEL", "WAGES", "SCHOOL LEVY"]
  var lines: List<Text> = ["#".repeat(80)]
  for entry in 1..66 {
    item = items[rng.below(items.size)].pad_end(30)
    amounts = List.filled_by(3, _ => "{rng.below(9000)}.{rng.below(100).zero_pad(2)}".pad_start(14))
    lines.push(if entry % 13 == 0 { "_".repeat(80) } else { "07/01   {item}{amounts.join("")}" })
  }

  font.typeset(lines.map(line => line[..]))
}

fn noise(edit rng: random.Rng, columns: u16, rows: Size) -> Bitmap {
  Bitmap.from_packed(columns, List.filled_by(columns / 8 * rows, _ => u8(rng.below(256))))
}

fn time(title: Str, pages: [Bitmap], copies: Int) {
  forms = pages.map(dots => Form { name: title, dots })
  var driver = Driver.new(Profile { columns: 8000, rows: 65_535 }), counter = Counter {}
  start = Clock.monotonic()
  with Printer = edit counter {
    for _ in 0..copies { driver.print(forms) }
  }

  micros = (Clock.monotonic() - start).micros()
  count = copies * forms.size
  Console.print("{title}: {micros / count} us and {counter.firings / count} firings for each form")
}

fn main() {
  var rng = random.new(1)
  time("ledger page", List.filled_by(50, _ => ledger_page(edit rng)), 200)
  time("page of noise", List.filled_by(50, _ => noise(edit rng, 960, 792)), 50)
  time("blank page", [Bitmap.blank(960, 792)], 10_000)
  time("largest form", [noise(edit rng, 8000, 65_535)], 3)
}
