// Capitals and figures of five by seven dots, for the demo. The driver itself knows only dots.
import dotmatrix { Bitmap }

// Letters use every other column, so that no pin fires twice in a row and the head can go at full
// pace. That gives ten letters and six lines to the inch.
pub const letter_width = 12
pub const line_height = 12

// Each two hex digits are a column, whose lowest bit is its top dot.
const glyphs = Map.of_pairs([
  (" ", 0x00_00_00_00_00),
  ("$", 0x24_2a_7f_2a_12),
  (",", 0x00_a0_60_00_00),
  ("-", 0x08_08_08_08_08),
  (".", 0x00_60_60_00_00),
  ("/", 0x20_10_08_04_02),
  ("0", 0x3e_51_49_45_3e),
  ("1", 0x00_42_7f_40_00),
  ("2", 0x42_61_51_49_46),
  ("3", 0x22_41_49_49_36),
  ("4", 0x18_14_12_7f_10),
  ("5", 0x27_45_45_45_39),
  ("6", 0x3c_4a_49_49_30),
  ("7", 0x01_71_09_05_03),
  ("8", 0x36_49_49_49_36),
  ("9", 0x06_49_49_29_1e),
  ("A", 0x7c_12_11_12_7c),
  ("B", 0x7f_49_49_49_36),
  ("C", 0x3e_41_41_41_22),
  ("D", 0x7f_41_41_22_1c),
  ("E", 0x7f_49_49_49_41),
  ("F", 0x7f_09_09_09_01),
  ("G", 0x3e_41_49_49_7a),
  ("H", 0x7f_08_08_08_7f),
  ("I", 0x00_41_7f_41_00),
  ("J", 0x20_40_41_3f_01),
  ("K", 0x7f_08_14_22_41),
  ("L", 0x7f_40_40_40_40),
  ("M", 0x7f_02_0c_02_7f),
  ("N", 0x7f_04_08_10_7f),
  ("O", 0x3e_41_41_41_3e),
  ("P", 0x7f_09_09_09_06),
  ("Q", 0x3e_41_51_21_5e),
  ("R", 0x7f_09_19_29_46),
  ("S", 0x26_49_49_49_32),
  ("T", 0x01_01_7f_01_01),
  ("U", 0x3f_40_40_40_3f),
  ("V", 0x1f_20_40_20_1f),
  ("W", 0x3f_40_38_40_3f),
  ("X", 0x63_14_08_14_63),
  ("Y", 0x07_08_70_08_07),
  ("Z", 0x61_51_49_45_43),
])

// Sets lines of text in dots. A run of '_' is a ruled line, and a run of '#' is a solid bar.
pub fn typeset(lines: [Str]) -> Bitmap {
  letters = lines.map(line => line.size).max() else 0
  var dots = Bitmap.blank(letters * letter_width, lines.size * line_height)
  for line_number, line in lines {
    for at in 0..line.size {
      for column in 0..letter_width {
        bits = column_of(line[at..at + 1], column)
        for row in 0..9 {
          if ((bits >> row) & 1) == 1 {
            dots.set(at * letter_width + column, line_number * line_height + row)
          }
        }
      }
    }
  }

  dots
}

fn column_of(letter: Str, column: Int) -> Int {
  if letter == "#" { return 0x1ff }
  if letter == "_" { return 0x10 }
  glyph = glyphs.get(letter) else panic("the demo's font has no {letter}")
  if column % 2 == 1 or column >= 10 { 0 } else { (glyph >> (32 - 4 * column)) & 0xff }
}
