// Cuts a bitmap into lines of nine rows, and turns each line into firings.
part proofs/lines

import masks
import ../bitmap { Bitmap, Height, max_columns }
import ../printer { Direction, Firing, Offset, Position, pin_count, steps_per_column }
import ./model { are_on_rail, hits, is_in_order, landing, wanted }

pub type Column = Int where 0 <= it < max_columns

// The nine rows from `row` down. Its leftmost dot is in column `first`, and its rightmost in
// `last`.
pub data Line { row: Height, first: Column, last: Column }

// The line reaches every dot in its nine rows, and ends at one.
pub spec fn spans(line: Line, dots: Bitmap) -> Bool {
  line.row < dots.height
    and line.first <= line.last < dots.width
    and (any row in line.row..line.row + pin_count { dots.is_dot(line.last, row) })
    and every row in line.row..line.row + pin_count {
      every column in 0..dots.width {
        if dots.is_dot(column, row) { line.first <= column <= line.last }
      }
    }
}

// The first row below the first `count` lines.
pub spec fn row_after(lines: [Line], count: Int) -> Int {
  if lines.get(count - 1) is some(line) { line.row + pin_count } else { 0 }
}

// These rows have no dots.
pub spec fn are_blank(dots: Bitmap, from: Int, to: Int) -> Bool {
  every row in from..to {
    every column in 0..dots.width { not dots.is_dot(column, row) }
  }
}

// Returns where the carriage has to be for a dot to land in a column.
pub fn firing_position(column: Column, direction: Direction, offset: Offset) -> Position {
  // The dot lands on its column, whichever way the head is going.
  claim result + (if direction is :leftward { offset } else { 0 }) == column * steps_per_column

  match direction {
    :rightward => i16(column * steps_per_column)
    :leftward => i16(column * steps_per_column - offset)
  }
}

// Starts each line at the next row that has a dot, which gives the fewest lines that there can be.
pub simd fn find_lines(dots: Bitmap) -> List<Line> {
  claim result.size <= dots.height

  // The lines go down the form without overlapping, and leave out no dot.
  claim every at, line in result {
    spans(line, dots)
      and row_after(result, at) <= line.row
      and are_blank(dots, row_after(result, at), line.row)
  }

  claim are_blank(dots, row_after(result, result.size), dots.height)

  var lines = List<Line>(), row = 0
  while row < dots.height {
    invariant row_after(lines, lines.size) <= row
      and are_blank(dots, row_after(lines, lines.size), row)

    if is_blank(dots.row_words(row)) {
      row += 1
      continue
    }

    lines.push(line_at(dots, row))
    row += pin_count
  }

  lines
}

// Returns the line that starts at a row that has a dot.
inline fn line_at(dots: Bitmap, row: Height) -> Line {
  require row < dots.height
  claim result.row == row and spans(result, dots)

  var inked = [u64(0); max_columns / 64]
  edit merged = inked[..dots.words_per_row()]
  for each_row in row..min(row + pin_count, dots.height) {
    invariant every column in 0..64 * merged.size {
      has_bit(merged[column / 64], column % 64) == any y in row..each_row { dots.is_dot(column, y) }
    }

    merge(edit merged, dots.row_words(each_row))
  }

  left = merged.find_where(word => word != 0) else panic("the top row has a dot")
  right = merged.find_last_where(word => word != 0) else panic("the top row has a dot")
  first = 64 * left + merged[left].trailing_zeros()
  last = 64 * right + merged[right].bit_width() - 1
  proof ends_of(merged[right])
  prove every column in 0..64 * merged.size {
    if has_bit(merged[column / 64], column % 64) { first <= column <= last }
  }

  prove has_bit(merged[last / 64], last % 64)
  Line { row, first, last }
}

inline fn merge(edit merged: [u64], words: [u64]) {
  require merged.size == words.size
  claim every at, word in merged { word == ((old merged)[at] | words[at]) }

  for at, word in words { merged[at] |= word }
}

inline fn is_blank(words: [u64]) -> Bool {
  claim result == every word in words { word == 0 }

  var merged: u64 = 0
  for word in words { merged |= word }
  merged == 0
}

// Writes a firing to the start of `out` for each column of the line that has a dot, in the order
// that the carriage meets them. Returns how many there are.
pub simd fn write_firings(
  dots: Bitmap,
  line: Line,
  direction: Direction,
  offset: Offset,
  edit out: [Firing],
) -> Size {
  require out.size >= dots.width
  proved require spans(line, dots)
  claim never panics
  claim 1 <= result <= out.size and is_in_order(out[..result], direction)
  claim are_on_rail(out[..result], dots.width)

  // The firings strike each dot of the line once, and strike nothing else.
  claim strikes_up_to(dots.width, out[..result], dots, line.row, direction, offset)

  var count: Size = 0
  for word in line.first / 64..line.last / 64 + 1 {
    invariant count <= min(64 * word, out.size)
      and is_written(64 * word, out[..count], dots, line.row, direction, offset)

    (block, all_inked) = read_block(dots, line.row, word)
    var inked = all_inked
    if inked == 0 { continue }
    columns = transpose(block)
    spec var from = 0
    while inked != 0 {
      invariant 0 <= from <= 64
        and every k in 0..64 { has_bit(inked, k) == (k >= from and has_bit(all_inked, k)) }
      invariant count <= min(64 * word + from, out.size)
        and is_written(64 * word + from, out[..count], dots, line.row, direction, offset)

      at = masks.first_set_bit(inked)
      position = firing_position(64 * word + at, direction, offset)
      proof skip_blank(
        64 * word + from,
        64 * word + at,
        out[..count],
        dots,
        line.row,
        direction,
        offset,
      )
      spec before = out[..count]
      out[count] = Firing { position, pins: columns[at] }
      proof add_column(64 * word + at, before, out[count], dots, line.row, direction, offset)
      count += 1
      inked = masks.clear_first_set_bit(inked)
      spec from = at + 1
    }

    proof skip_blank(
      64 * word + from,
      64 * word + 64,
      out[..count],
      dots,
      line.row,
      direction,
      offset,
    )
  }

  spec forward = out[..count]
  if direction is :leftward {
    out[..count].reverse()
    prove out[..count] == forward.reversed()
  }

  count
}

// The firings strike what's wanted in the nine rows from `row`, to the left of `column`, and
// nothing else.
pub spec fn strikes_up_to(
  column: Int,
  firings: [Firing],
  dots: Bitmap,
  row: Int,
  direction: Direction,
  offset: Int,
) -> Bool {
  every step: Int {
    every pin: Int {
      hits(firings, direction, offset, step, pin)
        == if 0 <= pin < pin_count and step < column * steps_per_column {
          wanted(dots, step, row + pin)
        } else {
          0
        }
    }
  }
}

// Returns one word from each of the nine rows from `row` down, and the columns in which any has a
// dot.
inline fn read_block(dots: Bitmap, row: Height, word: Size) -> ([u64; pin_count], u64) {
  proved require row < dots.height and word < dots.words_per_row()
  claim every pin in 0..pin_count {
    every k in 0..64 {
      has_bit(result.0[pin], k) == dots.is_dot(64 * word + k, row + pin)
    }
  }

  claim every k in 0..64 {
    has_bit(result.1, k) == any pin in 0..pin_count { has_bit(result.0[pin], k) }
  }

  claim every k in 0..64 {
    if has_bit(result.1, k) { 64 * word + k < dots.width }
  }

  var block = [u64(0); pin_count], inked: u64 = 0
  for pin in 0..min(pin_count, dots.height - row) {
    block[pin] = dots.row_words(row + pin)[word]
    inked |= block[pin]
  }

  (block, inked)
}

// Turns nine rows of 64 dots into 64 columns of nine, 16 columns to a vector.
inline fn transpose(rows: [u64; pin_count]) -> [u16; 64] {
  claim every pins in result { pins < 1 << pin_count }
  claim every column in 0..64 {
    every pin in 0..pin_count { has_bit(result[column], pin) == has_bit(rows[pin], column) }
  }

  var columns = [u16(0); 64]
  for quarter in 0..4 {
    var pins = [u16(0); 16]
    for pin in 0..pin_count {
      bits = u16.wrap(rows[pin] >> (16 * quarter))
      for k in 0..16 {
        pins[k] |= if (bits & (u16(1) << k)) != 0 { u16(1) << pin } else { 0 }
      }
    }

    for k in 0..16 { columns[16 * quarter + k] = pins[k] }
  }

  columns
}
