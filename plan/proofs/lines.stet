// The lemmas for finding lines and their firings.
part of lines

proof fn ends_of(word: u64) {
  require word != 0
  claim has_bit(word, word.bit_width() - 1) by bits
  claim every k in 0..64 {
    if has_bit(word, k) { word.trailing_zeros() <= k < word.bit_width() }
  } by bits
}

// The firings are those for the columns before `column`, from left to right.
spec fn is_written(
  column: Int,
  firings: [Firing],
  dots: Bitmap,
  row: Int,
  direction: Direction,
  offset: Int,
) -> Bool {
  strikes_up_to(column, firings, dots, row, direction, offset)
    and is_in_order(firings, :rightward)
    and every firing in firings {
      0 <= landing(firing, direction, offset) <= (column - 1) * steps_per_column
    }
}

proof fn skip_blank(
  from: Int,
  to: Int,
  firings: [Firing],
  dots: Bitmap,
  row: Int,
  direction: Direction,
  offset: Int,
) {
  require from <= to and is_written(from, firings, dots, row, direction, offset)
  require every column in from..to {
    every pin in 0..pin_count { not dots.is_dot(column, row + pin) }
  }

  claim is_written(to, firings, dots, row, direction, offset)
}

proof fn add_column(
  column: Int,
  firings: [Firing],
  next: Firing,
  dots: Bitmap,
  row: Int,
  direction: Direction,
  offset: Int,
) {
  require is_written(column, firings, dots, row, direction, offset)
  require column >= 0 and landing(next, direction, offset) == column * steps_per_column
  require every pin in 0..pin_count { has_bit(next.pins, pin) == dots.is_dot(column, row + pin) }
  claim is_written(column + 1, firings + [next], dots, row, direction, offset)
}
