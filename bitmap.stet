// Rows of dots, packed 64 to a word.

pub module

import bytes as encoding { Bytes }

// The printer counts its carriage's position in 16 signed bits, at four steps to a column, and its
// paper's in 16 unsigned bits.
pub const max_columns = 8000
pub const max_rows = 65_535

pub type Width = Int where 0 <= it <= max_columns
pub type Height = Int where 0 <= it <= max_rows

pub type BitmapError =
  | too_narrow(Int)  // Packed rows need a column, or there's no telling how many there are.
  | too_wide(Int)
  | too_long(Int)
  | partial_row
  | not_a_dot(Int, Int)  // The column and the row of a character that isn't '#', '.' or ' '.

BitmapError is Shown {
  fn text(self) -> Text {
    match self {
      :too_narrow(columns) => "packed rows can't be {columns} columns wide"
      :too_wide(columns) => "{columns} columns is more than the printer's limit of {max_columns}"
      :too_long(rows) => "{rows} rows is more than the printer's limit of {max_rows}"
      :partial_row => "the bytes end partway through a row"
      :not_a_dot(column, row) => "column {column} of row {row} isn't '#', '.' or a space"
    }
  }
}

// Column 0 is at the left, and row 0 at the top. Each row starts a new word, whose lowest bit is
// its leftmost dot.
pub type Bitmap { pub readonly width: Width, pub readonly height: Height, words: List<u64> }
  claim @words.size == @height * @width.ceil_div(64)
  // The bits past the width are always 0, since the planner would strike them.
  claim every row in 0..@height {
    every column in @width..64 * @width.ceil_div(64) { not bit_at(@words, @width, column, row) }
  }

spec fn bit_at(words: [u64], width: Int, column: Int, row: Int) -> Bool {
  words.get(row * width.ceil_div(64) + column / 64) is some(word) and has_bit(word, column % 64)
}

// What `has_dot` answers, for claims.
pub spec fn Bitmap.is_dot(self, column: Int, row: Int) -> Bool {
  opaque

  claim if result { 0 <= column < @width and 0 <= row < @height }

  0 <= column < @width and 0 <= row < @height and bit_at(@words, @width, column, row)
}

pub Bitmap is Equal

pub fn Bitmap.blank(width: Width, height: Height) -> Bitmap {
  claim result.width == width and result.height == height
  claim every column: Int {
    every row: Int { not result.is_dot(column, row) }
  }

  Bitmap { width, height, words: List.filled(width.ceil_div(64) * height, u64(0)) }
}

// Reads one text for each row, with '#' for a dot, and '.' or a space for none. Short rows are
// blank on the right.
pub fn Bitmap.from_picture(rows: [Str]) -> Bitmap fails BitmapError {
  claim succeeds == (rows.size <= max_rows and every text in rows { is_row_of_dots(text) })

  // A spare row or column could get a form refused as larger than the paper.
  claim if succeeds {
    result.height == rows.size
      and (every text in rows { text.size <= result.width })
      and (result.width == 0 or any text in rows { text.size == result.width })
  }

  claim if succeeds {
    every column: Int {
      every row: Int { result.is_dot(column, row) == is_drawn(rows, column, row) }
    }
  }

  widest = rows.map(row => row.size).max() else 0
  width = Width.of(widest) else fail BitmapError.too_wide(widest)
  height = Height.of(rows.size) else fail BitmapError.too_long(rows.size)
  var bitmap = Bitmap.blank(width, height)
  for row, text in rows {
    for column, character in text.bytes {
      invariant every x: Int {
        every y: Int {
          bitmap.is_dot(x, y) == ((y < row or y == row and x < column) and is_drawn(rows, x, y))
        }
      }

      match character {
        '#' => bitmap.set(column, row)
        '.' | ' ' => {}
        else => fail BitmapError.not_a_dot(column, row)
      }
    }
  }

  bitmap
}

spec fn is_row_of_dots(text: Str) -> Bool {
  text.size <= max_columns and every character in text.bytes { character is '#' | '.' | ' ' }
}

spec fn is_drawn(rows: [Str], column: Int, row: Int) -> Bool {
  rows.get(row) is some(text) and text.bytes.get(column) == '#'
}

// Reads rows of eight dots to a byte, as in the body of a PBM file. The highest bit is the leftmost
// dot, each row starts a new byte, and the spare bits at the end of a row are ignored.
pub fn Bitmap.from_packed(width: Int, bytes: [u8]) -> Bitmap fails BitmapError {
  claim succeeds
    == (1 <= width <= max_columns
      and bytes.size % width.ceil_div(8) == 0
      and bytes.size / width.ceil_div(8) <= max_rows)

  claim if succeeds {
    result.width == width and result.height * width.ceil_div(8) == bytes.size
  }

  claim if succeeds {
    every row in 0..result.height {
      every column in 0..width {
        result.is_dot(column, row) == is_packed(bytes, width, column, row)
      }
    }
  }

  if width < 1 { fail BitmapError.too_narrow(width) }
  if width > max_columns { fail BitmapError.too_wide(width) }
  row_size = width.ceil_div(8)
  if bytes.size % row_size != 0 { fail BitmapError.partial_row }
  rows = bytes.size / row_size
  height = Height.of(rows) else fail BitmapError.too_long(rows)

  var words = List<u64>()
  words.reserve(width.ceil_div(64) * height)
  for row in 0..height {
    invariant words.size == row * width.ceil_div(64)
    invariant every y in 0..row {
      every x in 0..64 * width.ceil_div(64) {
        bit_at(words, width, x, y) == (x < width and is_packed(bytes, width, x, y))
      }
    }

    push_row(edit words, bytes[row * row_size..(row + 1) * row_size], width)
  }

  Bitmap { width, height, words }
}

inline fn push_row(edit words: List<u64>, row: [u8], width: Width) {
  proved require width > 0 and row.size == width.ceil_div(8)
  spec start = old words.size
  claim words.size == start + width.ceil_div(64) and (old words).is_prefix_of(words)
  claim every x in 0..64 * width.ceil_div(64) {
    has_bit(words[start + x / 64], x % 64) == (x < width and is_packed_in_row(row, x))
  }

  for at in 0..width.ceil_div(64) {
    invariant words.size == start + at and (old words).is_prefix_of(words)
    invariant every done in 0..at {
      every k in 0..64 {
        has_bit(words[start + done], k) == is_packed_in_row(row, 64 * done + k)
      }
    }

    words.push(first_word(row[8 * at..]))
  }

  if width % 64 != 0 {
    words[words.size - 1] = low_bits(words[words.size - 1], width % 64)
  }
}

inline fn low_bits(word: u64, count: Int) -> u64 {
  require 0 <= count < 64
  claim every k in 0..64 { has_bit(result, k) == (k < count and has_bit(word, k)) }

  word & ((u64(1) << count) - 1)
}

// The first 64 dots of some packed bytes.
inline fn first_word(bytes: [u8]) -> u64 {
  claim every k in 0..64 { has_bit(result, k) == is_packed_in_row(bytes, k) }

  word = bytes.load_le64_padded()
  prove every k in 0..64 {
    has_bit(word.swap_bytes().reverse_bits(), k)
      == has_bit(u8.wrap(word >> (8 * (k / 8))), 7 - k % 8)
  } by bits

  word.swap_bytes().reverse_bits()
}

spec fn is_packed_in_row(bytes: [u8], dot: Int) -> Bool {
  has_bit(bytes.get(dot / 8) else 0, 7 - dot % 8)
}

spec fn is_packed(bytes: [u8], width: Int, column: Int, row: Int) -> Bool {
  bytes.get(row * width.ceil_div(8) + column / 8) is some(byte) and has_bit(byte, 7 - column % 8)
}

// Asks for a dot. One that's asked for twice is still struck once.
pub fn Bitmap.set(edit self, column: Int, row: Int) {
  require 0 <= column < @width, 0 <= row < @height
  claim @width == old @width and @height == old @height
  claim every x: Int {
    every y: Int {
      @is_dot(x, y) == ((old self).is_dot(x, y) or x == column and y == row)
    }
  }

  @words[row * @words_per_row() + column / 64] |= u64(1) << (column % 64)
}

// There are no dots outside the bitmap.
pub fn Bitmap.has_dot(self, column: Int, row: Int) -> Bool {
  claim result == @is_dot(column, row)

  if not (0 <= column < @width and 0 <= row < @height) { return false }
  ((@row_words(row)[column / 64] >> (column % 64)) & 1) == 1
}

// Returns one text for each row, with '#' for a dot and '.' for none.
pub fn Bitmap.picture(self) -> List<Text> {
  List.filled_by(@height, row => {
    var text = ""
    for column in 0..@width {
      text.push(if @has_dot(column, row) { '#' } else { '.' })
    }

    text
  })
}

internal fn Bitmap.is_blank(self) -> Bool {
  claim if result {
    every column: Int {
      every row: Int { not @is_dot(column, row) }
    }
  }

  @words.all(word => word == 0)
}

// What a queue saves. Bitmap can't be read from bytes itself, as a reader can't test its claims.
data SavedBitmap is Bytes { width: Width, height: Height, words: List<u64> }

internal fn Bitmap.encode(self) -> List<u8> {
  encoding.encode(SavedBitmap { width: @width, height: @height, words: @words })
}

internal fn Bitmap.decode(encoded: [u8]) -> Bitmap? {
  SavedBitmap { width, height, words } = try encoding.try_decode<SavedBitmap>(encoded)
  if words.size != height * width.ceil_div(64) or has_overhang(words, width, height) { return none }
  Bitmap { width, height, words }
}

fn has_overhang(words: [u64], width: Width, height: Height) -> Bool {
  require words.size == height * width.ceil_div(64)
  claim result == any row in 0..height {
    any column in width..64 * width.ceil_div(64) { bit_at(words, width, column, row) }
  }

  for row in 0..height {
    for column in width..64 * width.ceil_div(64) {
      word = words[row * width.ceil_div(64) + column / 64]
      if ((word >> (column % 64)) & 1) == 1 {
        prove bit_at(words, width, column, row)
        return true
      }
    }
  }

  false
}

internal fn Bitmap.words_per_row(self) -> Size { @width.ceil_div(64) }

internal fn Bitmap.row_words(self, row: Int) -> [u64] {
  require 0 <= row < @height
  claim result.size == @words_per_row()
  claim every at, word in result {
    every k in 0..64 { has_bit(word, k) == @is_dot(64 * at + k, row) }
  }

  @words[row * @words_per_row()..(row + 1) * @words_per_row()]
}
