// Rows of dots, packed 64 to a word.

pub module

// The printer counts its carriage's position in 16 signed bits, at four steps to a column, and its
// paper's in 16 unsigned bits.
pub const max_columns = 8000
pub const max_rows = 65_535

pub type Width = Int where 0 <= it <= max_columns
pub type Height = Int where 0 <= it <= max_rows

pub type BitmapError =
  | too_wide(Int)
  | too_long(Int)
  | partial_row
  | not_a_dot(Int, Int)  // The column and the row of a character that isn't '#', '.' or ' '.

BitmapError is Shown {
  fn text(self) -> Text {
    match self {
      :too_wide(columns) => "{columns} columns is more than the printer's limit of {max_columns}"
      :too_long(rows) => "{rows} rows is more than the printer's limit of {max_rows}"
      :partial_row => "the bytes end partway through a row"
      :not_a_dot(column, row) => "column {column} of row {row} isn't '#', '.' or a space"
    }
  }
}

// Column 0 is at the left, and row 0 at the top. Each row starts a new word, whose lowest bit is
// its leftmost dot. The bits past the width are always 0, since the planner would strike them.
pub type Bitmap { pub readonly width: Width, pub readonly height: Height, words: List<u64> }

pub Bitmap is Equal

pub fn Bitmap.blank(width: Width, height: Height) -> Bitmap {
  Bitmap { width, height, words: List.filled(width.ceil_div(64) * height, u64(0)) }
}

// Reads one text for each row, with '#' for a dot, and '.' or a space for none. Short rows are
// blank on the right.
pub fn Bitmap.from_picture(rows: [Str]) -> Bitmap fails BitmapError {
  widest = rows.map(row => row.size).max() else 0
  width = Width.of(widest) else fail BitmapError.too_wide(widest)
  height = Height.of(rows.size) else fail BitmapError.too_long(rows.size)
  var bitmap = Bitmap.blank(width, height)
  for row, text in rows {
    for column, character in text.bytes {
      match character {
        '#' => bitmap.set(column, row)
        '.' | ' ' => {}
        else => fail BitmapError.not_a_dot(column, row)
      }
    }
  }

  bitmap
}

// Reads rows of eight dots to a byte, as in the body of a PBM file. The highest bit is the leftmost
// dot, each row starts a new byte, and the spare bits at the end of a row are ignored.
pub fn Bitmap.from_packed(width: Width, bytes: [u8]) -> Bitmap fails BitmapError {
  require width > 0

  row_size = width.ceil_div(8)
  if bytes.size % row_size != 0 { fail BitmapError.partial_row }
  rows = bytes.size / row_size
  height = Height.of(rows) else fail BitmapError.too_long(rows)

  var words = List<u64>()
  words.reserve(width.ceil_div(64) * height)
  for row in bytes.chunks(row_size) {
    for eight in row.chunks(8) {
      words.push(eight.load_le64_padded().swap_bytes().reverse_bits())
    }

    if width % 64 != 0 { words[words.size - 1] &= (u64(1) << (width % 64)) - 1 }
  }

  Bitmap { width, height, words }
}

// Asks for a dot. One that's asked for twice is still struck once.
pub fn Bitmap.set(edit self, column: Int, row: Int) {
  require 0 <= column < @width, 0 <= row < @height

  @words[row * @words_per_row() + column / 64] |= u64(1) << (column % 64)
}

// There are no dots outside the bitmap.
pub fn Bitmap.has_dot(self, column: Int, row: Int) -> Bool {
  if not (0 <= column < @width and 0 <= row < @height) { return false }
  ((@row_words(row)[column / 64] >> (column % 64)) & 1) == 1
}

// Returns one text for each row, with '#' for a dot and '.' for none.
pub fn Bitmap.picture(self) -> List<Text> {
  List.filled_by(@height, row => {
    var text = ""
    for column in 0..@width {
      text.push(if @has_dot(column, row) { '#' } else { '.' })
    }

    text
  })
}

internal fn Bitmap.words_per_row(self) -> Size { @width.ceil_div(64) }

internal fn Bitmap.row_words(self, row: Int) -> [u64] {
  require 0 <= row < @height

  @words[row * @words_per_row()..(row + 1) * @words_per_row()]
}
