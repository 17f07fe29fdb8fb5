test "a picture reads back, with its short rows filled out" {
  bitmap = Bitmap.from_picture(["# #", "", ".#"])
  expect bitmap.picture() == ["#.#", "...", ".#."]
  expect not bitmap.has_dot(each(-1, 3, 64), 0) and not bitmap.has_dot(0, each(-1, 3))
}

test "a picture with a stray character is refused" {
  expect Bitmap.from_picture(["##", "#.x"]) fails :not_a_dot(2, 1)
  expect "{BitmapError.not_a_dot(2, 1)}" == "column 2 of row 1 isn't '#', '.' or a space"
}

test "the limits of the printer's counters are accepted, and one more is refused" {
  expect Bitmap.from_picture(["#".repeat(8000)]).has_dot(7999, 0)
  expect Bitmap.from_picture(["#".repeat(8001)]) fails :too_wide(8001)
  expect Bitmap.from_packed(8000, List.filled(1000, u8(1))).has_dot(7999, 0)
  expect Bitmap.from_packed(1, List.filled(65_535, u8(0x80))).has_dot(0, 65_534)
  expect Bitmap.from_packed(1, List.filled(65_536, u8(0x80))) fails :too_long(65_536)
  expect Bitmap.from_picture(List.filled(65_536, "#"[..])) fails :too_long(65_536)
}

test "a packed picture whose header gives an impossible width is refused" {
  (wide, narrow) = (each(8001, Int.max_value()), each(0, -8))
  expect Bitmap.from_packed(wide, []) fails error and error == :too_wide(wide)
  expect Bitmap.from_packed(narrow, []) fails error and error == :too_narrow(narrow)
  expect "{BitmapError.too_narrow(0)}" == "packed rows can't be 0 columns wide"
}

test "packed rows start with the highest bit, and their spare bits are ignored" {
  bitmap = Bitmap.from_packed(10, [0b1100_0001, 0b0111_1111, 0, 0b1000_0000])
  expect bitmap == Bitmap.from_picture(["##.....#.#", "........#."])
  expect Bitmap.from_packed(10, [1, 2, 3]) fails :partial_row
}

test "packed rows of any width agree with setting each dot" (seed: u8) {
  width = each(1, 7, 8, 9, 63, 64, 65, 128, 130)
  row_size = (width + 7) / 8
  bytes = List.filled_by(3 * row_size, i => u8((i * 151 + seed) % 256))
  var expected = Bitmap.blank(width, 3)
  for row in 0..3 {
    for column in 0..width {
      if (bytes[row * row_size + column / 8] & (u8(0x80) >> (column % 8))) != 0 {
        expected.set(column, row)
      }
    }
  }

  expect Bitmap.from_packed(width, bytes) == expected
}

test "saved words that no bitmap could have are refused" {
  words: List<u64> = each([], [1], [1, 1, 1], [1, 8], [1 << 63, 1])
  expect Bitmap.decode(encoding.encode(SavedBitmap { width: 3, height: 2, words })) is none
  expect Bitmap.decode(encoding.encode(SavedBitmap { width: 3, height: 2, words: [1, 4] }))
    == Bitmap.from_picture(["#..", "..#"])
}
