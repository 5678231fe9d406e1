// Reads the cells of a column as numbers.
//
// Most cells of an export are decimals of at most eight bytes. Each of those fits in a 64-bit lane,
// and a vector of them is converted at once. Any other cell goes to `read_cell`.
import ./cell
import ./grid { Cells, batch }

// A text needs this many bytes after its last cell, since cells are loaded as whole words.
pub const padding = 8

const missing_words: List<Text> = ["na", "n/a", "nan", "null", "none"]

// Says what any cell means. It's also the plain version that the vector code has to match.
pub fn read_cell(written: [u8]) -> F64 {
  content = unquoted(written).trim()
  if content.to_float() is some(number) { return number }
  if content.is_empty() or missing_words.any(word => content.equals_no_case_ascii(word)) {
    cell.missing
  } else {
    cell.text
  }
}

fn unquoted(written: [u8]) -> [u8] {
  if written.size >= 2 and written[0] == '"' { written[1..written.size - 1] } else { written }
}

// Sets each of `values` to what `read_cell` gives for the cell at the same position.
pub simd fn read_cells(text: [u8], cells: Cells, edit values: [F64]) {
  require values.size == cells.starts.size

  var words = [u64(0); batch]
  for k in 0..cells.starts.size { words[k] = text.load_le64(cells.starts[k]) }
  for k in 0..cells.starts.size {
    values[k] = short_decimal(words[k], u64.wrap(cells.nexts[k] - cells.starts[k] - 1))
  }

  for k, edit value in values {
    if cell.is_text(value) { value = read_cell(cells.span(k).within(text)) }
  }
}

const every_byte: u64 = 0x0101_0101_0101_0101
const low_bits = every_byte * 0x7f
const high_bits = every_byte * 0x80

// Reads the first `size` bytes of `word`, without a branch. It knows an empty cell, and up to eight
// bytes that are digits, apart from a leading minus and one point. All else comes out as text.
inline fn short_decimal(word: u64, size: u64) -> F64 {
  // Turn the digits into their values and the minus into a 0, and pad with leading 0s to 8 bytes.
  is_negative = (word & 0xff) == '-'
  unsigned = word ^ (every_byte * '0') ^ (if is_negative { u64('-' ^ '0') } else { 0 })
  padded = unsigned <<% Int((0 -% (size <<% 3)) & 63)

  // `point` has a 1 in each byte that's a point. Close the first one's gap from the left.
  others = padded ^ (every_byte * ('.' ^ '0'))
  point = (~(((others & low_bits) +% low_bits) | others) & high_bits) >> 7
  has_point = point != 0
  first = point & (0 -% point)
  closed = ((padded & (first -% 1)) <<% 8) | (padded & (0 -% (first <<% 8)))
  digits = if has_point { closed } else { padded }

  // Each mask tests one bit of the number of places. Both sides of the division are exact, so it
  // rounds just as a full parser does.
  tens = if (first & 0x00ff_00ff_00ff_00ff) != 0 { 10.0 } else { 1.0 }
  hundreds = if (first & 0x0000_ffff_0000_ffff) != 0 { tens * 100.0 } else { tens }
  divisor = if (first & 0x0000_0000_ffff_ffff) != 0 { hundreds * 10_000.0 } else { hundreds }
  magnitude = eight_digits(digits) / divisor
  number = if is_negative { -magnitude } else { magnitude }

  are_digits = (((digits +% (every_byte * 0x76)) | digits) & high_bits) == 0
  has_digit = size > u64(is_negative) +% u64(has_point)
  other = if size == 0 { cell.missing } else { cell.text }
  if are_digits & has_digit & (size <= 8) { number } else { other }
}

// The number whose decimal digits are the bytes of `digits`, from the lowest byte to the highest.
inline fn eight_digits(digits: u64) -> F64 {
  twos = (digits *% 10 +% (digits >> 8)) & 0x00ff_00ff_00ff_00ff
  fours = (twos *% 100 +% (twos >> 16)) & 0x0000_ffff_0000_ffff
  eight = (fours & 0xffff) *% 10_000 +% (fours >> 32)

  // AVX2 can't convert a 64-bit integer, so put it in the mantissa of 2^52.
  F64.from_bits(eight | 0x4330_0000_0000_0000) - 4_503_599_627_370_496.0
}
