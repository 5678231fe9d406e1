// Cells as vectors of 64-bit words. Each lane has eight bytes of one cell, with the first byte
// lowest.
import ./grid { Cells, lanes }

pub type Words = [u64; lanes]
pub type Ints = [Int; lanes]
pub type Floats = [F64; lanes]
pub type WordBytes = [u8; 8 * lanes]

pub const every_byte: u64 = 0x0101_0101_0101_0101

// How many words of a cell may be loaded, whatever its size.
pub const most_words = 3

// Loads the first `n` words of each cell in a vector, and whatever follows a cell that's shorter.
pub inline fn load<n>(text: [u8], cells: Cells, at: Int) -> [Words; n] {
  var loaded = [[u64(0); lanes]; n]
  for k in 0..lanes {
    start = cells.starts[at + k]
    written = text[start..start + 8 * n]
    for word in 0..n { loaded[word][k] = written.load_le64(8 * word) }
  }

  loaded
}

// Loads the last four bytes of each cell that has so many.
pub inline fn load_endings(text: [u8], cells: Cells, at: Int) -> Words {
  var loaded = [u64(0); lanes]
  for k in 0..lanes { loaded[k] = text.load_le64(max(cells.nexts[at + k] - 5, 0)) }
  for k in 0..lanes { loaded[k] &= 0xffff_ffff }
  loaded
}

pub inline fn sizes_at(cells: Cells, at: Int) -> Ints {
  var sizes = [0; lanes]
  for k in 0..lanes { sizes[k] = cells.nexts[at + k] - cells.starts[at + k] - 1 }
  sizes
}

// Applies `f` to each byte of the words.
pub inline fn map_bytes(words: Words, f: fn(u8) -> u8) -> Words {
  var bytes = bytes_of(words)
  for k in 0..8 * lanes { bytes[k] = f(bytes[k]) }
  words_of(bytes)
}

pub inline fn words_of(bytes: WordBytes) -> Words {
  var words = [u64(0); lanes]
  for k in 0..lanes { words[k] = bytes.load_le64(8 * k) }
  words
}

pub inline fn bytes_of(words: Words) -> WordBytes {
  var bytes = [u8(0); 8 * lanes]
  for k in 0..lanes { bytes.store_le64(8 * k, words[k]) }
  bytes
}

// Turns each digit into its value, and a leading minus into a 0. Any other byte comes out above 9.
pub inline fn digit_values(word: u64, is_negative: Bool = false) -> u64 {
  zeros = every_byte * '0'
  word ^ if is_negative { zeros ^ u64('-' ^ '0') } else { zeros }
}

// These two give 0 for a count that's negative or too large.
pub inline fn shift_up(word: u64, bits: Int) -> u64 {
  if u64.wrap(bits) < 64 { word <<% (bits & 63) } else { 0 }
}

pub inline fn shift_down(word: u64, bits: Int) -> u64 {
  if u64.wrap(bits) < 64 { word >> (bits & 63) } else { 0 }
}

// The word, with zeros after its first `size` bytes. `size` isn't negative.
pub inline fn first_bytes(word: u64, size: Int) -> u64 {
  word & ~shift_up(u64.max_value(), 8 * size)
}
