// Marks the separators in CSV text with a bit each, and lists where its rows end.
//
// A comma or a newline separates cells unless it's in quotes, which only open at a cell's start. A
// *block* is the 64 bytes that a word of bits covers, and the work goes in stages over a *chunk* of
// 64 blocks.
import masks
import ./bitmask

pub const lanes = 8
const blocks = 64
pub const chunk_bytes = 64 * blocks

// A place in a text, or a little past it.
pub type Offset = Int where 0 <= it < 1 << 57

data Bits {
  commas: [u64; blocks] = [0; blocks],
  newlines: [u64; blocks] = [0; blocks],
  quotes: [u64; blocks] = [0; blocks],
}

// It's moved along a text, from the start.
pub type Chunk {
  bits: Box<Bits> = Box.of(Bits {}),     // The heap keeps these aligned for vectors.
  pub readonly is_quoted: Bool = false,  // At its end.
  cells_before: Size = 0,
}

pub fn Chunk.new() -> Chunk { Chunk {} }

// Marks the chunk that begins at `start`, and adds where it has quotes that CSV doesn't allow.
pub inline fn Chunk.mark(edit self, text: [u8], start: Size, edit stray_quotes: List<Size>) {
  with_quotes = if start + chunk_bytes <= text.size {
    @classify(text[start..start + chunk_bytes])
  } else {
    @classify_last(text[start..])
  }

  if @is_quoted or with_quotes != 0 { @drop_quoted(with_quotes, text, start, edit stray_quotes) }
}

// Returns a bit for each block that has quotes.
simd fn Chunk.classify(edit self, text: [u8]) -> u64 {
  require text.size == chunk_bytes

  for group in 0..blocks by lanes {
    for step in 0..lanes {
      block = group + step
      var bytes = [u8(0); 64]
      for k in 0..64 { bytes[k] = text[64 * block + k] }
      @bits.commas[block] = masks.bitmask_x64(k => bytes[k] == ',')
      @bits.newlines[block] = masks.bitmask_x64(k => bytes[k] == '\n')
      @bits.quotes[block] = masks.bitmask_x64(k => bytes[k] == '"')
    }
  }

  bitmask.of(block => @bits.quotes[block] != 0)
}

fn Chunk.classify_last(edit self, text: [u8]) -> u64 {
  var padded = [u8(0); chunk_bytes]
  padded[..text.size].copy_from(text)
  @classify(padded)
}

simd fn Chunk.drop_quoted(
  edit self,
  with_quotes: u64,
  text: [u8],
  start: Size,
  edit stray_quotes: List<Size>,
) {
  var block = if @is_quoted { 0 } else { with_quotes.trailing_zeros() }
  while block < blocks {
    quotes = @bits.quotes[block]
    separators = @bits.commas[block] | @bits.newlines[block]
    from = start + 64 * block
    may_open = (quotes & 1) != 0 and may_open_at(text, from, stray_quotes)
    (inside, literal) =
      quoted_bytes(quotes, separators, Quoting { is_quoted: @is_quoted, may_open })

    // A quote that closes just before a separator or another quote needs no closer look.
    var suspects = literal | (quotes & ~inside & ~((separators | quotes) >> 1))
    while suspects != 0 {
      k = suspects.trailing_zeros()
      if ((literal >> k) & 1) != 0 or not may_close_at(text, from + k) {
        stray_quotes.push(from + k)
      }

      suspects = masks.clear_first_set_bit(suspects)
    }

    @bits.commas[block] &= ~inside
    @bits.newlines[block] &= ~inside
    @is_quoted = (inside >> 63) != 0
    block += 1 + if @is_quoted { 0 } else { ((with_quotes >> block) >> 1).trailing_zeros() }
  }
}

pub simd fn Chunk.row_count(self) -> Int {
  var counts = [0; lanes]
  for group in 0..blocks by lanes {
    for k in 0..lanes { counts[k] += @bits.newlines[group + k].count_ones() }
  }

  counts.sum()
}

pub simd fn Chunk.save(self, edit separators: [u8]) {
  require separators.size == chunk_bytes / 8

  for group in 0..blocks by lanes {
    var bits = [u64(0); lanes]
    for k in 0..lanes {
      bits[k] = @bits.commas[group + k] | @bits.newlines[group + k]
    }

    for k in 0..lanes { separators.store_le64(8 * (group + k), bits[k]) }
  }
}

// For each set of lanes, a byte with the place of each one in it.
const packings: List<u64> = List.filled_by(256, set => {
  var places: u64 = 0
  for k in reverse 0..lanes {
    if ((set >> k) & 1) != 0 { places = (places << 8) | u64(k) }
  }

  places
})

// Lists where each row's next starts, and how many cells come before that, and returns how many
// rows there are. The lists need room for a vector more.
pub simd fn Chunk.list_rows(
  edit self,
  start: Size,
  edit nexts: [Offset],
  edit cells_before: [Offset],
) -> Size {
  require cells_before.size == nexts.size

  var count: Size = 0, cells = @cells_before
  if bitmask.of(block => (@bits.newlines[block] & (@bits.newlines[block] -% 1)) != 0) != 0 {
    for block in 0..blocks {
      var newlines = @bits.newlines[block]
      both = newlines | @bits.commas[block]
      while newlines != 0 {
        passed = newlines ^ (newlines -% 1)
        nexts[count] = start + 64 * block + passed.count_ones()
        cells_before[count] = cells + (both & passed).count_ones()
        count += 1
        newlines = masks.clear_first_set_bit(newlines)
      }

      cells += both.count_ones()
    }
  } else {
    // No block ends two rows, so each has a lane, and those that end one are packed together.
    with_row = bitmask.of(block => @bits.newlines[block] != 0)
    for group in 0..blocks by lanes {
      var ends: [Offset; lanes] = [0; lanes], before: [Offset; lanes] = [0; lanes]
      var in_block = [0; lanes], in_row = [0; lanes]
      for k in 0..lanes {
        newline = @bits.newlines[group + k]
        both = newline | @bits.commas[group + k]
        passed = newline ^ (newline -% 1)
        ends[k] = start + 64 * (group + k) + passed.count_ones()
        (in_block[k], in_row[k]) = (both.count_ones(), (both & passed).count_ones())
      }

      earlier = totals_before(in_block)
      for k in 0..lanes { before[k] = cells + earlier[k] + in_row[k] }
      for k in 0..lanes { in_block[k] += earlier[k] }
      cells += in_block[lanes - 1]
      set = Int((with_row >> group) & 0xff)
      packing = packings[set]
      var places = [0; lanes]
      for k in 0..lanes { places[k] = Int((packing >> (8 * k)) & 7) }
      edit some_nexts = nexts[count..count + lanes]
      for k in 0..lanes { some_nexts[k] = ends[places[k]] }
      edit some_before = cells_before[count..count + lanes]
      for k in 0..lanes { some_before[k] = before[places[k]] }
      count += set.count_ones()
    }
  }

  @cells_before = cells
  count
}

// For each lane, the sum of those before it.
inline fn totals_before(counts: [Int; lanes]) -> [Int; lanes] {
  var ones = [0; lanes], twos = [0; lanes], fours = [0; lanes], all = [0; lanes]
  for k in 0..lanes {
    ones[k] = if k >= 1 { counts[k - 1] } else { 0 }
  }

  for k in 0..lanes {
    twos[k] = ones[k] + if k >= 1 { ones[k - 1] } else { 0 }
  }

  for k in 0..lanes {
    fours[k] = twos[k] + if k >= 2 { twos[k - 2] } else { 0 }
  }

  for k in 0..lanes {
    all[k] = fours[k] + if k >= 4 { fours[k - 4] } else { 0 }
  }

  all
}

// How things stand just before a byte. By default, it's the first of a row.
//
// A quote may open after a separator or a closing quote. So a doubled quote inside a cell counts as
// one that closes and one that opens.
pub data Quoting { is_quoted: Bool = false, may_open: Bool = true }

// Marks a block's bytes that are in quotes, counting the opening one. It also marks the *literal*
// quotes, such as an inch mark, which come where none may open and so enclose nothing.
inline fn quoted_bytes(quotes: u64, separators: u64, before: Quoting) -> (u64, u64) {
  var paired = quotes
  loop {
    var inside = paired
    for step in 0..6 { inside ^= inside <<% (1 << step) }
    if before.is_quoted { inside = ~inside }

    misplaced = paired & inside & ~(((separators | paired) <<% 1) | u64(before.may_open))
    if misplaced == 0 { return (inside, quotes ^ paired) }

    // Only the first is sure, since the later ones pair up differently without it.
    paired ^= u64(1) << misplaced.trailing_zeros()
  }
}

// `stray_quotes` are those before it.
fn may_open_at(text: [u8], at: Size, stray_quotes: [Size]) -> Bool {
  at == 0 or (text[at - 1] is ',' | '\n' | '"' and stray_quotes.last() != at - 1)
}

fn may_close_at(text: [u8], at: Size) -> Bool {
  text[at + 1..] is [',' | '\n' | '"', ..] | ['\r', '\n', ..]
}

// Where the last whole row ends. It moves `quoting` from the text's start to its end.
pub simd fn last_row_end(text: [u8], edit quoting: Quoting) -> Size? {
  var end: Size = 0, at: Size = 0
  while at + 64 <= text.size {
    quotes = masks.bitmask_x64(k => text[at + k] == '"')
    newlines = masks.bitmask_x64(k => text[at + k] == '\n')
    separators = newlines | masks.bitmask_x64(k => text[at + k] == ',')
    (inside, literal) = quoted_bytes(quotes, separators, quoting)
    row_ends = newlines & ~inside
    end = if row_ends != 0 { at + row_ends.bit_width() } else { end }
    quoting.is_quoted = inside >> 63 != 0
    quoting.may_open = (separators | (quotes ^ literal)) >> 63 != 0
    at += 64
  }

  for i in at..text.size {
    is_paired = text[i] == '"' and (quoting.is_quoted or quoting.may_open)
    if is_paired { quoting.is_quoted = not quoting.is_quoted }
    quoting.may_open = is_paired or text[i] is ',' | '\n'
    if text[i] == '\n' and not quoting.is_quoted { end = i + 1 }
  }

  if end == 0 { none } else { end }
}
