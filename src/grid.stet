// Finds the rows and cells of CSV text.
//
// A comma or a newline separates cells if an even number of quotes come before it. One pass marks
// those with a bit each, 64 bytes at a time, and lists the rows. The cells are never listed: a
// `Walk` follows the bits along a batch of rows side by side, and so gives a column at a time.
import masks

// A batch's text and lists should fit in a core's first cache.
pub const batch = 128
pub const lanes = 8

// Where a cell or a row is in a piece of the file.
pub data Span { start: Size, end: Size }

pub fn Span.within(self, text: [u8]) -> [u8] { text[@start..@end] }

// The rows of a piece, numbered from 0. A bad row has the wrong number of cells, or a quote where
// CSV allows none. Blank lines have row numbers, but are neither good nor bad.
pub type Grid {
  pub readonly columns: Size,
  pub readonly rows: List<Int> = [],  // For each good row, its number.
  pub readonly bad_rows: List<Int> = [],
  pub readonly lines: Size = 0,  // How many rows end outside quotes.
  pub readonly ends_in_quotes: Bool = false,
  separators: List<u8> = [],         // A bit for each byte.
  line_starts: List<Offset> = [0],   // For each row, and then for the one that would follow.
  cells_before: List<Offset> = [0],  // Likewise.
}

pub fn Grid.new(columns: Size) -> Grid { Grid { columns } }

// Moves on to a text that ends with a newline, and keeps the lists' memory.
pub fn Grid.scan(edit self, text: [u8]) {
  require text.last() == '\n'

  @separators.grow_to(text.size / 8 + 16, 0)
  var place = Place {}, stray_quotes = List<Size>(), last = [u8(0); 64]
  whole = text.size.round_down(64)
  last[..text.size - whole].copy_from(text[whole..])
  while place.at < text.size {
    @line_starts.grow_to(place.lines + 512, 0)
    @cells_before.grow_to(@line_starts.size, 0)
    mark(text, last, edit place, edit @separators, edit @line_starts, edit @cells_before)
    each_bit(place.suspects, k => {
      at = place.at - 64 + k
      if is_stray(text, at, is_opening: ((place.inside >> k) & 1) != 0) { stray_quotes.push(at) }
    })
  }

  (@lines, @ends_in_quotes) = (place.lines, place.inside >> 63 != 0)
  @sort_rows(text, stray_quotes)
}

fn Grid.sort_rows(edit self, text: [u8], stray_quotes: [Size]) {
  @rows.clear()
  @bad_rows.clear()
  if stray_quotes.is_empty() and all_have(@columns, @cells_before[..@lines + 1]) {
    count_up(edit @rows, @lines)
  } else {
    var strays_seen = 0
    for row in 0..@lines {
      var is_good = @cells_before[row + 1] - @cells_before[row] == @columns
      while stray_quotes.get(strays_seen) is some(at) and at < @line_starts[row + 1] {
        is_good = false
        strays_seen += 1
      }

      if is_good {
        @rows.push(row)
      } else if not @row_span(text, row).within(text).is_empty() {
        @bad_rows.push(row)
      }
    }
  }

  // A quote that's never closed makes one row of all the rest.
  if @ends_in_quotes { @bad_rows.push(@lines) }
}

simd fn all_have(columns: Size, cells_before: [Offset]) -> Bool {
  var differences = 0
  for row in 1..cells_before.size {
    differences |= (cells_before[row] - cells_before[row - 1]) ^ columns
  }

  differences == 0
}

simd fn count_up(edit rows: List<Int>, count: Size) {
  for row in 0..count { rows.push(row) }
}

// The whole of a row, without its LF or CR LF.
pub fn Grid.row_span(self, text: [u8], row: Int) -> Span {
  start = @line_starts[row]
  next = if row < @lines { @line_starts[row + 1] } else { text.size }
  Span {
    start,
    end: if next - start >= 2 and text[next - 2] == '\r' { next - 2 } else { next - 1 },
  }
}

// How far `mark` has got. `inside` and `suspects` have a bit for each byte of its last block.
data Place { at: Size = 0, lines: Size = 0, cells: Size = 0, inside: u64 = 0, suspects: u64 = 0 }

// Marks the separators and lists the rows, until the text ends, the lists are nearly full, or a
// block has a quote that may be stray. `last` is the text's last, partial block, padded.
simd fn mark(
  text: [u8],
  last: [u8; 64],
  edit place: Place,
  edit separators: [u8],
  edit line_starts: [Offset],
  edit cells_before: [Offset],
) {
  require cells_before.size == line_starts.size

  var here = place
  here.suspects = 0
  while here.at + 64 <= text.size and here.lines + 65 < line_starts.size and here.suspects == 0 {
    mark_block(
      text[here.at..here.at + 64],
      edit here,
      edit separators,
      edit line_starts,
      edit cells_before,
    )
  }

  if here.at < text.size and here.lines + 65 < line_starts.size and here.suspects == 0 {
    mark_block(last, edit here, edit separators, edit line_starts, edit cells_before)
  }

  place = here
}

inline fn mark_block(
  text: [u8],
  edit place: Place,
  edit separators: [u8],
  edit line_starts: [Offset],
  edit cells_before: [Offset],
) {
  require text.size == 64

  var bytes = [u8(0); 64]
  for k in 0..64 { bytes[k] = text[k] }
  quotes = masks.bitmask_x64(k => bytes[k] == '"')
  var newlines = masks.bitmask_x64(k => bytes[k] == '\n')
  var both = masks.bitmask_x64(k => bytes[k] == ',') | newlines
  if (quotes | place.inside) != 0 {
    inside = quoted_bytes(quotes, place.inside >> 63 != 0)
    neighbors = both | quotes
    place.suspects = quotes & ~((inside & (neighbors <<% 1)) | (~inside & (neighbors >> 1)))
    place.inside = inside
    newlines &= ~inside
    both &= ~inside
  }

  separators.store_le64(place.at >> 3, both)

  // Whether a block has a newline is hard to predict, so the first is stored even if there's none.
  loop {
    line_starts[place.lines + 1] = place.at + newlines.trailing_zeros() + 1
    cells_before[place.lines + 1] = place.cells + (both & (newlines ^ (newlines -% 1))).count_ones()
    place.lines += Int(newlines != 0)
    newlines = masks.clear_first_set_bit(newlines)
    if newlines == 0 { break }
  }

  place.cells += both.count_ones()
  place.at += 64
}

// Has a bit for each byte that comes after an odd number of quotes, counting itself.
inline fn quoted_bytes(quotes: u64, starts_quoted: Bool) -> u64 {
  var inside = quotes
  for step in 0..6 { inside ^= inside <<% (1 << step) }
  if starts_quoted { ~inside } else { inside }
}

// A doubled quote inside a cell counts as one that closes and one that opens.
fn is_stray(text: [u8], at: Size, is_opening: Bool) -> Bool {
  if is_opening {
    at > 0 and text[at - 1] is not ',' | '\n' | '"'
  } else {
    text[at + 1..] is not [',' | '\n' | '"', ..] | ['\r', '\n', ..]
  }
}

// Where the last whole row ends. `is_quoted` says whether the text starts in quotes, and then
// whether it ends in them.
pub simd fn last_row_end(text: [u8], edit is_quoted: Bool) -> Size? {
  var end: Size = 0, at: Size = 0
  while at + 64 <= text.size {
    inside = quoted_bytes(masks.bitmask_x64(k => text[at + k] == '"'), is_quoted)
    newlines = masks.bitmask_x64(k => text[at + k] == '\n') & ~inside
    end = if newlines != 0 { at + newlines.bit_width() } else { end }
    is_quoted = inside >> 63 != 0
    at += 64
  }

  for i in at..text.size {
    if text[i] == '"' { is_quoted = not is_quoted }
    if text[i] == '\n' and not is_quoted { end = i + 1 }
  }

  if end == 0 { none } else { end }
}

inline fn each_bit(mask: u64, f: fn(masks.Lane64)) {
  var left = mask
  while left != 0 {
    f(left.trailing_zeros())
    left = masks.clear_first_set_bit(left)
  }
}

// A place in a text, or a little past it.
pub type Offset = Int where 0 <= it < 1 << 57

// One column's cells in a batch of rows. Each ends one byte before its `next`. The last row is
// repeated to fill a whole vector.
pub data Cells { starts: [Offset], nexts: [Offset] } where nexts.size == starts.size <= batch

pub fn Cells.span(self, at: Int) -> Span { Span { start: @starts[at], end: @nexts[at] - 1 } }

// A batch of good rows, which is crossed a column at a time.
pub type Walk {
  // Where the cells start in the even columns, and in the odd ones.
  edges: [[Offset; batch]; 2] = [[0; batch]; 2],

  // Each row has some of the separators' bits at hand, from its base on. They're cleared as they're
  // passed, and are all fetched again when any row's have run out.
  bases: [Size; batch] = [0; batch],
  ahead: [u64; batch] = [u64(0); batch],
  has_run_out: Bool = true,
  count: Int where 0 <= it <= batch = 0,
  column: Size = 0,
}

pub fn Walk.new() -> Walk { Walk {} }

// Goes to just before the first column, in the good rows from this place in `grid.rows`.
pub fn Walk.start(edit self, grid: Grid, first: Size) {
  require first < grid.rows.size

  rows = grid.rows[first..].first_items(batch)
  (@count, @column, @has_run_out) = (rows.size.round_up(lanes), 0, true)
  edit starts = @edges[0]
  if rows[rows.size - 1] - rows[0] == rows.size - 1 {
    starts[..rows.size].copy_from(grid.line_starts[rows[0]..rows[0] + rows.size])
  } else {
    for k, row in rows { starts[k] = grid.line_starts[row] }
  }

  starts[rows.size..@count].fill(starts[rows.size - 1])
}

// The column that the last step came to.
pub fn Walk.cells(self) -> Cells {
  Cells { starts: @edges[(@column + 1) % 2][..@count], nexts: @edges[@column % 2][..@count] }
}

pub simd fn Walk.step(edit self, grid: Grid, text: [u8]) {
  require @column < grid.columns

  has_long_cell = @has_run_out and not @fetch(grid.separators)
  @column += 1
  var least = [u64.max_value(); lanes], at = 0
  (count, side) = (@count, @column % 2)
  while at + lanes <= count {
    var ahead = [u64(0); lanes]
    for k in 0..lanes { ahead[k] = @ahead[at + k] }
    for k in 0..lanes {
      @edges[side][at + k] = @bases[at + k] + (ahead[k] ^ (ahead[k] -% 1)).count_ones()
    }

    for k in 0..lanes { ahead[k] &= ahead[k] -% 1 }
    for k in 0..lanes { least[k] = min(least[k], ahead[k]) }
    for k in 0..lanes { @ahead[at + k] = ahead[k] }
    at += lanes
  }

  @has_run_out = masks.bitmask_x16(k => least[k % lanes] == 0) != 0
  if has_long_cell { @measure_long_cells(grid.separators) }
  if @column == grid.columns { @drop_carriage_returns(text) }
}

// Returns whether every row now has its next separator at hand.
inline fn Walk.fetch(edit self, separators: [u8]) -> Bool {
  starts = @edges[@column % 2][..@count]
  for k, start in starts {
    @ahead[k] = separators.load_le64(start >> 3) >> (start & 7)
    @bases[k] = start
  }

  var least = u64.max_value()
  for bits in @ahead[..@count] { least = min(least, bits) }
  least != 0
}

// A cell that's longer than the bits at hand has come out as 64 bytes, with its separator.
fn Walk.measure_long_cells(edit self, separators: [u8]) {
  for k, edit next in @edges[@column % 2][..@count] {
    if next - @bases[k] < 64 { continue }
    var at = @bases[k] >> 3
    var bits = separators.load_le64(at) & (u64.max_value() <<% (@bases[k] & 7))
    while bits == 0 {
      at += 8
      bits = separators.load_le64(at)
    }

    next = 8 * at + bits.trailing_zeros() + 1
  }
}

inline fn Walk.drop_carriage_returns(edit self, text: [u8]) {
  for edit next in @edges[@column % 2][..@count] {
    if next >= 2 and text[next - 2] == '\r' { next -= 1 }
  }
}
