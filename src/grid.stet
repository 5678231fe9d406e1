// Finds the rows and cells of CSV text.
//
// One pass marks the separators and lists the rows. The cells are never listed: a `Walk` follows
// the marks along a batch of rows side by side, and so gives a column at a time.
import masks
import ./marks { Chunk, Offset, chunk_bytes }

// A batch's text and lists should fit in a core's first cache.
pub const batch = 256
pub const lanes = 16

// Where a cell or a row is in a piece of the file.
pub data Span { start: Size, end: Size }

pub fn Span.within(self, text: [u8]) -> [u8] { text[@start..@end] }

// The rows of a piece, numbered from 0. A bad row has the wrong number of cells, or a quote where
// CSV allows none. Blank lines have row numbers, but are neither good nor bad.
pub type Grid {
  pub readonly columns: Size,
  pub readonly rows: List<Int> = [],  // For each good row, its number.
  pub readonly bad_rows: List<Int> = [],
  pub readonly lines: Size = 0,  // How many rows end outside quotes.
  pub readonly ends_in_quotes: Bool = false,
  separators: List<u8> = [],         // A bit for each byte.
  line_starts: List<Offset> = [0],   // For each row, and then for the one that would follow.
  cells_before: List<Offset> = [0],  // Likewise.
}
  claim are_in_order(@rows, @lines)

// Each row's number is above those before it, and below `end`.
pub spec fn are_in_order(rows: [Int], end: Int) -> Bool {
  every j, row in rows {
    0 <= row < end and every i in 0..j { rows[i] < row }
  }
}

pub fn Grid.new(columns: Size) -> Grid { Grid { columns } }

// Moves on to a text that ends with a newline, and keeps the lists' memory.
pub fn Grid.scan(edit self, text: [u8]) {
  require text.last() == '\n'

  @separators.grow_to(text.size.round_up(chunk_bytes) / 8 + 8, 0)
  var chunk = Chunk.new(), stray_quotes = List<Size>()
  @lines = 0
  @rows.clear()
  @bad_rows.clear()
  for start in 0..text.size by chunk_bytes {
    chunk.mark(text, start, edit stray_quotes)
    room = @lines + 1 + chunk.row_count() + marks.lanes
    @line_starts.grow_to(room, 0)
    @cells_before.grow_to(room, 0)
    chunk.save(edit @separators[start / 8..][..chunk_bytes / 8])
    @lines += chunk.list_rows(
      start,
      edit @line_starts[@lines + 1..room],
      edit @cells_before[@lines + 1..room],
    )
  }

  @ends_in_quotes = chunk.is_quoted
  @sort_rows(text, stray_quotes)
}

fn Grid.sort_rows(edit self, text: [u8], stray_quotes: [Size]) {
  proved require @rows.is_empty()

  if stray_quotes.is_empty() and all_have(@columns, @cells_before[..@lines + 1]) {
    count_up(edit @rows, @lines)
  } else {
    var strays_seen = 0
    for row in 0..@lines {
      var is_good = @cells_before[row + 1] - @cells_before[row] == @columns
      while stray_quotes.get(strays_seen) is some(at) and at < @line_starts[row + 1] {
        is_good = false
        strays_seen += 1
      }

      if is_good {
        @rows.push(row)
      } else if not @row_span(text, row).within(text).is_empty() {
        @bad_rows.push(row)
      }
    }
  }

  // A quote that's never closed makes one row of all the rest.
  if @ends_in_quotes { @bad_rows.push(@lines) }
}

simd fn all_have(columns: Size, cells_before: [Offset]) -> Bool {
  var differences = 0
  for row in 1..cells_before.size {
    differences |= (cells_before[row] - cells_before[row - 1]) ^ columns
  }

  differences == 0
}

simd fn count_up(edit rows: List<Int>, count: Size) {
  claim rows == old rows + range_list(0, count)

  for row in 0..count { rows.push(row) }
}

// The whole of a row, without its LF or CR LF.
pub fn Grid.row_span(self, text: [u8], row: Int) -> Span {
  start = @line_starts[row]
  next = if row < @lines { @line_starts[row + 1] } else { text.size }
  Span {
    start,
    end: if next - start >= 2 and text[next - 2] == '\r' { next - 2 } else { next - 1 },
  }
}

// One column's cells in a batch of rows. Each ends one byte before its `next`. After `count`
// rows, the last is repeated to fill a whole vector.
pub data Cells { starts: [Offset], nexts: [Offset], count: Size }
  where count <= starts.size <= batch, nexts.size == starts.size

pub fn Cells.span(self, at: Int) -> Span { Span { start: @starts[at], end: @nexts[at] - 1 } }

// A batch of good rows, which is crossed a column at a time.
pub type Walk {
  // The heap keeps these aligned for vectors, and the stack may not.
  rows: Box<Rows> = Box.of(Rows {}),
  has_run_out: Bool = true,
  count: Int where 0 <= it <= batch = 0,  // Of the rows, before the last is repeated.
  pub readonly columns_passed: Size = 0,
}

data Rows {
  // Where the cells start in the even columns, and in the odd ones.
  edges: [[Offset; batch]; 2] = [[0; batch]; 2],

  // Each row has some of the separators' bits at hand, from its base on. They're cleared as they're
  // passed, and are all fetched again when any row's have run out.
  bases: [Size; batch] = [0; batch],
  ahead: [u64; batch] = [u64(0); batch],
}

pub fn Walk.new() -> Walk { Walk {} }

// Goes to just before the first column, in the good rows from this place in `grid.rows`.
pub fn Walk.start(edit self, grid: Grid, first: Size) {
  require first < grid.rows.size

  rows = grid.rows[first..].first_items(batch)
  (@count, @columns_passed, @has_run_out) = (rows.size, 0, true)
  edit starts = @rows.edges[0]
  if rows[rows.size - 1] - rows[0] == rows.size - 1 {
    starts[..rows.size].copy_from(grid.line_starts[rows[0]..rows[0] + rows.size])
  } else {
    for k, row in rows { starts[k] = grid.line_starts[row] }
  }

  starts[rows.size..rows.size.round_up(lanes)].fill(starts[rows.size - 1])
}

// The column that the last step came to.
pub fn Walk.cells(self) -> Cells {
  filled = @count.round_up(lanes)
  Cells {
    starts: @rows.edges[(@columns_passed + 1) % 2][..filled],
    nexts: @rows.edges[@columns_passed % 2][..filled],
    count: @count,
  }
}

pub simd fn Walk.step(edit self, grid: Grid, text: [u8]) {
  require @columns_passed < grid.columns

  (count, side) = (@count.round_up(lanes), (@columns_passed + 1) % 2)
  edit rows = @rows
  var has_long_cell = false
  if @has_run_out {
    has_long_cell = not rows.fetch(grid.separators, 1 - side, count)
  }

  @has_run_out = not rows.advance(side, count)
  @columns_passed += 1
  if has_long_cell { @measure_long_cells(grid.separators) }
  if @columns_passed == grid.columns { @rows.drop_carriage_returns(text, side, count) }
}

type Side = Int where 0 <= it <= 1

// Returns whether every row has its next separator at hand, as `advance` does.
inline fn Rows.fetch(edit self, separators: [u8], side: Side, count: Int) -> Bool {
  var least = [u64.max_value(); lanes], at = 0
  while at + lanes <= count {
    var starts: [Size; lanes] = [0; lanes], ahead = [u64(0); lanes]
    for k in 0..lanes { ahead[k] = separators.load_le64(@edges[side][at + k] >> 3) }
    for k in 0..lanes { starts[k] = @edges[side][at + k] }
    for k in 0..lanes { ahead[k] >>= starts[k] & 7 }
    for k in 0..lanes { least[k] = min(least[k], ahead[k]) }
    for k in 0..lanes { @ahead[at + k] = ahead[k] }
    for k in 0..lanes { @bases[at + k] = starts[k] }
    at += lanes
  }

  masks.bitmask_x16(k => least[k] == 0) == 0
}

inline fn Rows.advance(edit self, side: Side, count: Int) -> Bool {
  var least = [u64.max_value(); lanes], at = 0
  while at + lanes <= count {
    var ahead = [u64(0); lanes]
    for k in 0..lanes { ahead[k] = @ahead[at + k] }
    for k in 0..lanes {
      @edges[side][at + k] = @bases[at + k] + (ahead[k] ^ (ahead[k] -% 1)).count_ones()
    }

    for k in 0..lanes { ahead[k] &= ahead[k] -% 1 }
    for k in 0..lanes { least[k] = min(least[k], ahead[k]) }
    for k in 0..lanes { @ahead[at + k] = ahead[k] }
    at += lanes
  }

  masks.bitmask_x16(k => least[k] == 0) == 0
}

// A cell that's longer than the bits at hand has come out as 64 bytes, with its separator.
fn Walk.measure_long_cells(edit self, separators: [u8]) {
  for k, edit next in @rows.edges[@columns_passed % 2][..@count] {
    if next - @rows.bases[k] < 64 { continue }
    var at = @rows.bases[k] >> 3
    var bits = separators.load_le64(at) & (u64.max_value() <<% (@rows.bases[k] & 7))
    while bits == 0 {
      at += 8
      bits = separators.load_le64(at)
    }

    next = 8 * at + bits.trailing_zeros() + 1
  }

  edit nexts = @rows.edges[@columns_passed % 2]
  nexts[@count..@count.round_up(lanes)].fill(nexts[@count - 1])
}

inline fn Rows.drop_carriage_returns(edit self, text: [u8], side: Side, count: Int) {
  for edit next in @edges[side][..count] {
    if next >= 2 and text[next - 2] == '\r' { next -= 1 }
  }
}
