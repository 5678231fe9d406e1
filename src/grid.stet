// Finds the rows and cells of CSV text, 64 bytes at a time.
//
// A comma or a newline separates cells if an even number of quotes come before it.
import masks
import ./numbers { Span }

// A row with the wrong number of cells, or with a quote where CSV allows none.
pub data BadRow { row: Int, span: Span }

// The cells of some whole rows. Blank lines have row numbers, but are neither good nor bad.
pub type Grid {
  pub readonly columns: Size,
  starts: List<Size>,                 // Where each cell starts, and then where another would.
  first_cells: List<Size> = [],       // For each good row, its first cell's place in `starts`.
  pub readonly rows: List<Int> = [],  // For each good row, its number.
  pub readonly bad_rows: List<BadRow> = [],
  pub readonly lines: Size,  // How many rows there are of any kind.
  pub readonly ends_in_quotes: Bool = false,
}

// `text` ends with a newline. Its first row is row 0.
pub fn Grid.of(text: [u8], columns: Size) -> Grid {
  require text.last() == '\n'

  Separators { starts, row_ends, stray_quotes } = take separators(text)
  var grid = Grid { columns, starts, lines: row_ends.size }, first: Size = 0, strays_seen = 0
  for row, end in row_ends {
    span = line_span(text, grid.starts[first], grid.starts[end])
    var is_good = end - first == columns
    while stray_quotes.get(strays_seen) is some(at) and at < span.end {
      is_good = false
      strays_seen += 1
    }

    if is_good {
      grid.first_cells.push(first)
      grid.rows.push(row)
    } else if span.start < span.end {
      grid.bad_rows.push(BadRow { row, span })
    }

    first = end
  }

  // A quote that's never closed makes one row of all the rest.
  if grid.starts[first] < text.size {
    span = line_span(text, grid.starts[first], text.size)
    grid.bad_rows.push(BadRow { row: row_ends.size, span })
    grid.ends_in_quotes = true
  }

  grid
}

// Sets `spans` to the cell that each good row has in this column.
pub fn Grid.find_column(self, text: [u8], column: Size, edit spans: [Span]) {
  require column < @columns, spans.size == @first_cells.size

  for at, first in @first_cells {
    (start, next) = (@starts[first + column], @starts[first + column + 1])
    spans[at] = if column == @columns - 1 {
      line_span(text, start, next)
    } else {
      Span { start, end: next - 1 }
    }
  }
}

// The whole of the good row at this place in `rows`.
pub fn Grid.row_span(self, text: [u8], at: Int) -> Span {
  line_span(text, @starts[@first_cells[at]], @starts[@first_cells[at] + @columns])
}

// From `start` up to the LF or CR LF that comes just before `next`.
inline fn line_span(text: [u8], start: Size, next: Size) -> Span {
  Span {
    start,
    end: if next - start >= 2 and text[next - 2] == '\r' { next - 2 } else { next - 1 },
  }
}

// Where the last whole row ends. `is_quoted` says whether the text starts in quotes, and then
// whether it ends in them.
pub simd fn last_row_end(text: [u8], edit is_quoted: Bool) -> Size? {
  var end: Size = 0
  each_block(text, edit is_quoted, (at, block) => {
    if block.newlines != 0 { end = at + block.newlines.bit_width() }
  })

  if end == 0 { none } else { end }
}

// `row_ends` has, for each row, the place in `starts` of the cell after its last.
data Separators { starts: List<Size>, row_ends: List<Size>, stray_quotes: List<Size> }

simd fn separators(text: [u8]) -> Separators {
  var starts: List<Size> = [0], row_ends = List<Size>(), stray_quotes = List<Size>()
  var is_quoted = false
  each_block(text, edit is_quoted, (at, block) => {
    both = block.commas | block.newlines
    each_bit(block.newlines, k => row_ends.push(starts.size - 1 + (both <<% (63 - k)).count_ones()))
    each_bit(both, k => starts.push(at + k + 1))
    each_bit(block.opening_quotes, k => if not may_open(text, at + k) { stray_quotes.push(at + k) })
    each_bit(block.closing_quotes, k => if not may_close(text, at + k) {
      stray_quotes.push(at + k)
    })
  })

  stray_quotes.sort()
  Separators { starts, row_ends, stray_quotes }
}

// A doubled quote inside a cell counts as one that closes and one that opens.
fn may_open(text: [u8], at: Size) -> Bool { at == 0 or text[at - 1] is ',' | '\n' | '"' }

fn may_close(text: [u8], at: Size) -> Bool {
  text[at + 1..] is [',' | '\n' | '"', ..] | ['\r', '\n', ..]
}

// A bit for each of 64 bytes. Commas and newlines inside quotes are left out.
data Block { commas: u64, newlines: u64, opening_quotes: u64, closing_quotes: u64 }

// Passes `f` each block of the text, and where it starts.
inline fn each_block(text: [u8], edit is_quoted: Bool, f: fn(Size, Block)) {
  var at: Size = 0
  while at + 64 <= text.size {
    f(at, classify(text[at..at + 64], edit is_quoted))
    at += 64
  }

  var last = [u8(0); 64]
  last[..text.size - at].copy_from(text[at..])
  f(at, classify(last, edit is_quoted))
}

inline fn classify(bytes: [u8], edit is_quoted: Bool) -> Block {
  require bytes.size == 64

  quotes = masks.bitmask_x64(k => bytes[k] == '"')
  var inside = quotes
  if quotes != 0 {
    // This leaves in each bit whether the quotes up to it are odd in number.
    for step in 0..6 { inside ^= inside <<% (1 << step) }
  }

  if is_quoted { inside = ~inside }
  is_quoted = (inside >> 63) != 0
  Block {
    commas: masks.bitmask_x64(k => bytes[k] == ',') & ~inside,
    newlines: masks.bitmask_x64(k => bytes[k] == '\n') & ~inside,
    opening_quotes: quotes & inside,
    closing_quotes: quotes & ~inside,
  }
}

inline fn each_bit(mask: u64, f: fn(masks.Lane64)) {
  var left = mask
  while left != 0 {
    f(left.trailing_zeros())
    left = masks.clear_first_set_bit(left)
  }
}
