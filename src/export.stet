// Reads an export in pieces of whole rows, on all cores, so that its size doesn't set the memory
// used.
import cores
import csv
import io
import ./grid { Grid }
import ./numbers { Span }

// A piece, with the lists that are made from it, should fit in a core's own cache.
const usual_piece_bytes = 256 << 10

// A wide file gets larger pieces, so that each has enough rows to fill some vectors.
const piece_bytes_per_column = 1 << 10
const largest_piece_bytes = 8 << 20

pub type BadHeader = absent | not_csv | repeats(Text)

pub type Export {
  file: io.File,
  size: Size,
  body_start: Size,
  piece_bytes: Size,
  pub readonly header: List<u8>,   // as it's written
  pub readonly names: List<Text>,  // of the columns
}

pub type Piece { pub readonly text: List<u8>, pub readonly grid: Grid }

// Where the next piece starts. The header is row 1.
data Cursor { at: Size, row: Int }
data Lines { text: List<u8>, first_row: Int }

// Only tests set `piece_bytes`.
pub fn open(path: Path, piece_bytes: Size? = none) -> Export {
  file = io.open(path)
  size = file.size()
  var cursor = Cursor { at: 0, row: 1 }
  first = read_lines(file, size, edit cursor, usual_piece_bytes) else fail BadHeader.absent
  header_size = first_row_size(first.text)
  header = first.text[..header_size]
  names = column_names(header)
  Export {
    file,
    size,
    body_start: min(header_size, size),
    piece_bytes: piece_bytes
      else (names.size * piece_bytes_per_column).clamp(usual_piece_bytes, largest_piece_bytes),
    header: copy header.trim_end(),
    names,
  }
}

// Runs `f` on each piece below the header, and passes the results to `add` in the file's order. The
// pieces don't depend on the number of cores, so neither does the rounding of a sum.
pub fn Export.fold<S: Copy + Owned, R: Copy + Owned>(
  self,
  initial: S,
  f: concurrent fn(Piece) -> R,
  add: concurrent fn(edit S, take R),
) -> S {
  columns = @names.size
  @file.fail_if_changed(() => {
    (total, _) = cores.fold_stream(
      Cursor { at: @body_start, row: 2 },
      (edit cursor) => read_lines(@file, @size, edit cursor, @piece_bytes),
      :in_order,
      initial,
      (take lines) => {
        cells = Grid.of(lines.text, columns, lines.first_row)
        f(Piece { text: take lines.text, grid: cells })
      },
      (edit total, take part) => add(edit total, part),
    )

    total
  })
}

// Passes `f` the cells of each of these columns, which line up with `grid.rows`.
pub fn Piece.each_column(self, from: Size, to: Size, f: fn([F64], [Span])) {
  var spans = List.filled(@grid.rows.size, Span { start: 0, end: 0 })
  var values = List.filled(spans.size, 0.0)
  for column in from..to {
    @grid.find_column(@text, column, edit spans)
    numbers.read_cells(@text, spans, edit values)
    f(values, spans)
  }
}

// Reads about `piece_bytes` of whole rows, or more if it takes that to get one.
fn read_lines(file: io.File, size: Size, edit cursor: Cursor, piece_bytes: Size) -> Lines? {
  left = size - cursor.at
  if left == 0 { return none }

  var wanted = min(piece_bytes, left)
  loop {
    var text = file.read_exact(cursor.at, wanted) else fail file.error(:changed)
    (rows, end) = grid.whole_rows(text)
    first_row = cursor.row
    if wanted == left {
      if text.last() != '\n' { text.push('\n') }
      cursor.at = size
      return Lines { text, first_row }
    }

    if rows > 0 {
      text.truncate(end)
      cursor = Cursor { at: cursor.at + end, row: first_row + rows }
      return Lines { text, first_row }
    }

    wanted = min(2 * wanted, left)
  }
}

fn first_row_size(text: [u8]) -> Size {
  var is_quoted = false
  for at, byte in text {
    if byte == '"' { is_quoted = not is_quoted }
    if byte == '\n' and not is_quoted { return at + 1 }
  }

  text.size
}

fn column_names(header: [u8]) -> List<Text> {
  rows = csv.rows(header.utf8_lossy(), ',') catch _ { fail BadHeader.not_csv }
  cells = rows.first() else fail BadHeader.absent
  var names = Set<Text>()
  for at, written in cells {
    name: Text = if written.is_blank() { "column {at + 1}" } else { written.trim() }
    if names.has(name) { fail BadHeader.repeats(name) }
    names.add(name)
  }

  names.keys()
}

BadHeader is Shown {
  fn text(self) -> Text {
    match self {
      :absent => "the file has no header row"
      :not_csv => "the header row isn't valid CSV"
      :repeats(name) => "the header row has two columns named {name}"
    }
  }
}
