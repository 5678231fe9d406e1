// Some whole rows of an export, and the numbers in them. A core loads one piece after another into
// the same memory.
import io
import ./grid { Cells, Grid, Walk, batch, lanes }
import ./numbers { Reader }

pub type Piece {
  buffer: List<u8>,
  size: Size = 0,
  pub readonly grid: Grid,
  readers: List<Reader>,   // One for each column.
  values: List<F64> = [],  // A column after another.
}

// It has room for this many bytes, and grows if it needs more.
pub fn Piece.new(columns: Size, room: Size) -> Piece {
  Piece {
    buffer: List.filled(room + 1 + numbers.padding, 0),
    grid: Grid.new(columns),
    readers: List.filled(columns, Reader.new()),
  }
}

// A reader only leaves a form that fails it, so it should start over now and then.
pub fn Piece.forget_forms(edit self) { @readers.fill(Reader.new()) }

pub fn Piece.load(edit self, file: io.File, start: Size, end: Size) {
  require start < end

  @size = end - start
  if @buffer.size < @size + 1 + numbers.padding {
    @buffer = List.filled(@size + 1 + numbers.padding, 0)
  }

  if file.read_at(start, edit @buffer[..@size]) < @size { fail file.error(:changed) }
  if @buffer[@size - 1] != '\n' {
    @buffer[@size] = '\n'
    @size += 1
  }

  @grid.scan(@buffer[..@size])
}

pub fn Piece.text(self) -> [u8] { @buffer[..@size] }

// Reads every cell of the good rows, for `column` to return.
pub fn Piece.read_columns(edit self) {
  stride = @stride()
  needed = stride * @grid.columns
  if @values.size < needed {
    @values = []  // This frees the old list first. The next piece may have a few more rows.
    @values = List.filled((needed + needed / 16).round_up(lanes), 0.0)
  }

  var walk = Walk.new()
  for first in 0..@grid.rows.size by batch {
    walk.start(@grid, first)
    for column in 0..@grid.columns {
      walk.step(@grid, @buffer)
      at = column * stride + first
      cells = walk.cells()
      @readers[column].read(@buffer, cells, edit @values[at..at + cells.starts.size])
    }
  }
}

// The values line up with `grid.rows`.
pub fn Piece.column(self, column: Size) -> [F64] {
  @values[column * @stride()..][..@grid.rows.size]
}

fn Piece.stride(self) -> Size { @grid.rows.size.round_up(lanes) }

// A column's cells as names, which line up with `grid.rows`.
pub fn Piece.names(self, column: Size) -> List<Text> {
  var walk = Walk.new(), found = List<Text>()
  for first in 0..@grid.rows.size by batch {
    walk.start(@grid, first)
    for _ in 0..=column { walk.step(@grid, @buffer) }
    cells = walk.cells()
    for at in 0..cells.count {
      found.push(numbers.read_name(cells.span(at).within(@buffer)))
    }
  }

  found
}

// Reads just these columns, and passes `f` each one's place among them, with a batch's first place
// in `grid.rows`, and its cells and values.
pub fn Piece.each_batch(self, columns: [Int], f: fn(Int, Size, Cells, [F64])) {
  require columns.is_sorted()

  var walk = Walk.new(), readers = List.filled(columns.size, Reader.new()), values = [0.0; batch]
  for first in 0..@grid.rows.size by batch {
    walk.start(@grid, first)
    for place, column in columns {
      for _ in walk.columns_passed..=column { walk.step(@grid, @buffer) }
      cells = walk.cells()
      readers[place].read(@buffer, cells, edit values[..cells.starts.size])
      f(place, first, cells, values)
    }
  }
}
