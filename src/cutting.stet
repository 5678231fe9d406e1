// Finds where to cut an export into pieces of whole rows.
//
// A piece has the whole rows that fit in its window of the file. If none does, the window doubles.
import io
import ./marks { Quoting }

// A newline ends a row unless it's in quotes, which takes reading all the bytes before it to know.
// Few exports have such a newline, so it's quicker to guess that a window's last one ends a row,
// and to let the core that reads the piece check.
pub type Cutting = guessed | counted

const first_look_bytes = 512
const largest_look_bytes = 64 << 10

// Where the piece that begins at `start` ends, in a file of `size` bytes.
pub fn Cutting.piece_end(self, file: io.File, size: Size, start: Size, window: Size) -> Size {
  require window > 0

  var from = start, to = start + window, quoting = Quoting {}
  while to < size {
    found = match self {
      :guessed => last_line_end(file, from, to)
      :counted => last_row_end(file, from, to, edit quoting)
    }

    if found is some(end) { return end }
    (from, to) = (to, start + 2 * (to - start))
  }

  size
}

// Whether the row that begins at `start` has a NUL byte. It holds only a little of it at a time.
pub fn row_has_nul(file: io.File, size: Size, start: Size) -> Bool {
  var quoting = Quoting {}
  for from in start..size by largest_look_bytes {
    text = read(file, from, min(from + largest_look_bytes, size))
    (before, after) = text.cut(0)
    if marks.last_row_end(before, edit quoting) is not none { return false }
    if after is not none { return true }
  }

  false
}

fn last_line_end(file: io.File, from: Size, to: Size) -> Size? {
  var end = to, look = first_look_bytes
  while end > from {
    start = max(from, end - look)
    if read(file, start, end).find_last('\n') is some(at) { return start + at + 1 }
    (end, look) = (start, min(2 * look, largest_look_bytes))
  }

  none
}

fn last_row_end(file: io.File, from: Size, to: Size, edit quoting: Quoting) -> Size? {
  var found: Size? = none
  for start in from..to by largest_look_bytes {
    text = read(file, start, min(start + largest_look_bytes, to))
    if marks.last_row_end(text, edit quoting) is some(end) { found = start + end }
  }

  found
}

pub fn read(file: io.File, start: Size, end: Size) -> List<u8> {
  file.read_exact(start, end - start) else fail file.error(:changed)
}
