// Reads an export in pieces of whole rows, on all cores, so that its size doesn't set the memory
// used.
import cores
import csv
import io
import system { FileTime }
import ./cutting { Cutting }
import ./piece { Piece }

// A piece, with the lists that are made from it, should fit in a core's own cache.
const usual_piece_bytes = 256 << 10

// A wide file gets larger pieces, so that each has enough rows to fill some vectors.
const piece_bytes_per_column = 1 << 10
const largest_piece_bytes = 8 << 20

// A coarse piece has about 16,000 rows, so that it still has a good many for each group.
const coarse_bytes_per_column = 128 << 10

// Handing out several pieces at once saves time, but their figures are all held until they're
// added.
const most_pieces_per_stretch = 8
const columns_per_stretch = 128

const header_window_bytes = 4 << 10
const byte_order_mark = "\u{feff}"

pub type BadHeader = absent | not_csv | repeats(Text)

pub type Export {
  file: io.File,
  size: Size,
  modified: FileTime,
  body_start: Size,
  piece_bytes: Size,
  coarse_piece_bytes: Size,
  pub readonly header: List<u8>,   // as it's written
  pub readonly names: List<Text>,  // of the columns
}

// How large the pieces are. Coarse ones are handed out one at a time.
pub type Grain = fine | coarse

// Some pieces that come one after another, which one core reads. The header is row 1.
pub data Stretch { start: Size, first_row: Int, cutting: Cutting, grain: Grain }

// What was made of a piece, and how many rows it has, including the blank and the bad.
data Part<R> { made: R, rows: Size }

// What's been made of the file so far.
data Progress<S> { total: S, stretches: List<Stretch> = [], next_row: Int = 2 }

type WrongGuess {}

// A core leaves its piece here between stretches, so that the memory needn't be made and cleared
// again.
type Shelf { spares: List<Piece> = [] }

fn Shelf.take_one(edit self) -> Piece? { @spares.pop() }
fn Shelf.put(edit self, take spare: Piece) { @spares.push(spare) }

locked port Spares = Shelf { take_one, put }

// Only tests set `piece_bytes`.
pub fn open(path: Path, piece_bytes: Size? = none) -> Export {
  file = io.open(path)
  (size, modified) = (file.size(), file.stat().modified)
  if size == 0 { fail BadHeader.absent }

  // A quote just after the mark is still at a cell's start.
  has_mark = cutting.read(file, 0, min(byte_order_mark.size, size)).starts_with(byte_order_mark)
  start = if has_mark { byte_order_mark.size } else { 0 }

  // A failed download can be nothing but NULs, which would make all of it the header.
  if cutting.row_has_nul(file, size, start) { fail BadHeader.not_csv }
  end = Cutting.counted.piece_end(file, size, start, header_window_bytes)
  var first = cutting.read(file, 0, end)
  if first.last() != '\n' { first.push('\n') }
  header = first[..first_row_size(first)]
  names = column_names(header)
  Export {
    file,
    size,
    modified,
    body_start: min(header.size, size),
    piece_bytes: piece_bytes
      else (names.size * piece_bytes_per_column).clamp(usual_piece_bytes, largest_piece_bytes),
    coarse_piece_bytes: piece_bytes
      else (names.size * coarse_bytes_per_column).clamp(usual_piece_bytes, largest_piece_bytes),
    header: copy header.trim_end(),
    names,
  }
}

// Runs `f` on each piece below the header, and passes the results to `add` in the file's order. The
// pieces don't depend on the number of cores, so neither does the rounding of a sum.
//
// A piece numbers its rows from 0. The stretches are for `read_again`.
pub fn Export.fold<S: Copy + Owned, R: Copy + Owned>(
  self,
  initial: S,
  f: concurrent fn(edit Piece) -> R,
  add: concurrent fn(edit S, take R),
  grain: Grain = :fine,
) -> (S, List<Stretch>) {
  Progress { total, stretches, .. } = @fail_if_changed(() => {
    with Spares = Shelf {} {
      @fold_by(:guessed, grain, initial, f, add) catch WrongGuess(_) {
        @fold_by(:counted, grain, initial, f, add) catch WrongGuess(_) {
          fail @file.error(:changed)
        }
      }
    }
  })

  (total, stretches)
}

fn Export.fold_by<S: Copy + Owned, R: Copy + Owned>(
  self,
  how: Cutting,
  grain: Grain,
  initial: S,
  f: concurrent fn(edit Piece) -> R,
  add: concurrent fn(edit S, take R),
) -> Progress<S> {
  (progress, _) = cores.fold_stream(
    @body_start,
    (edit start) => {
      if start == @size { return none }
      cuts = @cuts(start, how, grain)
      start = cuts[cuts.size - 1]
      cuts
    },
    :in_order,
    Progress { total: initial },
    (take cuts) => {
      var parts = List<Part<R>>()
      @each_piece(cuts, (edit piece) => parts.push(Part {
        made: f(edit piece),
        rows: piece.grid.lines,
      }))

      (cuts[0], parts)
    },
    (edit progress, take done) => {
      (start, parts) = take done
      progress.stretches.push(Stretch { start, first_row: progress.next_row, cutting: how, grain })
      for Part { made, rows } in take parts {
        add(edit progress.total, made)
        progress.next_row += rows
      }
    },
  )

  progress
}

// Returns what `f` makes of each piece of these stretches, given the number of its first row.
pub fn Export.read_again<R: Copy + Owned>(
  self,
  stretches: [Stretch],
  f: concurrent fn(edit Piece, Int) -> R,
) -> List<R> {
  made = with Spares = Shelf {} {
    @fail_if_changed(() => cores.map(stretches, stretch => {
      var parts = List<R>(), first_row = stretch.first_row
      @each_piece(@cuts(stretch.start, stretch.cutting, stretch.grain), (edit piece) => {
        parts.push(f(edit piece, first_row))
        first_row += piece.grid.lines
      }) catch WrongGuess(_) {
        fail @file.error(:changed)
      }

      parts
    }))
  }

  made.flatten()
}

// The header and both passes have to be of the same contents, so this counts any change since the
// file was opened.
fn Export.fail_if_changed<T: Owned>(self, pass: fn() -> T fails io.Error) -> T {
  made = pass()
  now = @file.stat()
  if now.size != @size or now.modified != @modified { fail @file.error(:changed) }
  made
}

// Where each piece of a stretch starts, and then where the last one ends.
fn Export.cuts(self, start: Size, how: Cutting, grain: Grain) -> List<Size> {
  (pieces, bytes) = match grain {
    :fine => ((columns_per_stretch / @names.size).clamp(1, most_pieces_per_stretch), @piece_bytes)
    :coarse => (1, @coarse_piece_bytes)
  }

  var cuts: List<Size> = [start], end = start
  while cuts.size <= pieces and end < @size {
    end = how.piece_end(@file, @size, end, bytes)
    cuts.push(end)
  }

  cuts
}

fn Export.each_piece(self, cuts: [Size], f: fn(edit Piece)) {
  var piece = Spares.take_one() else Piece.new(@names.size, room: min(@piece_bytes, @size))
  piece.forget_forms()
  for at in 1..cuts.size {
    piece.load(@file, cuts[at - 1], cuts[at])
    if piece.grid.ends_in_quotes and cuts[at] < @size { fail WrongGuess {} }
    f(edit piece)
  }

  Spares.put(piece)
}

fn first_row_size(text: [u8]) -> Size {
  var is_quoted = false
  for at, byte in text {
    if byte == '"' { is_quoted = not is_quoted }
    if byte == '\n' and not is_quoted { return at + 1 }
  }

  text.size
}

fn column_names(header: [u8]) -> List<Text> {
  rows = csv.rows(header.utf8_lossy(), ',') catch _ { fail BadHeader.not_csv }
  cells = rows.first() else fail BadHeader.absent
  var names = Set<Text>()
  for at, written in cells {
    name: Text = if written.is_blank() { "column {at + 1}" } else { written.trim() }
    if names.has(name) { fail BadHeader.repeats(name) }
    names.add(name)
  }

  names.keys()
}

BadHeader is Shown {
  fn text(self) -> Text {
    match self {
      :absent => "the file has no header row"
      :not_csv => "the header row isn't valid CSV"
      :repeats(name) => "the header row has two columns named {name}"
    }
  }
}
