// All that one pass over an export finds out about its rows, or about some of them.
import ./cell
import ./export { Export, Stretch }
import ./grid
import ./piece { Piece }
import ./placeholders { Neighbors, Sighting }
import ./runs { Runs }
import ./summary { Folded, Summary }

pub data Column {
  summary: Summary = Summary.empty(),
  runs: Runs? = none,
  sightings: List<Sighting> = [],
  neighbors: Neighbors = Neighbors.empty(),

  // This leaves out the sighted placeholders, which would swamp every other sign of drift.
  ordinary: Summary = Summary.empty(),
}

// `rows` counts the good rows, which are the only ones that the columns describe.
pub type Profile {
  pub readonly rows: Int = 0,
  pub readonly bad_rows: Int = 0,
  pub readonly columns: List<Column>,
  pub readonly stretches: List<Stretch> = [],
  next_row: Size,  // The number of the line that would come next.
}
  // Each field counts each good row once: as a number, as missing or as text.
  claim every column in @columns { column.cell_count() == @rows }
  // The cells are in their rows' order, so the first of two that tie has the lower row number.
  claim every column in @columns { grid.are_in_order(column.summary.cells.rows, @next_row) }

spec fn Column.cell_count(self) -> Int {
  @summary.tally.numbers + @summary.tally.missing + @summary.tally.text
}

// No number that was read beats an extreme, or ties with it in an earlier row.
pub proof fn earliest_row_wins(whole: Profile) {
  claim every column in whole.columns { column.summary.has_unbeaten_extremes() }
}

pub fn Profile.of(source: Export) -> Profile {
  (whole, stretches) = source.fold(
    Profile.of_header(source.names.size),
    (edit piece) => of_piece(edit piece),
    (edit whole, take part) => whole.add(part),
  )

  Profile { ..whole, stretches }
}

// The header is row 1.
pub fn Profile.of_header(columns: Size) -> Profile {
  claim (result.rows, result.bad_rows, result.next_row) == (0, 0, 2)

  Profile { columns: List.filled(columns, Column {}), next_row: 2 }
}

fn of_piece(edit piece: Piece) -> Profile {
  claim result.rows == piece.grid.rows.size and result.bad_rows == piece.grid.bad_rows.size
  claim result.columns.size == piece.grid.columns and result.next_row == piece.grid.lines
  claim every at, column in result.columns {
    identical(column.summary.cells, Folded { values: piece.column(at), rows: piece.grid.rows })
  }

  piece.read_columns()
  columns = List.filled_by(piece.grid.columns, at => Column.of(piece.column(at), piece.grid.rows))
  Profile {
    rows: piece.grid.rows.size,
    bad_rows: piece.grid.bad_rows.size,
    columns,
    next_row: piece.grid.lines,
  }
}

// Its cells are just the piece's at these places, in order and with their own row numbers.
pub spec fn Profile.is_of_some(self, piece: Piece, places: [Int]) -> Bool {
  @rows == places.size and @columns.size == piece.grid.columns and every at, column in @columns {
    cells = column.summary.cells
    cells.values.size == places.size and every k, place in places {
      identical(cells.values.get(k), piece.column(at).get(place))
        and cells.rows.get(k) == piece.grid.rows.get(place)
    }
  }
}

// Only the good rows at these places in `grid.rows`, of a piece whose columns have been read.
pub fn Profile.of_some(piece: Piece, places: [Int]) -> Profile {
  proved require grid.are_in_order(places, piece.grid.rows.size)
  claim result.is_of_some(piece, places)

  rows = places.map(place => piece.grid.rows[place])
  columns = List.filled_by(piece.grid.columns, at => {
    values = piece.column(at)
    Column.of(places.map(place => values[place]), rows)
  })

  Profile { rows: places.size, columns, next_row: piece.grid.lines }
}

// It has the cells of `earlier`, and then those of `later`, whose row 0 has become `first_row`.
pub spec fn Profile.continues(self, earlier: Profile, later: Profile, first_row: Int) -> Bool {
  @rows == earlier.rows + later.rows
    and @columns.size == earlier.columns.size
    and @columns.size == later.columns.size
    and every at, column in @columns {
      column.continues(earlier.columns[at], later.columns[at], first_row)
    }
}

// Adds `later`, whose row 0 becomes `first_row`. None of the lines between them is this one's.
pub fn Profile.add_from(edit self, first_row: Size, take later: Profile) {
  require first_row >= @next_row
  claim @continues(old self, old later, first_row)

  @next_row = first_row
  @add(later)
}

// `later` numbers its rows from 0, which becomes this one's `next_row`.
fn Profile.add(edit self, take later: Profile) {
  require later.columns.size == @columns.size
  claim @rows == old @rows + old later.rows and @bad_rows == old @bad_rows + old later.bad_rows
  claim @columns.size == old @columns.size and @next_row == old @next_row + old later.next_row
  claim every at, column in @columns {
    column.continues((old @columns)[at], (old later.columns)[at], old @next_row)
  }

  first_row = @next_row
  @next_row += later.next_row
  @rows += later.rows
  @bad_rows += later.bad_rows
  var added = take later.columns
  spec pieces = added
  for at, edit column in added {
    invariant @columns.size == pieces.size and added.size == pieces.size
    invariant every i in 0..at {
      @columns[i].continues((old @columns)[i], pieces[i], first_row)
        and @columns[i].cell_count() == @rows
        and grid.are_in_order(@columns[i].summary.cells.rows, @next_row)
    }

    invariant every i in at..pieces.size {
      identical(@columns[i], (old @columns)[i]) and identical(added[i], pieces[i])
    }

    column.move_down(first_row)
    @columns[at].add(column)
  }
}

spec fn Column.continues(self, earlier: Column, later: Column, first_row: Int) -> Bool {
  continues(@summary, earlier.summary, later.summary, first_row)
    and continues(@ordinary, earlier.ordinary, later.ordinary, first_row)
}

// It sums up the cells of `earlier`, and then those of `later`, whose row 0 has become `first_row`.
spec fn continues(whole: Summary, earlier: Summary, later: Summary, first_row: Int) -> Bool {
  identical(whole.cells, earlier.cells.then(later.cells.moved_down(first_row)))
    and whole.has_joined_shape(earlier, later)
}

pub fn Column.of(values: [F64], rows: [Int]) -> Column {
  claim identical(result.summary.cells, Folded { values, rows })
  claim result.cell_count() == rows.size

  // The ordinary cells are the same, but for the known placeholders, which are made missing.
  claim result.ordinary.cells.rows == rows
  claim every at, value in values {
    identical(
      result.ordinary.cells.values[at],
      if placeholders.is_known(value) { cell.missing } else { value },
    )
  }

  summary = Summary.of(values, rows)
  (some(low), some(high)) = (summary.tally.lowest, summary.tally.highest)
    else return Column { summary, ordinary: summary }
  candidates = placeholders.candidates(values, low.value, high.value)
  sightings = placeholders.find(values, candidates)
  prove every value in values {
    if value.is_finite() { low.value <= value <= high.value }
  }

  prove every value in values {
    placeholders.is_sighted(value, sightings) == placeholders.is_known(value)
  }

  (ordinary, neighbors) = if sightings.is_empty() {
    (summary, Neighbors.among(values, candidates))
  } else {
    rest = placeholders.without(values, sightings)
    (Summary.of(rest, rows), Neighbors.among(rest, candidates))
  }

  found = Runs.of(values, rows, may_have_text: summary.tally.text > 0)
  Column { summary, runs: found, sightings, neighbors, ordinary }
}

fn Column.move_down(edit self, rows: Int) {
  claim identical(@summary.cells, (old @summary.cells).moved_down(rows))
  claim identical(@ordinary.cells, (old @ordinary.cells).moved_down(rows))
  claim identical((@summary.shape, @ordinary.shape), (old @summary.shape, old @ordinary.shape))

  @summary.move_down(rows)
  @ordinary.move_down(rows)
  if edit @runs is some(found) { found.move_down(rows) }
}

fn Column.add(edit self, later: Column) {
  claim identical(@summary.cells, (old @summary.cells).then(later.summary.cells))
  claim identical(@ordinary.cells, (old @ordinary.cells).then(later.ordinary.cells))
  claim @summary.has_joined_shape(old @summary, later.summary)
  claim @ordinary.has_joined_shape(old @ordinary, later.ordinary)

  @summary.add(later.summary)
  placeholders.add(edit @sightings, later.sightings)
  @neighbors.add(later.neighbors)
  @ordinary.add(later.ordinary)
  @runs = runs.join(@runs, later.runs)
}

// A field is numeric if it has more numbers than text.
pub fn is_numeric(numbers: Int, text: Int) -> Bool { numbers > text }
