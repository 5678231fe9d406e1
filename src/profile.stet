// All that one pass over an export finds out.
import ./export { Export, Stretch }
import ./piece { Piece }
import ./placeholders { Sighting }
import ./runs { Runs }
import ./summary { Summary }

pub data Column {
  summary: Summary = Summary {},
  runs: Runs? = none,
  sightings: List<Sighting> = [],

  // This leaves out the sighted placeholders, which would swamp every other sign of drift.
  ordinary: Summary = Summary {},
}

// `rows` counts the good rows, which are the only ones that the columns describe.
pub data Profile {
  rows: Int = 0,
  bad_rows: Int = 0,
  columns: List<Column>,
  stretches: List<Stretch> = [],
}

pub fn Profile.of(source: Export) -> Profile {
  (whole, stretches) = source.fold(
    Profile { columns: List.filled(source.names.size, Column {}) },
    (edit piece) => of_piece(edit piece),
    (edit whole, take part, first_row) => whole.add(part, first_row),
  )

  Profile { ..whole, stretches }
}

fn of_piece(edit piece: Piece) -> Profile {
  piece.read_columns()
  columns = List.filled_by(piece.grid.columns, at => Column.of(piece.column(at), piece.grid.rows))
  Profile { rows: piece.grid.rows.size, bad_rows: piece.grid.bad_rows.size, columns }
}

// `later` numbers its rows from 0, which is row `first_row` of the file.
fn Profile.add(edit self, take later: Profile, first_row: Int) {
  @rows += later.rows
  @bad_rows += later.bad_rows
  for at, edit column in later.columns {
    column.move_down(first_row)
    @columns[at].add(column)
  }
}

pub fn Column.of(values: [F64], rows: [Int]) -> Column {
  summary = Summary.of(values, rows)
  (some(low), some(high)) = (summary.tally.lowest, summary.tally.highest)
    else return Column { summary, ordinary: summary }
  sightings = placeholders.find(values, low.value, high.value)
  ordinary = if sightings.is_empty() {
    summary
  } else {
    Summary.of(placeholders.without(values, sightings), rows)
  }

  found = Runs.of(values, rows, may_have_text: summary.tally.text > 0)
  Column { summary, runs: found, sightings, ordinary }
}

fn Column.move_down(edit self, rows: Int) {
  @summary.tally.move_down(rows)
  @ordinary.tally.move_down(rows)
  if edit @runs is some(found) { found.move_down(rows) }
}

fn Column.add(edit self, later: Column) {
  @summary.add(later.summary)
  placeholders.add(edit @sightings, later.sightings)
  @ordinary.add(later.ordinary)
  @runs = runs.join(@runs, later.runs)
}

// A field is numeric if it has more numbers than text.
pub fn is_numeric(numbers: Int, text: Int) -> Bool { numbers > text }
