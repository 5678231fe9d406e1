// All that one pass over an export finds out.
import ./export { Export, Piece }
import ./runs { Runs }
import ./summary { Summary }

pub data Column { summary: Summary = Summary {}, runs: Runs? = none }

// `rows` counts the good rows, which are the only ones that the columns describe.
pub data Profile { rows: Int = 0, bad_rows: Int = 0, columns: List<Column> }

pub fn Profile.of(source: Export) -> Profile {
  source.fold(
    Profile { columns: List.filled(source.names.size, Column {}) },
    piece => of_piece(piece),
    (edit whole, take part) => whole.add(part),
  )
}

fn of_piece(piece: Piece) -> Profile {
  var columns = List<Column>()
  piece.each_column((_, values, _) => columns.push(Column.of(values, piece.grid.rows)))
  Profile { rows: piece.grid.rows.size, bad_rows: piece.grid.bad_rows.size, columns }
}

fn Profile.add(edit self, later: Profile) {
  @rows += later.rows
  @bad_rows += later.bad_rows
  for at, column in later.columns { @columns[at].add(column) }
}

pub fn Column.of(values: [F64], rows: [Int]) -> Column {
  Column { summary: Summary.of(values, rows), runs: Runs.of(values, rows) }
}

fn Column.add(edit self, later: Column) {
  @summary.add(later.summary)
  @runs = runs.join(@runs, later.runs)
}

// A field is numeric if it has more numbers than text.
pub fn Column.is_numeric(self) -> Bool { @summary.tally.numbers > @summary.tally.text }
