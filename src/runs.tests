import ./columns { awkward_column, rows_for }

fn plain_runs(values: [F64], rows: [Int]) -> Runs? {
  var all = List<Run>()
  for at, value in values {
    if not value.is_finite() { continue }
    if all.last()?.value == value {
      all[all.size - 1].length += 1
    } else {
      all.push(Run { value, length: 1, row: rows[at] })
    }
  }

  greatest = try all.map(run => run.length).max()
  Runs {
    first: all[0],
    last: all[all.size - 1],
    longest: try all.first_where(run => run.length == greatest),
  }
}

test "the runs match a plain list of them, however the column is cut" (
  seed: u32,
  size: u8,
  piece_size: u8,
) {
  values = awkward_column(seed, size)
  rows = rows_for(values)
  step = 1 + Int(piece_size)
  var whole: Runs? = none, at = 0
  for piece in values.chunks(step) {
    whole = join(whole, Runs.of(piece, rows[at..at + piece.size]))
    at += piece.size
  }

  expect whole == plain_runs(values, rows)
}

test "a run goes on across missing cells" {
  values = [1.0, 4.0, cell.missing, 4.0, 4.0, 2.0]
  expect Runs.of(values, [2, 3, 4, 5, 6, 7])?.longest == Run { value: 4.0, length: 3, row: 3 }
}
