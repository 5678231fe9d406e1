import random
import ./columns { awkward_column, rows_for }

fn plain_runs(values: [F64], rows: [Int]) -> Runs? {
  var all = List<Run>()
  for at, value in values {
    if not value.is_finite() { continue }
    if all.last()?.value == value {
      all[all.size - 1].length += 1
    } else {
      all.push(Run { value, length: 1, row: rows[at] })
    }
  }

  overall = try first_longest(all)
  ordinary = all.filter(run => not placeholders.is_known(run.value))
  Runs {
    first: all[0],
    last: all[all.size - 1],
    longest: Longest {
      overall,
      ordinary: first_longest(ordinary),
      nonzero: first_longest(ordinary.filter(run => run.value != 0.0)),
    },
  }
}

fn first_longest(all: [Run]) -> Run? {
  greatest = all.map(run => run.length).max()
  all.first_where(run => run.length == greatest)
}

test "the runs match a plain list of them, however the column is cut" (
  seed: u32,
  size: u8,
  piece_size: u8,
) {
  values = awkward_column(seed, size)
  rows = rows_for(values)
  step = 1 + Int(piece_size)
  var whole: Runs? = none, at = 0
  for piece in values.chunks(step) {
    whole = join(whole, Runs.of(piece, rows[at..at + piece.size]))
    at += piece.size
  }

  expect whole == plain_runs(values, rows)
}

test "a run goes on across missing cells" {
  values = [1.0, 4.0, cell.missing, 4.0, 4.0, 2.0]
  expect Runs.of(values, [2, 3, 4, 5, 6, 7])?.longest.overall
    == Run { value: 4.0, length: 3, row: 3 }
}

test "a placeholder ends a run of an ordinary value" {
  values = [4.0, 4.0, 9999.0, 9999.0, 9999.0, 4.0, 4.0]
  expect Runs.of(values, rows_for(values))?.longest.ordinary
    == Run { value: 4.0, length: 2, row: 2 }
}

test "a few runs and gaps among many different numbers match a plain list of runs" (
  seed: u32,
  size: u8,
) {
  var rng = random.new(seed), values = List.filled_by(3 * Int(size), at => F64(at))
  for at in 1..values.size {
    if rng.chance(0.02) { values[at] = values[max(at - 1 - rng.below(3), 0)] }
    if rng.chance(0.03) {
      values[at] = if rng.chance(0.9) { cell.missing } else { cell.text }
    }

    if at > 1 and values[at - 1] == values[at - 2] and rng.chance(0.5) {
      values[at] = values[at - 1]
    }
  }

  rows = rows_for(values)
  expect Runs.of(values, rows) == plain_runs(values, rows)

  for at in 0..values.size {
    if rng.chance(0.01) {
      values[at..min(at + rng.below(9), values.size)].fill([-9999.0, 999.9, 0.0][rng.below(3)])
    }
  }

  expect Runs.of(values, rows) == plain_runs(values, rows)
}

test "the vector search finds a run anywhere by itself, across up to three gaps" {
  (length, gaps) = (each(2, 3), each(0..4))
  for start in 4..80 - length - gaps {
    var values = List.filled_by(80, at => F64(at))
    values[start..start + length + gaps].fill(0.5)
    values[start + 1..start + 1 + gaps].fill(cell.missing)
    rows = rows_for(values)
    var longest = Longest.of(Run { value: 1.0, length: length - 1, row: 0 })
    expect search_while_repeats_are_rare(values, rows, 0, edit longest) == values.size
    expect longest.overall == Run { value: 0.5, length, row: rows[start] }
  }
}
