import ./columns { awkward_column, rows_for }

fn tally_of(values: [F64], rows: [Int]) -> Tally { Tally.of(values, rows).0 }

// Unlike `==`, this tells 0 from -0.
fn is_same(a: Tally, b: Tally) -> Bool {
  a == b
    and a.lowest?.value.bits() == b.lowest?.value.bits()
    and a.highest?.value.bits() == b.highest?.value.bits()
}

test "the vector tally matches the plain loop, however the column is cut" (
  seed: u32,
  size: u8,
  cut: u8,
) {
  values = awkward_column(seed, size)
  rows = rows_for(values)
  expect is_same(tally_of(values, rows), plain_tally(values, rows).0)

  at = Int(cut) % (values.size + 1)
  var joined = tally_of(values[..at], rows[..at])
  joined.add(tally_of(values[at..], rows[at..]))
  expect is_same(joined, plain_tally(values, rows).0)
}

test "the earliest row wins a tie, whichever lanes the two are in" {
  for first in 0..20 {
    for second in first + 1..20 {
      var values = List.filled(20, 5.0)
      (values[first], values[second]) = (1.0, 1.0)
      rows = rows_for(values)
      expect tally_of(values, rows).lowest == Extreme { value: 1.0, row: rows[first] }

      (values[first], values[second]) = (9.0, 9.0)
      expect tally_of(values, rows).highest == Extreme { value: 9.0, row: rows[first] }
    }
  }
}

test "the earliest row wins a tie, whichever sections the two are in" {
  places = [0, 5, 127, 128, 130, 255, 256, 261, 299]
  (first, second) = (each(places), each(places))
  var values = List.filled_by(300, at => F64(1 + at % 7))
  rows = rows_for(values)
  (values[first], values[second]) = (0.0, -0.0)
  expect tally_of(values, rows).lowest?.row == rows[min(first, second)]

  (values[first], values[second]) = (9.0, 9.0)
  expect tally_of(values, rows).highest?.row == rows[min(first, second)]
}

test "a column with no numbers has no extremes" {
  expect tally_of([], []) == Tally {}
  expect tally_of([cell.missing, cell.text, cell.missing], [2, 3, 4])
    == Tally { missing: 2, text: 1 }
}
