import ./columns { awkward_column, rows_for }

test "placeholders are counted, and set apart from the ordinary numbers" (
  seed: u32,
  size: u8,
  cut: u8,
) {
  values = awkward_column(seed, size)
  rows = rows_for(values)
  at = Int(cut) % (values.size + 1)
  var column = Column {}
  column.add(Column.of(values[..at], rows[..at]))
  column.add(Column.of(values[at..], rows[at..]))

  counted = [-999.0, 9999.0].map(value => Sighting { value, count: values.count(x => x == value) })
  expect column.sightings == counted.filter(sighting => sighting.count > 0)
  expect column.summary.tally.numbers == values.count(x => x.is_finite())

  ordinary = values.filter(x => x.abs() < 999.0)
  expect column.ordinary.tally.numbers == ordinary.size
  expect column.ordinary.tally.highest.map(high => high.value) == ordinary.max_by(x => x)
  expect column.runs == Runs.of(values, rows)
}
