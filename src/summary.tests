import random
import ./cell
import ./columns { awkward_column, rows_for }

// The textbook's formulas, on a list that has only numbers.
fn plain_shape(numbers: [F64]) -> Shape? {
  if numbers.is_empty() { return none }
  n = F64(numbers.size)
  mean = numbers.sum() / n
  spread = (numbers.sum(x => (x - mean).powi(2)) / n).sqrt()
  skew = if spread == 0.0 { 0.0 } else { numbers.sum(x => ((x - mean) / spread).powi(3)) / n }
  Shape { mean, spread, skew }
}

fn in_pieces(values: [F64], size: Int) -> Summary {
  var whole = Summary.empty()
  for piece in values.chunks(size) { whole.add(Summary.of(piece, rows_for(piece))) }
  whole
}

fn shape_in_pieces(values: [F64], size: Int) -> Shape {
  in_pieces(values, size).shape else panic("there are numbers")
}

fn expect_near(found: Shape, wanted: Shape, tolerance: F64 = 1e-12) {
  expect (found.mean - wanted.mean).abs() <= tolerance * max(wanted.mean.abs(), wanted.spread)
  expect (found.spread - wanted.spread).abs() <= tolerance * wanted.spread
  expect (found.skew - wanted.skew).abs() <= tolerance * max(wanted.skew.abs(), 1.0)
}

test "the shape is that of the numbers alone, however the column is cut" (
  seed: u32,
  size: u8,
  piece_size: u8,
) {
  values = awkward_column(seed, size)
  found = in_pieces(values, 1 + Int(piece_size))
  match plain_shape(values.filter(value => value.is_finite())) {
    some(wanted) => expect_near(found.shape else panic("there are numbers"), wanted)
    none => expect found.shape is none
  }
}

test "missing cells aren't averaged as zeros" {
  values = [cell.missing, 2.0, cell.missing, 4.0, cell.text]
  expect shape_in_pieces(values, each(1, 2, 5)) == Shape { mean: 3.0, spread: 1.0, skew: 0.0 }
}

test "a constant column has its exact value and no spread" {
  expect shape_in_pieces(List.filled(1000, 0.1), 77) == Shape { mean: 0.1, spread: 0.0, skew: 0.0 }
}

test "a small spread survives a large mean" {
  var rng = random.new(1)
  small = List.filled_by(2000, _ => F64(rng.below(4) * rng.below(4)))
  wanted = plain_shape(small) else panic("there are numbers")
  found = shape_in_pieces(small.map(x => x + 1.7e9), each(100, 2000))
  expect_near(found, Shape { ..wanted, mean: wanted.mean + 1.7e9 }, tolerance: 1e-6)
}

test "huge and tiny numbers have the shape of ordinary ones" {
  ordinary = [1.0, -1.5, 0.25, 1.75, 1.75, 1.0]
  wanted = plain_shape(ordinary) else panic("there are numbers")
  unit = each(1e308, 1e150, 1e-150, 1e-300)
  found = shape_in_pieces(ordinary.map(x => x * unit), each(1, 4, 6))
  expect_near(found, Shape { ..wanted, mean: wanted.mean * unit, spread: wanted.spread * unit })
}

test "any cells have a finite shape, with the mean between the extremes" (
  values: List<F64>,
  piece_size: u8,
) {
  found = in_pieces(values, 1 + Int(piece_size) % 4)
  if found.shape is some(Shape { mean, spread, skew }) {
    expect spread.is_finite() and spread >= 0.0 and skew.is_finite()
    expect found.tally.lowest is some(lowest) and lowest.value <= mean
    expect found.tally.highest is some(highest) and mean <= highest.value
  }
}

test "the tally's sum gives the very shape that a sum of scaled numbers does" (
  seed: u32,
  size: u8,
) {
  var rng = random.new(seed)
  units = List.filled_by(2, _ => [1.0, 1e-3, 1e307, 1e-300, 1e-320][rng.below(5)])
  values = List.filled_by(Int(size) + 1, _ => (rng.float() * 9.0 - 4.0) * units[rng.below(2)])
  Summary { tally, shape, .. } = Summary.of(values, rows_for(values))
  (some(low), some(high)) = (tally.lowest, tally.highest) else panic("there are numbers")
  expect shape == Shape.of(values, tally.numbers, F64.infinity(), low.value, high.value)
}
