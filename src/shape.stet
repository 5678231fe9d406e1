// The mean, spread and skew of a field's numbers.
//
// Each is taken about the mean, so a small spread survives a large mean, and in units of a power of
// two near the largest number, so that no square or cube overflows.
import ./cell { lanes }
import ./lanewise { are_sums, total }

// The spread is the population's standard deviation, and the skew its third standardized moment.
pub data Shape { mean: F64, spread: F64, skew: F64 }

// Folds the numbers in a column. There are `count` of them, from `low` to `high`, which add up to
// `sum` unless that has overflowed.
pub fn Shape.of(values: [F64], count: Int, sum: F64, low: F64, high: F64) -> Shape {
  require count > 0

  if low == high { return Shape { mean: low, spread: 0.0, skew: 0.0 } }
  scale = scale_for(low, high)
  n = F64(count)

  // Scaling the sum rounds just as scaling each number does, away from the ends of a float's range.
  is_in_range = sum.is_finite() and (sum * scale).abs() > 1e-100
  center = (if is_in_range { sum * scale } else { scaled_sum(values, scale) }) / n

  // `center` is off by the sum's rounding, which the first powers measure.
  (firsts, squares, cubes) = centered_sums(values, scale, center, is_in_range)
  error = firsts / n
  Moments {
    mean: center + error,
    second: squares / n - error * error,
    third: cubes / n - 3.0 * error * squares / n + 2.0 * error * error * error,
  }.shape(scale, low, high)
}

// Missing cells and text can be added to any lane, or taken out of it, and no bit of the shape
// changes. (Moving a number to another lane changes the order of the sums, and so their rounding.)
pub proof fn only_numbers_enter(a: [F64], b: [F64], count: Int, low: F64, high: F64) {
  require count > 0
  require lanewise.have_same_numbers(a, b)
  claim identical(
    Shape.of(a, count, total(a, value => value), low, high),
    Shape.of(b, count, total(b, value => value), low, high),
  )

  lanewise.same_numbers_add_alike(a, b, value => value)
  prove every scale: F64 {
    identical(total(a, value => value * scale), total(b, value => value * scale))
  } by {
    lanewise.same_numbers_add_alike(a, b, value => value * scale)
  }

  prove every centered: Centering {
    identical(power_totals(a, centered), power_totals(b, centered))
  } by {
    lanewise.same_numbers_add_alike(a, b, x => centered.at(x))
    lanewise.same_numbers_add_alike(a, b, x => centered.at(x) * centered.at(x))
    lanewise.same_numbers_add_alike(a, b, x => centered.at(x) * centered.at(x) * centered.at(x))
  }
}

// Combines the shapes of two sets of numbers, which together run from `low` to `high`.
pub fn join(a: Shape, a_count: Int, b: Shape, b_count: Int, low: F64, high: F64) -> Shape {
  require a_count > 0, b_count > 0

  scale = scale_for(low, high)
  (x, y) = (a.moments(scale), b.moments(scale))
  total = F64(a_count) + F64(b_count)
  (p, q) = (F64(a_count) / total, F64(b_count) / total)
  gap = y.mean - x.mean
  Moments {
    mean: x.mean + q * gap,
    second: p * x.second + q * y.second + p * q * gap * gap,
    third: p * x.third
      + q * y.third
      + p * q * gap * ((p - q) * gap * gap + 3.0 * (y.second - x.second)),
  }.shape(scale, low, high)
}

// The mean, and the mean second and third powers about it, of numbers that have been scaled.
data Moments { mean: F64, second: F64, third: F64 }

fn Shape.moments(self, scale: F64) -> Moments {
  spread = @spread * scale
  Moments { mean: @mean * scale, second: spread * spread, third: @skew * spread * spread * spread }
}

// Exact arithmetic never leaves the bounds that are applied here, but rounding can.
fn Moments.shape(self, scale: F64, low: F64, high: F64) -> Shape {
  spread = max(@second, 0.0).sqrt()
  Shape {
    mean: (@mean / scale).clamp(low, high),
    spread: min(spread / scale, high / 2.0 - low / 2.0),
    skew: if spread > 0.0 { @third / (spread * spread * spread) } else { 0.0 },
  }
}

// A power of two that brings the largest magnitude close to 1. Multiplying by it is exact.
fn scale_for(low: F64, high: F64) -> F64 {
  (_, exponent) = max(max(low.abs(), high.abs()), F64.smallest_normal()).frexp()
  F64(1.0).ldexp(-exponent)
}

simd fn scaled_sum(values: [F64], scale: F64) -> F64 {
  claim identical(result, total(values, value => value * scale))

  var sums = [0.0; lanes]
  spec var n = 0
  cell.each_vector(values, vector => {
    invariant are_sums(sums, values, n, value => value * scale)

    prove n * lanes < values.size
    prove every k in 0..lanes { identical(vector[k], lanewise.cell_at(values, n, k)) }

    spec n += 1
    for k in 0..lanes {
      sums[k] += if cell.is_number(vector[k]) { vector[k] * scale } else { 0.0 }
    }
  })

  proof lanewise.sums_add_up(values, sums, value => value * scale)
  sums.sum()
}

// How a number becomes its distance from the center.
data Centering { scale: F64, center: F64, is_in_range: Bool }

// In range, it makes no difference whether the product is rounded before the center is taken off.
inline fn Centering.at(self, value: F64) -> F64 {
  if @is_in_range { value.mul_add(@scale, -@center) } else { value * @scale - @center }
}

// The first, second and third powers of the numbers' distances, each added up.
spec fn power_totals(values: [F64], centered: Centering) -> (F64, F64, F64) {
  (
    total(values, x => centered.at(x)),
    total(values, x => centered.at(x) * centered.at(x)),
    total(values, x => centered.at(x) * centered.at(x) * centered.at(x)),
  )
}

simd fn centered_sums(
  values: [F64],
  scale: F64,
  center: F64,
  is_in_range: Bool,
) -> (F64, F64, F64) {
  claim identical(result, power_totals(values, Centering { scale, center, is_in_range }))

  // Each case gets a loop of its own.
  if is_in_range {
    power_sums(values, Centering { scale, center, is_in_range: true })
  } else {
    power_sums(values, Centering { scale, center, is_in_range: false })
  }
}

inline fn power_sums(values: [F64], centered: Centering) -> (F64, F64, F64) {
  claim identical(result, power_totals(values, centered))

  var firsts = [0.0; lanes], squares = [0.0; lanes], cubes = [0.0; lanes]
  spec var n = 0
  cell.each_vector(values, vector => {
    invariant are_sums(firsts, values, n, x => centered.at(x))
    invariant are_sums(squares, values, n, x => centered.at(x) * centered.at(x))
    invariant are_sums(cubes, values, n, x => centered.at(x) * centered.at(x) * centered.at(x))

    prove n * lanes < values.size
    prove every k in 0..lanes { identical(vector[k], lanewise.cell_at(values, n, k)) } by {
      cases k
    }

    spec n += 1
    for k in 0..lanes {
      distance = if cell.is_number(vector[k]) { centered.at(vector[k]) } else { 0.0 }
      firsts[k] += distance
      squares[k] += distance * distance
      cubes[k] += distance * distance * distance
    }
  })

  proof lanewise.sums_add_up(values, firsts, x => centered.at(x))
  proof lanewise.sums_add_up(values, squares, x => centered.at(x) * centered.at(x))
  proof lanewise.sums_add_up(values, cubes, x => centered.at(x) * centered.at(x) * centered.at(x))
  (firsts.sum(), squares.sum(), cubes.sum())
}
