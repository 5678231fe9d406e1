// The mean, spread and skew of a field's numbers.
//
// Each is taken about the mean, so a small spread survives a large mean, and in units of a power of
// two near the largest number, so that no square or cube overflows.
import ./cell { lanes }

// The spread is the population's standard deviation, and the skew its third standardized moment.
pub data Shape { mean: F64, spread: F64, skew: F64 }

// Folds the numbers in a column. There are `count` of them, from `low` to `high`, which add up to
// `sum` unless that has overflowed.
pub fn Shape.of(values: [F64], count: Int, sum: F64, low: F64, high: F64) -> Shape {
  require count > 0

  if low == high { return Shape { mean: low, spread: 0.0, skew: 0.0 } }
  scale = scale_for(low, high)
  n = F64(count)

  // Scaling the sum rounds just as scaling each number does, away from the ends of a float's range.
  is_in_range = sum.is_finite() and (sum * scale).abs() > 1e-100
  center = (if is_in_range { sum * scale } else { scaled_sum(values, scale) }) / n

  // `center` is off by the sum's rounding, which the first powers measure.
  (firsts, squares, cubes) = centered_sums(values, scale, center, is_in_range)
  error = firsts / n
  Moments {
    mean: center + error,
    second: squares / n - error * error,
    third: cubes / n - 3.0 * error * squares / n + 2.0 * error * error * error,
  }.shape(scale, low, high)
}

// Combines the shapes of two sets of numbers, which together run from `low` to `high`.
pub fn join(a: Shape, a_count: Int, b: Shape, b_count: Int, low: F64, high: F64) -> Shape {
  require a_count > 0, b_count > 0

  scale = scale_for(low, high)
  (x, y) = (a.moments(scale), b.moments(scale))
  total = F64(a_count) + F64(b_count)
  (p, q) = (F64(a_count) / total, F64(b_count) / total)
  gap = y.mean - x.mean
  Moments {
    mean: x.mean + q * gap,
    second: p * x.second + q * y.second + p * q * gap * gap,
    third: p * x.third
      + q * y.third
      + p * q * gap * ((p - q) * gap * gap + 3.0 * (y.second - x.second)),
  }.shape(scale, low, high)
}

// The mean, and the mean second and third powers about it, of numbers that have been scaled.
data Moments { mean: F64, second: F64, third: F64 }

fn Shape.moments(self, scale: F64) -> Moments {
  spread = @spread * scale
  Moments { mean: @mean * scale, second: spread * spread, third: @skew * spread * spread * spread }
}

// Exact arithmetic never leaves the bounds that are applied here, but rounding can.
fn Moments.shape(self, scale: F64, low: F64, high: F64) -> Shape {
  spread = max(@second, 0.0).sqrt()
  Shape {
    mean: (@mean / scale).clamp(low, high),
    spread: min(spread / scale, high / 2.0 - low / 2.0),
    skew: if spread > 0.0 { @third / (spread * spread * spread) } else { 0.0 },
  }
}

// A power of two that brings the largest magnitude close to 1. Multiplying by it is exact.
fn scale_for(low: F64, high: F64) -> F64 {
  (_, exponent) = max(max(low.abs(), high.abs()), F64.smallest_normal()).frexp()
  F64(1.0).ldexp(-exponent)
}

simd fn scaled_sum(values: [F64], scale: F64) -> F64 {
  var sums = [0.0; lanes]
  cell.each_vector(values, vector => {
    for k in 0..lanes {
      sums[k] += if cell.is_number(vector[k]) { vector[k] * scale } else { 0.0 }
    }
  })

  sums.sum()
}

simd fn centered_sums(
  values: [F64],
  scale: F64,
  center: F64,
  is_in_range: Bool,
) -> (F64, F64, F64) {
  // In range, it makes no difference whether the product is rounded before the center is taken off.
  if is_in_range {
    power_sums(values, value => value.mul_add(scale, -center))
  } else {
    power_sums(values, value => value * scale - center)
  }
}

inline fn power_sums(values: [F64], centered: fn(F64) -> F64) -> (F64, F64, F64) {
  var firsts = [0.0; lanes], squares = [0.0; lanes], cubes = [0.0; lanes]
  cell.each_vector(values, vector => {
    for k in 0..lanes {
      distance = if cell.is_number(vector[k]) { centered(vector[k]) } else { 0.0 }
      firsts[k] += distance
      squares[k] += distance * distance
      cubes[k] += distance * distance * distance
    }
  })

  (firsts.sum(), squares.sum(), cubes.sum())
}
