// How far rounding can move the figures of the same readings. A file's other bytes decide where
// it's cut into pieces, and so the order of its sums.
import ./records { Figures }

// Joining a piece rounds the mean by up to 1.1e-16 of the largest number. Even if every piece errs
// the same way, this covers 36 pieces times the square root of the rows: 40 GB for 20 million.
const part_of_largest = 4e-15

// Whether it could account for any gap in the mean, spread and skew of a file with this many rows.
pub fn explains(a: Figures, b: Figures, rows: Size) -> Bool {
  claim if (a.mean, a.spread, a.skew) == (b.mean, b.spread, b.skew) { result }

  // Below the smallest normal float, rounding gets no finer.
  largest = max(max(a.low.abs(), a.high.abs()), F64.smallest_normal())
  error = part_of_largest * F64(rows).sqrt() * largest

  // A skew is measured in spreads, so a narrow field far from 0 keeps few of its digits.
  skew_error = 4.0 * (1.0 + max(a.skew.abs(), b.skew.abs())) * (error / min(a.spread, b.spread))
  is_within(a.mean, b.mean, error)
    and is_within(a.spread, b.spread, error)
    and is_within(a.skew, b.skew, skew_error)
}

fn is_within(a: F64, b: F64, error: F64) -> Bool { a == b or (a - b).abs() <= error }
