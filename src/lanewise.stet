// What the vector folds should find in each lane, for claims to use. None of it is compiled.
//
// Lane `k` has the column's cells at `k`, `k + lanes` and so on, and `n` counts vectors.
import ./cell { lanes }

pub spec fn vectors(values: [F64]) -> Int { (values.size + lanes - 1) / lanes }

// The cell in lane `k` of vector `n`, which is missing if it's past the column's end.
pub spec fn cell_at(values: [F64], n: Int, k: Int) -> F64 {
  if 0 <= n * lanes + k < values.size { values[n * lanes + k] } else { cell.missing }
}

// Adds up `term` of each number in a lane of the first `n` vectors. Other cells are passed over.
pub spec fn sum(values: [F64], n: Int, k: Int, term: fn(F64) -> F64) -> F64 {
  // It's never -0, so vector code may add 0 in place of passing over a cell.
  claim identical(result + 0.0, result)

  if n <= 0 { return 0.0 }
  (so_far, value) = (sum(values, n - 1, k, term), cell_at(values, n - 1, k))
  if value.is_finite() { so_far + term(value) } else { so_far }
}

// Adds up `term` of each number in the column: first within each lane, and then lane by lane.
pub spec fn total(values: [F64], term: fn(F64) -> F64) -> F64 {
  range_list(0, lanes).map(k => sum(values, vectors(values), k, term)).sum()
}

pub spec fn are_sums(sums: [F64; lanes], values: [F64], n: Int, term: fn(F64) -> F64) -> Bool {
  every k in 0..lanes { identical(sums[k], sum(values, n, k, term)) }
}

pub proof fn sums_add_up(values: [F64], sums: [F64; lanes], term: fn(F64) -> F64) {
  require are_sums(sums, values, vectors(values), term)
  claim identical(sums.sum(), total(values, term))
}

// The numbers in a lane of the first `n` vectors, without the cells between them.
pub spec fn numbers(values: [F64], n: Int, k: Int) -> [F64] {
  if n <= 0 { return [] }
  (so_far, value) = (numbers(values, n - 1, k), cell_at(values, n - 1, k))
  if value.is_finite() { so_far + [value] } else { so_far }
}

spec fn sum_in_order(items: [F64], term: fn(F64) -> F64) -> F64 {
  last = items.last() else return 0.0
  sum_in_order(items[..items.size - 1], term) + term(last)
}

proof fn sum_is_of_the_numbers(values: [F64], n: Int, k: Int, term: fn(F64) -> F64) {
  claim identical(sum(values, n, k, term), sum_in_order(numbers(values, n, k), term))

  if n > 0 { sum_is_of_the_numbers(values, n - 1, k, term) }
}

// Each lane has the same numbers in the same order, whatever other cells come between them.
pub spec fn have_same_numbers(a: [F64], b: [F64]) -> Bool {
  every k in 0..lanes {
    identical(numbers(a, vectors(a), k), numbers(b, vectors(b), k))
  }
}

pub proof fn same_numbers_add_alike(a: [F64], b: [F64], term: fn(F64) -> F64) {
  require have_same_numbers(a, b)
  claim identical(total(a, term), total(b, term))

  prove every k in 0..lanes {
    identical(sum(a, vectors(a), k, term), sum(b, vectors(b), k, term))
  } by {
    sum_is_of_the_numbers(a, vectors(a), k, term)
    sum_is_of_the_numbers(b, vectors(b), k, term)  // Likewise.
  }
}

pub proof fn no_numbers_add_nothing(values: [F64], term: fn(F64) -> F64) {
  claim if every value in values { not value.is_finite() } {
    identical(total(values, term), total([], term))
  }

  if every value in values { not value.is_finite() } {
    prove every n in 0..vectors(values) + 1 {
      every k in 0..lanes { identical(sum(values, n, k, term), 0.0) }
    }
  }
}

// How many of the cells in the first `n` vectors pass.
pub spec fn count(values: [F64], n: Int, passes: fn(F64) -> Bool) -> Int {
  values[..(n * lanes).clamp(0, values.size)].count(passes)
}

pub proof fn count_one_more(values: [F64], n: Int, vector: [F64; lanes], passes: fn(F64) -> Bool) {
  require n >= 0, not passes(cell.missing)
  require every k in 0..lanes { identical(vector[k], cell_at(values, n, k)) }
  claim count(values, n + 1, passes) == count(values, n, passes) + vector.count(passes)

  prove every k in 0..lanes + 1 {
    values[..min(n * lanes + k, values.size)].count(passes)
      == count(values, n, passes) + vector[..k].count(passes)
  }
}

// The least cell in a lane of the first `n` vectors, or infinity.
pub spec fn low(values: [F64], n: Int, k: Int) -> F64 {
  claim not result.is_nan()

  if n <= 0 { return F64.infinity() }
  (so_far, value) = (low(values, n - 1, k), cell_at(values, n - 1, k))
  if value < so_far { value } else { so_far }
}

pub spec fn high(values: [F64], n: Int, k: Int) -> F64 {
  claim not result.is_nan()

  if n <= 0 { return -F64.infinity() }
  (so_far, value) = (high(values, n - 1, k), cell_at(values, n - 1, k))
  if value > so_far { value } else { so_far }
}

pub proof fn extremes_bound_the_lane(values: [F64], n: Int, k: Int) {
  require 0 <= k < lanes
  claim every i in 0..min(n * lanes, values.size) {
    if i % lanes == k {
      not (values[i] < low(values, n, k)) and not (values[i] > high(values, n, k))
    }
  }

  claim low(values, n, k) == F64.infinity() or values.has(low(values, n, k))
  claim high(values, n, k) == -F64.infinity() or values.has(high(values, n, k))

  if n > 0 { extremes_bound_the_lane(values, n - 1, k) }
}
