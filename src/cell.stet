// A cell of the export, held in one F64 so that a column of them can be folded in vectors.
//
// A finite value is the cell's number, NaN is a missing cell, and an infinity is a cell of text.

pub const missing = F64.nan()
pub const text = F64.infinity()

// What vector code gives for a cell that it leaves to the plain parser. No fold sees it.
pub const unread = -F64.infinity()

pub inline fn is_number(value: F64) -> Bool { value.abs() < F64.infinity() }
pub inline fn is_missing(value: F64) -> Bool { value.is_nan() }
pub inline fn is_text(value: F64) -> Bool { value.abs() == F64.infinity() }

// The column, with its text made missing.
pub simd fn without_text(values: [F64]) -> List<F64> {
  values.map(value => if is_number(value) { value } else { missing })
}

pub const lanes = 8

// Passes the cells to `f` a vector at a time. The last vector is filled out with missing cells.
pub inline fn each_vector(values: [F64], f: fn([F64; lanes])) {
  var at: Size = 0
  while at + lanes <= values.size {
    var vector = [0.0; lanes]
    for k in 0..lanes { vector[k] = values[at + k] }
    f(vector)
    at += lanes
  }

  if at == values.size { return }
  var last = [missing; lanes]
  for k, value in values[at..] {
    invariant every j in 0..lanes {
      identical(last[j], if j < k { values[at + j] } else { missing })
    }

    last[k] = value
  }

  f(last)
}
