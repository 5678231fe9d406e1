// The numbers that systems write when they have no measurement.
import ./cell { lanes }

// 99 and -1 aren't here, since so many fields have them as real values.
const nines: List<F64> = [
  999.0, 999.9, 999.99, 9999.0, 9999.9, 9999.99, 99_999.0, 99_999.9, 999_999.0, 9_999_999.0,
  99_999_999.0, 999_999_999.0,
]

const integer_limits: List<F64> = [
  32_767.0, -32_767.0, -32_768.0, 65_535.0, 2_147_483_647.0, -2_147_483_648.0, 4_294_967_295.0,
]

const known: List<F64> =
  nines + nines.map(value => -value) + [-99.0, -99.9, -99.99] + integer_limits

// How often a column has one of those numbers. It may still be a real measurement.
pub data Sighting { value: F64, count: Size }

pub fn is_known(value: F64) -> Bool { known.has(value) }

// Counts them in a column whose numbers run from `low` to `high`, which usually rules them all out.
pub fn find(values: [F64], low: F64, high: F64) -> List<Sighting> {
  var found = List<Sighting>()
  for value in known {
    count = if low <= value <= high { count_equal(values, value) } else { 0 }
    if count > 0 { found.push(Sighting { value, count }) }
  }

  found
}

pub fn add(edit found: List<Sighting>, more: [Sighting]) {
  for sighting in more {
    if found.find_where(each => each.value == sighting.value) is some(at) {
      found[at].count += sighting.count
    } else {
      found.push(sighting)
    }
  }

  // This keeps the order from depending on how the file was cut.
  found.sort_by(each => each.value)
}

// The column, with those cells made missing.
pub simd fn without(values: [F64], found: [Sighting]) -> List<F64> {
  var rest = copy values
  for sighting in found {
    unwanted = sighting.value
    for edit value in rest {
      value = if value == unwanted { cell.missing } else { value }
    }
  }

  rest
}

simd fn count_equal(values: [F64], wanted: F64) -> Int {
  var counts = [0; lanes]
  cell.each_vector(values, vector => {
    for k in 0..lanes { counts[k] = counts[k] +% Int(vector[k] == wanted) }
  })

  counts.sum()
}
