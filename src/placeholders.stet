// The numbers that systems write when they have no measurement.
import ./cell { lanes }
import ./lanewise

// 99 and -1 aren't here, since so many fields have them as real values.
const nines: List<F64> = [
  999.0, 999.9, 999.99, 9999.0, 9999.9, 9999.99, 99_999.0, 99_999.9, 999_999.0, 9_999_999.0,
  99_999_999.0, 999_999_999.0,
]

const integer_limits: List<F64> = [
  32_767.0, -32_767.0, -32_768.0, 65_535.0, 2_147_483_647.0, -2_147_483_648.0, 4_294_967_295.0,
]

const known: List<F64> =
  nines + nines.map(value => -value) + [-99.0, -99.9, -99.99] + integer_limits

// How often a column has one of those numbers. It may still be a real measurement.
pub data Sighting { value: F64, count: Size }

// Real readings that pass through a placeholder's value leave others within this much of it.
const reach = 2.0

pub fn is_known(value: F64) -> Bool {
  claim if result { value.is_finite() }

  known.has(value)
}

spec fn is_sighting(found: Sighting, values: [F64]) -> Bool {
  is_known(found.value) and found.count == values.count(value => value == found.value)
}

pub spec fn is_sighted(value: F64, found: [Sighting]) -> Bool {
  any each in found { each.value == value }
}

// The placeholders that a column may have, or have neighbors of. Its numbers run from `low` to
// `high`, which usually rules them all out.
pub fn candidates(values: [F64], low: F64, high: F64) -> List<F64> {
  claim every each in result { is_known(each) }
  claim every value in values {
    if is_known(value) and low <= value <= high { result.has(value) }
  }

  var found = List<F64>()
  var from = F64.infinity(), to = -F64.infinity(), is_vacant = true
  for at, value in known {
    invariant every each in values {
      if known[..at].has(each) and low <= each <= high { found.has(each) }
    }

    invariant if is_vacant {
      every each in values { not (from <= each <= to) }
    }

    (least, most) = (value - reach, value + reach)
    if most < low or high < least { continue }

    // One pass over a slightly wider range can rule out 999, 999.9 and 999.99 together.
    if not (from <= least and most <= to) {
      (from, to) = (least - 1.0, most + 1.0)
      is_vacant = count_between(values, from, to) == 0
    }

    if not is_vacant { found.push(value) }
  }

  found
}

// Counts those of the placeholders that the column has.
pub fn find(values: [F64], wanted: [F64]) -> List<Sighting> {
  proved require every each in wanted { is_known(each) }
  claim every each in result { is_sighting(each, values) }
  claim every value in values {
    if wanted.has(value) { is_sighted(value, result) }
  }

  var found = List<Sighting>()
  for value in wanted {
    count = count_equal(values, value)
    if count > 0 { found.push(Sighting { value, count }) }
  }

  found
}

pub fn add(edit found: List<Sighting>, more: [Sighting]) {
  for sighting in more {
    if found.find_where(each => each.value == sighting.value) is some(at) {
      found[at].count += sighting.count
    } else {
      found.push(sighting)
    }
  }

  // This keeps the order from depending on how the file was cut.
  found.sort_by(each => each.value)
}

// The column, with those cells made missing.
pub simd fn without(values: [F64], found: [Sighting]) -> List<F64> {
  claim result.size == values.size and every i, value in values {
    identical(result[i], if is_sighted(value, found) { cell.missing } else { value })
  }

  // There are seldom more than two, and a pass takes out both for the price of one.
  if found is [first] | [first, _] {
    (a, b) = (first.value, found[found.size - 1].value)
    return values.map(value => if (value == a) | (value == b) { cell.missing } else { value })
  }

  var rest = copy values
  for sighting in found {
    unwanted = sighting.value
    for edit value in rest {
      value = if value == unwanted { cell.missing } else { value }
    }
  }

  rest
}

// How many of a column's ordinary numbers are within reach of each placeholder. They're counted
// even where it isn't sighted, since it may come in another piece.
pub type Neighbors { around: List<Neighborhood> = [] }

data Neighborhood { placeholder: F64, count: Size }

// `ordinary` is the column without its placeholders.
pub fn Neighbors.among(ordinary: [F64], placeholders: [F64]) -> Neighbors {
  Neighbors {
    around: placeholders.map(placeholder => Neighborhood {
      placeholder,
      count: count_between(ordinary, placeholder - reach, placeholder + reach),
    }),
  }
}

pub fn Neighbors.empty() -> Neighbors { Neighbors {} }

pub fn Neighbors.count_of(self, placeholder: F64) -> Size {
  @around.first_where(each => each.placeholder == placeholder)?.count else 0
}

pub fn Neighbors.add(edit self, later: Neighbors) {
  for more in later.around {
    if edit @around.first_where(each => each.placeholder == more.placeholder) is some(own) {
      own.count += more.count
    } else {
      @around.push(more)
    }
  }
}

simd fn count_equal(values: [F64], wanted: F64) -> Int {
  claim result == values.count(value => value == wanted)

  count_where(values, value => value == wanted)
}

simd fn count_between(values: [F64], least: F64, most: F64) -> Int {
  claim result == values.count(value => least <= value <= most)

  count_where(values, value => (least <= value) & (value <= most))
}

inline fn count_where(values: [F64], is_wanted: fn(F64) -> Bool) -> Int {
  proved require not is_wanted(cell.missing)
  claim result == values.count(is_wanted)

  var counts = [0; lanes]
  spec var n = 0
  cell.each_vector(values, vector => {
    invariant every k in 0..lanes { 0 <= counts[k] <= n }
    invariant counts.sum() == lanewise.count(values, n, is_wanted)

    prove n * lanes < values.size
    prove every k in 0..lanes { identical(vector[k], lanewise.cell_at(values, n, k)) } by {
      cases k
    }

    proof lanewise.count_one_more(values, n, vector, is_wanted)
    spec n += 1
    for k in 0..lanes { counts[k] = counts[k] +% Int(is_wanted(vector[k])) }
  })

  counts.sum()
}
