// Why the vector tally is right. Each lane matches `lanewise`, and the lanes together cover the
// column.
part of tally

spec fn Sweep.has_extremes_of(self, values: [F64]) -> Bool {
  @low.is_finite()
    and @high.is_finite()
    and (every value in values {
      if value.is_finite() { @low <= value <= @high }
    })
    and first_comes_from(values, @low, @low_from)
    and first_comes_from(values, @high, @high_from)
}

spec fn first_comes_from(values: [F64], wanted: F64, from: Int) -> Bool {
  0 <= from <= values.size and values.has(wanted) and every i in 0..from { values[i] != wanted }
}

proof fn kinds_add_up(values: [F64]) {
  claim values.count(value => value.is_finite())
      + values.count(value => value.is_nan())
      + values.count(value => is_text(value))
    == values.size
}

spec fn has_no_text(values: [F64]) -> Bool {
  every value in values { not is_text(value) }
}

spec fn Sweep.is_quick_sweep_of(self, values: [F64]) -> Bool {
  has_no_text(values) == (@low > -F64.infinity() and @high < F64.infinity())
    and if has_no_text(values) {
      @numbers == values.count(value => value.is_finite())
        and @missing == values.size - @numbers
        and identical(@sum, lanewise.total(values, value => value))
        and (@numbers == 0 or @has_extremes_of(values))
    }
}

// The lanes hold what's in the first `n` vectors.
spec fn Lanes.has_folded(self, values: [F64], n: Int) -> Bool {
  @numbers.sum() == lanewise.count(values, n, value => not value.is_nan()) and every k in 0..lanes {
    0 <= @numbers[k] <= n
      and identical(@low[k], lanewise.low(values, n, k))
      and identical(@high[k], lanewise.high(values, n, k))
      and if has_no_text(values) {
        identical(@sums[k], lanewise.sum(values, n, k, value => value))
      }
  }
}

// No lane had its extreme before the section that it has noted.
spec fn Lanes.has_sections(self, values: [F64]) -> Bool {
  every k in 0..lanes {
    0 <= @low_from[k] <= values.size
      and @low_from[k] % lanes == 0
      and 0 <= @high_from[k] <= values.size
      and @high_from[k] % lanes == 0
      and (@low_from[k] == 0 or @low[k] < lanewise.low(values, @low_from[k] / lanes, k))
      and (@high_from[k] == 0 or @high[k] > lanewise.high(values, @high_from[k] / lanes, k))
  }
}

spec fn Lanes.is_step_from(self, before: Lanes, vector: [F64; lanes]) -> Bool {
  every k, value in vector {
    @numbers[k] == before.numbers[k] +% Int(not value.is_nan())
      and identical(@sums[k], if value.is_nan() { before.sums[k] } else { before.sums[k] + value })
      and identical(@low[k], if value < before.low[k] { value } else { before.low[k] })
      and identical(@high[k], if value > before.high[k] { value } else { before.high[k] })
      and @low_from[k] == before.low_from[k]
      and @high_from[k] == before.high_from[k]
  }
}

proof fn folds_one_more(values: [F64], n: Size, vector: [F64; lanes], before: Lanes, now: Lanes) {
  require every k in 0..lanes { identical(vector[k], lanewise.cell_at(values, n, k)) }
  require before.has_folded(values, n),
    before.has_sections(values),
    now.is_step_from(before, vector)
  claim now.has_folded(values, n + 1) and now.has_sections(values)

  lanewise.count_one_more(values, n, vector, value => not value.is_nan())
  prove every k in 0..lanes {
    now.numbers[k] == before.numbers[k] + Int(not vector[k].is_nan())
  }
}

spec fn is_least(least: F64, lows: [F64]) -> Bool {
  (any low in lows { identical(low, least) }) and every low in lows { not (low < least) }
}

spec fn is_greatest(greatest: F64, highs: [F64]) -> Bool {
  (any high in highs { identical(high, greatest) })
    and every high in highs { not (high > greatest) }
}

// No lane with this extreme has noted a section before `from`.
spec fn is_earliest(
  from: Int,
  extreme: F64,
  extremes: [F64],
  froms: [Int; lanes],
  size: Int,
) -> Bool {
  extremes.size <= lanes
    and from <= size
    and (from == size or froms.has(from))
    and every k in 0..extremes.size {
      if extremes[k] == extreme { from <= froms[k] }
    }
}

spec fn Sweep.joins(self, found: Lanes, size: Int) -> Bool {
  @numbers == found.numbers.sum()
    and @missing == size - @numbers
    and identical(@sum, found.sums.sum())
    and is_least(@low, found.low)
    and is_greatest(@high, found.high)
    and is_earliest(@low_from, @low, found.low, found.low_from, size)
    and is_earliest(@high_from, @high, found.high, found.high_from, size)
}

proof fn lanes_join_up(values: [F64], found: Lanes, whole: Sweep) {
  require found.has_folded(values, lanewise.vectors(values)), found.has_sections(values)
  require whole.joins(found, values.size)
  claim whole.is_quick_sweep_of(values)

  n = lanewise.vectors(values)
  prove every i in 0..values.size {
    not (values[i] < whole.low)
      and not (values[i] > whole.high)
      and (i >= whole.low_from or values[i] != whole.low)
      and (i >= whole.high_from or values[i] != whole.high)
  } by {
    cell_is_covered(values, found, whole, i)
  }

  prove every k in 0..lanes {
    (found.low[k] == F64.infinity() or values.has(found.low[k]))
      and (found.high[k] == -F64.infinity() or values.has(found.high[k]))
  } by {
    lanewise.extremes_bound_the_lane(values, n, k)
  }

  prove whole.low == F64.infinity() or values.has(whole.low)
  prove whole.high == -F64.infinity() or values.has(whole.high)
  if has_no_text(values) {
    lanewise.sums_add_up(values, found.sums, value => value)
    prove whole.numbers == values.count(value => value.is_finite())
    prove whole.low > -F64.infinity() and whole.high < F64.infinity()
  }
}

proof fn cell_is_covered(values: [F64], found: Lanes, whole: Sweep, i: Int) {
  require found.has_folded(values, lanewise.vectors(values)), found.has_sections(values)
  require whole.joins(found, values.size), 0 <= i < values.size
  claim not (values[i] < whole.low) and not (values[i] > whole.high)
  claim i >= whole.low_from or values[i] != whole.low
  claim i >= whole.high_from or values[i] != whole.high

  k = i % lanes
  lanewise.extremes_bound_the_lane(values, lanewise.vectors(values), k)
  lanewise.extremes_bound_the_lane(values, found.low_from[k] / lanes, k)
  lanewise.extremes_bound_the_lane(values, found.high_from[k] / lanes, k)
}

// `cleared` is the column with its text made missing.
proof fn text_changes_nothing(values: [F64], cleared: [F64], found: Sweep) {
  require cleared.size == values.size
  require every i, value in values {
    identical(cleared[i], if value.is_finite() { value } else { cell.missing })
  }

  claim values.count(value => value.is_finite()) == cleared.count(value => value.is_finite())
  claim identical(lanewise.total(values, value => value), lanewise.total(cleared, value => value))
  claim if found.has_extremes_of(cleared) { found.has_extremes_of(values) }
}

pub proof fn joining_keeps_it_right(
  whole: Tally,
  earlier: Tally,
  a: [F64],
  a_rows: [Int],
  later: Tally,
  b: [F64],
  b_rows: [Int],
) {
  require earlier.describes(a, a_rows), later.describes(b, b_rows), whole.is_join_of(earlier, later)
  claim whole.describes(a + b, a_rows + b_rows)

  (values, rows) = (a + b, a_rows + b_rows)

  prove is_lowest(whole.lowest, values, rows)
  prove is_highest(whole.highest, values, rows)
}
