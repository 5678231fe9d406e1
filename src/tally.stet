// The exact part of a field's summary: its counts, and its extremes with their rows.
part proofs/tally

import ./bitmask { block }
import ./cell { lanes }
import ./lanewise

pub data Extreme { value: F64, row: Int }

// The extremes are none until there's a number.
pub data Tally {
  numbers: Int = 0,
  missing: Int = 0,
  text: Int = 0,
  lowest: Extreme? = none,
  highest: Extreme? = none,
}

// Whether it's the tally of these cells, where `rows` has each one's row number.
pub spec fn Tally.describes(self, values: [F64], rows: [Int]) -> Bool {
  rows.size == values.size
    and @numbers == values.count(value => value.is_finite())
    and @missing == values.count(value => value.is_nan())
    and @text == values.count(value => is_text(value))
    and is_lowest(@lowest, values, rows)
    and is_highest(@highest, values, rows)
}

spec fn is_text(value: F64) -> Bool { not value.is_finite() and not value.is_nan() }

spec fn is_lowest(found: Extreme?, values: [F64], rows: [Int]) -> Bool {
  extreme = found else return every value in values { not value.is_finite() }
  any at in 0..values.size {
    is_at(extreme, values, rows, at) and is_first_lowest(values, at)
  }
}

spec fn is_highest(found: Extreme?, values: [F64], rows: [Int]) -> Bool {
  extreme = found else return every value in values { not value.is_finite() }
  any at in 0..values.size {
    is_at(extreme, values, rows, at) and is_first_highest(values, at)
  }
}

spec fn is_at(extreme: Extreme, values: [F64], rows: [Int], at: Int) -> Bool {
  0 <= at < min(values.size, rows.size)
    and values[at].is_finite()
    and identical(extreme.value, values[at])
    and extreme.row == rows[at]
}

// Every number before this place is higher, and none after it is lower.
spec fn is_first_lowest(values: [F64], at: Int) -> Bool {
  0 <= at < values.size and every i, value in values {
    if value.is_finite() { value > values[at] or (i >= at and value == values[at]) }
  }
}

spec fn is_first_highest(values: [F64], at: Int) -> Bool {
  0 <= at < values.size and every i, value in values {
    if value.is_finite() { value < values[at] or (i >= at and value == values[at]) }
  }
}

// Tallies a column of cells, where `rows` has each cell's row number. It also returns the numbers'
// sum, which costs little in the same pass, and may have overflowed.
pub fn Tally.of(values: [F64], rows: [Int]) -> (Tally, F64) {
  require rows.size == values.size
  claim same as plain_tally
  claim result.0.describes(values, rows)
  claim identical(result.1, lanewise.total(values, value => value))

  Sweep { numbers, missing, low, high, low_from, high_from, sum } = sweep(values)
  text = values.size - numbers - missing
  if numbers == 0 { return (Tally { missing, text }, sum) }

  // Searching for the extremes afterward keeps row numbers out of the lanes, and settles ties.
  low_at = low_from + first_place(values[low_from..], low)
  high_at = high_from + first_place(values[high_from..], high)
  lowest = Extreme { value: values[low_at], row: rows[low_at] }
  highest = Extreme { value: values[high_at], row: rows[high_at] }
  (Tally { numbers, missing, text, lowest, highest }, sum)
}

// The plain loop that `Tally.of` has to match.
fn plain_tally(values: [F64], rows: [Int]) -> (Tally, F64) {
  require rows.size == values.size
  claim result.0.describes(values, rows)
  claim identical(result.1, lanewise.total(values, value => value))

  var tally = Tally {}, sums = [0.0; lanes]
  for at, value in values {
    invariant tally.describes(values[..at], rows[..at])
    invariant every k in 0..lanes {
      identical(sums[k], lanewise.sum(values, (at + lanes - 1 - k) / lanes, k, each => each))
    }

    if value.is_nan() {
      tally.missing += 1
    } else if not value.is_finite() {
      tally.text += 1
    } else {
      tally.numbers += 1
      sums[at % lanes] += value
      here = Extreme { value, row: rows[at] }
      if tally.lowest is not some(lowest) or value < lowest.value { tally.lowest = here }
      if tally.highest is not some(highest) or value > highest.value { tally.highest = here }
    }
  }

  proof lanewise.sums_add_up(values, sums, value => value)
  (tally, sums.sum())
}

// Cells have only one tally, which is the plain loop's.
pub proof fn describing_is_matching_the_plain_loop(tally: Tally, values: [F64], rows: [Int]) {
  require tally.describes(values, rows)
  claim identical(tally, plain_tally(values, rows).0)
}

// How many cells are numbers and how many are missing, and the numbers' extremes and sum. Each
// extreme first comes in the section that starts at its `from`.
data Sweep {
  numbers: Int,
  missing: Int,
  low: F64,
  high: F64,
  low_from: Int,
  high_from: Int,
  sum: F64,
}

const section = 2 * block

fn sweep(values: [F64]) -> Sweep {
  claim result.numbers == values.count(value => value.is_finite())
  claim result.missing == values.count(value => value.is_nan())
  claim identical(result.sum, lanewise.total(values, value => value))
  claim if result.numbers > 0 { result.has_extremes_of(values) }

  proof kinds_add_up(values)

  // A column that doesn't start with text usually has none.
  if values.first() is some(first) and not cell.is_text(first) {
    found = sweep_without_text(values)
    if found.low > -F64.infinity() and found.high < F64.infinity() { return found }
  }

  (numbers, text) = count_numbers_and_text(values)
  found = sweep_without_text(if numbers > 0 { cell.without_text(values) } else { [] })
  proof text_changes_nothing(values, cell.without_text(values), found)
  proof lanewise.no_numbers_add_nothing(values, value => value)
  Sweep { ..found, missing: values.size - numbers - text }
}

simd fn count_numbers_and_text(values: [F64]) -> (Int, Int) {
  claim result.0 == values.count(value => value.is_finite())
  claim result.1 == values.count(value => is_text(value))

  var numbers = [0; lanes], text = [0; lanes]
  spec var n = 0
  cell.each_vector(values, vector => {
    invariant every k in 0..lanes { 0 <= numbers[k] <= n and 0 <= text[k] <= n }
    invariant numbers.sum() == lanewise.count(values, n, value => value.is_finite())
    invariant text.sum() == lanewise.count(values, n, value => is_text(value))

    prove n * lanes < values.size
    prove identical(vector[0], values[n * lanes])
    prove every k in 0..lanes { identical(vector[k], lanewise.cell_at(values, n, k)) } by {
      cases k
    }

    proof lanewise.count_one_more(values, n, vector, value => value.is_finite())
    proof lanewise.count_one_more(values, n, vector, value => is_text(value))
    spec n += 1
    for k in 0..lanes {
      numbers[k] += Int(cell.is_number(vector[k]))
      text[k] += Int(cell.is_text(vector[k]))
    }
  })

  (numbers.sum(), text.sum())
}

// If there's text after all, one of the extremes is infinite.
simd fn sweep_without_text(values: [F64]) -> Sweep {
  claim result.is_quick_sweep_of(values)

  var found = Lanes {}
  spec var n = 0
  for from in 0..values.size by section {
    invariant n * lanes == from and found.has_folded(values, n) and found.has_sections(values)

    earlier = found
    spec var done = 0
    cell.each_vector(values[from..].first_items(section), vector => {
      // After `n` vectors, each lane holds what a plain loop over its own cells would.
      invariant n * lanes == from + done
        and found.has_folded(values, n)
        and found.has_sections(values)

      prove every k in 0..lanes { identical(vector[k], lanewise.cell_at(values, n, k)) }

      spec before = found
      found.add(vector)
      proof folds_one_more(values, n, vector, before, found)
      spec n += 1
      spec done += lanes
    })

    found.note_section(earlier, from)
  }

  prove n == lanewise.vectors(values)
  whole = found.joined(values.size)
  proof lanes_join_up(values, found, whole)
  whole
}

// A sweep of each lane.
data Lanes {
  numbers: [Int; lanes] = [0; lanes],
  sums: [F64; lanes] = [0.0; lanes],
  low: [F64; lanes] = [F64.infinity(); lanes],
  high: [F64; lanes] = [-F64.infinity(); lanes],
  low_from: [Int; lanes] = [0; lanes],
  high_from: [Int; lanes] = [0; lanes],
}

inline fn Lanes.add(edit self, vector: [F64; lanes]) {
  claim @is_step_from(old self, vector)

  for k in 0..lanes {
    value = vector[k]
    is_number = not cell.is_missing(value)
    @numbers[k] = @numbers[k] +% Int(is_number)
    @sums[k] = if is_number { @sums[k] + value } else { @sums[k] }
    @low[k] = if value < @low[k] { value } else { @low[k] }
    @high[k] = if value > @high[k] { value } else { @high[k] }
  }
}

// `earlier` is how the lanes were before the section that starts at `from`.
inline fn Lanes.note_section(edit self, earlier: Lanes, from: Int) {
  claim every k in 0..lanes {
    @low_from[k] == (if @low[k] < earlier.low[k] { from } else { old @low_from[k] })
      and @high_from[k] == (if @high[k] > earlier.high[k] { from } else { old @high_from[k] })
  }

  for k in 0..lanes {
    @low_from[k] = if @low[k] < earlier.low[k] { from } else { @low_from[k] }
    @high_from[k] = if @high[k] > earlier.high[k] { from } else { @high_from[k] }
  }
}

// `size` is the column's.
inline fn Lanes.joined(self, size: Size) -> Sweep {
  proved require every count in @numbers { 0 <= count <= size }
  claim result.joins(self, size)

  var least = @low[0], greatest = @high[0]
  for k in 1..lanes {
    invariant is_least(least, @low[..k]) and is_greatest(greatest, @high[..k])

    if @low[k] < least { least = @low[k] }
    if @high[k] > greatest { greatest = @high[k] }
  }

  var least_from: Int = size, greatest_from: Int = size
  for k in 0..lanes {
    invariant is_earliest(least_from, least, @low[..k], @low_from, size)
    invariant is_earliest(greatest_from, greatest, @high[..k], @high_from, size)

    least_from = min(least_from, if @low[k] == least { @low_from[k] } else { size })
    greatest_from = min(greatest_from, if @high[k] == greatest { @high_from[k] } else { size })
  }

  count = @numbers.sum()
  Sweep {
    numbers: count,
    missing: size - count,
    low: least,
    high: greatest,
    low_from: least_from,
    high_from: greatest_from,
    sum: @sums.sum(),
  }
}

simd fn first_place(values: [F64], wanted: F64) -> Int {
  proved require values.has(wanted)
  claim never panics
  claim 0 <= result < values.size and values[result] == wanted
  claim every i in 0..result { values[i] != wanted }

  var at: Size = 0
  while at + block <= values.size {
    invariant every i in 0..at { values[i] != wanted }

    near = values[at..at + block]
    found = bitmask.of(k => near[k] == wanted)
    if found != 0 { return at + found.trailing_zeros() }
    at += block
  }

  prove values[at..].has(wanted)
  at + (values[at..].find(wanted) else panic("an extreme is one of the values"))
}

// Only the extremes' rows differ, and by this many.
pub spec fn Tally.is_moved(self, from: Tally, rows: Int) -> Bool {
  (@numbers, @missing, @text) == (from.numbers, from.missing, from.text)
    and is_moved(@lowest, from.lowest, rows)
    and is_moved(@highest, from.highest, rows)
}

spec fn is_moved(to: Extreme?, from: Extreme?, rows: Int) -> Bool {
  was = from else return to is none
  to is some(now) and identical(now.value, was.value) and now.row == was.row + rows
}

pub fn Tally.move_down(edit self, rows: Int) {
  claim @is_moved(old self, rows)

  if edit @lowest is some(extreme) { extreme.row += rows }
  if edit @highest is some(extreme) { extreme.row += rows }
}

// The counts add up, and the earlier extreme stands, row and all, unless the later one beats it.
pub spec fn Tally.is_join_of(self, earlier: Tally, later: Tally) -> Bool {
  lowest = match (earlier.lowest, later.lowest) {
    (some(a), some(b)) => some(if b.value < a.value { b } else { a })
    (only, none) | (none, only) => only
  }

  highest = match (earlier.highest, later.highest) {
    (some(a), some(b)) => some(if b.value > a.value { b } else { a })
    (only, none) | (none, only) => only
  }

  @numbers == earlier.numbers + later.numbers
    and @missing == earlier.missing + later.missing
    and @text == earlier.text + later.text
    and identical(@lowest, lowest)
    and identical(@highest, highest)
}

// Adds the tally of rows that come after this one's.
pub fn Tally.add(edit self, later: Tally) {
  claim @is_join_of(old self, later)

  @numbers += later.numbers
  @missing += later.missing
  @text += later.text
  @lowest = lower(@lowest, later.lowest)
  @highest = higher(@highest, later.highest)
}

fn lower(earlier: Extreme?, later: Extreme?) -> Extreme? {
  if earlier is some(a) and later is some(b) and b.value < a.value {
    later
  } else {
    earlier else later
  }
}

fn higher(earlier: Extreme?, later: Extreme?) -> Extreme? {
  if earlier is some(a) and later is some(b) and b.value > a.value {
    later
  } else {
    earlier else later
  }
}
