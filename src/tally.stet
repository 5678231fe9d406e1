// The exact part of a field's summary: its counts, and its extremes with their rows.
import ./bitmask { block }
import ./cell { lanes }

pub data Extreme { value: F64, row: Int }

// The extremes are none until there's a number.
pub data Tally {
  numbers: Int = 0,
  missing: Int = 0,
  text: Int = 0,
  lowest: Extreme? = none,
  highest: Extreme? = none,
}

// Tallies a column of cells, where `rows` has each cell's row number. It also returns the numbers'
// sum, which costs little in the same pass, and may have overflowed.
pub fn Tally.of(values: [F64], rows: [Int]) -> (Tally, F64) {
  require rows.size == values.size
  tested claim same as plain_tally

  Sweep { numbers, missing, low, high, low_from, high_from, sum } = sweep(values)
  text = values.size - numbers - missing
  if numbers == 0 { return (Tally { missing, text }, sum) }

  // Searching for the extremes afterward keeps row numbers out of the lanes, and settles ties.
  low_at = low_from + first_place(values[low_from..], low)
  high_at = high_from + first_place(values[high_from..], high)
  lowest = Extreme { value: values[low_at], row: rows[low_at] }
  highest = Extreme { value: values[high_at], row: rows[high_at] }
  (Tally { numbers, missing, text, lowest, highest }, sum)
}

// The plain loop that `Tally.of` has to match.
fn plain_tally(values: [F64], rows: [Int]) -> (Tally, F64) {
  require rows.size == values.size

  var tally = Tally {}, sums = [0.0; lanes]
  for at, value in values {
    if value.is_nan() {
      tally.missing += 1
    } else if not value.is_finite() {
      tally.text += 1
    } else {
      tally.numbers += 1
      sums[at % lanes] += value
      here = Extreme { value, row: rows[at] }
      if tally.lowest is not some(lowest) or value < lowest.value { tally.lowest = here }
      if tally.highest is not some(highest) or value > highest.value { tally.highest = here }
    }
  }

  (tally, sums.sum())
}

// How many cells are numbers and how many are missing, and the numbers' extremes and sum. Each
// extreme first comes in the section that starts at its `from`.
data Sweep {
  numbers: Int,
  missing: Int,
  low: F64,
  high: F64,
  low_from: Int,
  high_from: Int,
  sum: F64,
}

const section = 2 * block

fn sweep(values: [F64]) -> Sweep {
  // A column that doesn't start with text usually has none.
  if values.first() is some(first) and not cell.is_text(first) {
    found = sweep_without_text(values)
    if found.low > -F64.infinity() and found.high < F64.infinity() { return found }
  }

  (numbers, text) = count_numbers_and_text(values)
  found = sweep_without_text(if numbers > 0 { cell.without_text(values) } else { [] })
  Sweep { ..found, missing: values.size - numbers - text }
}

simd fn count_numbers_and_text(values: [F64]) -> (Int, Int) {
  var numbers = [0; lanes], text = [0; lanes]
  cell.each_vector(values, vector => {
    for k in 0..lanes {
      numbers[k] += Int(cell.is_number(vector[k]))
      text[k] += Int(cell.is_text(vector[k]))
    }
  })

  (numbers.sum(), text.sum())
}

// If there's text after all, one of the extremes is infinite.
simd fn sweep_without_text(values: [F64]) -> Sweep {
  var numbers = [0; lanes], sums = [0.0; lanes]
  var low = [F64.infinity(); lanes], high = [-F64.infinity(); lanes]
  var low_from = [0; lanes], high_from = [0; lanes]
  for from in 0..values.size by section {
    (earlier_low, earlier_high) = (low, high)
    cell.each_vector(values[from..].first_items(section), vector => {
      for k in 0..lanes {
        value = vector[k]
        is_number = not cell.is_missing(value)
        numbers[k] = numbers[k] +% Int(is_number)
        sums[k] = if is_number { sums[k] + value } else { sums[k] }
        low[k] = if value < low[k] { value } else { low[k] }
        high[k] = if value > high[k] { value } else { high[k] }
      }
    })

    for k in 0..lanes {
      low_from[k] = if low[k] < earlier_low[k] { from } else { low_from[k] }
      high_from[k] = if high[k] > earlier_high[k] { from } else { high_from[k] }
    }
  }

  var least = low[0], greatest = high[0]
  for k in 1..lanes {
    if low[k] < least { least = low[k] }
    if high[k] > greatest { greatest = high[k] }
  }

  var least_from = values.size, greatest_from = values.size
  for k in 0..lanes {
    least_from = min(least_from, if low[k] == least { low_from[k] } else { values.size })
    greatest_from = min(greatest_from, if high[k] == greatest { high_from[k] } else { values.size })
  }

  count = numbers.sum()
  Sweep {
    numbers: count,
    missing: values.size - count,
    low: least,
    high: greatest,
    low_from: least_from,
    high_from: greatest_from,
    sum: sums.sum(),
  }
}

simd fn first_place(values: [F64], wanted: F64) -> Int {
  var at: Size = 0
  while at + block <= values.size {
    near = values[at..at + block]
    found = bitmask.of(k => near[k] == wanted)
    if found != 0 { return at + found.trailing_zeros() }
    at += block
  }

  at + (values[at..].find(wanted) else panic("an extreme is one of the values"))
}

pub fn Tally.move_down(edit self, rows: Int) {
  if edit @lowest is some(extreme) { extreme.row += rows }
  if edit @highest is some(extreme) { extreme.row += rows }
}

// Adds the tally of rows that come after this one's.
pub fn Tally.add(edit self, later: Tally) {
  claim @numbers == old @numbers + later.numbers
  claim @missing == old @missing + later.missing
  claim @text == old @text + later.text

  // The earlier extreme stands, row and all, unless the later one beats it outright.
  claim identical(@lowest, match (old @lowest, later.lowest) {
    (some(first), some(second)) => if second.value < first.value {
      some(second)
    } else {
      some(first)
    }
    (only, none) | (none, only) => only
  })

  claim identical(@highest, match (old @highest, later.highest) {
    (some(first), some(second)) => if second.value > first.value {
      some(second)
    } else {
      some(first)
    }
    (only, none) | (none, only) => only
  })

  @numbers += later.numbers
  @missing += later.missing
  @text += later.text
  @lowest = lower(@lowest, later.lowest)
  @highest = higher(@highest, later.highest)
}

fn lower(earlier: Extreme?, later: Extreme?) -> Extreme? {
  if earlier is some(a) and later is some(b) and b.value < a.value {
    later
  } else {
    earlier else later
  }
}

fn higher(earlier: Extreme?, later: Extreme?) -> Extreme? {
  if earlier is some(a) and later is some(b) and b.value > a.value {
    later
  } else {
    earlier else later
  }
}
