// The exact part of a field's summary: its counts, and its extremes with their rows.
import masks
import ./cell { lanes }

pub data Extreme { value: F64, row: Int }

// The extremes are none until there's a number.
pub data Tally {
  numbers: Int = 0,
  missing: Int = 0,
  text: Int = 0,
  lowest: Extreme? = none,
  highest: Extreme? = none,
}

// Tallies a column of cells, where `rows` has each cell's row number.
pub fn Tally.of(values: [F64], rows: [Int]) -> Tally {
  require rows.size == values.size
  tested claim same as plain_tally

  (numbers, missing, low, high) = count_and_bound(values)
  text = values.size - numbers - missing
  if numbers == 0 { return Tally { missing, text } }

  // Searching for the extremes afterward keeps row numbers out of the lanes, and settles ties.
  (low_at, high_at) = (first_place(values, low), first_place(values, high))
  Tally {
    numbers,
    missing,
    text,
    lowest: Extreme { value: values[low_at], row: rows[low_at] },
    highest: Extreme { value: values[high_at], row: rows[high_at] },
  }
}

// The plain loop that `Tally.of` has to match.
fn plain_tally(values: [F64], rows: [Int]) -> Tally {
  require rows.size == values.size

  var tally = Tally {}
  for at, value in values {
    if value.is_nan() {
      tally.missing += 1
    } else if not value.is_finite() {
      tally.text += 1
    } else {
      tally.numbers += 1
      here = Extreme { value, row: rows[at] }
      if tally.lowest is not some(lowest) or value < lowest.value { tally.lowest = here }
      if tally.highest is not some(highest) or value > highest.value { tally.highest = here }
    }
  }

  tally
}

// Returns how many cells are numbers and how many are missing, and the least and greatest number.
simd fn count_and_bound(values: [F64]) -> (Int, Int, F64, F64) {
  var numbers = [0; lanes], missing = [0; lanes]
  var low = [F64.infinity(); lanes], high = [-F64.infinity(); lanes]
  cell.each_vector(values, vector => {
    for k in 0..lanes {
      value = vector[k]
      is_number = cell.is_number(value)
      numbers[k] = numbers[k] +% Int(is_number)
      missing[k] = missing[k] +% Int(cell.is_missing(value))
      low[k] = if is_number & (value < low[k]) { value } else { low[k] }
      high[k] = if is_number & (value > high[k]) { value } else { high[k] }
    }
  })

  var least = low[0], greatest = high[0]
  for k in 1..lanes {
    if low[k] < least { least = low[k] }
    if high[k] > greatest { greatest = high[k] }
  }

  (numbers.sum(), missing.sum(), least, greatest)
}

simd fn first_place(values: [F64], wanted: F64) -> Int {
  var at: Size = 0
  while at + 16 <= values.size {
    found = masks.bitmask_x16(k => values[at + k] == wanted)
    if found != 0 { return at + found.trailing_zeros() }
    at += 16
  }

  at + (values[at..].find(wanted) else panic("an extreme is one of the values"))
}

pub fn Tally.move_down(edit self, rows: Int) {
  if edit @lowest is some(extreme) { extreme.row += rows }
  if edit @highest is some(extreme) { extreme.row += rows }
}

// Adds the tally of rows that come after this one's.
pub fn Tally.add(edit self, later: Tally) {
  claim @numbers == old @numbers + later.numbers
  claim @missing == old @missing + later.missing
  claim @text == old @text + later.text

  // The earlier extreme stands, row and all, unless the later one beats it outright.
  claim identical(@lowest, match (old @lowest, later.lowest) {
    (some(first), some(second)) => if second.value < first.value {
      some(second)
    } else {
      some(first)
    }
    (only, none) | (none, only) => only
  })

  claim identical(@highest, match (old @highest, later.highest) {
    (some(first), some(second)) => if second.value > first.value {
      some(second)
    } else {
      some(first)
    }
    (only, none) | (none, only) => only
  })

  @numbers += later.numbers
  @missing += later.missing
  @text += later.text
  @lowest = lower(@lowest, later.lowest)
  @highest = higher(@highest, later.highest)
}

fn lower(earlier: Extreme?, later: Extreme?) -> Extreme? {
  if earlier is some(a) and later is some(b) and b.value < a.value {
    later
  } else {
    earlier else later
  }
}

fn higher(earlier: Extreme?, later: Extreme?) -> Extreme? {
  if earlier is some(a) and later is some(b) and b.value > a.value {
    later
  } else {
    earlier else later
  }
}
