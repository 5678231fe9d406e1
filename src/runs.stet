// The longest run of one number in a column, which is how a stuck value shows. Cells that aren't
// numbers are passed over, since a stuck sensor can have gaps too.
import ./bitmask { block }
import ./cell
import ./placeholders

// `row` is where it starts.
pub data Run { value: F64, length: Size, row: Int }

pub fn Run.is_ordinary(self) -> Bool { not placeholders.is_known(@value) }

// The first and last runs may go on in the neighboring pieces. The earliest wins a tie for longest.
pub data Runs { first: Run, last: Run, longest: Run, longest_ordinary: Run? }

// Returns none if the column has no numbers. It's quicker if it's known to have no text.
pub fn Runs.of(values: [F64], rows: [Int], may_have_text: Bool = true) -> Runs? {
  require rows.size == values.size

  if may_have_text {
    return Runs.of(cell.without_text(values), rows, may_have_text: false)
  }

  start = try values.find_where(value => cell.is_number(value))
  (first_length, _) = run_from(values, start)
  var last_length = 0, last_value = cell.missing
  for value in reverse values {
    if not cell.is_number(value) { continue }
    if last_length > 0 and value != last_value { break }
    (last_length, last_value) = (last_length + 1, value)
  }

  longest = longest_where(values, rows, _ => true) else panic("there's a number")
  Runs {
    first: Run { value: values[start], length: first_length, row: rows[start] },
    last: final_run(values, rows, last_length),
    longest,
    longest_ordinary: if longest.is_ordinary() {
      longest
    } else {
      // The first test spares each cell of an outage a search of the known placeholders.
      longest_where(
        values,
        rows,
        value => value != longest.value and not placeholders.is_known(value),
      )
    },
  }
}

// The longest run of a number that counts. One that doesn't count still ends a run.
fn longest_where(values: [F64], rows: [Int], counts: fn(F64) -> Bool) -> Run? {
  start = try values.find_where(value => cell.is_number(value) and counts(value))
  (length, end) =
    longest_if_repeats_are_rare(values, start, counts) else longest_of_any(values, counts)
  final_run(values[..end], rows, length)
}

// How many times the number at `start` comes running from there, and where the next other one is.
inline fn run_from(values: [F64], start: Size) -> (Size, Size) {
  var length: Size = 1, end = start + 1
  while end < values.size and may_continue(values[start], values[end]) {
    length += Int(values[end] == values[start])
    end += 1
  }

  (length, end)
}

// It's true if `next` is equal or missing.
inline fn may_continue(value: F64, next: F64) -> Bool { not ((value < next) | (value > next)) }

// The longest run's length and end. It only measures the runs that the next two cells don't rule
// out, and gives up if there are many of those. The first number that counts is at `start`.
simd fn longest_if_repeats_are_rare(
  values: [F64],
  start: Size,
  counts: fn(F64) -> Bool,
) -> (Size, Size)? {
  var longest: Size = 1, longest_end = start + 1, at = start, tries_left = 8 + values.size / 32
  while at < values.size {
    at = if longest == 1 {
      skip_until(values, at, (a, b, c) => (a, or_else(or_else(b, c), a)))
    } else {
      skip_until(values, at, (a, b, c) => (lesser(lesser(a, b), c), greater(greater(a, b), c)))
    }

    if at == values.size { break }
    if tries_left == 0 { return none }
    (length, end) = run_from(values, at)
    if length > longest and counts(values[at]) { (longest, longest_end) = (length, end) }
    (at, tries_left) = (end, tries_left - 1)
  }

  (longest, longest_end)
}

// These two give `a` if either is missing.
inline fn lesser(a: F64, b: F64) -> F64 {
  if b < a { b } else { a }
}

inline fn greater(a: F64, b: F64) -> F64 {
  if b > a { b } else { a }
}

inline fn or_else(a: F64, b: F64) -> F64 {
  if cell.is_missing(a) { b } else { a }
}

// The first place from `from` on where `pair` makes two equal numbers of its cell and the next two.
inline fn skip_until(values: [F64], from: Size, pair: fn(F64, F64, F64) -> (F64, F64)) -> Size {
  var at = from
  last_block = values.size - 2 - block
  while 0 <= last_block and at < values.size - 2 {
    start = min(at, last_block)  // The last block overlaps the one before.
    near = values[start..start + block + 2]
    found = bitmask.of(k => {
      (left, right) = pair(near[k], near[k + 1], near[k + 2])
      left == right
    }) >> (at - start)

    if found != 0 { return at + found.trailing_zeros() }
    at = start + block
  }

  for i in at..values.size {
    (left, right) =
      pair(values[i], values.get(i + 1) else cell.missing, values.get(i + 2) else cell.missing)
    if left == right { return i }
  }

  values.size
}

fn longest_of_any(values: [F64], counts: fn(F64) -> Bool) -> (Size, Size) {
  var previous = cell.missing, length = 0, longest = 0, longest_end = 0
  for at, value in values {
    if not cell.is_number(value) { continue }

    // A mask in place of a branch, since repeats come at random.
    length = (length & -Int(value == previous)) + 1
    previous = value
    if length > longest and counts(value) { (longest, longest_end) = (length, at + 1) }
  }

  (longest, longest_end)
}

// The run that's made of the last `length` numbers.
fn final_run(values: [F64], rows: [Int], length: Int) -> Run {
  var left = length, at = values.size
  while left > 0 {
    at -= 1
    left -= Int(cell.is_number(values[at]))
  }

  Run { value: values[at], length, row: rows[at] }
}

pub fn Runs.move_down(edit self, rows: Int) {
  @first.row += rows
  @last.row += rows
  @longest.row += rows
  if edit @longest_ordinary is some(run) { run.row += rows }
}

pub fn join(earlier: Runs?, later: Runs?) -> Runs? {
  (some(a), some(b)) = (earlier, later) else return earlier else later
  if a.last.value != b.first.value {
    return Runs {
      first: a.first,
      last: b.last,
      longest: longer(a.longest, b.longest),
      longest_ordinary: longer_if_any(a.longest_ordinary, b.longest_ordinary),
    }
  }

  bridge = Run { ..a.last, length: a.last.length + b.first.length }
  ordinary_bridge: Run? = if bridge.is_ordinary() { bridge } else { none }
  Runs {
    first: if a.first.row == a.last.row { bridge } else { a.first },
    last: if b.first.row == b.last.row { bridge } else { b.last },
    longest: longer(longer(a.longest, bridge), b.longest),
    longest_ordinary: longer_if_any(
      longer_if_any(a.longest_ordinary, ordinary_bridge),
      b.longest_ordinary,
    ),
  }
}

fn longer(earlier: Run, later: Run) -> Run {
  if later.length > earlier.length { later } else { earlier }
}

fn longer_if_any(earlier: Run?, later: Run?) -> Run? {
  (some(a), some(b)) = (earlier, later) else return earlier else later
  longer(a, b)
}
