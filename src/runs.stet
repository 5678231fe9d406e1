// The longest run of one number in a column, which is how a stuck value shows. Cells that aren't
// numbers are passed over, since a stuck sensor can have gaps too.
import ./bitmask { block }
import ./cell
import ./placeholders

// `row` is where it starts.
pub data Run { value: F64, length: Size, row: Int }

pub fn Run.is_ordinary(self) -> Bool { not placeholders.is_known(@value) }

// The longest run of any number, of an ordinary one, and of an ordinary one that isn't 0. A number
// that's left out still ends a run, and the earliest wins a tie.
pub data Longest { overall: Run, ordinary: Run?, nonzero: Run? }

fn Longest.of(run: Run) -> Longest {
  ordinary: Run? = if run.is_ordinary() { run } else { none }
  Longest { overall: run, ordinary, nonzero: if run.value == 0.0 { none } else { ordinary } }
}

fn Longest.add(edit self, later: Longest) {
  @overall = longer(@overall, later.overall)
  @ordinary = longer_if_any(@ordinary, later.ordinary)
  @nonzero = longer_if_any(@nonzero, later.nonzero)
}

// A run changes nothing unless it's longer than this. A run of 0 can at best be the longest
// ordinary one, but any other may be the longest that isn't of 0.
inline fn Longest.to_beat(self, is_zero: Bool) -> Size {
  if is_zero { @ordinary?.length else 0 } else { @nonzero?.length else 0 }
}

// The first and last runs may go on in the neighboring pieces.
pub data Runs { first: Run, last: Run, longest: Longest }

// Returns none if the column has no numbers. It's quicker if it's known to have no text.
pub fn Runs.of(values: [F64], rows: [Int], may_have_text: Bool = true) -> Runs? {
  require rows.size == values.size

  if may_have_text {
    return Runs.of(cell.without_text(values), rows, may_have_text: false)
  }

  start = try values.find_where(value => cell.is_number(value))
  (first_length, second) = run_from(values, start)
  first = Run { value: values[start], length: first_length, row: rows[start] }
  var longest = Longest.of(first)
  if second == values.size { return Runs { first, last: first, longest } }

  rest = search_while_repeats_are_rare(values, rows, second, edit longest)
  search_all(values[rest..], rows[rest..], edit longest)

  var last_length = 0, last_value = cell.missing
  for value in reverse values {
    if not cell.is_number(value) { continue }
    if last_length > 0 and value != last_value { break }
    (last_length, last_value) = (last_length + 1, value)
  }

  Runs { first, last: final_run(values, rows, last_length), longest }
}

// How many times the number at `start` comes running from there, and where the next other one is.
inline fn run_from(values: [F64], start: Size) -> (Size, Size) {
  var length: Size = 1, end = start + 1
  while end < values.size and may_continue(values[start], values[end]) {
    length += Int(values[end] == values[start])
    end += 1
  }

  (length, end)
}

// It's true if `next` is equal or missing.
inline fn may_continue(value: F64, next: F64) -> Bool { not ((value < next) | (value > next)) }

// Adds the runs from `start` on, but only measures those that the next two cells don't rule out. It
// gives up if there are many of those, and returns where the first run that it hasn't seen starts.
simd fn search_while_repeats_are_rare(
  values: [F64],
  rows: [Int],
  start: Size,
  edit longest: Longest,
) -> Size {
  var at = start, tries_left = 8 + values.size / 64
  while at < values.size {
    at = match longest.nonzero?.length {
      none => at
      some(1) => skip_until(values, at, (a, b, c) => (a, or_else(or_else(b, c), a)))
      else =>
        skip_until(values, at, (a, b, c) => (lesser(lesser(a, b), c), greater(greater(a, b), c)))
    }

    if at == values.size or tries_left == 0 { break }
    (length, end) = run_from(values, at)
    if length > longest.to_beat(is_zero: values[at] == 0.0) {
      longest.add(Longest.of(Run { value: values[at], length, row: rows[at] }))
    }

    (at, tries_left) = (end, tries_left - 1)
  }

  at
}

// These two give `a` if either is missing.
inline fn lesser(a: F64, b: F64) -> F64 {
  if b < a { b } else { a }
}

inline fn greater(a: F64, b: F64) -> F64 {
  if b > a { b } else { a }
}

inline fn or_else(a: F64, b: F64) -> F64 {
  if cell.is_missing(a) { b } else { a }
}

// The first place from `from` on where `pair` makes two equal numbers of its cell and the next two.
inline fn skip_until(values: [F64], from: Size, pair: fn(F64, F64, F64) -> (F64, F64)) -> Size {
  var at = from
  last_block = values.size - 2 - block
  while 0 <= last_block and at < values.size - 2 {
    start = min(at, last_block)  // The last block overlaps the one before.
    near = values[start..start + block + 2]
    found = bitmask.of(k => {
      (left, right) = pair(near[k], near[k + 1], near[k + 2])
      left == right
    }) >> (at - start)

    if found != 0 { return at + found.trailing_zeros() }
    at = start + block
  }

  for i in at..values.size {
    (left, right) =
      pair(values[i], values.get(i + 1) else cell.missing, values.get(i + 2) else cell.missing)
    if left == right { return i }
  }

  values.size
}

fn search_all(values: [F64], rows: [Int], edit longest: Longest) {
  var from: Size = 0
  while first_to_beat(values[from..], longest) is some((place, so_far)) {
    at = from + place
    (onward, end) = run_from(values, at)
    start = final_run(values[..at + 1], rows, so_far)
    longest.add(Longest.of(Run { ..start, length: so_far - 1 + onward }))
    from = end
  }
}

// The first place where a run has grown long enough to matter, and its length there.
fn first_to_beat(values: [F64], longest: Longest) -> (Size, Size)? {
  limits = [longest.to_beat(is_zero: false), longest.to_beat(is_zero: true)]
  var previous = cell.missing, length = 0
  for at, value in values {
    if not cell.is_number(value) { continue }

    // A mask and an index in place of branches, since repeats and zeros come at random.
    length = (length & -Int(value == previous)) + 1
    previous = value
    if length > limits[Int(value == 0.0)] { return (at, length) }
  }

  none
}

// The run that's made of the last `length` numbers.
fn final_run(values: [F64], rows: [Int], length: Int) -> Run {
  var left = length, at = values.size
  while left > 0 {
    at -= 1
    left -= Int(cell.is_number(values[at]))
  }

  Run { value: values[at], length, row: rows[at] }
}

pub fn Runs.move_down(edit self, rows: Int) {
  @first.row += rows
  @last.row += rows
  @longest.overall.row += rows
  if edit @longest.ordinary is some(run) { run.row += rows }
  if edit @longest.nonzero is some(run) { run.row += rows }
}

pub fn join(earlier: Runs?, later: Runs?) -> Runs? {
  (some(a), some(b)) = (earlier, later) else return earlier else later
  var whole = Runs { ..a, last: b.last }
  if a.last.value == b.first.value {
    bridge = Run { ..a.last, length: a.last.length + b.first.length }
    if a.first.row == a.last.row { whole.first = bridge }
    if b.first.row == b.last.row { whole.last = bridge }
    whole.longest.add(Longest.of(bridge))
  }

  whole.longest.add(b.longest)
  whole
}

fn longer(earlier: Run, later: Run) -> Run {
  if later.length > earlier.length { later } else { earlier }
}

fn longer_if_any(earlier: Run?, later: Run?) -> Run? {
  (some(a), some(b)) = (earlier, later) else return earlier else later
  longer(a, b)
}
