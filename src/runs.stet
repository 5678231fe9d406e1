// The longest run of one number in a column, which is how a stuck value shows. Cells that aren't
// numbers are passed over, since a stuck sensor can have gaps too.
import ./cell

// `row` is where it starts.
pub data Run { value: F64, length: Size, row: Int }

// The first and last runs may go on in the neighboring pieces. The earliest wins a tie for longest.
pub data Runs { first: Run, last: Run, longest: Run }

// Returns none if the column has no numbers.
pub fn Runs.of(values: [F64], rows: [Int]) -> Runs? {
  require rows.size == values.size

  start = try values.find_where(value => cell.is_number(value))
  var first_length = 0
  for value in values[start..] {
    if value == values[start] { first_length += 1 } else if cell.is_number(value) { break }
  }

  var previous = cell.missing, length = 0, longest = 0, longest_end = 0
  for at, value in values {
    if not cell.is_number(value) { continue }

    // A mask in place of a branch, since repeats come at random.
    length = (length & -Int(value == previous)) + 1
    previous = value
    if length > longest { (longest, longest_end) = (length, at + 1) }
  }

  Runs {
    first: Run { value: values[start], length: first_length, row: rows[start] },
    last: final_run(values, rows, length),
    longest: final_run(values[..longest_end], rows, longest),
  }
}

// The run that's made of the last `length` numbers.
fn final_run(values: [F64], rows: [Int], length: Int) -> Run {
  var left = length, at = values.size
  while left > 0 {
    at -= 1
    left -= Int(cell.is_number(values[at]))
  }

  Run { value: values[at], length, row: rows[at] }
}

pub fn Runs.move_down(edit self, rows: Int) {
  @first.row += rows
  @last.row += rows
  @longest.row += rows
}

pub fn join(earlier: Runs?, later: Runs?) -> Runs? {
  (some(a), some(b)) = (earlier, later) else return earlier else later
  if a.last.value != b.first.value {
    return Runs { first: a.first, last: b.last, longest: longer(a.longest, b.longest) }
  }

  bridge = Run { ..a.last, length: a.last.length + b.first.length }
  Runs {
    first: if a.first.row == a.last.row { bridge } else { a.first },
    last: if b.first.row == b.last.row { bridge } else { b.last },
    longest: longer(longer(a.longest, bridge), b.longest),
  }
}

fn longer(earlier: Run, later: Run) -> Run {
  if later.length > earlier.length { later } else { earlier }
}
