// A column's tally and shape, which can be built up a piece of the file at a time.
import ./shape { Shape }
import ./tally { Tally }

// The shape is none until there's a number.
pub data Summary { tally: Tally = Tally {}, shape: Shape? = none }

// Folds a column of cells, where `rows` has each cell's row number.
pub fn Summary.of(values: [F64], rows: [Int]) -> Summary {
  require rows.size == values.size

  (counted, sum) = Tally.of(values, rows)
  (some(lowest), some(highest)) = (counted.lowest, counted.highest)
    else return Summary { tally: counted }
  Summary {
    tally: counted,
    shape: Shape.of(values, counted.numbers, sum, lowest.value, highest.value),
  }
}

// Adds the summary of rows that come after this one's.
pub fn Summary.add(edit self, later: Summary) {
  // Rows without a number leave the mean, the spread and the skew as they were.
  claim if later.shape is none { identical(@shape, old @shape) }

  count = @tally.numbers
  @tally.add(later.tally)
  added = later.shape else return
  if @shape is some(so_far) and @tally.lowest is some(low) and @tally.highest is some(high) {
    @shape = shape.join(so_far, count, added, later.tally.numbers, low.value, high.value)
  } else {
    @shape = added
  }
}
