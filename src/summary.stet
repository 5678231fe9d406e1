// A column's tally and shape, which can be built up a piece of the file at a time.
import ./lanewise
import ./shape { Shape }
import ./tally { Tally }

// Some of a column's cells in order, with each one's row number. Only proofs keep them.
pub spec data Folded { values: List<F64>, rows: List<Int> }

pub spec fn Folded.numbers(self) -> Int { @values.count(value => value.is_finite()) }

pub spec fn Folded.moved_down(self, rows: Int) -> Folded {
  Folded { values: @values, rows: @rows.map(row => row + rows) }
}

pub spec fn Folded.then(self, later: Folded) -> Folded {
  Folded { values: @values + later.values, rows: @rows + later.rows }
}

pub type Summary {
  pub readonly tally: Tally,
  pub readonly shape: Shape? = none,
  pub readonly cells: ProofOnly<Folded>,
}
  // However many pieces it's made of, its tally is that of a plain loop over all their cells.
  claim @tally.describes(@cells.values, @cells.rows)
  // It takes a number to have a mean.
  claim (@shape is none) == (@tally.numbers == 0)

pub spec fn Summary.has_unbeaten_extremes(self) -> Bool {
  every at, value in @cells.values {
    if value.is_finite() {
      @tally.lowest is some(low)
        and @tally.highest is some(high)
        and (low.value < value or (low.value == value and low.row <= @cells.rows[at]))
        and (high.value > value or (high.value == value and high.row <= @cells.rows[at]))
    }
  }
}

pub fn Summary.empty() -> Summary {
  claim result.cells.values.is_empty()

  Summary { tally: Tally {}, cells: proof_only(Folded { values: [], rows: [] }) }
}

// Folds a column of cells, where `rows` has each cell's row number.
pub fn Summary.of(values: [F64], rows: [Int]) -> Summary {
  require rows.size == values.size
  claim identical(result.cells, Folded { values, rows })

  // The shape is given the count, the sum and the extremes of the numbers alone.
  claim if result.tally.lowest is some(low) and result.tally.highest is some(high) {
    identical(
      result.shape,
      some(
        Shape.of(
          values,
          result.cells.numbers(),
          lanewise.total(values, value => value),
          low.value,
          high.value,
        )
      ),
    )
  }

  cells: ProofOnly<Folded> = proof_only(Folded { values, rows })
  (counted, sum) = Tally.of(values, rows)
  (some(lowest), some(highest)) = (counted.lowest, counted.highest)
    else return Summary { tally: counted, cells }
  Summary {
    tally: counted,
    shape: Shape.of(values, counted.numbers, sum, lowest.value, highest.value),
    cells,
  }
}

pub fn Summary.move_down(edit self, rows: Int) {
  claim identical(@cells, (old @cells).moved_down(rows)) and identical(@shape, old @shape)

  @tally.move_down(rows)
  @cells = proof_only(@cells.moved_down(rows))
}

// Each side weighs as much as it has numbers, whatever other cells it has. So one without a number
// leaves the other's mean, spread and skew as they were.
pub spec fn Summary.has_joined_shape(self, earlier: Summary, later: Summary) -> Bool {
  match (earlier.shape, later.shape) {
    (some(a), some(b)) => @tally.lowest is some(low)
      and @tally.highest is some(high)
      and identical(
        @shape,
        some(shape.join(a, earlier.tally.numbers, b, later.tally.numbers, low.value, high.value)),
      )
    (only, none) | (none, only) => identical(@shape, only)
  }
}

// Adds the summary of rows that come after this one's.
pub fn Summary.add(edit self, later: Summary) {
  claim identical(@cells, (old @cells).then(later.cells))
  claim @has_joined_shape(old self, later)

  count = @tally.numbers
  @tally.add(later.tally)
  proof tally.joining_keeps_it_right(
    @tally,
    old @tally,
    @cells.values,
    @cells.rows,
    later.tally,
    later.cells.values,
    later.cells.rows,
  )
  @cells = proof_only(@cells.then(later.cells))
  added = later.shape else return
  if @shape is some(so_far) and @tally.lowest is some(low) and @tally.highest is some(high) {
    @shape = shape.join(so_far, count, added, later.tally.numbers, low.value, high.value)
  } else {
    @shape = added
  }
}
