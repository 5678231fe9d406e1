// Columns of cells for the tests of the folds.
import random
import ./cell

// With so few values, most columns have ties, runs and both zeros.
const awkward = [cell.missing, cell.text, 0.0, -0.0, 1.5, -2.0, 7.0, 9999.0, -999.0]

// A column of up to 255 cells, which draws on a random few of the awkward values.
pub fn awkward_column(seed: u32, size: u8) -> List<F64> {
  var rng = random.new(seed)
  choices = List.filled_by(1 + rng.below(6), _ => awkward[rng.below(awkward.size)])
  List.filled_by(size, _ => choices[rng.below(choices.size)])
}

// Row numbers with gaps, as blank lines leave, so that a row can't be taken for a position.
pub fn rows_for(values: [F64]) -> List<Int> { List.filled_by(values.size, at => 2 + at + at / 3) }
