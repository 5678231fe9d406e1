// Converts a vector of decimals that have at most eight bytes, and all the same number of places.
//
// That's how most fields are written, and it spares looking for each one's point. A cell that has
// it elsewhere is left unread.
import ./cell
import ./grid { lanes }
import ./inverse { Inverse }
import ./weights { Weights, join_digits }
import ./words { Floats, Ints, Words, bytes_of, digit_values, every_byte, shift_up, words_of }

pub type Places = Int where 1 <= it <= 7

// What a cell's word is like once it's been moved up to end at the highest byte.
pub type Layout {
  point: u64,    // This turns the point into a 0.
  largest: u64,  // What each byte may then be.
  weights: Weights,
  inverse: Inverse,  // Of the power of ten that the places stand for.
}

const whole = Layout {
  point: 0,
  largest: 9 * every_byte,
  weights: Weights.forward(),
  inverse: Inverse.of(1.0),
}

pub fn Layout.of(places: Places) -> Layout {
  at = 7 - places
  Layout {
    point: u64('.' ^ '0') << (8 * at),
    largest: (9 * every_byte) & ~(0xff << (8 * at)),
    weights: Weights.forward_without(at),
    inverse: Inverse.of(F64.from_decimal(1, places)),
  }
}

// How many digits follow the point, if it could be such a decimal and has one.
pub fn places_in(written: [u8]) -> Places? {
  if written.size > 8 { return none }
  Places.of(written.size - 1 - try written.find('.'))
}

pub inline fn read(written: Words, sizes: Ints, layout: Layout) -> Floats {
  convert(written, sizes, layout, has_point: true)
}

pub inline fn read_whole(written: Words, sizes: Ints) -> Floats {
  convert(written, sizes, whole, has_point: false)
}

inline fn convert(written: Words, sizes: Ints, layout: Layout, has_point: Bool) -> Floats {
  // A cell that's too long, or too short to have the point, comes out with a 0 in the point's
  // place.
  var is_negative = [false; lanes], unused = [0; lanes], digits = [u64(0); lanes]
  for k in 0..lanes {
    is_negative[k] = (written[k] & 0xff) == '-'
    unused[k] = 64 - 8 * sizes[k]
    digits[k] = shift_up(digit_values(written[k], is_negative[k]), unused[k]) ^ layout.point
  }

  var excess = bytes_of(digits), numbers = join_digits(digits, layout.weights)
  largest = bytes_of([layout.largest; lanes])
  for k in 0..8 * lanes { excess[k] = excess[k].saturating_sub(largest[k]) }
  flaws = words_of(excess)
  for k in 0..lanes {
    has_digit = has_point | (u64.wrap(unused[k]) < if is_negative[k] { 56 } else { 64 })
    magnitude = if has_point { layout.inverse.times(numbers[k]) } else { numbers[k] }
    number = if is_negative[k] { -magnitude } else { magnitude }
    numbers[k] = if (flaws[k] == 0) & has_digit { number } else { cell.unread }
  }

  numbers
}
