// Converts a vector of decimals at once, without a branch, to just what a full parser gives.
//
// A cell's first word is its *head*, which may have a minus and a point. Up to two more words are
// its *tails*, which have only digits, and are padded with zeros. Any other cell is left unread.
import ./cell
import ./grid { lanes }
import ./inverse { Inverse }
import ./weights { Weights, join_digits }
import ./words { Floats, Ints, Words, digit_values, every_byte, first_bytes, map_bytes, shift_down }

const exponent_zero: u64 = 0x3030_2b65  // e+00
const point: u8 = '.' ^ '0'

// Larger powers of ten aren't exact as floats.
const largest_power = 22
const small_powers: [F64; 8] = [1e0, 1e1, 1e2, 1e3, 1e4, 1e5, 1e6, 1e7]
const rough_inverses = for_small_powers(power => Inverse.of(power).rough)
const rest_of_inverses = for_small_powers(power => Inverse.of(power).rest)
const large_powers: [F64; 8] = [1e0, 1e8, 1e16, 0.0, 0.0, 0.0, 0.0, 0.0]

fn for_small_powers(f: fn(F64) -> F64) -> [F64; 8] {
  var table = small_powers
  for edit entry in table { entry = f(entry) }
  table
}

pub inline fn read<tails>(loaded: [Words; tails + 1], sizes: Ints) -> Floats {
  parts = take_apart<tails>(loaded, sizes)
  var numbers = [0.0; lanes], is_read = copy parts.is_sound
  if tails == 0 {
    (rough, rest) = (look_up(rough_inverses, parts.places), look_up(rest_of_inverses, parts.places))
    for k in 0..lanes {
      numbers[k] = Inverse { rough: rough[k], rest: rest[k] }.times(parts.digits[k])
    }
  } else {
    divisors = powers_of_ten(parts.places)
    for k in 0..lanes {
      if tails == 1 {
        // Both sides of the division are exact, so it rounds just as a full parser does.
        numbers[k] = parts.digits[k] / divisors[k]
      } else {
        (low, high) = quotient_bounds(parts.digits[k], parts.last_digits[k], divisors[k])
        numbers[k] = low
        is_read[k] = is_read[k] & (low == high) & (parts.places[k] <= largest_power)
      }
    }
  }

  for k in 0..lanes {
    number = if parts.is_negative[k] { -numbers[k] } else { numbers[k] }
    numbers[k] = if is_read[k] { number } else { cell.unread }
  }

  numbers
}

// Reads cells that may also end in an exponent as C writes it, such as e-06. `endings` has each
// one's last four bytes.
pub inline fn read_scientific<tails>(
  loaded: [Words; tails + 1],
  endings: Words,
  sizes: Ints,
) -> Floats {
  require tails <= 1

  // This makes the e a 0, the sign 0 for plus and 6 for minus, and the digits their values.
  var values = [u64(0); lanes], exponents = [0; lanes], mantissa_sizes = [0; lanes]
  for k in 0..lanes { values[k] = (endings[k] | 0x20) ^ exponent_zero }
  excess = map_bytes(values, byte => byte.saturating_sub(9))
  for k in 0..lanes {
    is_negative = (values[k] & 0xffff) == 0x0600
    has_exponent = (is_negative | ((values[k] & 0xffff) == 0)) & (excess[k] == 0) & (sizes[k] > 4)
    size = Int(((values[k] >> 16) & 0xff) * 10 + ((values[k] >> 24) & 0xff))
    exponents[k] = if not has_exponent { 0 } else if is_negative { -size } else { size }
    mantissa_sizes[k] = if has_exponent { sizes[k] - 4 } else { sizes[k] }
  }

  parts = take_apart<tails>(loaded, mantissa_sizes)
  var shifts = [0; lanes], distances = [0; lanes], numbers = [0.0; lanes]
  for k in 0..lanes {
    shifts[k] = exponents[k] - parts.places[k]
    distances[k] = shifts[k].abs()
  }

  powers = powers_of_ten(distances)
  for k in 0..lanes {
    magnitude = if shifts[k] > 0 {
      parts.digits[k] * powers[k]
    } else {
      parts.digits[k] / powers[k]
    }

    number = if parts.is_negative[k] { -magnitude } else { magnitude }
    numbers[k] = if parts.is_sound[k] & (distances[k] <= largest_power) {
      number
    } else {
      cell.unread
    }
  }

  numbers
}

// `digits` is a decimal's head and first tail as a whole number, and `last_digits` its second tail.
// `places` is how many digits of all those come after the point.
data Parts {
  digits: Floats,
  last_digits: Floats,
  places: Ints,
  is_negative: [Bool; lanes],
  is_sound: [Bool; lanes],
}

inline fn take_apart<tails>(loaded: [Words; tails + 1], sizes: Ints) -> Parts {
  head = read_head<tails>(loaded[0], sizes)
  var flaws = copy head.flaws, digits = head.digits, last_digits = [0.0; lanes]
  for tail in 1..=tails {
    var word = [u64(0); lanes]
    for k in 0..lanes {
      word[k] = first_bytes(digit_values(loaded[tail][k]), max(sizes[k] - 8 * tail, 0))
    }

    excess = map_bytes(word, byte => byte.saturating_sub(9))
    for k in 0..lanes { flaws[k] |= excess[k] }
    last_digits = join_digits(word, Weights.forward())
    if tail == 1 {
      for k in 0..lanes { digits[k] = digits[k].mul_add(1e8, last_digits[k]) }
    }
  }

  var places = head.places, is_sound = [false; lanes]
  for k in 0..lanes {
    is_sound[k] = (flaws[k] == 0) & head.has_digit[k]
    if tails > 0 {
      places[k] = 8 * tails + if head.has_point[k] { places[k] } else { 8 - max(sizes[k], 8) }
      is_sound[k] = is_sound[k] & (sizes[k] <= 8 * tails + 8) & (digits[k] < 9e15)
    }
  }

  Parts { digits, last_digits, places, is_negative: head.is_negative, is_sound }
}

inline fn powers_of_ten(exponents: Ints) -> Floats {
  var eights = [0; lanes], powers = look_up(small_powers, exponents)
  for k in 0..lanes { eights[k] = exponents[k] >> 3 }
  large = look_up(large_powers, eights)
  for k in 0..lanes { powers[k] *= large[k] }
  powers
}

// Goes by the lowest three bits of each index.
inline fn look_up(table: [F64; 8], indexes: Ints) -> Floats {
  var found = [0.0; lanes]
  for k in 0..lanes { found[k] = table[indexes[k] & 7] }
  found
}

// `digits` is the number without its point, and `places` is how many of them followed it. A lane
// of `flaws` is 0 if its head is well formed.
data Head {
  digits: Floats,
  places: Ints,
  flaws: Words,
  is_negative: [Bool; lanes],
  has_point: [Bool; lanes],
  has_digit: [Bool; lanes],
}

inline fn read_head<tails>(written: Words, sizes: Ints) -> Head {
  // Turn the digits into their values and the minus into a 0, and put the last of them lowest.
  var is_negative = [false; lanes], has_digit = [false; lanes], backward = [u64(0); lanes]
  for k in 0..lanes {
    is_negative[k] = (written[k] & 0xff) == '-'
    values = digit_values(written[k], is_negative[k])
    unused = 64 - 8 * if tails == 0 { sizes[k] } else { min(sizes[k], 8) }
    backward[k] = shift_down(values.swap_bytes(), unused)
    has_digit[k] = u64.wrap(unused) < if is_negative[k] { 56 } else { 64 }
  }

  // Close the gap of the last point. Any other is left, and is a flaw.
  points = map_bytes(backward, byte => u8(byte == point))
  var digits = [u64(0); lanes], places = [0; lanes], has_point = [false; lanes]
  for k in 0..lanes {
    after_point = points[k] -% 1
    digits[k] = (backward[k] & after_point) | ((backward[k] >> 8) & ~after_point)
    places[k] = (after_point & every_byte).count_ones() & 7
    has_point[k] = points[k] != 0
  }

  // So is a point at the cell's end, since it may have no digit before it.
  var flaws = map_bytes(digits, byte => byte.saturating_sub(9))
  for k in 0..lanes { flaws[k] |= points[k] & u64((tails == 0) | (sizes[k] <= 8)) }
  Head {
    digits: join_digits(digits, Weights.backward()),
    places,
    flaws,
    is_negative,
    has_point,
    has_digit,
  }
}

// Two roundings of `(upper * 1e8 + lower) / divisor`, whose top is too long for a float. All three
// are exact whole numbers. The true rounding is between the two, which hardly ever differ.
inline fn quotient_bounds(upper: F64, lower: F64, divisor: F64) -> (F64, F64) {
  rounded = upper.mul_add(1e8, lower)
  lost = upper.mul_add(1e8, -rounded) + lower
  inverse = 1.0 / divisor
  estimate = rounded * inverse
  correction = ((-estimate).mul_add(divisor, rounded) + lost) * inverse
  (correction.mul_add(1.0 - 1e-9, estimate), correction.mul_add(1.0 + 1e-9, estimate))
}
