// Makes a number of the eight decimal digits in each word of a vector.
//
// That takes three rounds, each of which is one instruction. A round weighs two neighbors and adds
// them: first single digits, then numbers of two digits, and then of four.
import ./grid { lanes }
import ./words { Floats, Words, bytes_of }

// Each has the weights for one word's round, from the lowest byte on.
pub data Weights {
  ones: u64,   // Eight of 8 bits.
  twos: u64,   // Four of 16 bits.
  fours: u64,  // Two of 16 bits.
}

// The first digit is the lowest byte.
pub inline fn Weights.forward() -> Weights {
  Weights { ones: 0x010a_010a_010a_010a, twos: 0x0001_0064_0001_0064, fours: 0x0001_2710 }
}

// Likewise, where the byte at this place is 0 and isn't a digit. In each round, whatever comes just
// before it weighs a tenth as much.
pub fn Weights.forward_without(at: Int) -> Weights {
  require 0 <= at < 8

  var weights = Weights.forward()
  if at % 2 == 1 { weights.ones -= 9 << (8 * (at - 1)) }
  if at % 4 >= 2 { weights.twos -= 90 << (32 * (at / 4)) }
  if at >= 4 { weights.fours -= 9000 }
  weights
}

// The last digit is the lowest byte.
pub inline fn Weights.backward() -> Weights {
  Weights { ones: 0x0a01_0a01_0a01_0a01, twos: 0x0064_0001_0064_0001, fours: 0x2710_0001 }
}

// What it gives for a word with a byte above 9 means nothing.
pub inline fn join_digits(digits: Words, weights: Weights) -> Floats {
  bytes = bytes_of(digits)
  by_ones = bytes_of([weights.ones; lanes])
  var twos = [i16(0); 4 * lanes]
  for k in 0..4 * lanes {
    sum = i32(bytes[2 * k]) * i32(i8.wrap(by_ones[2 * k]))
      + i32(bytes[2 * k + 1]) * i32(i8.wrap(by_ones[2 * k + 1]))

    // The instruction clamps, though digits never need it.
    twos[k] = i16(sum.clamp(-32_768, 32_767))
  }

  fours = weigh_pairs(twos, weights.twos)

  // Each word's two numbers of four digits go side by side.
  var packed = [i16(0); 4 * lanes]
  for k in 0..4 * lanes {
    packed[k] = i16.wrap(fours.load_le16(8 * (k / 4) + 4 * (k % 2)))
  }

  eights = weigh_pairs(packed, weights.fours)

  var numbers = [0.0; lanes]
  for k in 0..lanes { numbers[k] = F64(Int.wrap(eights.load_le64(8 * k))) }
  numbers
}

// The sums take 32 bits each.
inline fn weigh_pairs(numbers: [i16; 4 * lanes], weights: u64) -> [u8; 8 * lanes] {
  bytes = bytes_of([weights; lanes])
  var by = [i16(0); 4 * lanes], sums = [i32(0); 2 * lanes], packed = [u8(0); 8 * lanes]
  for k in 0..4 * lanes { by[k] = i16.wrap(bytes.load_le16(2 * k)) }
  for k in 0..2 * lanes {
    sums[k] = i32(numbers[2 * k]) * i32(by[2 * k]) +% i32(numbers[2 * k + 1]) * i32(by[2 * k + 1])
  }

  for k in 0..2 * lanes { packed.store_le32(4 * k, u32.wrap(sums[k])) }
  packed
}
