// Divides a whole number by a power of ten with two multiplications, which are much quicker.

// One over the divisor, as the sum of two floats.
pub data Inverse { rough: F64, rest: F64 }

pub fn Inverse.of(divisor: F64) -> Inverse {
  rough = 1.0 / divisor
  Inverse { rough, rest: (-rough).mul_add(divisor, 1.0) / divisor }
}

// Rounds just as a division does, for a whole number below 2^53 and a power of ten up to 1e15. Such
// a quotient is never within 1e-11 of a last place from a tie, and the error here is under 1e-15.
pub inline fn Inverse.times(self, number: F64) -> F64 { number.mul_add(@rough, number * @rest) }
