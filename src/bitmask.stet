// Tests a block of 64-bit items at once. For those it's quicker than `masks.bitmask_x64`, which is
// made for bytes.
import masks

pub const block = 64
const lanes = 8

// Has a bit for each item that passes.
pub inline fn of(is_set: fn(masks.Lane64) -> Bool) -> u64 {
  claim every at in 0..block { (((result >> at) & 1) == 1) == is_set(at) }

  var bits = [u64(0); lanes], all: u64 = 0
  for vector in 0..block / lanes {
    for k in 0..lanes {
      at = vector * lanes + k
      bits[k] |= if is_set(at) { u64(1) << at } else { 0 }
    }
  }

  for k in 0..lanes { all |= bits[k] }
  all
}
