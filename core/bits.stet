// Switch columns, coil outputs and lamps are all bits of 64-bit masks.

pub type Bit = Int where 0 <= it < 64

pub fn mask_of(bit: Bit) -> u64 { u64(1) << bit }

pub fn has_bit(mask: u64, bit: Bit) -> Bool { (mask >> bit) & 1 == 1 }

pub fn set_bit(edit mask: u64, bit: Bit) {
  claim every other in 0..64 {
    has_bit(mask, other) == (other == bit or has_bit(old mask, other))
  }

  mask |= mask_of(bit)
}

// Removes the lowest bit from a mask and returns it, so that a loop visits only those that are set.
pub fn pop_bit(edit mask: u64) -> Bit? {
  claim if result is some(bit) {
    mask < old mask and has_bit(old mask, bit) and every other in 0..64 {
      has_bit(mask, other) == (other != bit and has_bit(old mask, other))
    }
  } else {
    every bit in 0..64 { not has_bit(old mask, bit) }
  }

  claim if result is not none { mask.count_ones() < (old mask).count_ones() }

  if mask == 0 { return none }
  bit = mask.trailing_zeros()
  mask &= mask - 1
  bit
}
