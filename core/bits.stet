// Switch columns, coil outputs and lamps are all bits of 64-bit masks.

pub type Bit = Int where 0 <= it < 64

pub fn mask_of(bit: Bit) -> u64 { u64(1) << bit }

pub fn has_bit(mask: u64, bit: Bit) -> Bool { (mask >> bit) & 1 == 1 }

// Removes the lowest bit from a mask and returns it, so that a loop visits only those that are set.
pub fn pop_bit(edit mask: u64) -> Bit? {
  if mask == 0 { return none }
  bit = mask.trailing_zeros()
  mask &= mask - 1
  bit
}
