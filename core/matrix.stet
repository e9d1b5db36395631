// Debounces one row of the switch matrix, all 64 columns at once.
//
// Each column counts the scans in a row that have disagreed with its accepted state. The counters
// are stored sideways, with bit n of every counter in word n, so one addition serves the whole row.
import ./bits { Bit, has_bit, mask_of }

// How many scans in a row have to agree before a switch is believed.
pub type DebounceMs = Int where 1 <= it < 1 << planes

const planes = 8

pub type Row {
  pub readonly closed: u64 = 0,
  wired: u64 = 0,
  inverted: u64 = 0,

  // The columns whose latest reading isn't believed yet, so that their counters aren't zero.
  pub readonly counting: u64 = 0,
  counts: [u64; planes] = [0; planes],
  limits: [u64; planes] = [0; planes],
}

pub fn Row.new() -> Row { Row {} }

pub fn Row.wire(edit self, column: Bit, debounce_ms: DebounceMs, is_inverted: Bool) {
  require not has_bit(@wired, column)

  @wired |= mask_of(column)
  if is_inverted { @inverted |= mask_of(column) }
  for plane in 0..planes {
    if has_bit(u64(debounce_ms), plane) { @limits[plane] |= mask_of(column) }
  }
}

// Takes one reading of the row, and returns the columns that have just opened or closed.
pub fn Row.scan(edit self, reading: u64) -> u64 {
  claim @closed == old @closed ^ result

  // A switch only ever changes to what was just read.
  claim (@closed ^ reading ^ @inverted) & result == 0

  differs = (reading ^ @inverted ^ @closed) & @wired
  if differs | @counting == 0 { return 0 }

  var carry = differs, changed = differs
  for plane in 0..planes {
    count = @counts[plane] & differs
    @counts[plane] = count ^ carry
    carry &= count
    changed &= ~(@counts[plane] ^ @limits[plane])
  }

  for edit count in @counts { count &= ~changed }
  @counting = differs & ~changed
  @closed ^= changed
  changed
}
