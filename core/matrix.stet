// Debounces one row of the switch matrix, all 64 columns at once.
//
// Each column counts the scans in a row that have disagreed with its accepted state. The counters
// are stored sideways, with bit n of every counter in word n, so one addition serves the whole row.
import ./bits { Bit, has_bit, mask_of, set_bit }

// How many scans in a row have to agree before a switch is believed.
pub type DebounceMs = Int where 1 <= it < 1 << planes

const planes = 8

pub type Row {
  pub readonly closed: u64 = 0,
  wired: u64 = 0,
  inverted: u64 = 0,

  // The columns whose latest reading isn't believed yet, so that their counters aren't zero.
  pub readonly pending: u64 = 0,
  counts: [u64; planes] = [0; planes],
  limits: [u64; planes] = [0; planes],
}
  claim every column in 0..64 {
    count = number_at(@counts, column)
    limit = number_at(@limits, column)
    has_bit(@pending, column) == (count > 0)
      and if has_bit(@wired, column) { count < limit } else { count == 0 and limit == 0 }
  }

// The number that one column has in a set of sideways counters.
spec fn number_at(words: [u64; planes], column: Bit) -> Int {
  Int(has_bit(words[0], column))
    + 2 * Int(has_bit(words[1], column))
    + 4 * Int(has_bit(words[2], column))
    + 8 * Int(has_bit(words[3], column))
    + 16 * Int(has_bit(words[4], column))
    + 32 * Int(has_bit(words[5], column))
    + 64 * Int(has_bit(words[6], column))
    + 128 * Int(has_bit(words[7], column))
}

pub fn Row.new() -> Row { Row {} }

pub fn Row.wire(edit self, column: Bit, debounce_ms: DebounceMs, is_inverted: Bool) {
  require not has_bit(@wired, column)

  claim has_bit(@wired, column) and number_at(@limits, column) == debounce_ms
  claim every other in 0..64 {
    other == column or number_at(@limits, other) == number_at(old @limits, other)
  }

  @wired |= mask_of(column)
  if is_inverted { @inverted |= mask_of(column) }
  @limits = with_number(@limits, column, debounce_ms)
}

// Takes one reading of the row, and returns the columns that have just opened or closed.
pub fn Row.scan(edit self, reading: u64) -> u64 {
  claim @closed == old @closed ^ result
  claim @limits == old @limits and @wired == old @wired and @inverted == old @inverted

  // A switch only ever changes to what was just read.
  claim (@closed ^ reading ^ @inverted) & result == 0

  // It does so exactly when as many readings in a row have disagreed with it as its debounce time.
  claim every column in 0..64 {
    disagrees = has_bit(@wired & (reading ^ @inverted ^ old @closed), column)
    run = if disagrees { number_at(old @counts, column) + 1 } else { 0 }
    is_believed = disagrees and run == number_at(@limits, column)
    has_bit(result, column) == is_believed
      and number_at(@counts, column) == if is_believed { 0 } else { run }
  }

  differs = (reading ^ @inverted ^ @closed) & @wired
  if differs | @pending == 0 { return 0 }

  counts = plus_one(@counts)
  changed = differs & equal_columns(counts, @limits)
  @counts = only(counts, differs & ~changed)
  @pending = differs & ~changed
  @closed ^= changed
  changed
}

fn with_number(words: [u64; planes], column: Bit, number: DebounceMs) -> [u64; planes] {
  proved require number_at(words, column) == 0

  claim number_at(result, column) == number
  claim every other in 0..64 {
    other == column or number_at(result, other) == number_at(words, other)
  }

  var filled = words
  for plane in 0..planes {
    invariant every at in 0..planes {
      every each in 0..64 {
        has_bit(filled[at], each)
          == (has_bit(words[at], each)
            or (at < plane and each == column and has_bit(u64(number), at)))
      }
    }

    if has_bit(u64(number), plane) { set_bit(edit filled[plane], column) }
  }

  filled
}

inline fn plus_one(words: [u64; planes]) -> [u64; planes] {
  claim every column in 0..64 {
    number_at(result, column) == (number_at(words, column) + 1) % 256
  } by bits

  var sums = words, carry = u64.max_value()
  for plane in 0..planes {
    sums[plane] = words[plane] ^ carry
    carry &= words[plane]
  }

  sums
}

inline fn equal_columns(a: [u64; planes], b: [u64; planes]) -> u64 {
  claim every column in 0..64 {
    has_bit(result, column) == (number_at(a, column) == number_at(b, column))
  } by bits

  var equal = u64.max_value()
  for plane in 0..planes { equal &= ~(a[plane] ^ b[plane]) }
  equal
}

// Sets the counters of all the other columns to zero.
inline fn only(words: [u64; planes], columns: u64) -> [u64; planes] {
  claim every column in 0..64 {
    number_at(result, column) == if has_bit(columns, column) { number_at(words, column) } else { 0 }
  } by bits

  var kept = words
  for plane in 0..planes { kept[plane] = words[plane] & columns }
  kept
}
