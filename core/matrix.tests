fn changes(edit row: Row, readings: [u64]) -> List<u64> {
  readings.map(reading => row.scan(reading))
}

test "a contact that bounces closes once and opens once" {
  var row = Row.new()
  row.wire(0, 3, false)
  expect changes(edit row, [1, 0, 1, 1, 0, 1, 1, 1, 1]) == [0, 0, 0, 0, 0, 0, 0, 1, 0]
  expect row.closed == 1
  expect changes(edit row, [0, 1, 0, 0, 1, 0, 0, 0, 0]) == [0, 0, 0, 0, 0, 0, 0, 1, 0]
  expect row.closed == 0
}

test "every debounce time is exact, in the first and last columns" {
  debounce_ms = each(1..256)
  column = each(0, 63)
  var row = Row.new()
  row.wire(column, debounce_ms, false)
  for _ in 1..debounce_ms { expect row.scan(u64.max_value()) == 0 }
  expect row.scan(u64.max_value()) == mask_of(column)
}

// The plain version, which looks back over one switch's readings.
data PlainSwitch { debounce_ms: Int, is_closed: Bool = false, seen: List<Bool> = [] }

fn PlainSwitch.scan(edit self, is_closed: Bool) -> Bool {
  @seen.push(is_closed)
  recent = @seen.last_items(@debounce_ms)
  has_changed = recent.size == @debounce_ms and recent.all(seen => seen != @is_closed)
  if has_changed { @is_closed = is_closed }
  has_changed
}

type Short = Int where 1 <= it <= 9

test "a row agrees with switches that are debounced one at a time" (
  wiring: List<(Bit, Short, Bool)>,
  readings: List<(u64, Short)>,
) {
  var row = Row.new(), plain = Map<Bit, (PlainSwitch, Bool)>()
  for (column, debounce_ms, is_inverted) in wiring {
    if plain.has(column) { continue }
    row.wire(column, debounce_ms, is_inverted)
    plain[column] = (PlainSwitch { debounce_ms }, is_inverted)
  }

  for (reading, repeats) in readings {
    for _ in 0..repeats {
      var changed: u64 = 0, closed: u64 = 0
      for column in plain.keys() {
        edit entry = plain[column]
        if entry.0.scan((reading >> column) % 2 != u64(Int(entry.1))) {
          changed += u64(1) << column
        }

        if entry.0.is_closed { closed += u64(1) << column }
      }

      expect row.scan(reading) == changed and row.closed == closed
    }
  }
}
