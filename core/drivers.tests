const ordinary = Limits { draw_ma: 4000, max_on_ms: 3, rest_ms: 2, duty_percent: 100, burst_ms: 3 }

fn outputs(limits: Limits, wanted: u64, ms: Size) -> List<u64> {
  var drivers = Drivers.new([limits; 64], 8000)
  List.filled_by(ms, _ => drivers.step(wanted))
}

test "a coil that's always wanted is cut off at its limit, and rests" {
  expect outputs(ordinary, 1, 11) == [1, 1, 1, 0, 0, 1, 1, 1, 0, 0, 1]
}

test "once its burst is used up, a coil is held to its duty" {
  limits = Limits { ..ordinary, max_on_ms: 99, rest_ms: 1, duty_percent: 25, burst_ms: 2 }
  expect outputs(limits, 1, 10) == [1, 1, 0, 0, 0, 1, 0, 0, 0, 1]
}

test "a coil that the supply can't feed stays off" {
  expect outputs(ordinary, 0b111, 3) == [0b011, 0b011, 0b011]
}

type Small = Int where 1 <= it <= 12

// This looks only at the outputs, as a meter on the coils' wires would.
test "no stretch of time has more than a burst and the coil's duty" (
  sizes: [(Small, Small, Percent, Small); 3],
  requests: List<(u8, Small)>,
) {
  var limits = [ordinary; 64]
  for coil, (max_on_ms, rest_ms, duty_percent, burst_ms) in sizes {
    limits[coil] = Limits { draw_ma: 4000, max_on_ms, rest_ms, duty_percent, burst_ms }
  }

  var drivers = Drivers.new(limits, 8000), history = List<u64>()
  for (wanted, ms) in requests.first_items(12) {
    for _ in 0..ms { history.push(drivers.step(wanted % 8)) }
  }

  expect history.all(on => on.count_ones() <= 2)
  for coil in 0..3 {
    for start in 0..history.size {
      var on_ms = 0
      for at, on in history[start..] {
        on_ms += Int(has_bit(on, coil))
        expect on_ms <= limits[coil].max_on_ms or on_ms < at + 1
        expect 100 * on_ms <= 100 * limits[coil].burst_ms + limits[coil].duty_percent * (at + 1)
      }
    }
  }
}
