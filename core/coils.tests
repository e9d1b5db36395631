import ./collect { collect }
import ./faults { Fault }

const ordinary = Limits { draw_ma: 4000, max_on_ms: 5, rest_ms: 2, duty_percent: 100, burst_ms: 5 }

data Bench { coils: Coils, faults: FaultLog = FaultLog.new(99) }

// Coil 2 needs the whole supply, and coil 3 can only be on for a quarter of the time.
fn Bench.new() -> Bench {
  var limits = [ordinary; 64]
  limits[2].draw_ma = 8000
  limits[3] = Limits { ..ordinary, rest_ms: 1, duty_percent: 25, burst_ms: 2 }
  Bench { coils: Coils.new(limits, [2; 64], 8000) }
}

fn Bench.run(edit self, ms: Size) -> List<u64> {
  List.filled_by(ms, _ => @coils.step(edit @faults))
}

fn Bench.reported(edit self) -> List<Fault> { collect(edit @faults) }

test "pulses that fit the supply run together, and repeated requests are one pulse" {
  var bench = Bench.new()
  for coil in [0, 1, 0, 0] { bench.coils.pulse(coil) }
  expect bench.run(6) == [0b11, 0b11, 0, 0, 0, 0] and bench.reported() == []
}

test "a big coil keeps its turn for the supply" {
  var bench = Bench.new()
  for coil in [0, 2, 1] { bench.coils.pulse(coil) }
  expect bench.run(9) == [0b001, 0b001, 0, 0b100, 0b100, 0, 0b010, 0b010, 0]
}

test "a coil that's waiting for a held one doesn't block the queue" {
  var bench = Bench.new()
  bench.coils.hold(0)
  for coil in [2, 1] { bench.coils.pulse(coil) }
  expect bench.run(4) == [0b011, 0b011, 0b001, 0b001]
  bench.coils.release_holds()
  expect bench.run(4) == [0, 0b100, 0b100, 0] and bench.reported() == []
}

test "a long pulse or a hold is cut off at the limit, and doesn't come back" {
  var bench = Bench.new()
  if each(true, false) { bench.coils.hold(0) } else { bench.coils.pulse_for(0, 60_000) }
  expect bench.run(9) == [1, 1, 1, 1, 1, 0, 0, 0, 0] and bench.reported() == [:cut_off(0)]
  bench.coils.pulse(0)
  expect bench.run(3) == [1, 1, 0]
}

test "a pulse waits for its coil's rest" {
  var bench = Bench.new()
  bench.coils.pulse(0)
  expect bench.run(2) == [1, 1]
  bench.coils.pulse(0)
  expect bench.run(5) == [0, 0, 1, 1, 0]
}

test "a hot coil waits until it can give a whole pulse, and lets others pass" {
  var bench = Bench.new()
  bench.coils.pulse(3)
  expect bench.run(2) == [8, 8]
  for coil in [3, 0] { bench.coils.pulse(coil) }
  expect bench.run(9) == [1, 1, 0, 0, 0, 0, 8, 8, 0] and bench.reported() == [:too_hot(3)]
}

test "a release cancels a pulse that's still waiting" {
  var bench = Bench.new()
  for coil in [2, 0, 1] { bench.coils.pulse(coil) }
  bench.coils.release(0b001)
  expect bench.run(6) == [0b100, 0b100, 0, 0b010, 0b010, 0]
}

test "all 64 coils can wait at once, and each gets its whole pulse" (first: List<Bit>) {
  var bench = Bench.new()
  for coil in first { bench.coils.pulse(coil) }
  for coil in 0..64 { bench.coils.pulse(coil) }
  outputs = bench.run(200)
  for coil in 0..64 { expect outputs.count(on => has_bit(on, coil)) == 2 }
  expect bench.reported() == []
}
