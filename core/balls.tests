import ./collect { collect }
import ./faults { Fault }

const quick = Timing {
  debounce_ms: 1,
  settle_ms: 5,
  eject_ms: 50,
  max_tries: 2,
  jam_pause_ms: 500,
  stuck_ms: 999,
}

const saucer = 1

data Bench { balls: Balls, faults: FaultLog = FaultLog.new(999) }

// Three balls are installed, and the saucer is slower to settle than the trough.
fn Bench.new(in_trough: Size) -> Bench {
  var bench = Bench { balls: Balls.new(3, [quick, Timing { ..quick, settle_ms: 20 }]) }
  bench.show(trough, in_trough, 30)
  bench
}

fn Bench.show(edit self, device: Size, balls: Size, ms: Size) {
  @balls.sense(device, balls)
  @wait(ms)
}

fn Bench.wait(edit self, ms: Size) {
  for _ in 0..ms {
    for each in 0..2 { _ = @balls.step(each, false, edit @faults) }
    @balls.finish_first_count(false, edit @faults)
  }
}

fn Bench.counts(self) -> (Int, Int, Int) { (@balls.held(), @balls.in_play, @balls.missing) }

fn Bench.reported(edit self) -> List<Fault> { collect(edit @faults) }

test "a served ball goes into play, and drains back" {
  var bench = Bench.new(3)
  expect bench.counts() == (3, 0, 0) and bench.balls.serve() and bench.balls.expected() == 1
  bench.wait(2)
  bench.show(trough, 2, 99)
  expect bench.counts() == (2, 1, 0) and bench.balls.expected() == 1
  bench.show(trough, 3, 99)
  expect bench.counts() == (3, 0, 0) and bench.balls.expected() == 0 and bench.reported() == []
}

test "balls that aren't there at power-up are missing until they show themselves" {
  var bench = Bench.new(1)
  expect bench.counts() == (1, 0, 2) and bench.reported() == [:balls_missing(2)]
  bench.show(trough, 2, 9)
  expect bench.counts() == (2, 0, 1) and bench.reported() == [:ball_found]
  bench.balls.sense_playfield(edit bench.faults)
  expect bench.counts() == (2, 1, 0) and bench.reported() == [:ball_found]
}

test "a ball that outruns the count of the device it left isn't taken for a missing one" {
  var bench = Bench.new(1)
  bench.show(saucer, 1, 21)
  _ = bench.reported()
  bench.balls.sense(saucer, 0)
  bench.balls.sense_playfield(edit bench.faults)
  bench.show(trough, 2, 99)
  expect bench.counts() == (2, 0, 1) and bench.reported() == []
}

test "a ball too many is reported once, and doesn't upset later counts" {
  var bench = Bench.new(4)
  expect bench.counts() == (3, 0, 0) and bench.reported() == [:extra_ball(trough)]
  expect bench.balls.serve()
  bench.wait(2)
  bench.show(trough, 3, 99)
  expect bench.counts() == (2, 1, 0) and bench.reported() == []
}

test "taking an extra ball out again leaves the count right" {
  var bench = Bench.new(4)
  bench.show(trough, 3, 99)
  bench.balls.give_up_search(edit bench.faults)
  bench.show(trough, 3, 99)
  expect bench.counts() == (3, 0, 0)
}

test "a ball that's jammed in a saucer is held, but no longer expected" {
  var bench = Bench.new(2)
  bench.show(saucer, 1, 30)
  expect bench.balls.expected() == 1
  bench.show(saucer, 1, 200)
  expect bench.counts() == (3, 0, 0) and bench.balls.expected() == 0
  expect bench.reported().last_items(2) == [:eject_failed(saucer), :jammed(saucer)]
}
