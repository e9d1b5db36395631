// Kicks that have to wait for power while a magnet is held, and may be called off.
import random
import ../design { Coil, Design, Mode, Rule }
import ./draws { draw_timings }
import ./rig { Rig }
import ./small { add_magnet, lock_kicker, magnet, saucer_kicker, small_design, trough_kicker }
import ./timeline { Timeline, plain_design }

// The lock keeps only the first ball, and scores 100 for an eject. The flipper holds the magnet.
fn locking_design() -> Design {
  var design = plain_design([
    Rule { on: :entered("lock"), unless: ["locked"], then: [:lock, :start("locked")] },
    Rule { on: :ejected("lock"), then: [:score(100)] },
  ])

  design.modes = [Mode { name: "locked" }]
  add_magnet(edit design)
  design
}

// It's 7 s. One ball is locked, and a second is in the lock with its kick waiting.
fn waiting(design: Design = locking_design()) -> Timeline {
  var line = Timeline.playing(design)
  line.land(3000, "lock")
  line.leave(5000, "lane")
  line.until(6000)
  line.rig.set("flipper", true)
  line.land(6100, "lock")
  line.until(7000)
  line
}

fn release(edit line: Timeline, ms: Int) {
  line.until(ms)
  line.rig.set("flipper", false)
}

test "a kick whose ball has just rolled out doesn't throw out the locked one" {
  var line = waiting()
  line.leave(7000, "lock")
  release(edit line, each(7020, 7100, 7200))
  line.until(11_000)
  expect line.rig.starts[lock_kicker] == 0 and line.rig.score() == 0
  expect line.rig.controller.balls_in(2) == 1 and line.rig.counts() == (3, 1, 0)
  expect line.rig.faults() == ["a ball left lock without being kicked"]
}

test "a ball that only rattled while its kick waited is still kicked" {
  var line = waiting()
  line.leave(7000, "lock")
  line.land(7050, "lock")
  release(edit line, 7100)
  line.until(7500)
  expect line.rig.starts[lock_kicker] == 1
  line.until(11_000)
  expect line.rig.starts[lock_kicker] == 1 and line.rig.score() == 100 and line.rig.faults() == []
  expect line.rig.controller.balls_in(2) == 1 and line.rig.counts() == (3, 1, 0)
}

test "a waiting serve is called off if its ball rattles, and asked for again" {
  var design = locking_design()
  design.rules.push(Rule { on: :closed("ramp"), then: [:multiball(2)] })
  var line = Timeline.playing(design)
  line.rig.set("flipper", true)
  line.hit(3000, "ramp")
  line.leave(4000, "trough")
  release(edit line, 4020)
  line.land(4100, "trough")
  expect line.rig.starts[trough_kicker] == 1
  line.until(6000)
  expect line.rig.starts[trough_kicker] == 2 and line.rig.counts() == (2, 2, 0)
  expect line.rig.faults() == []
}

test "however a lock's second ball comes and goes, the locked one stays and the second gets out" {
  set_time_limit(120s)
  var rng = random.new(each(0..300)), design = locking_design()
  draw_timings(edit design.devices[1], 2 + rng.below(300), edit rng)

  // Until the kick begins, the ball and the magnet come and go at any time.
  var line = waiting(design), is_held = true
  for _ in 0..12 {
    if rng.below(3) == 0 {
      is_held = not is_held
      line.rig.set("flipper", is_held)
    } else if line.balls_in("lock") == 2 {
      line.leave(line.now_ms(), "lock")
    } else {
      line.land(line.now_ms(), "lock")
    }

    until_ms = line.now_ms() + rng.below([5, 50, 400][rng.below(3)])
    while line.now_ms() < until_ms and line.rig.starts[lock_kicker] == 0 {
      line.until(line.now_ms() + 1)
    }

    if line.rig.starts[lock_kicker] > 0 { break }
  }

  is_there = line.balls_in("lock") == 2
  release(edit line, line.now_ms())
  line.until(line.now_ms() + 3000)
  expect line.balls_in("lock") == line.rig.controller.balls_in(2) == 1
  expect line.rig.starts[lock_kicker] == Int(is_there) and line.rig.score() == 100 * Int(is_there)
}

test "a waiting kick keeps its place in the queue, unless its ball rattles" {
  knocker = 11
  var design = locking_design()
  design.coils.push(Coil { name: "knocker", output: knocker, draw_ma: 7000 })
  design.rules.push(Rule { on: :closed("bumper"), then: [:pulse("knocker")] })
  var line = Timeline.playing(design)
  line.land(5000, "saucer")
  line.rig.set("flipper", true)
  line.hit(6000, "bumper")
  rattles = each(false, true)
  if rattles {
    line.leave(7000, "saucer")
    line.land(7050, "saucer")
  }

  // The first pulse begins once the release is believed, and the second as that one ends.
  release(edit line, 8000)
  (first, second) = if rattles { (knocker, saucer_kicker) } else { (saucer_kicker, knocker) }
  for (ms, pulses) in [(8004, (0, 0)), (8005, (1, 0)), (8025, (1, 0)), (8026, (1, 1))] {
    line.until(ms)
    expect (line.rig.starts[first], line.rig.starts[second]) == pulses
  }

  line.until(10_000)
  expect line.rig.starts[first] == line.rig.starts[second] == 1 and line.rig.faults() == []
}

// The ramp holds the magnet and the bumper releases it. The flipper lights the saucer to lock one
// ball, which scores 1.
fn with_a_locking_saucer() -> Rig {
  var design = Design { ..small_design(), search_after_ms: 500, search_rounds: 99 }
  design.devices[0].kicker.is_searched = true
  design.modes = [Mode { name: "lit" }]
  design.rules = [
    Rule { on: :closed("flipper"), then: [:start("lit")] },
    Rule { on: :entered("saucer"), during: ["lit"], then: [:lock, :stop("lit"), :score(1)] },
  ]

  add_magnet(edit design, :closed("ramp"), :closed("bumper"), Coil {
    ..magnet,
    draw_ma: 5500,
    max_on_ms: 600_000,
  })

  Rig.playing(design)
}

fn lock_and_release_magnet(edit rig: Rig) {
  rig.hit("flipper")
  rig.fill("saucer", 1)
  rig.hit("bumper")
  rig.wait(100)
}

test "a search's pulse that had to wait doesn't kick out a ball that has been locked since" {
  var rig = with_a_locking_saucer()
  rig.hit("ramp")
  rig.wait(600)
  expect rig.faults() == ["searching for a ball"]
  lock_and_release_magnet(edit rig)
  expect rig.score() == 1 and rig.starts[saucer_kicker] == 0
}

test "a waiting kick for a ball that got out by itself doesn't kick out one that's locked since" {
  var rig = with_a_locking_saucer()
  rig.hit("ramp")
  for balls in [1, 0] { rig.fill("saucer", balls) }
  lock_and_release_magnet(edit rig)
  expect rig.score() == 1 and rig.starts[saucer_kicker] == 0
}

type Move = hold_magnet | release_magnet | light | ball_in | ball_out | wait_for_search

test "whatever came before, a locked ball is never kicked and any other one is" (
  moves: [Move; 16],
) {
  var rig = with_a_locking_saucer(), is_inside = false, is_locked = false
  for move in moves {
    kicks = rig.starts[saucer_kicker]
    score = rig.score()
    match move {
      :hold_magnet => rig.hit("ramp")
      :release_magnet => rig.hit("bumper")
      :light => rig.hit("flipper")
      :wait_for_search => rig.wait(600)
      :ball_in | :ball_out => {
        is_inside = move == :ball_in
        is_locked = is_locked and is_inside
        rig.fill("saucer", Int(is_inside))
      }
    }

    if is_locked { expect rig.starts[saucer_kicker] == kicks }
    if rig.score() > score { is_locked = true }
  }

  kicks = rig.starts[saucer_kicker]
  rig.hit("bumper")
  rig.wait(11_000)
  if is_inside { expect (rig.starts[saucer_kicker] > kicks) == not is_locked }
}
