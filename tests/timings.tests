// Simulated games on a healthy table, whose devices have slow switches or little time to spare.
import random
import ../design { Design, Device, Rule }
import ../pinball { Controller, Fault }
import ../simulator { Physics, Shot, Table }
import ./draws { set_timings }
import ./small { small_design }

// The faults leave out failed ejects, which a weak kick is meant to cause.
data Outcome { drains: Int, score: Int, real_score: Int, faults: List<Fault> }

// Plays a game of three turns with this many of the three balls on the table. The saucer scores 1
// for an entry and 1,000 for an eject.
fn play(take design: Design, balls: Int, physics: Physics) -> Outcome {
  design.rules = [
    Rule { on: :entered("saucer"), then: [:score(1)] },
    Rule { on: :ejected("saucer"), then: [:score(1000)] },
    Rule { on: :entered("lock"), nth: 2, then: [:lock] },
  ]

  var controller = Controller.new(design), sim = Table.new(Design { ..design, balls }, physics)
  sim.run(edit controller, 1000)
  sim.press("start")
  sim.run(edit controller, 20)
  while controller.up() is not none and controller.now_ms() < 600_000 {
    sim.run(edit controller, 10)
  }

  var faults = List<Fault>()
  while controller.next_report() is some(report) {
    if report.fault is not :eject_failed(_) { faults.push(report.fault) }
  }

  Outcome {
    drains: sim.hits(:device("trough")),
    score: controller.score(1),
    real_score: sim.hits(:device("saucer")) + 1000 * sim.ejects("saucer"),
    faults,
  }
}

const drain = Shot { target: :device("trough") }
const saucer = Shot { target: :device("saucer"), weight: 2 }

test "a served ball that outruns the trough's switch isn't taken for the missing one" {
  var design = small_design()
  design.trough.exit = "lane"
  set_timings(edit design.trough, 150, 100)
  design.trough.eject_ms = 1000
  outcome = play(design, 2, Physics { shots: [drain] })
  expect outcome.drains == 3 and outcome.faults == [:balls_missing(1)]
}

test "a kick isn't judged before a slow switch has shown its ball leaving" {
  var design = small_design()
  set_timings(edit design.devices[0], 101, 100)
  design.devices[0].eject_ms = 102
  outcome = play(design, 3, Physics { shots: [drain, saucer] })
  expect outcome.score == outcome.real_score > 0 and outcome.faults == []
}

test "balls aren't reported missing at power-up before slow switches have shown them" {
  var design = small_design()
  set_timings(edit design.trough, 150, 149)
  design.trough.eject_ms = 1000
  expect play(design, 3, Physics { shots: [drain] }).faults == []
}

// Picks a number that's as likely to be the least allowed as to be far above it.
fn at_least(least: Int, edit rng: random.Rng) -> Int {
  least + rng.below([1, 10, 250][rng.below(3)])
}

// The table's contacts bounce for 6 ms, which a design has to allow for.
fn draw_tight_device(edit device: Device, edit rng: random.Rng) {
  debounce_ms = at_least(6, edit rng)
  settle_ms = at_least(debounce_ms + 1, edit rng)
  set_timings(edit device, settle_ms, debounce_ms)
  device.eject_ms = at_least(max(settle_ms, 20) + 1, edit rng)
  for edit switch in device.switches[1..] { switch.debounce_ms = 4 + rng.below(debounce_ms - 3) }
  device.max_tries = 99
}

test "whatever the timings, three drains end a game, with a true score and no false report" {
  set_time_limit(120s)
  seed = each(0..150)

  // A ball that keeps missing a full lock can be quiet for over 10 s without being lost.
  var rng = random.new(seed), design = Design { ..small_design(), search_after_ms: 30_000 }
  draw_tight_device(edit design.trough, edit rng)
  for edit device in design.devices { draw_tight_device(edit device, edit rng) }
  if rng.below(2) == 0 { design.trough.exit = "lane" }
  if rng.below(2) == 0 { design.devices[0].exit = "ramp" }

  // A ball falls back within any device's eject_ms, and a new shot comes well after it.
  eject_ms = design.all_devices().map(device => device.eject_ms).min() else panic("no trough")
  shots: List<Shot> = [drain, saucer, Shot { target: :device("lock") }]
  physics = Physics {
    seed,
    shots,
    roll_ms: 1000,
    weak_kick_percent: 30,
    fall_back_ms: eject_ms - 7,
  }

  is_one_missing = rng.below(2) == 0
  outcome = play(design, if is_one_missing { 2 } else { 3 }, physics)
  expect outcome.drains == 3 and outcome.score == outcome.real_score
  expect outcome.faults == if is_one_missing { [:balls_missing(1)] } else { [] }
}
