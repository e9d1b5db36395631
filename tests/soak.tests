// Long runs that are judged from outside: by a meter on the coils' wires, and by where the
// simulated table's balls really are.
import random
import ../design { Action, Coil, Design, Launcher, Mode, Rule, Switch, Trigger }
import ../pinball { Controller }
import ../simulator { Physics, Shot, Table }
import ./draws { draw_readings, lane_mask }
import ./small {
  launch_coil, lock_kicker, saucer_kicker, small_design, standard_launcher, trough_kicker,
}

// `credit` is the on-time that a coil has in hand, in hundredths of a millisecond.
data Meter { coil: Coil, on_ms: Int = 0, off_ms: Int = 1 << 32, credit: Int }

fn meters_for(design: Design) -> List<Meter> {
  design.all_coils().map(coil => Meter { coil, credit: 100 * coil.burst_ms })
}

fn check_outputs(edit meters: List<Meter>, on: u64, supply_ma: Int) {
  var load_ma = 0, unknown = on
  for edit meter in meters {
    coil = meter.coil
    meter.credit = min(meter.credit + coil.duty_percent, 100 * coil.burst_ms + coil.duty_percent)
    if (on >> coil.output) % 2 == 0 {
      meter.on_ms = 0
      meter.off_ms += 1
      continue
    }

    if meter.on_ms == 0 { expect meter.off_ms >= coil.rest_ms }
    meter.on_ms += 1
    meter.off_ms = 0
    meter.credit -= 100
    load_ma += coil.draw_ma
    unknown -= u64(1) << coil.output
    expect meter.on_ms <= coil.max_on_ms and meter.credit >= 0
  }

  expect load_ma <= supply_ma and unknown == 0
}

fn wild_rules(edit rng: random.Rng) -> List<Rule> {
  var triggers: List<Trigger> = [:timed_out("m"), :turn_started, :ball_saved, :multiball_ended]
  for name in ["start", "flipper", "lane", "bumper", "ramp"] {
    triggers.extend([Trigger.closed(name), Trigger.opened(name)])
  }

  for name in ["trough", "saucer", "lock"] {
    triggers.extend([Trigger.entered(name), Trigger.ejected(name), Trigger.filled(name)])
    triggers.push(:kicked(name))
  }

  var actions: List<Action> = [:score(1 << 56), :start("m"), :stop("m"), :multiball(9), :save(300)]
  for name in ["bumper", "flipper"] {
    actions.extend([Action.pulse(name), :pulse_for(name, 0xffff_ffff), :hold(name), :release(name)])
  }

  var rules = List.filled_by(rng.below(30), _ => Rule {
    on: triggers[rng.below(triggers.size)],
    nth: 1 + rng.below(2),
    then: rng.sample(actions, 2),
  })

  rules.push(Rule { on: :entered("lock"), nth: 1 + rng.below(2), then: [:lock] })
  rules
}

test "no rules and no readings get a coil past its limits, or upset the count" (seed: u32) {
  set_time_limit(120s)
  var rng = random.new(seed), design = small_design()
  design.supply_ma = 5000 + 500 * rng.below(12)
  design.search_after_ms = 1 + rng.below(600)
  design.coils[0].burst_ms = 60
  design.coils[1].max_on_ms = 200
  design.modes = [Mode { name: "m", lasts: :ms(1), multiplier: 1000 }]
  design.rules = wild_rules(edit rng)
  if rng.below(2) == 0 { design.trough.exit = "lane" }

  var controller = Controller.new(design), meters = meters_for(design)
  for rows in draw_readings(design, edit rng) {
    check_outputs(edit meters, controller.tick(rows), design.supply_ma)
    balls = controller.balls()
    expect balls.held + balls.in_play + balls.missing == 3
  }
}

const shots: List<Shot> = [
  Shot { target: :switch("bumper"), weight: 3 },
  Shot { target: :device("saucer"), weight: 2 },
  Shot { target: :device("lock"), weight: 2 },
  Shot { target: :device("trough"), weight: 2 },
]

// The score's digits count the bumper's hits and the saucer's entries.
fn counting_design(has_multiball: Bool) -> Design {
  var design = Design { ..small_design(), ball_save_ms: 500, search_after_ms: 1000 }
  if each(true, false) { design.trough.exit = "lane" }
  design.rules = [
    Rule { on: :closed("bumper"), then: [:score(1), :pulse("bumper")] },
    Rule { on: :entered("saucer"), then: [:score(1000)] },
    Rule { on: :entered("lock"), then: [:lock] },
  ]

  if has_multiball {
    design.rules.push(Rule { on: :filled("lock"), then: [:multiball(3)] })
  }

  design
}

// Plays a game to its end, and returns the true counts in the form of a score.
fn play(design: Design, physics: Physics, edit controller: Controller) -> Int {
  var sim = Table.new(design, physics), meters = meters_for(design)
  var last_seen = [3, 0, 0], still_ms = 0
  sim.run(edit controller, 100)
  sim.press("start")
  sim.run(edit controller, 20)
  expect controller.up() is not none
  while controller.up() is not none {
    expect controller.now_ms() < 900_000
    on = controller.tick(sim.rows())
    sim.step(on)
    check_outputs(edit meters, on, design.supply_ma)

    // Once the devices have had time to settle, the ledger has to match them.
    seen = [Int(sim.balls_in(0)), sim.balls_in(1), sim.balls_in(2)]
    still_ms = if seen == last_seen { still_ms + 1 } else { 0 }
    last_seen = seen
    if still_ms == 200 {
      for device in 0..3 { expect controller.balls_in(device) == seen[device] }
    }
  }

  sim.hits(:switch("bumper")) + 1000 * sim.hits(:device("saucer"))
}

test "with one ball in play, every hit scores exactly once however many kicks fail" {
  set_time_limit(120s)
  var design = counting_design(false)
  for edit device in design.devices { device.max_tries = 99 }

  // With seed 547, a ball drops into the saucer during a search.
  physics = Physics {
    seed: each(547..577),
    shots,
    roll_ms: 200,
    weak_kick_percent: 40,
    fall_back_ms: 150,
  }

  var controller = Controller.new(design)
  real = play(design, physics, edit controller)
  expect controller.score(1) == real
  while controller.next_report() is some(report) {
    expect report.fault is :eject_failed(_) | :jammed(0) | :ball_search
  }
}

test "through multiballs, jams and stuck balls, a game ends and nothing scores twice" {
  set_time_limit(120s)
  var design = counting_design(true)
  for edit device in design.devices { device.jam_pause_ms = 1000 }
  physics = Physics {
    seed: each(0..30),
    shots,
    roll_ms: 60,
    weak_kick_percent: 40,
    fall_back_ms: 150,
    stick_percent: 10,
    free_percent: 30,
  }

  var controller = Controller.new(design)
  real = play(design, physics, edit controller)
  expect controller.score(1) % 1000 <= real % 1000 and controller.score(1) / 1000 <= real / 1000
}

fn add_launcher(edit design: Design, launch_after_ms: Int, clear_ms: Int) {
  design.switches.push(Switch { name: "launch", row: 0, column: 4, kind: :button })
  design.launcher = Launcher { ..standard_launcher(), launch_after_ms, clear_ms, jam_pause_ms: 300 }
}

test "no rules and no readings get a kick into a busy lane, or a launch past its limits" (
  seed: u32,
) {
  set_time_limit(120s)
  var rng = random.new(seed), design = small_design()
  clear_ms = 1 + rng.below(100)
  add_launcher(edit design, 1 + rng.below(30), clear_ms)
  design.supply_ma = 6000 + 500 * rng.below(12)
  design.search_after_ms = 1 + rng.below(200)
  design.switches[2].debounce_ms = 1
  design.trough.kicker.is_searched = true
  design.modes = [Mode { name: "m", lasts: :ms(1) }]
  design.rules = wild_rules(edit rng)

  // The run is too short for the lane to be stuck.
  var controller = Controller.new(design), meters = meters_for(design)
  var was_on: u64 = 0, open_ms = clear_ms
  for rows in draw_readings(design, edit rng) {
    on = controller.tick(rows)
    check_outputs(edit meters, on, design.supply_ma)
    open_ms = if rows[0] & lane_mask == 0 { open_ms + 1 } else { 0 }
    began = on & ~replace(edit was_on, on)
    if (began >> trough_kicker) & 1 == 1 { expect open_ms > clear_ms }
    if (began >> launch_coil) & 1 == 1 { expect open_ms == 0 }
  }
}

test "through multiballs and weak launches, the lane holds one ball and scores once for each" {
  set_time_limit(120s)
  var design = counting_design(true)
  add_launcher(edit design, 50, 200)
  for edit device in design.devices { device.jam_pause_ms = 1000 }
  design.trough.jam_pause_ms = 1000
  design.rules.extend([
    Rule { on: :closed("lane"), then: [:score(1_000_000)] },
    Rule { on: :opened("lane"), then: [:score(1_000_000_000)] },
  ])

  physics = Physics {
    seed: each(0..30),
    shots,
    roll_ms: 200,
    weak_kick_percent: 40,
    fall_back_ms: 150,
    plunge_after_ms: 400,
  }

  var controller = Controller.new(design), sim = Table.new(design, physics)
  var meters = meters_for(design)
  sim.run(edit controller, 100)
  sim.press("start")
  sim.run(edit controller, 20)
  while controller.up() is not none {
    on = controller.tick(sim.rows())
    sim.step(on)
    check_outputs(edit meters, on, design.supply_ma)
    expect sim.balls_in_lane() <= 1 and controller.now_ms() < 900_000
  }

  served = sim.ejects("trough")
  expect served >= 3 and controller.score(1) / 1_000_000 == 1001 * served
  expect sim.balls_in_lane() == 0 and controller.balls().missing == 0
}

const kicking_parts = [
  ("trough", trough_kicker),
  ("saucer", saucer_kicker),
  ("lock", lock_kicker),
  ("launcher", launch_coil),
]

test "whatever the rules and readings, a kick's rules run in just the tick after it begins" (
  seed: u32,
) {
  set_time_limit(120s)
  var rng = random.new(seed), design = Design { ..small_design(), balls_per_game: 1 }
  add_launcher(edit design, 1 + rng.below(30), 1 + rng.below(100))
  design.supply_ma = 6000 + 1000 * rng.below(12)
  design.search_after_ms = 1 + rng.below(200)
  for edit device in design.devices {
    device.kicker.is_searched = true
    device.kicker.pulse_ms = 1 + rng.below(20)
    device.kicker.rest_ms = 1 + rng.below(30)
  }

  // Each part has a mode that's on for just the tick in which its rules run.
  design.rules = wild_rules(edit rng)
  for (name, _) in kicking_parts {
    design.modes.push(Mode { name, lasts: :ms(1) })
    design.rules.push(Rule { on: :kicked(name), then: [:start(name)] })
  }

  design.modes.push(Mode { name: "m", lasts: :ms(1) })
  var controller = Controller.new(design)
  var was_on: u64 = 0, began: u64 = 0
  for rows in draw_readings(design, edit rng) {
    was_up = controller.up()
    on = controller.tick(rows)

    // A turn that ends takes its modes with it.
    is_same_turn = was_up is not none and controller.up() == was_up
    for mode, (_, output) in kicking_parts {
      expect controller.is_mode_on(mode) == (is_same_turn and (began >> output) & 1 == 1)
    }

    began = on & ~replace(edit was_on, on)
  }
}

test "with one ball in play, a kick scores once for each ball however many tries it takes" {
  set_time_limit(120s)
  var design = counting_design(false)
  add_launcher(edit design, 50, 200)

  // The lane is its own button, so every ball is launched.
  if edit design.launcher is some(launcher) { launcher.button = "lane" }
  for edit device in design.devices { device.max_tries = 99 }
  design.rules = [
    Rule { on: :kicked("trough"), then: [:score(1)] },
    Rule { on: :kicked("launcher"), then: [:score(1000)] },
    Rule { on: :kicked("saucer"), then: [:score(1_000_000)] },
  ]

  physics = Physics {
    seed: each(0..30),
    shots,
    roll_ms: 200,
    weak_kick_percent: 40,
    fall_back_ms: 150,
  }

  var controller = Controller.new(design), sim = Table.new(design, physics)
  sim.run(edit controller, 100)
  sim.press("start")
  sim.run(edit controller, 20)
  while controller.up() is not none {
    expect controller.now_ms() < 900_000
    sim.run(edit controller, 100)
  }

  expect sim.ejects("trough") >= 3
  expect controller.score(1)
    == sim.ejects("trough") + 1000 * sim.ejects("launcher") + 1_000_000 * sim.ejects("saucer")
}
