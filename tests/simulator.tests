import ../design { Rule }
import ../pinball { Controller }
import ../simulator { Physics, Shot, Table }
import ./small { launch_coil, launching_design, small_design, trough_kicker }

fn started(physics: Physics) -> (Table, Controller) {
  var design = small_design()
  design.trough.exit = "lane"
  design.rules = [
    Rule { on: :closed("ramp"), then: [:score(1)] },
    Rule { on: :entered("saucer"), then: [:score(1000)] },
  ]

  var sim = Table.new(design, Physics { ..physics, fall_back_ms: 150 })
  var controller = Controller.new(design)
  sim.run(edit controller, 100)
  sim.press("start")
  sim.run(edit controller, 200)
  (sim, controller)
}

test "a ball can be sent round the table by hand" {
  var (sim, controller) = started(Physics { seed: each(0..20) })
  expect sim.hits(:switch("lane")) == 1 and sim.balls_in(0) == 2
  expect sim.send(:switch("ramp")) and not sim.send(:switch("ramp"))
  sim.weaken("saucer", 2)
  expect sim.send(:device("saucer")) and not sim.send(:device("lock"))
  sim.run(edit controller, 1000)
  expect controller.score(1) == 1001 and sim.balls_in(1) == 0 and sim.ejects("saucer") == 1
  for _ in 0..2 { expect controller.next_report()?.fault == :eject_failed(1) }
  expect controller.next_report() is none and sim.send(:device("trough"))
  sim.run(edit controller, 100)
  expect controller.up()?.ball == 2
}

test "a search frees a stuck ball" {
  var (sim, controller) = started(Physics { stick_percent: 100, free_percent: 100 })
  expect not sim.send(:switch("ramp"))
  sim.run(edit controller, 10_000)
  expect controller.next_report()?.fault == :ball_search and sim.send(:switch("ramp"))
}

test "shots are picked by weight, and a seed always plays the same way" {
  shots: List<Shot> = [
    Shot { target: :switch("ramp"), weight: 9 },
    Shot { target: :switch("bumper") },
  ]
  scores = [1, 1, 2].map(seed => {
    var (sim, controller) = started(Physics { seed, shots, roll_ms: 50 })
    sim.run(edit controller, 50_000)
    expect 400 < sim.hits(:switch("ramp")) and 20 < sim.hits(:switch("bumper")) < 80
    controller.score(1)
  })

  expect scores[0] == scores[1] and scores[0] != scores[2]
}

expect Table.new(small_design(), Physics {
  shots: [Shot { target: :device("ramp") }],
}) fails :unknown_device("ramp")

// Lets time pass with no controller, after firing these coils.
fn fire(edit sim: Table, outputs: [Int], ms: Size) {
  var coils: u64 = 0
  for output in outputs { coils |= u64(1) << output }
  sim.step(coils)
  for _ in 1..ms { sim.step(0) }
}

fn is_lane_closed(sim: Table) -> Bool { sim.rows()[0] & 0b100 != 0 }

test "with a launcher, a served ball rests in the lane until it's launched or plunged" {
  var design = launching_design()
  design.trough.exit = each(some("lane"), some("ramp"), none)
  var sim = Table.new(design)
  fire(edit sim, [trough_kicker], 80)
  expect sim.balls_in_lane() == 0 and not sim.plunge()
  fire(edit sim, [], 1)
  expect sim.balls_in_lane() == 1 and sim.hits(:switch("lane")) == 1
  expect sim.hits(:switch("ramp")) == Int(design.trough.exit == "ramp")
  fire(edit sim, [], 5000)
  expect is_lane_closed(sim) and not sim.send(:switch("bumper"))
  if each(true, false) { expect sim.plunge() } else { fire(edit sim, [launch_coil], 1) }
  fire(edit sim, [], 100)
  expect sim.balls_in_lane() == 0 and not is_lane_closed(sim) and sim.send(:switch("bumper"))
}

test "served balls pile up in the lane, and a ball in play only rolls into an empty one" {
  var sim = Table.new(launching_design())
  for _ in 0..2 { fire(edit sim, [trough_kicker], 100) }
  expect sim.balls_in_lane() == 2
  fire(edit sim, [launch_coil], 100)
  expect sim.balls_in_lane() == 1 and is_lane_closed(sim) and not sim.send(:switch("lane"))
  expect sim.plunge()
  fire(edit sim, [], 100)
  expect sim.send(:switch("lane"))
  fire(edit sim, [], 5000)
  expect sim.balls_in_lane() == 1 and is_lane_closed(sim) and sim.hits(:switch("lane")) == 3
}

test "a weak launch's ball rolls back" {
  var sim = Table.new(launching_design(), Physics { seed: each(0..10) })
  sim.weaken("launcher", 2)
  fire(edit sim, [trough_kicker], 100)
  for left in [1, 1, 0] {
    fire(edit sim, [launch_coil], 1)
    expect sim.balls_in_lane() == 0
    fire(edit sim, [], 500)
    expect sim.balls_in_lane() == left and sim.ejects("launcher") == 1 - left
  }

  expect sim.hits(:switch("lane")) == 1
}

test "a simulated player plunges after a set wait, and leaves the devices alone" {
  var sim = Table.new(launching_design(), Physics { plunge_after_ms: 2000 })
  fire(edit sim, [trough_kicker], 2080)
  expect sim.balls_in_lane() == 1
  fire(edit sim, [], 1)
  expect sim.balls_in_lane() == 0 and sim.send(:device("saucer"))
  fire(edit sim, [], 5000)
  expect sim.balls_in(0) == 3 and sim.balls_in(1) == 1
}

test "without a launcher, no ball rests in a lane" {
  var (sim, _) = started(Physics {})
  expect sim.balls_in_lane() == 0 and not sim.plunge()
  expect sim.weaken("launcher", 1) fails :unknown_device("launcher")
}
