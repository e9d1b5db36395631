import ../design { Design, Rule }
import ../pinball { Controller }
import ../simulator { Physics, Shot, Table }
import ./small { small_design }

fn started(physics: Physics) -> (Table, Controller) {
  var design = small_design()
  design.trough.exit = "lane"
  design.rules = [
    Rule { on: :closed("ramp"), then: [:score(1)] },
    Rule { on: :entered("saucer"), then: [:score(1000)] },
  ]

  var sim = Table.new(design, Physics { ..physics, fall_back_ms: 150 })
  var controller = Controller.new(design)
  sim.run(edit controller, 100)
  sim.press("start")
  sim.run(edit controller, 200)
  (sim, controller)
}

test "a ball can be sent round the table by hand" {
  var (sim, controller) = started(Physics { seed: each(0..20) })
  expect sim.hits(:switch("lane")) == 1 and sim.balls_in(0) == 2
  expect sim.send(:switch("ramp")) and not sim.send(:switch("ramp"))
  sim.weaken("saucer", 2)
  expect sim.send(:device("saucer")) and not sim.send(:device("lock"))
  sim.run(edit controller, 1000)
  expect controller.score(1) == 1001 and sim.balls_in(1) == 0 and sim.ejects("saucer") == 1
  for _ in 0..2 { expect controller.next_report()?.fault == :eject_failed(1) }
  expect controller.next_report() is none and sim.send(:device("trough"))
  sim.run(edit controller, 100)
  expect controller.up()?.ball == 2
}

test "a search frees a stuck ball" {
  var (sim, controller) = started(Physics { stick_percent: 100, free_percent: 100 })
  expect not sim.send(:switch("ramp"))
  sim.run(edit controller, 10_000)
  expect controller.next_report()?.fault == :ball_search and sim.send(:switch("ramp"))
}

test "shots are picked by weight, and a seed always plays the same way" {
  shots: List<Shot> = [
    Shot { target: :switch("ramp"), weight: 9 },
    Shot { target: :switch("bumper") },
  ]
  scores = [1, 1, 2].map(seed => {
    var (sim, controller) = started(Physics { seed, shots, roll_ms: 50 })
    sim.run(edit controller, 50_000)
    expect 400 < sim.hits(:switch("ramp")) and 20 < sim.hits(:switch("bumper")) < 80
    controller.score(1)
  })

  expect scores[0] == scores[1] and scores[0] != scores[2]
}

expect Table.new(small_design(), Physics {
  shots: [Shot { target: :device("ramp") }],
}) fails :unknown_device("ramp")
