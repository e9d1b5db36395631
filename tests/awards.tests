// Simulated games in which every device scores for entries and for ejects, each under a referee.
import ../design { Design, Rule, Switch }
import ../pinball { Controller }
import ../simulator { Physics, Shot, Table }
import ./referee { Referee }
import ./small { small_design }

type Exits = no_exits | own_exits | shared_exit

// A digit of the score stands for each award, starting with the trough's entries and its ejects.
fn scoring_design(exits: Exits, has_multiball: Bool) -> Design {
  var design = Design { ..small_design(), ball_save_ms: 500, search_after_ms: 1000 }
  design.switches.push(Switch { name: "gate", row: 0, column: 4 })
  for edit device in design.devices { device.jam_pause_ms = 500 }
  design.trough.jam_pause_ms = 500
  if exits != :no_exits {
    design.trough.exit = "lane"
    design.devices[0].exit = "ramp"
    design.devices[1].exit = if exits == :own_exits { "gate" } else { "ramp" }
  }

  for at, device in design.all_devices() {
    design.rules.push(Rule { on: :entered(device.name), then: [:score(100.pow(at))] })
    design.rules.push(Rule { on: :ejected(device.name), then: [:score(10 * 100.pow(at))] })
  }

  design.rules.push(Rule { on: :entered("lock"), nth: 2, then: [:lock] })
  if has_multiball {
    design.rules.push(Rule { on: :closed("bumper"), nth: 2, then: [:multiball(3)] })
  }

  design
}

// Balls in play roll over the exit switches too.
const shots: List<Shot> = [
  Shot { target: :switch("bumper") },
  Shot { target: :switch("ramp"), weight: 3 },
  Shot { target: :switch("gate"), weight: 2 },
  Shot { target: :switch("lane") },
  Shot { target: :device("saucer"), weight: 3 },
  Shot { target: :device("lock"), weight: 3 },
  Shot { target: :device("trough"), weight: 2 },
]

// A weak kick's ball can take all of eject_ms to show through its contact's noise.
const worn = Physics { shots, weak_kick_percent: 40, fall_back_ms: 194 }

// Plays a game to its end, and returns the table.
fn play(design: Design, physics: Physics, edit controller: Controller) -> Table {
  var sim = Table.new(design, physics), referees = List<Referee>(), was_on: u64 = 0
  for number, device in design.all_devices() {
    referees.push(Referee { number, device, inside: sim.balls_in(number) })
  }

  sim.run(edit controller, 100)
  sim.press("start")
  while controller.players() == 0 or controller.up() is not none {
    expect controller.now_ms() < 900_000
    score = controller.score(1)
    up = controller.up()
    on = controller.tick(sim.rows())
    sim.step(on)
    for at, edit referee in referees {
      awards = (controller.score(1) - score) / 100.pow(at) % 100
      referee.check_awards(awards % 10, awards / 10)
      if controller.up() != up { referee.end_turn() }
      referee.watch(sim, ((on & ~was_on) >> referee.device.kicker.output) & 1 == 1)
    }

    was_on = on
  }

  sim
}

test "with one ball in play, each entry and each eject scores exactly once" {
  set_time_limit(120s)
  var design = scoring_design(each(Exits.all), false)
  for edit device in design.devices { device.max_tries = 99 }
  var controller = Controller.new(design)
  sim = play(design, Physics { ..worn, seed: each(0..10), roll_ms: 200 }, edit controller)
  var real = 0
  for at, device in design.all_devices() {
    real += 100.pow(at) * (sim.hits(:device(device.name)) + 10 * sim.ejects(device.name))
  }

  expect controller.score(1) == real
}

test "in a multiball, no award is doubled, and only a doubtful one is withheld" {
  set_time_limit(120s)
  design = scoring_design(each(Exits.all), true)
  var controller = Controller.new(design)
  physics = Physics { ..worn, roll_ms: each(30, 150), stick_percent: 5, seed: each(0..6) }
  _ = play(design, physics, edit controller)
}

test "an entry that waits for another device's ball to be counted out isn't taken for lost" {
  design = scoring_design(:own_exits, true)
  var controller = Controller.new(design)
  _ = play(design, Physics { ..worn, roll_ms: 30, stick_percent: 5, seed: 287 }, edit controller)
}
