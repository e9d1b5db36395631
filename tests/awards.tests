// Simulated games in which every device scores for entries and for ejects, each under a referee.
import ../design { Design, Rule, Switch }
import ../pinball { Controller }
import ../simulator { Physics, Shot, Table }
import ./referee { Foul, Referee }
import ./small { small_design }

type Exits = no_exits | own_exits | shared_exit

// A digit of the score stands for each award, starting with the trough's entries and its ejects.
fn scoring_design(exits: Exits, has_multiball: Bool) -> Design {
  var design = Design { ..small_design(), ball_save_ms: 500, search_after_ms: 1000 }
  design.switches.push(Switch { name: "gate", row: 0, column: 4 })
  for edit device in design.devices { device.jam_pause_ms = 500 }
  design.trough.jam_pause_ms = 500
  if exits != :no_exits {
    design.trough.exit = "lane"
    design.devices[0].exit = "ramp"
    design.devices[1].exit = if exits == :own_exits { "gate" } else { "ramp" }
  }

  for at, device in design.all_devices() {
    design.rules.push(Rule { on: :entered(device.name), then: [:score(100.pow(at))] })
    design.rules.push(Rule { on: :ejected(device.name), then: [:score(10 * 100.pow(at))] })
  }

  design.rules.push(Rule { on: :entered("lock"), nth: 2, then: [:lock] })
  if has_multiball {
    design.rules.push(Rule { on: :closed("bumper"), nth: 2, then: [:multiball(3)] })
  }

  design
}

// Balls in play roll over the exit switches too.
const shots: List<Shot> = [
  Shot { target: :switch("bumper") },
  Shot { target: :switch("ramp"), weight: 3 },
  Shot { target: :switch("gate"), weight: 2 },
  Shot { target: :switch("lane") },
  Shot { target: :device("saucer"), weight: 3 },
  Shot { target: :device("lock"), weight: 3 },
  Shot { target: :device("trough"), weight: 2 },
]

// A weak kick's ball can take all of eject_ms to show through its contact's noise.
const worn = Physics { shots, weak_kick_percent: 40, fall_back_ms: 194 }

// To try the referees, the first award of these points from this time on is doubled or lost.
data Slip { foul: Foul, points: Int, from_ms: Int }

// Plays a game to its end, and returns the table.
fn play(
  design: Design,
  physics: Physics,
  edit controller: Controller,
  take slip: Slip? = none,
) -> Table {
  var sim = Table.new(design, physics), referees = List<Referee>(), was_on: u64 = 0
  for number, device in design.all_devices() {
    referees.push(Referee { number, device, inside: sim.balls_in(number) })
  }

  sim.run(edit controller, 100)
  sim.press("start")
  while controller.players() == 0 or controller.up() is not none {
    expect controller.now_ms() < 900_000
    score = controller.score(1)
    up = controller.up()
    is_none_in_play = controller.balls().in_play == 0
    leaving = referees.count(referee => referee.leaving_ms > 0)
    on = controller.tick(sim.rows())
    sim.step(on)
    var points = controller.score(1) - score
    if slip is some(due) and points == due.points and controller.now_ms() >= due.from_ms {
      points = if due.foul == :doubled { 2 * points } else { 0 }
      slip = none
    }

    for at, edit referee in referees {
      awards = points / 100.pow(at) % 100
      referee.check_awards(awards % 10, awards / 10, controller.up() != up)
      may_wait = is_none_in_play and leaving > Int(referee.leaving_ms > 0)
      is_kicked = ((on & ~was_on) >> referee.device.kicker.output) & 1 == 1
      referee.watch(sim, controller, is_kicked, may_wait)
    }

    was_on = on
  }

  sim
}

test "with one ball in play, each entry and each eject scores exactly once" {
  set_time_limit(120s)
  var design = scoring_design(each(Exits.all), false)
  for edit device in design.devices { device.max_tries = 99 }
  var controller = Controller.new(design)
  sim = play(design, Physics { ..worn, seed: each(0..10), roll_ms: 200 }, edit controller)
  var real = 0
  for at, device in design.all_devices() {
    real += 100.pow(at) * (sim.hits(:device(device.name)) + 10 * sim.ejects(device.name))
  }

  expect controller.score(1) == real
}

test "in a multiball, no award is doubled, and only a doubtful one is withheld" {
  set_time_limit(120s)
  design = scoring_design(each(Exits.all), true)
  var controller = Controller.new(design)
  physics = Physics { ..worn, roll_ms: each(30, 150), stick_percent: 5, seed: each(0..6) }
  _ = play(design, physics, edit controller)
}

// In the first game, a missing ball drains while the saucer's ball is falling back. In the second,
// a turn ends just as the first of two balls gets out of a jammed lock.
test "the referee doesn't ask for an eject that has outlasted its turn" {
  design = scoring_design(:no_exits, true)
  var controller = Controller.new(design)
  _ = play(
    design,
    Physics { ..worn, roll_ms: 30, stick_percent: 5, seed: each(255, 273) },
    edit controller,
  )
}

// At 14,113 ms a missing ball comes into the lock, and has to wait for the saucer's to leave.
fn play_late_entry(slip: Slip?) {
  design = scoring_design(:own_exits, true)
  var controller = Controller.new(design)
  physics = Physics { ..worn, roll_ms: 30, stick_percent: 5, seed: 287 }
  _ = play(design, physics, edit controller, slip)
}

test "an entry that waits for another device's ball to be counted out isn't taken for lost" {
  expect play_late_entry(none) succeeds
}

test "the referee notices if an entry that had to wait is lost or doubled" {
  expect play_late_entry(Slip { foul: :lost, points: 10_000, from_ms: 14_113 }) fails Foul.lost
  expect play_late_entry(Slip {
    foul: :doubled,
    points: 10_000,
    from_ms: 14_113,
  }) fails Foul.doubled
}

test "the referee notices any kind of award that's lost or doubled" {
  points = 10.pow(each(0..6))
  expect play_late_entry(Slip { foul: :lost, points, from_ms: 0 }) fails Foul.lost
  expect play_late_entry(Slip { foul: :doubled, points, from_ms: 0 }) fails Foul.doubled
}
