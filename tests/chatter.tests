// A device whose switch starts to chatter before an eject has been confirmed.
import random
import ../design { Design, Rule }
import ../simulator { Physics, Shot }
import ./cabinet { Cabinet }
import ./rig { Rig }
import ./small { saucer_kicker, small_design, standard_design }

const chatters = "saucer can't count its balls while a switch chatters"

// Player 1 of two enters the saucer, whose switch chatters from this long after its first kick.
fn kicked(ms: Size, weak_kicks: Size = 0) -> Cabinet {
  var cabinet = Cabinet.playing(standard_design(), 2)
  cabinet.sim.weaken("saucer", weak_kicks)
  expect cabinet.sim.send(:device("saucer"))
  while cabinet.rig.starts[saucer_kicker] == 0 { cabinet.wait(1) }
  cabinet.wait(ms)
  cabinet.set_chattering("saucer 0", true)
  cabinet
}

// The ball drains 3 s later. This waits until just after the report.
fn drained(ms: Size) -> Cabinet {
  var cabinet = kicked(ms)
  cabinet.wait(3000)
  cabinet.shoot("trough")
  cabinet.wait(6700)
  expect cabinet.rig.up() == (1, 1) and cabinet.rig.faults() == []
  cabinet.wait(1000)
  expect cabinet.rig.faults() == [chatters]
  expect cabinet.rig.up() == (2, 1) and cabinet.sim.ejects("trough") == 2
  cabinet
}

test "a turn ends once a saucer has been reported as chattering, and its eject scores for nobody" {
  var cabinet = drained(each(300, 20))
  expect cabinet.rig.scores() == [1, 0]
  cabinet.set_chattering("saucer 0", false)
  cabinet.play(3)
  expect cabinet.rig.scores() == [1, 0] and cabinet.rig.counts() == (3, 1, 0)
}

test "if a saucer's chatter never stops, the game can be finished and another started" {
  var cabinet = drained(each(300, 20))
  for _ in 0..5 {
    cabinet.play(2)
    cabinet.shoot("trough")
  }

  expect cabinet.rig.up() == (0, 0) and cabinet.rig.scores() == [1, 0]
  cabinet.press_start()
  expect cabinet.rig.up() == (1, 1) and cabinet.rig.faults() == []
}

test "an eject scores once if the chatter stops in its own turn, whether or not it had failed" {
  var cabinet = kicked(each(0, 20, 300, 900), each(0..3))
  cabinet.play(each(2, 12))
  cabinet.set_chattering("saucer 0", false)
  cabinet.play(5)
  expect cabinet.rig.scores() == [101, 0] and cabinet.rig.counts() == (3, 1, 0)
}

test "a turn still waits for a good device's eject while another chatters" {
  var cabinet = drained(300)
  cabinet.play(2)
  cabinet.shoot("lock")
  cabinet.wait(200)
  cabinet.shoot("trough")
  expect cabinet.rig.up() == (2, 1)
  cabinet.wait(700)
  expect cabinet.rig.up() == (1, 2)
}

test "a chattering trough's serve is waited for, however long that takes" {
  var cabinet = Cabinet.playing(small_design())
  expect cabinet.sim.send(:device("trough"))
  cabinet.wait(100)
  for _ in 0..6000 {
    for is_stuck in [true, false] {
      cabinet.set_stuck("trough 2", is_stuck)
      cabinet.wait(5)
    }
  }

  expect cabinet.rig.faults() == ["trough can't count its balls while a switch chatters"]
  expect cabinet.rig.up() == (1, 2) and cabinet.rig.counts() == (2, 1, 0)
}

test "a game can start if a saucer chatters as it's emptied at power-up, or from the outset" {
  in_saucer = each(1, 0)

  // A slower device puts off the first count until after the saucer's kick.
  var design = standard_design()
  design.devices[1].settle_ms = 200
  var rig = Rig.powered_up(design, 4 - in_saucer, ["saucer 0"][..in_saucer])
  while rig.starts[saucer_kicker] < in_saucer { rig.wait(1) }
  for step in 0..220 {
    rig.set("saucer 0", step % 2 == 1)
    if step == 60 { rig.set("trough 3", true) }
    rig.wait(50)
  }

  expect rig.faults() == [chatters] and rig.counts() == (4, 0, 0)
  rig.hit("start")
  expect rig.up() == (1, 1)
}

const shots: List<Shot> = [
  Shot { target: :switch("bumper"), weight: 2 },
  Shot { target: :device("saucer"), weight: 2 },
  Shot { target: :device("lock"), weight: 2 },
  Shot { target: :device("trough"), weight: 2 },
]

test "whenever a lock or a saucer starts to chatter, the game ends and another can start" (
  seed: u32,
) {
  set_time_limit(120s)
  var rng = random.new(seed)
  var design = Design { ..standard_design(), balls: 1 + rng.below(4), stuck_ms: 2000 }
  design.rules.extend([
    Rule { on: :entered("lock"), nth: 1 + rng.below(2), then: [:lock] },
    Rule { on: :closed("bumper"), nth: 5, then: [:multiball(2 + rng.below(2))] },
  ])

  var cabinet = Cabinet.playing(design, 1, Physics { seed, shots, weak_kick_percent: 30 })

  // It starts soon after a ball has come in.
  device = design.devices[rng.below(2)]
  entries = 1 + rng.below(2)
  while cabinet.sim.hits(:device(device.name)) < entries and cabinet.rig.up() != (0, 0) {
    cabinet.wait(10)
  }

  cabinet.wait(rng.below([400, 1500][rng.below(2)]))
  cabinet.set_chattering(device.switches[rng.below(device.switches.size)].name, true)
  while cabinet.rig.up() != (0, 0) {
    expect cabinet.rig.controller.now_ms() < 900_000
    cabinet.wait(100)
  }

  expect cabinet.rig.score() % 100 <= cabinet.sim.hits(:device("saucer"))
  expect cabinet.rig.score() / 100 <= cabinet.sim.ejects("saucer")

  // The chattering device can have swallowed every ball.
  while cabinet.rig.up() == (0, 0) and cabinet.sim.balls_in(0) > 0 {
    expect cabinet.rig.controller.now_ms() < 900_000
    cabinet.press_start()
  }
}
