import ../design { Design, Mode, Rule }
import ./rig { Rig }
import ./small {
  bumper_coil, flipper_coil, lock_kicker, saucer_kicker, small_design, trough_kicker,
}
import ./timeline { Timeline, plain_design }

fn playing(rules: [Rule], modes: [Mode] = []) -> Rig {
  Rig.playing(Design { ..small_design(), rules: copy rules, modes: copy modes })
}

fn drain_and_serve(edit rig: Rig) {
  rig.fill("trough", 3)
  rig.eject("trough", 2)
}

test "a bouncing hit scores once and fires once, and only in a game" {
  rules: List<Rule> = [Rule { on: :closed("bumper"), then: [:score(100), :pulse("bumper")] }]
  var idle = Rig.new(Design { ..small_design(), rules }), rig = playing(rules)
  idle.hit("bumper")
  expect idle.score() == 0 and idle.starts[bumper_coil] == 0
  for ms in [1, 1, 3, 2, 9, 3, 2, 1, 1, 99].chunks(2) {
    for at, is_closed in [true, false] {
      rig.set("bumper", is_closed)
      rig.wait(ms[at])
    }
  }

  expect rig.score() == 100 and rig.starts[bumper_coil] == 1 and rig.on_ms[bumper_coil] == 20
}

test "a failed eject is retried without awarding its points again" {
  var rig = playing([
    Rule { on: :entered("saucer"), then: [:score(5000)] },
    Rule { on: :ejected("saucer"), then: [:score(1)] },
  ])

  rig.fill("saucer", 1)
  for _ in 0..2 {
    rig.fill("saucer", 0)
    rig.fill("saucer", 1)
    rig.wait(135)
  }

  expect rig.score() == 5000
  rig.eject("saucer", 0)
  expect rig.score() == 5001 and rig.starts[saucer_kicker] == 3
  rig.fill("saucer", 1)
  expect rig.score() == 10_001
}

test "a flipper is up while its button is held, until its limit or the end of the turn" {
  var rig = playing([
    Rule { on: :closed("flipper"), then: [:hold("flipper")] },
    Rule { on: :opened("flipper"), then: [:release("flipper")] },
  ])

  rig.hit("flipper")
  rig.wait(50)
  expect rig.on_ms[flipper_coil] == 10
  rig.set("flipper", true)
  rig.wait(5000)
  expect rig.on_ms[flipper_coil] == 2010 and rig.faults() == ["flipper was cut off at its limit"]
  rig.hit("flipper")
  rig.set("flipper", true)
  rig.wait(100)
  expect rig.on >> flipper_coil == 1
  rig.fill("trough", 3)
  expect rig.on >> flipper_coil == 0
}

test "a timed mode multiplies points for exactly its time" {
  var rig = playing(
    [
      Rule { on: :closed("ramp"), nth: 2, unless: ["frenzy"], then: [:start("frenzy")] },
      Rule { on: :closed("ramp"), during: ["frenzy"], then: [:score(10)] },
      Rule { on: :timed_out("frenzy"), then: [:score(1)] },
    ],
    [Mode { name: "frenzy", lasts: :ms(1000), multiplier: 3 }],
  )

  rig.hit("ramp")
  expect rig.score() == 0
  rig.hit("ramp")  // This goes on for 16 ms after the switch is believed.
  rig.wait(983)
  expect rig.score() == 30 and rig.controller.is_mode_on(0)
  rig.wait(1)
  expect rig.score() == 31 and not rig.controller.is_mode_on(0)
}

test "each player has their own score and modes, and a new game clears them" {
  var rig = playing(
    [
      Rule { on: :game_started, then: [:score(1000)] },
      Rule { on: :turn_started, then: [:score(1)] },
      Rule { on: :closed("ramp"), then: [:start("twice"), :start("five times"), :score(10)] },
    ],
    [
      Mode { name: "twice", lasts: :game, multiplier: 2 },
      Mode { name: "five times", multiplier: 5 },
    ],
  )

  rig.hit("start")
  rig.hit("ramp")
  for _ in 0..5 { drain_and_serve(edit rig) }
  rig.fill("trough", 3)
  expect rig.up() == (0, 0) and rig.score() == 1055 and rig.controller.score(2) == 1003
  rig.hit("start")
  expect rig.score() == 1001 and rig.controller.score(2) == 0
}

// Each turn takes 5 s, in which the ball is plunged, hits the bumper this often and drains.
fn play_turn(edit line: Timeline, hits: Int) {
  from_ms = line.now_ms()
  line.leave(from_ms + 500, "lane")
  for hit in 0..hits { line.hit(from_ms + 1000 + 100 * hit, "bumper") }
  line.land(from_ms + 3000, "trough")
  line.until(from_ms + 5000)
}

fn start_for_two(edit line: Timeline, ms: Int) {
  for press_ms in [ms, ms + 100] { line.hit(press_ms, "start") }
  line.until(ms + 500)
}

test "a rule's nth count belongs to the player, and lasts for just one game" {
  rule = Rule { on: :closed("bumper"), nth: 3, then: [:score(100)] }
  var line = Timeline.new(Design { ..plain_design([rule]), balls_per_game: 2 })
  start_for_two(edit line, 1000)
  for (hits, first_score) in [(2, 0), (1, 0), (1, 100), (1, 100)] {
    play_turn(edit line, hits)
    expect line.rig.scores() == [first_score, 0]
  }

  expect line.rig.up() == (0, 0)
  start_for_two(edit line, line.now_ms())
  for hits in [0, 2] { play_turn(edit line, hits) }
  expect line.rig.up() == (1, 2) and line.rig.scores() == [0, 0]
}

test "modes that time out together do so in the design's order" {
  var design = plain_design([
    Rule { on: :closed("bumper"), then: [:start("double"), :start("prize")] },
    Rule { on: :timed_out("prize"), then: [:score(100)] },
  ])

  double = Mode { name: "double", lasts: :ms(1000), multiplier: 2 }
  prize = Mode { name: "prize", lasts: :ms(1000) }
  is_prize_first = each(true, false)
  design.modes = if is_prize_first { [prize, double] } else { [double, prize] }
  var line = Timeline.playing(design)
  line.hit(3000, "bumper")
  line.until(5000)
  expect line.rig.score() == if is_prize_first { 200 } else { 100 }
}

test "a score stops at the largest Int" {
  var rig = playing(
    [Rule { on: :closed("ramp"), then: [:start("huge"), :score(1 << 56)] }],
    [Mode { name: "huge", multiplier: 0xffff_ffff }],
  )

  for _ in 0..2 { rig.hit("ramp") }
  expect rig.score() == Int.max_value()
}

const locking: List<Rule> = [
  Rule { on: :entered("lock"), then: [:lock] },
  Rule { on: :filled("lock"), then: [:multiball(3), :save(1000)] },
  Rule { on: :ball_saved, then: [:score(1)] },
  Rule { on: :multiball_ended, then: [:score(100)] },
]

test "two locks start a multiball, whose turn lasts until the last ball drains" {
  var rig = playing(locking)
  rig.fill("lock", 1)
  rig.eject("trough", 1)
  expect rig.counts() == (2, 1, 0) and rig.starts[lock_kicker] == 0
  rig.fill("lock", 2)
  rig.fill("trough", 0)
  rig.fill("lock", 1)
  rig.eject("lock", 0)
  expect rig.counts() == (0, 3, 0)
  rig.fill("trough", 1)
  rig.eject("trough", 0)
  expect rig.score() == 1
  rig.wait(1000)
  rig.fill("trough", 1)
  expect rig.score() == 1
  rig.fill("trough", 2)
  expect rig.score() == 101 and rig.up() == (1, 1)
  rig.fill("trough", 3)
  expect rig.score() == 101 and rig.up() == (1, 2) and rig.faults() == []
}

test "a locked ball comes back out if the trough is empty, or the game ends" {
  is_only_ball = each(true, false)
  balls = if is_only_ball { 1 } else { 2 }
  var rig = Rig.playing(Design { ..small_design(), balls, balls_per_game: 1, rules: locking })
  rig.fill("lock", 1)
  if not is_only_ball {
    rig.eject("trough", 0)
    rig.fill("trough", 1)
  }

  rig.eject("lock", 0)
  expect rig.up() == if is_only_ball { (1, 1) } else { (0, 0) }
}

test "a multiball makes do with the balls that there are" {
  var rig = playing([Rule { on: :closed("ramp"), then: [:multiball(9)] }])
  rig.hit("ramp")
  for left in [1, 0] { rig.eject("trough", left) }
  for drained in 1..=3 { rig.fill("trough", drained) }
  expect rig.up() == (1, 2)
}

test "a multiball takes the ball that an earlier rule has just locked" {
  var rig = playing([
    Rule { on: :entered("lock"), then: [:lock] },
    Rule { on: :entered("lock"), nth: 2, then: [:multiball(2)] },
    Rule { on: :filled("lock"), then: [:score(1)] },
  ])

  rig.fill("lock", 1)
  rig.eject("trough", 1)
  rig.fill("lock", 2)
  expect rig.starts[trough_kicker] == 2 and rig.score() == 1
  rig.eject("lock", 1)
  rig.eject("lock", 0)
  expect rig.counts() == (1, 2, 0)
}

test "emptying the lock after one game doesn't score in the next" {
  rules: List<Rule> = [
    Rule { on: :entered("lock"), then: [:lock] },
    Rule { on: :ejected("lock"), then: [:score(500)] },
  ]

  var rig = Rig.playing(Design { ..small_design(), balls_per_game: 1, rules })
  rig.fill("lock", 1)
  rig.eject("trough", 1)
  rig.fill("trough", 2)
  expect rig.up() == (0, 0)

  // The ball is home before its eject has been confirmed, and the player keeps pressing start.
  rig.fill("lock", 0)
  rig.fill("trough", 3)
  for _ in 0..10 { rig.hit("start") }
  expect rig.up() == (1, 1) and rig.score() == 0
}

test "a missing ball that comes in as another is being kicked scores once that one is counted out" {
  var design = Design { ..small_design(), search_rounds: 0 }
  design.rules = [Rule { on: :entered("lock"), then: [:score(1)] }]
  var rig = Rig.playing(design)
  rig.wait(9900)
  rig.eject("trough", 1)
  expect rig.counts() == (1, 1, 1)

  // The saucer's ball is kicked just before the lock has settled.
  rig.set("saucer 0", true)
  rig.wait(each(5, 10, 20))
  rig.set("lock 0", true)
  while rig.starts[saucer_kicker] == 0 { rig.wait(1) }
  rig.set("saucer 0", false)
  rig.wait(22)
  expect rig.score() == 0
  rig.wait(3)
  expect rig.score() == 1
}
