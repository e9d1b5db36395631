// Rules that follow a kick. They run for every pulse, but on a retry they only warn.
import random
import ../design { Action, Coil, Design, Lamp, Launcher, Lifetime, Mode, Rule, Trigger }
import ./cabinet { Cabinet }
import ./rig { Clocked, Rig }
import ./small {
  add_magnet, flasher, flipper_coil, launch_coil, launching_design, lock_kicker, magnet,
  saucer_kicker, standard_launcher, trough_kicker,
}
import ./timeline { Timeline, plain_design }

const trough_flasher = 11
const launch_flasher = 12
const failed = "saucer failed to eject, and will try again"

fn add_flasher(edit design: Design, name: Str, output: Int, part: Str) {
  design.coils.push(Coil { name, output, draw_ma: 1000 })
  design.rules.push(Rule { on: :kicked(part), then: [:pulse(name)] })
}

// Its first rule pulses the saucer's flasher. A turn starts with this many balls.
fn flashing_design(balls: Int = 1) -> Design {
  var design = Design { ..launching_design(), supply_ma: 12_000, rules: [] }
  design.trough.kicker.draw_ma = 6000
  design.devices[0].kicker.draw_ma = 6000
  add_flasher(edit design, "flasher", flasher, "saucer")
  add_flasher(edit design, "trough flasher", trough_flasher, "trough")
  add_flasher(edit design, "launch flasher", launch_flasher, "launcher")
  if balls > 1 {
    design.rules.push(Rule { on: :turn_started, then: [:multiball(balls)] })
  }

  design
}

// The first ball has been in play for 3 s.
fn playing(design: Design) -> Cabinet {
  var cabinet = Cabinet.playing(design)
  expect cabinet.sim.plunge()
  cabinet.wait(3000)
  cabinet
}

// Waits for the saucer's next kick, and for the flash that comes with it and not before.
fn expect_flash(edit rig: Rig) {
  flashes = rig.starts[flasher]
  _ = rig.wait_for_pulse(saucer_kicker)
  expect rig.starts[flasher] == flashes and rig.wait_for_pulse(flasher) == 1
}

test "a flasher pulses once, just after the kicker" {
  var rig = playing(flashing_design()).rig
  rig.set("saucer 0", true)
  expect_flash(edit rig)
  rig.set("saucer 0", false)
  rig.wait(5000)
  expect rig.starts[saucer_kicker] == 1 and rig.starts[flasher] == 1 and rig.faults() == []
}

test "each retry runs the kicked rules again" {
  var design = flashing_design()
  design.lamps = [Lamp { name: "warning", output: 0 }]
  design.modes = [Mode { name: "warning", lasts: :ms(300), lights: ["warning"] }]
  design.rules[0].then.push(:start("warning"))
  var rig = playing(design).rig
  rig.set("saucer 0", true)
  for kick in 1..=3 {
    expect not rig.controller.is_lit(0)
    expect_flash(edit rig)
    if kick > 1 { rig.set("saucer 0", false) }
    for _ in 0..300 {
      expect rig.controller.is_lit(0)
      rig.wait(1)
    }

    if kick == 2 { rig.set("saucer 0", true) }
  }

  expect not rig.controller.is_lit(0)
  rig.wait(5000)
  expect rig.starts[saucer_kicker] == 3 and rig.starts[flasher] == 3
  expect rig.faults() == [failed, failed]
}

test "nothing flashes while a kick waits for power, or for one that's called off" {
  var design = flashing_design()
  add_magnet(edit design)
  var rig = playing(design).rig
  rolls_out = each(false, true)
  for name in ["flipper", "saucer 0"] { rig.set(name, true) }
  rig.wait(1000)
  rig.set("saucer 0", not rolls_out)
  rig.wait(1000)
  expect rig.starts[saucer_kicker] == 0 and rig.starts[flasher] == 0
  rig.set("flipper", false)
  if not rolls_out { expect_flash(edit rig) }
  rig.set("saucer 0", false)
  rig.wait(5000)
  expect rig.starts[saucer_kicker] == Int(not rolls_out)
  expect rig.starts[flasher] == Int(not rolls_out)
}

test "a search's pulse runs the kicked rules" {
  var design = flashing_design()
  design.devices[0].kicker.is_searched = true
  var rig = playing(design).rig
  expect_flash(edit rig)
  rig.wait(5000)
  expect rig.starts[saucer_kicker] == 1 and rig.starts[flasher] == 1
  expect rig.faults() == ["searching for a ball"]
}

test "nothing flashes between games" {
  var rig = Rig.powered_up(flashing_design(), 3, ["saucer 0"])
  rig.eject("saucer", 0)
  rig.wait(5000)
  expect rig.starts[saucer_kicker] == 1 and rig.starts[flasher] == 0
}

test "nothing flashes for a launch that begins in the tick before a game does" {
  var rig = Rig.powered_up(flashing_design(), 3, ["lane"])
  rig.wait(1000)
  rig.set("launch", true)
  rig.wait(1)
  rig.set("start", true)
  _ = rig.wait_for_pulse(launch_coil)
  expect rig.up() == (0, 0)
  rig.wait(1)
  expect rig.up() == (1, 1)
  rig.wait(100)
  expect rig.starts[launch_flasher] == 0
}

fn flashes(cabinet: Cabinet) -> (Int, Int, Int) {
  starts = cabinet.rig.starts
  (starts[trough_flasher], starts[launch_flasher], starts[flasher])
}

test "the trough and the launcher each have their own kicks" {
  var cabinet = Cabinet.new(flashing_design(2))
  cabinet.press_start()
  cabinet.wait(7000)
  expect cabinet.rig.starts[trough_kicker] == 2 and flashes(cabinet) == (2, 2, 0)
}

test "the launch button's pulse is a kick, but a plunge by hand isn't" {
  var cabinet = Cabinet.playing(flashing_design())
  is_by_hand = each(true, false)
  if is_by_hand { expect cabinet.sim.plunge() } else { cabinet.sim.press("launch") }
  cabinet.wait(7000)
  expect flashes(cabinet) == (1, Int(not is_by_hand), 0)
}

test "a kick's rules run in order, and follow during, unless and nth" {
  var design = flashing_design()
  design.modes = [Mode { name: "armed" }, Mode { name: "muted" }]
  design.rules = [
    Rule { on: :kicked("saucer"), nth: 2, then: [:start("armed")] },
    Rule { on: :kicked("saucer"), nth: 4, then: [:start("muted")] },
    Rule { on: :kicked("saucer"), during: ["armed"], unless: ["muted"], then: [:pulse("flasher")] },
  ]

  var cabinet = playing(design)
  for expected in [0, 1, 2, 2] {
    cabinet.shoot("saucer")
    cabinet.wait(2000)
    expect cabinet.rig.starts[flasher] == expected
  }
}

test "the rules for kicks that begin together run in the order of the devices" {
  (doubler, scorer, score) = each(("saucer", "lock", 200), ("lock", "saucer", 100))
  var design = plain_design([
    Rule { on: :kicked(doubler), then: [:start("double")] },
    Rule { on: :kicked(scorer), then: [:score(100)] },
    Rule { on: :closed("bumper"), then: [:multiball(2)] },
  ])

  if each(true, false) { design.rules.reverse() }
  design.modes = [Mode { name: "double", multiplier: 2 }]
  var line = Timeline.playing(design)
  line.hit(3000, "bumper")
  line.leave(5000, "lane")
  for device in ["saucer", "lock"] { line.land(6000, device) }
  while line.now_ms() < 9000 {
    line.until(line.now_ms() + 1)
    expect line.rig.starts[saucer_kicker] == line.rig.starts[lock_kicker]
  }

  expect line.rig.score() == score
}

// The part's kicks score 1, and are counted by the saucer's flasher.
fn scoring_design(part: Str) -> Design {
  Design {
    ..flashing_design(),
    rules: [Rule { on: :kicked(part), then: [:score(1), :pulse("flasher")] }],
  }
}

test "a retry flashes but doesn't score, even through a jam, and the next ball scores again" {
  part = each("trough", "saucer", "launcher")
  weak_kicks = each(0, 1, 4)
  var cabinet = Cabinet.new(scoring_design(part))
  for ball in 1..=2 {
    cabinet.sim.weaken(part, weak_kicks)
    if ball == 1 { cabinet.press_start() } else { cabinet.shoot("trough") }
    cabinet.wait(30_000)
    cabinet.sim.press("launch")
    cabinet.play(30)
    cabinet.shoot("saucer")
    cabinet.play(30)

    // A ball that jammed in the saucer has been replaced.
    if cabinet.sim.plunge() {
      cabinet.wait(2000)
      cabinet.shoot("trough")
    }

    expect cabinet.rig.starts[flasher] == ball * (weak_kicks + 1) and cabinet.rig.score() == ball
  }
}

test "a retry doesn't count towards nth, or run a rule that counts" {
  var design = scoring_design("saucer")
  design.rules[0].nth = 2
  var cabinet = playing(design)
  for (pulses, score) in [(0, 0), (1, 1), (1, 1)] {
    cabinet.sim.weaken("saucer", 1)
    cabinet.shoot("saucer")
    cabinet.wait(3000)
    expect cabinet.rig.starts[flasher] == pulses and cabinet.rig.score() == score
  }
}

test "the first kick for a ball from an earlier turn flashes, but scores for nobody" {
  var design = Design { ..scoring_design("lock"), launcher: none }
  design.modes = [Mode { name: "prize", lasts: :ms(300) }]
  design.rules[0].then.push(:start("prize"))
  design.rules.push(Rule { on: :timed_out("prize"), then: [:score(1000)] })
  design.rules.push(Rule { on: :closed("ramp"), then: [:multiball(2)] })
  var cabinet = Cabinet.playing(design, 2)
  expect cabinet.sim.send(:switch("ramp"))
  cabinet.wait(2000)

  // The second ball is stuck behind the first, which jams.
  cabinet.sim.weaken("lock", 3)
  for _ in 0..2 { expect cabinet.sim.send(:device("lock")) }
  cabinet.play(7)
  for _ in 0..2 { cabinet.shoot("trough") }
  expect cabinet.rig.up() == (2, 1) and cabinet.rig.starts[flasher] == 3
  cabinet.play(10)
  expect cabinet.sim.ejects("lock") == 2 and cabinet.rig.starts[flasher] == 5
  expect cabinet.rig.scores() == [1001, 0]
}

test "a search's pulse is no retry, so it scores" {
  part = each("saucer", "launcher")
  var design = scoring_design(part)
  design.devices[0].kicker.is_searched = true
  if edit design.launcher is some(launcher) and edit launcher.coil is some(coil) {
    coil.is_searched = true
  }

  var cabinet = playing(design)
  cabinet.wait(20_000)
  expect cabinet.rig.starts[flasher] == 2 and cabinet.rig.score() == 2
}

test "a press while the lane is stuck is no retry, so it scores" {
  var rig = Rig.powered_up(scoring_design("launcher"), 4, ["lane"])
  rig.wait(11_000)
  rig.hit("start")
  rig.eject("trough", 3)
  for presses in 1..=2 {
    rig.hit("launch")
    rig.wait(3000)
    expect rig.starts[flasher] == presses and rig.score() == presses
  }
}

// Each of the part's kicks flashes and lights a lamp, and starts a mode that scores as it ends.
fn prize_design(take design: Design, part: Str) -> Design {
  design.coils.push(Coil { name: "flasher", output: flasher, draw_ma: 1000 })
  design.lamps = [Lamp { name: "warning", output: 0 }]
  design.modes = [
    Mode { name: "warn", lasts: :ms(300), lights: ["warning"] },
    Mode { name: "prize", lasts: :ms(300) },
  ]

  design.rules = [
    Rule { on: :kicked(part), then: [:pulse("flasher"), :start("warn"), :start("prize")] },
    Rule { on: :timed_out("prize"), then: [:score(1000)] },
  ]

  design
}

// Returns how many times the lamp comes on in that time.
fn count_warnings(edit line: Timeline, until_ms: Int) -> Int {
  var warnings = 0
  while line.now_ms() < until_ms {
    was_lit = line.rig.controller.is_lit(0)
    line.until(line.now_ms() + 1)
    warnings += Int(line.rig.controller.is_lit(0) and not was_lit)
  }

  warnings
}

test "a retry warns, but doesn't start a mode that scores" {
  failures = each(0..=2)
  var line = Timeline.playing(prize_design(plain_design(), "saucer"))
  line.fail_kicks("saucer", failures)
  line.land(5000, "saucer")
  expect count_warnings(edit line, 11_000) == failures + 1
  expect line.rig.starts[saucer_kicker] == line.rig.starts[flasher] == failures + 1
  expect line.rig.score() == 1000
}

test "the launcher's retry warns, but doesn't start a mode that scores" {
  failures = each(0..=2)
  var line = Timeline.new(prize_design(launching_design(), "launcher"))
  line.fail_kicks("lane", failures)
  line.hit(1000, "start")
  line.until(2000)
  line.rig.set("launch", true)
  expect count_warnings(edit line, 11_000) == failures + 1
  expect line.rig.starts[launch_coil] == failures + 1 and line.rig.score() == 1000
}

// The saucer's second kick is to take this action. The first shot is over, after some failed kicks.
fn after_one_shot(action: Action) -> Timeline {
  var design = plain_design([
    Rule { on: :kicked("saucer"), nth: 2, then: [action] },
    Rule { on: :ejected("saucer"), then: [:score(1000)] },
  ])

  design.modes = [Mode { name: "double", multiplier: 2 }]
  var line = Timeline.playing(design)
  line.fail_kicks("saucer", each(0..=2))
  line.land(5000, "saucer")
  line.until(11_000)
  line
}

test "a retry doesn't bring a multiplier a shot early" {
  var line = after_one_shot(:start("double"))
  expect line.rig.score() == 1000
  line.land(11_000, "saucer")
  line.until(14_000)
  expect line.rig.score() == 3000
}

test "a retry doesn't bring a multiball a shot early" {
  var line = after_one_shot(:multiball(2))
  expect line.rig.counts() == (3, 1, 0)
  line.land(11_000, "saucer")
  line.until(14_000)
  expect line.rig.counts() == (2, 2, 0)
}

// Returns just after the saucer's retry. Between the two tries, the bumper has been hit.
fn after_a_retry(design: Design) -> Timeline {
  var line = Timeline.playing(design)
  line.fail_kicks("saucer", 1)
  line.land(5000, "saucer")
  line.hit(6000, "bumper")
  line.until(6180)
  expect line.rig.starts[saucer_kicker] == 2
  line
}

type Use = lamps | multiplier | trigger | during | unless

test "a retry starts or stops a mode only if that just lights lamps" {
  use = each(Use.all)
  starts = each(true, false)
  var design = plain_design([
    Rule { on: :kicked("saucer"), then: [if starts { :start("m") } else { :stop("m") }] },
    Rule { on: :closed("bumper"), then: [if starts { :stop("m") } else { :start("m") }] },
    Rule {
      on: if use == :trigger { :timed_out("m") } else { :closed("ramp") },
      during: if use == :during { ["m"] } else { [] },
      unless: if use == :unless { ["m"] } else { [] },
      then: [],
    },
  ])

  design.modes = [Mode { name: "m", multiplier: 1 + Int(use == :multiplier) }]
  expect after_a_retry(design).rig.controller.is_mode_on(0) == (starts == (use == :lamps))
}

test "a retry holds and releases coils" {
  var design = plain_design([
    Rule { on: :kicked("saucer"), then: [:hold("flipper")] },
    Rule { on: :closed("bumper"), then: [:release("flipper")] },
  ])

  add_magnet(edit design, :closed("bumper"), :kicked("saucer"), Coil { ..magnet, draw_ma: 1000 })
  var line = after_a_retry(design)
  expect line.rig.starts[flipper_coil] == 2 and line.rig.starts[magnet.output] == 1
  expect (line.rig.on >> magnet.output) & 1 == 0
}

test "a retry doesn't turn the ball save on again" {
  var design = plain_design([Rule { on: :kicked("launcher"), then: [:save(300)] }])
  design.launcher = Launcher { ..standard_launcher(), button: "flipper" }
  design.lamps = [Lamp { name: "save", output: 0 }]
  design.save_lamp = "save"
  var line = Timeline.new(design)
  line.hit(1000, "start")
  line.hit(2000, "flipper")

  expect line.rig.controller.is_lit(0)

  // The save runs out before the ball rolls back.
  line.land(3000, "lane")
  expect count_warnings(edit line, 5000) == 0 and line.rig.starts[launch_coil] == 2
}

const mode_names = ["a", "b", "c", "d"]

fn draw_rule(on: Trigger, actions: [Action], edit rng: random.Rng) -> Rule {
  var rule = Rule { on, nth: 1 + rng.below(3), then: rng.sample(actions, 2) }
  if rng.below(4) == 0 { rule.during.push(mode_names[rng.below(4)]) }
  if rng.below(4) == 0 { rule.unless.push(mode_names[rng.below(4)]) }
  rule
}

// The rules follow the part's kicks, the bumper and the modes, and a bumper's hit always scores.
fn draw_design(part: Str, edit rng: random.Rng) -> Design {
  var design = if part == "launcher" { launching_design() } else { plain_design() }
  var actions: List<Action> = [:score(1000), :save(100), :pulse("bumper")]

  // With a launcher, a multiball's launches would have to wait for the retries.
  if part != "launcher" { actions.push(:multiball(2)) }
  lifetimes: List<Lifetime> = [:turn, :ms(300), :ms(3000)]
  for name in mode_names {
    actions.extend([Action.start(name), :start(name), :stop(name)])
    design.modes.push(Mode { name, lasts: lifetimes[rng.below(3)], multiplier: 1 + rng.below(2) })
  }

  design.rules = [Rule { on: :closed("bumper"), then: [:score(1)] }]
  for _ in 0..3 {
    design.rules.push(draw_rule(:kicked(part), actions, edit rng))
  }

  design.rules.push(draw_rule(:closed("bumper"), actions, edit rng))
  design.rules.push(draw_rule(:timed_out(mode_names[rng.below(4)]), actions, edit rng))
  design
}

// Plays a shot for each number of failed kicks, and returns the score and the balls that have been
// served, every half second.
fn earnings(design: Design, pocket: Str, failures: [Int]) -> List<(Int, Int)> {
  var line = Timeline.playing(design), earned = List<(Int, Int)>()
  for shot, kicks in failures {
    shot_ms = 4000 + 7000 * shot
    line.fail_kicks(pocket, kicks)
    line.land(shot_ms, pocket)
    if pocket == "lane" { line.hit(shot_ms + 10, "launch") }
    for step in 1..14 {
      line.hit(shot_ms + 500 * step, "bumper")
      earned.push((line.rig.score(), line.rig.starts[trough_kicker]))
    }
  }

  earned
}

test "whatever the rules, a player earns the same whether or not kicks fail" {
  set_time_limit(120s)
  var rng = random.new(each(0..60))
  (part, pocket) = [("saucer", "saucer"), ("launcher", "lane")][rng.below(2)]
  design = draw_design(part, edit rng)
  failures = List.filled_by(3, _ => rng.below(3))
  expect earnings(design, pocket, failures) == earnings(design, pocket, [0, 0, 0])
}
