// On a retry, `kicked` rules only warn.
import random
import ../design { Action, Coil, Design, Lamp, Launcher, Lifetime, Mode, Rule, Trigger }
import ./small {
  add_magnet, flasher, flipper_coil, launch_coil, launching_design, magnet, saucer_kicker,
  standard_launcher, trough_kicker,
}
import ./timeline { Timeline, plain_design }

// Each of the part's kicks flashes and lights a lamp, and starts a mode that scores as it ends.
fn prize_design(take design: Design, part: Str) -> Design {
  design.coils.push(Coil { name: "flasher", output: flasher, draw_ma: 1000 })
  design.lamps = [Lamp { name: "warning", output: 0 }]
  design.modes = [
    Mode { name: "warn", lasts: :ms(300), lights: ["warning"] },
    Mode { name: "prize", lasts: :ms(300) },
  ]

  design.rules = [
    Rule { on: :kicked(part), then: [:pulse("flasher"), :start("warn"), :start("prize")] },
    Rule { on: :timed_out("prize"), then: [:score(1000)] },
  ]

  design
}

// Returns how many times the lamp comes on in that time.
fn count_warnings(edit line: Timeline, until_ms: Int) -> Int {
  var warnings = 0
  while line.now_ms() < until_ms {
    was_lit = line.rig.controller.is_lit(0)
    line.until(line.now_ms() + 1)
    warnings += Int(line.rig.controller.is_lit(0) and not was_lit)
  }

  warnings
}

test "a retry warns, but doesn't start a mode that scores" {
  failures = each(0..=2)
  var line = Timeline.playing(prize_design(plain_design(), "saucer"))
  line.fail_kicks("saucer", failures)
  line.land(5000, "saucer")
  expect count_warnings(edit line, 11_000) == failures + 1
  expect line.rig.starts[saucer_kicker] == line.rig.starts[flasher] == failures + 1
  expect line.rig.score() == 1000
}

test "nor does the launcher's" {
  failures = each(0..=2)
  var line = Timeline.new(prize_design(launching_design(), "launcher"))
  line.fail_kicks("lane", failures)
  line.hit(1000, "start")
  line.until(2000)
  line.rig.set("launch", true)
  expect count_warnings(edit line, 11_000) == failures + 1
  expect line.rig.starts[launch_coil] == failures + 1 and line.rig.score() == 1000
}

// The saucer's second kick is to take this action. The first shot is over, after some failed kicks.
fn after_one_shot(action: Action) -> Timeline {
  var design = plain_design([
    Rule { on: :kicked("saucer"), nth: 2, then: [action] },
    Rule { on: :ejected("saucer"), then: [:score(1000)] },
  ])

  design.modes = [Mode { name: "double", multiplier: 2 }]
  var line = Timeline.playing(design)
  line.fail_kicks("saucer", each(0..=2))
  line.land(5000, "saucer")
  line.until(11_000)
  line
}

test "a retry doesn't bring a multiplier a shot early" {
  var line = after_one_shot(:start("double"))
  expect line.rig.score() == 1000
  line.land(11_000, "saucer")
  line.until(14_000)
  expect line.rig.score() == 3000
}

test "or a multiball" {
  var line = after_one_shot(:multiball(2))
  expect line.rig.counts() == (3, 1, 0)
  line.land(11_000, "saucer")
  line.until(14_000)
  expect line.rig.counts() == (2, 2, 0)
}

// Returns just after the saucer's retry. Between the two tries, the bumper has been hit.
fn after_a_retry(design: Design) -> Timeline {
  var line = Timeline.playing(design)
  line.fail_kicks("saucer", 1)
  line.land(5000, "saucer")
  line.hit(6000, "bumper")
  line.until(6180)
  expect line.rig.starts[saucer_kicker] == 2
  line
}

type Use = lamps | multiplier | trigger | during | unless

test "a retry starts or stops a mode only if that just lights lamps" {
  use = each(Use.all)
  starts = each(true, false)
  var design = plain_design([
    Rule { on: :kicked("saucer"), then: [if starts { :start("m") } else { :stop("m") }] },
    Rule { on: :closed("bumper"), then: [if starts { :stop("m") } else { :start("m") }] },
    Rule {
      on: if use == :trigger { :timed_out("m") } else { :closed("ramp") },
      during: if use == :during { ["m"] } else { [] },
      unless: if use == :unless { ["m"] } else { [] },
      then: [],
    },
  ])

  design.modes = [Mode { name: "m", multiplier: 1 + Int(use == :multiplier) }]
  expect after_a_retry(design).rig.controller.is_mode_on(0) == (starts == (use == :lamps))
}

test "a retry holds and releases coils" {
  var design = plain_design([
    Rule { on: :kicked("saucer"), then: [:hold("flipper")] },
    Rule { on: :closed("bumper"), then: [:release("flipper")] },
  ])

  add_magnet(edit design, :closed("bumper"), :kicked("saucer"), Coil { ..magnet, draw_ma: 1000 })
  var line = after_a_retry(design)
  expect line.rig.starts[flipper_coil] == 2 and line.rig.starts[magnet.output] == 1
  expect (line.rig.on >> magnet.output) & 1 == 0
}

test "a retry doesn't turn the ball save on again" {
  var design = plain_design([Rule { on: :kicked("launcher"), then: [:save(300)] }])
  design.launcher = Launcher { ..standard_launcher(), button: "flipper" }
  design.lamps = [Lamp { name: "save", output: 0 }]
  design.save_lamp = "save"
  var line = Timeline.new(design)
  line.hit(1000, "start")
  line.hit(2000, "flipper")

  expect line.rig.controller.is_lit(0)

  // The save runs out before the ball rolls back.
  line.land(3000, "lane")
  expect count_warnings(edit line, 5000) == 0 and line.rig.starts[launch_coil] == 2
}

const mode_names = ["a", "b", "c", "d"]

fn draw_rule(on: Trigger, actions: [Action], edit rng: random.Rng) -> Rule {
  var rule = Rule { on, nth: 1 + rng.below(3), then: rng.sample(actions, 2) }
  if rng.below(4) == 0 { rule.during.push(mode_names[rng.below(4)]) }
  if rng.below(4) == 0 { rule.unless.push(mode_names[rng.below(4)]) }
  rule
}

// The rules follow the part's kicks, the bumper and the modes, and a bumper's hit always scores.
fn draw_design(part: Str, edit rng: random.Rng) -> Design {
  var design = if part == "launcher" { launching_design() } else { plain_design() }
  var actions: List<Action> = [:score(1000), :save(100), :pulse("bumper")]

  // With a launcher, a multiball's launches would have to wait for the retries.
  if part != "launcher" { actions.push(:multiball(2)) }
  lifetimes: List<Lifetime> = [:turn, :ms(300), :ms(3000)]
  for name in mode_names {
    actions.extend([Action.start(name), :start(name), :stop(name)])
    design.modes.push(Mode { name, lasts: lifetimes[rng.below(3)], multiplier: 1 + rng.below(2) })
  }

  design.rules = [Rule { on: :closed("bumper"), then: [:score(1)] }]
  for _ in 0..3 {
    design.rules.push(draw_rule(:kicked(part), actions, edit rng))
  }

  design.rules.push(draw_rule(:closed("bumper"), actions, edit rng))
  design.rules.push(draw_rule(:timed_out(mode_names[rng.below(4)]), actions, edit rng))
  design
}

// Plays a shot for each number of failed kicks, and returns the score and the balls that have been
// served, every half second.
fn earnings(design: Design, pocket: Str, failures: [Int]) -> List<(Int, Int)> {
  var line = Timeline.playing(design), earned = List<(Int, Int)>()
  for shot, kicks in failures {
    shot_ms = 4000 + 7000 * shot
    line.fail_kicks(pocket, kicks)
    line.land(shot_ms, pocket)
    if pocket == "lane" { line.hit(shot_ms + 10, "launch") }
    for step in 1..14 {
      line.hit(shot_ms + 500 * step, "bumper")
      earned.push((line.rig.score(), line.rig.starts[trough_kicker]))
    }
  }

  earned
}

test "whatever the rules, a player earns the same whether or not kicks fail" {
  set_time_limit(120s)
  var rng = random.new(each(0..60))
  (part, pocket) = [("saucer", "saucer"), ("launcher", "lane")][rng.below(2)]
  design = draw_design(part, edit rng)
  failures = List.filled_by(3, _ => rng.below(3))
  expect earnings(design, pocket, failures) == earnings(design, pocket, [0, 0, 0])
}
