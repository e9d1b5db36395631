// On a retry, `kicked` rules only warn.
import ../design { Action, Coil, Design, Lamp, Mode, Rule }
import ./small { launch_coil, launching_design }
import ./timeline { Timeline, plain_design }

const saucer_kicker = 2
const flasher = 10

// Each of the part's kicks flashes and lights a lamp, and starts a mode that scores as it ends.
fn prize_design(take design: Design, part: Str) -> Design {
  design.coils.push(Coil { name: "flasher", output: flasher, draw_ma: 1000 })
  design.lamps = [Lamp { name: "warning", output: 0 }]
  design.modes = [
    Mode { name: "warn", lasts: :ms(300), lights: ["warning"] },
    Mode { name: "prize", lasts: :ms(300) },
  ]

  design.rules = [
    Rule { on: :kicked(part), then: [:pulse("flasher"), :start("warn"), :start("prize")] },
    Rule { on: :timed_out("prize"), then: [:score(1000)] },
  ]

  design
}

// Returns how many times the lamp comes on in that time.
fn count_warnings(edit line: Timeline, until_ms: Int) -> Int {
  var warnings = 0
  while line.now_ms() < until_ms {
    was_lit = line.rig.controller.is_lit(0)
    line.until(line.now_ms() + 1)
    warnings += Int(line.rig.controller.is_lit(0) and not was_lit)
  }

  warnings
}

test "a retry warns, but doesn't start a mode that scores" {
  failures = each(0..=2)
  var line = Timeline.playing(prize_design(plain_design(), "saucer"))
  line.fail_kicks("saucer", failures)
  line.land(5000, "saucer")
  expect count_warnings(edit line, 11_000) == failures + 1
  expect line.rig.starts[saucer_kicker] == line.rig.starts[flasher] == failures + 1
  expect line.rig.score() == 1000
}

test "nor does the launcher's" {
  failures = each(0..=2)
  var line = Timeline.new(prize_design(launching_design(), "launcher"))
  line.fail_kicks("lane", failures)
  line.hit(1000, "start")
  line.until(2000)
  line.rig.set("launch", true)
  expect count_warnings(edit line, 11_000) == failures + 1
  expect line.rig.starts[launch_coil] == failures + 1 and line.rig.score() == 1000
}

// The saucer's second kick is to take this action. The first shot is over, after some failed kicks.
fn after_one_shot(action: Action) -> Timeline {
  var design = plain_design([
    Rule { on: :kicked("saucer"), nth: 2, then: [action] },
    Rule { on: :ejected("saucer"), then: [:score(1000)] },
  ])

  design.modes = [Mode { name: "double", multiplier: 2 }]
  var line = Timeline.playing(design)
  line.fail_kicks("saucer", each(0..=2))
  line.land(5000, "saucer")
  line.until(11_000)
  line
}

test "a retry doesn't bring a multiplier a shot early" {
  var line = after_one_shot(:start("double"))
  expect line.rig.score() == 1000
  line.land(11_000, "saucer")
  line.until(14_000)
  expect line.rig.score() == 3000
}

test "or a multiball" {
  var line = after_one_shot(:multiball(2))
  expect line.rig.counts() == (3, 1, 0)
  line.land(11_000, "saucer")
  line.until(14_000)
  expect line.rig.counts() == (2, 2, 0)
}
