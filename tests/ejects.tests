// A saucer with the default timings, which scores 1 for an entry and 100 for an eject.
import ../design { DebounceMs, Design, Device, Rule }
import ./rig { Rig }
import ./small { saucer_kicker, small_design }

const failed = "saucer failed to eject, and will try again"

fn saucer_design(debounce_ms: DebounceMs = 4) -> Design {
  var design = small_design()
  small = design.devices[0]
  design.devices[0] = Device { name: small.name, switches: small.switches, kicker: small.kicker }
  design.devices[0].switches[0].debounce_ms = debounce_ms
  design.rules = [
    Rule { on: :entered("saucer"), then: [:score(1)] },
    Rule { on: :ejected("saucer"), then: [:score(100)] },
  ]

  design
}

// The start button is ignored until every device has settled.
fn playing(design: Design) -> Rig {
  var rig = Rig.new(design)
  rig.wait(300)
  rig.hit("start")
  rig.eject("trough", 2)
  rig
}

// Leaves a ball in the saucer until it's kicked off the switch.
fn sit_until_kicked(edit rig: Rig) {
  kicks = rig.starts[saucer_kicker]
  rig.set("saucer 0", true)
  for _ in 0..2000 {
    if rig.starts[saucer_kicker] == kicks { rig.wait(1) }
  }

  expect rig.starts[saucer_kicker] == kicks + 1
  rig.set("saucer 0", false)
}

fn bounce(edit rig: Rig, closed_ms: Size, open_ms: Size) {
  rig.set("saucer 0", true)
  rig.wait(closed_ms)
  rig.set("saucer 0", false)
  rig.wait(open_ms)
}

test "a ball that's back within eject_ms doesn't score again, however slow its switch is" {
  var rig = playing(saucer_design(each(1, 4, 100, 149)))
  sit_until_kicked(edit rig)
  rig.wait(each(1, 150, 500, 851, 920, 996, 998, 1000))
  sit_until_kicked(edit rig)
  rig.wait(2000)
  expect rig.score() == 101 and rig.faults() == [failed]
}

test "a ball that touches down in time has until settle_ms to stop bouncing" {
  var rig = playing(saucer_design(each(4, 100, 149)))
  sit_until_kicked(edit rig)
  rig.wait(1000)
  if each(true, false) {
    bounce(edit rig, 1, 149)
  } else {
    for _ in 0..30 { bounce(edit rig, 3, 2) }
  }

  sit_until_kicked(edit rig)
  rig.wait(2000)
  expect rig.score() == 101 and rig.faults() == [failed]
}

test "a ball that comes in just after eject_ms is a new shot" {
  var rig = playing(saucer_design(each(1, 4, 100)))
  sit_until_kicked(edit rig)
  rig.wait(1001)
  sit_until_kicked(edit rig)
  rig.wait(2000)
  expect rig.score() == 202 and rig.faults() == []
}

test "noise on an empty saucer's switch only puts off its eject for a moment" {
  var rig = playing(saucer_design())
  sit_until_kicked(edit rig)
  rig.wait(10)
  for _ in 0..115 { bounce(edit rig, 1, 9) }
  expect rig.score() == 101 and rig.faults() == []
}

// The ramp is the saucer's exit, and the bumper starts a multiball.
fn exit_design() -> Design {
  var design = saucer_design()
  design.devices[0].exit = "ramp"
  design.rules.push(Rule { on: :closed("bumper"), then: [:multiball(2)] })
  design
}

fn in_multiball() -> Rig {
  var rig = playing(exit_design())
  rig.hit("bumper")
  rig.eject("trough", 1)
  expect rig.counts() == (1, 2, 0)
  rig
}

// The ramp is hit this long after the first kick, whose ball then falls back.
fn fall_back_after_ramp(edit rig: Rig, ms: Size) {
  sit_until_kicked(edit rig)
  rig.wait(ms)
  rig.hit("ramp")
  rig.wait(200)
  sit_until_kicked(edit rig)
  rig.wait(2000)
}

test "in a multiball, another ball on the exit switch doesn't confirm a kick that fails" {
  var rig = in_multiball()
  fall_back_after_ramp(edit rig, each(0, 10, 145, 150, 155, 700))
  expect rig.score() == 101 and rig.faults() == [failed]
}

test "a missing ball that comes loose doesn't confirm a kick at the exit switch" {
  var rig = playing(Design { ..exit_design(), search_rounds: 0 })
  rig.wait(9900)
  rig.eject("trough", 1)
  expect rig.counts() == (1, 1, 1) and rig.faults() == ["1 ball went missing"]
  fall_back_after_ramp(edit rig, each(10, 300))
  expect rig.score() == 101 and rig.faults() == [failed]
}

test "a ball that another device hasn't yet seen go doesn't confirm a kick at the exit switch" {
  var design = exit_design()
  design.trough.settle_ms = 150
  for edit switch in design.trough.switches { switch.debounce_ms = 100 }
  var rig = playing(design)
  rig.wait(200)
  sit_until_kicked(edit rig)
  rig.hit("bumper")
  rig.fill("trough", 1)
  rig.wait(each(0, 100))
  rig.hit("ramp")
  sit_until_kicked(edit rig)
  rig.wait(2000)
  expect rig.score() == 101 and rig.faults() == [failed]
}

test "in a multiball, a good kick scores when its time is up" {
  var rig = in_multiball()
  sit_until_kicked(edit rig)
  rig.wait(80)
  rig.hit("ramp")
  rig.wait(900)
  expect rig.score() == 1
  rig.wait(1)
  expect rig.score() == 101 and rig.faults() == []
}

test "with no other ball loose, the exit switch confirms a kick at once" {
  var rig = playing(exit_design())
  sit_until_kicked(edit rig)
  rig.wait(each(10, 300))
  rig.hit("ramp")
  expect rig.score() == 101
  sit_until_kicked(edit rig)
  expect rig.score() == 102 and rig.faults() == []
}
