// A saucer with the default timings, which scores 1 for an entry and 100 for an eject.
import ../design { DebounceMs, Design, Device, Rule }
import ./rig { Rig }
import ./small { small_design }

const failed = "saucer failed to eject, and will try again"

fn saucer_design(debounce_ms: DebounceMs = 4) -> Design {
  var design = small_design()
  small = design.devices[0]
  design.devices[0] = Device { name: small.name, switches: small.switches, kicker: small.kicker }
  design.devices[0].switches[0].debounce_ms = debounce_ms
  design.rules = [
    Rule { on: :entered("saucer"), then: [:score(1)] },
    Rule { on: :ejected("saucer"), then: [:score(100)] },
  ]

  design
}

// The start button is ignored until the saucer has settled.
fn playing(design: Design) -> Rig {
  var rig = Rig.new(design)
  rig.wait(150)
  rig.hit("start")
  rig.eject("trough", 2)
  rig
}

// Leaves a ball in the saucer until it's kicked off the switch.
fn sit_until_kicked(edit rig: Rig) {
  kicks = rig.starts[2]
  rig.set("saucer 0", true)
  for _ in 0..2000 {
    if rig.starts[2] == kicks { rig.wait(1) }
  }

  expect rig.starts[2] == kicks + 1
  rig.set("saucer 0", false)
}

fn bounce(edit rig: Rig, closed_ms: Size, open_ms: Size) {
  rig.set("saucer 0", true)
  rig.wait(closed_ms)
  rig.set("saucer 0", false)
  rig.wait(open_ms)
}

test "a ball that's back within eject_ms doesn't score again, however slow its switch is" {
  var rig = playing(saucer_design(each(1, 4, 100, 149)))
  sit_until_kicked(edit rig)
  rig.wait(each(1, 150, 500, 851, 920, 996, 998, 1000))
  sit_until_kicked(edit rig)
  rig.wait(2000)
  expect rig.score() == 101 and rig.faults() == [failed]
}

test "a ball that touches down in time has until settle_ms to stop bouncing" {
  var rig = playing(saucer_design(each(4, 100, 149)))
  sit_until_kicked(edit rig)
  rig.wait(1000)
  if each(true, false) {
    bounce(edit rig, 1, 149)
  } else {
    for _ in 0..30 { bounce(edit rig, 3, 2) }
  }

  sit_until_kicked(edit rig)
  rig.wait(2000)
  expect rig.score() == 101 and rig.faults() == [failed]
}

test "a ball that comes in just after eject_ms is a new shot" {
  var rig = playing(saucer_design(each(1, 4, 100)))
  sit_until_kicked(edit rig)
  rig.wait(1001)
  sit_until_kicked(edit rig)
  rig.wait(2000)
  expect rig.score() == 202 and rig.faults() == []
}

test "noise on an empty saucer's switch only puts off its eject for a moment" {
  var rig = playing(saucer_design())
  sit_until_kicked(edit rig)
  rig.wait(10)
  for _ in 0..115 { bounce(edit rig, 1, 9) }
  expect rig.score() == 101 and rig.faults() == []
}
