import ../design { Design, Rule }
import ../pinball { Controller }
import ./rig { Rig }
import ./small { saucer_kicker, small_design }

test "a healthy machine counts its balls and does nothing" {
  var rig = Rig.new(small_design())
  rig.wait(20_000)
  expect rig.counts() == (3, 0, 0) and rig.faults() == [] and rig.starts == [0; 64]
}

test "an exit has to be one of the design's switches" {
  var design = small_design()
  design.trough.exit = "lain"
  expect Controller.new(design) fails :unknown_switch("lain")
}

test "a ball that's moved to the saucer by hand is followed, and kicked out" {
  var rig = Rig.new(small_design())
  rig.fill("trough", 2)
  expect rig.counts() == (2, 1, 0) and rig.faults() == ["a ball left trough without being kicked"]
  rig.fill("saucer", 1)
  expect rig.counts() == (3, 0, 0) and rig.controller.balls_in(1) == 1
  rig.wait(100)
  rig.eject("saucer", 0)
  expect rig.counts() == (2, 1, 0)
    and rig.starts[saucer_kicker] == 2
    and rig.on_ms[saucer_kicker] == 40
  expect rig.faults() == ["saucer failed to eject, and will try again"]
}

test "a stuck switch is reported once, but a flipper button that's held isn't" {
  var rig = Rig.new(small_design())
  for name in ["ramp", "flipper"] { rig.set(name, true) }
  rig.wait(10_000)
  expect rig.faults() == []
  rig.wait(15)
  expect rig.faults() == ["ramp is stuck closed"]
  rig.wait(20_000)
  expect rig.faults() == []
}

test "a device whose switch chatters is reported once, and keeps its count" {
  var rig = Rig.new(small_design())
  for _ in 0..1200 { rig.hit("trough 2") }
  expect rig.faults() == ["trough can't count its balls while a switch chatters"]
  expect rig.counts() == (3, 0, 0)
}

test "faults that don't fit are counted" {
  var design = small_design()
  design.max_reports = 1
  var rig = Rig.new(design)
  rig.fill("saucer", 1)
  rig.fill("lock", 2)
  expect rig.faults() == [
    "saucer shows a ball that isn't one of those installed",
    "2 reports didn't fit in max_reports",
  ]
}

// The extra ball was in this device before the game, and the player's ball is in play.
fn with_an_extra_ball(device: Str) -> Rig {
  var design = Design { ..small_design(), balls: 1 }
  design.rules = [Rule { on: :entered(device), then: [:score(1)] }]
  var rig = Rig.new(design)
  rig.fill(device, if device == "trough" { 2 } else { 1 })
  rig.hit("start")
  rig.eject("trough", if device == "trough" { 1 } else { 0 })
  expect rig.faults() == ["{device} shows a ball that isn't one of those installed"]
  rig
}

test "an extra ball that rattles on its switch doesn't score, or drain" {
  device = each("saucer", "trough")
  var rig = with_an_extra_ball(device)
  rig.set("{device} 0", false)
  rig.wait(5)
  rig.fill(device, 1)
  expect rig.score() == 0 and rig.up() == (1, 1) and rig.counts() == (0, 1, 0)
}

// The small design's devices settle in 20 ms.
type RattleMs = Int where 1 <= it < 20

test "no rattle that's too brief to settle changes anything" (
  rattles: List<([Bool; 3], RattleMs)>,
) {
  devices = small_design().all_devices()
  device = devices[each(0..3)]
  var rig = if each(true, false) {
    with_an_extra_ball(device.name)
  } else {
    Rig.playing(small_design())
  }

  (rows, counts) = (rig.rows, rig.counts())

  // Each rattle is followed by a rest, since a switch that's never still is reported.
  for (closed, ms) in rattles.first_items(5) {
    for at, switch in device.switches { rig.set(switch.name, closed[at]) }
    rig.wait(ms)
    rig.rows = rows
    rig.wait(30)
    expect rig.score() == 0 and rig.up() == (1, 1) and rig.counts() == counts
    expect rig.faults() == []
  }
}
