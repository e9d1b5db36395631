// Which balls are launched without a press.
import ../design { Design, Rule }
import ./cabinet { Cabinet }
import ./rig { Clocked, Rig, is_about }
import ./small { add_magnet, launch_coil, launching_design, trough_kicker, with_ball_save }

fn started(design: Design) -> Cabinet {
  var cabinet = Cabinet.new(design)
  cabinet.press_start()
  cabinet
}

fn expect_launch(edit cabinet: Cabinet) {
  cabinet.wait_for_lane()
  expect is_about(cabinet.wait_for_pulse(launch_coil), 500) and cabinet.sim.balls_in_lane() == 0
}

fn expect_wait(edit cabinet: Cabinet) {
  pulses = cabinet.rig.starts[launch_coil]
  cabinet.wait_for_lane()
  cabinet.wait(15_000)
  expect cabinet.rig.starts[launch_coil] == pulses and cabinet.sim.balls_in_lane() == 1
  expect cabinet.rig.faults() == []
}

test "a multiball's balls are launched one at a time" {
  var cabinet = started(launching_design(3))
  for ball in 1..=3 {
    expect_launch(edit cabinet)
    if ball < 3 { expect is_about(cabinet.wait_for_pulse(trough_kicker), 1500) }
  }

  cabinet.wait(2000)
  expect cabinet.rig.counts() == (1, 3, 0) and cabinet.rig.score() == 33
  expect cabinet.rig.faults() == [] and cabinet.rig.starts[launch_coil] == 3
}

test "a saved ball's replacement is launched, but a locked one's isn't" {
  var design = with_ball_save(launching_design())
  design.rules.push(Rule { on: :entered("lock"), then: [:lock] })

  // With a slow trough and no exit, the lock comes while the last serve is still unconfirmed.
  is_slow = each(false, true)
  if is_slow {
    design.trough.exit = none
    design.trough.eject_ms = 4000
  }

  var cabinet = Cabinet.playing(design)
  expect cabinet.sim.plunge()
  cabinet.wait(if is_slow { 4000 } else { 3000 })
  expect cabinet.sim.send(:device("trough"))
  expect_launch(edit cabinet)
  cabinet.wait(3000)
  cabinet.shoot("lock")
  expect_wait(edit cabinet)
  expect cabinet.rig.up() == (1, 1) and cabinet.rig.counts() == (3, 1, 0)
}

test "a ball that's still owed when its multiball ends is launched, but the next turn's isn't" {
  var design = launching_design()
  design.rules = [
    Rule { on: :game_started, then: [:multiball(2)] },
    Rule { on: :multiball_ended, then: [:score(1)] },
  ]

  var cabinet = started(design)
  expect_launch(edit cabinet)
  cabinet.wait(1000)
  cabinet.shoot("trough")
  expect cabinet.rig.score() == 1 and cabinet.rig.up() == (1, 1)
  expect is_about(cabinet.wait_for_pulse(trough_kicker), 1500 - 1170)
  expect_launch(edit cabinet)
  cabinet.wait(2000)
  expect cabinet.rig.counts() == (3, 1, 0) and cabinet.rig.faults() == []
  cabinet.shoot("trough")
  expect_wait(edit cabinet)
}

test "a waiting ball is launched when a multiball starts, even one that has no other ball" {
  var design = Design { ..launching_design(), balls: each(4, 1) }
  design.rules.push(Rule { on: :closed("flipper"), then: [:multiball(2)] })
  var cabinet = started(design)
  expect_wait(edit cabinet)
  cabinet.sim.press("flipper")
  expect is_about(cabinet.wait_for_pulse(launch_coil), 0)
}

test "a ball that rolls into the lane after its multiball or its save waits for the player" {
  is_saved = each(true, false)
  design = if is_saved { with_ball_save(launching_design()) } else { launching_design(2) }

  var cabinet = Cabinet.playing(design)
  if is_saved { expect cabinet.sim.plunge() }
  cabinet.wait(4000)
  cabinet.shoot("trough")
  cabinet.wait(4000)
  expect cabinet.rig.up() == (1, 1) and cabinet.sim.send(:switch("lane"))
  expect_wait(edit cabinet)
}

// The flipper button starts a multiball, and holds a magnet while it's down.
fn short_of_power() -> Design {
  var design = Design { ..launching_design(), supply_ma: 12_000 }
  design.trough.kicker.draw_ma = 6000
  add_magnet(edit design)
  design.rules.push(Rule { on: :closed("flipper"), then: [:multiball(2)] })
  design
}

test "a ball that rolls into the lane is launched before a serve that was waiting for power" {
  var cabinet = Cabinet.playing(short_of_power())
  expect cabinet.sim.plunge()
  cabinet.wait(2000)
  cabinet.sim.press("flipper", 700)
  cabinet.wait(500)
  expect cabinet.sim.send(:switch("lane"))
  expect_launch(edit cabinet)
  expect cabinet.rig.starts[trough_kicker] == 1
  expect is_about(cabinet.wait_for_pulse(trough_kicker), 1500)
  expect_launch(edit cabinet)
  cabinet.wait(2000)
  expect cabinet.rig.faults() == [] and cabinet.rig.counts() == (2, 2, 0)
}

test "a saved ball's replacement is launched even if it jams in the trough first" {
  var cabinet = Cabinet.playing(with_ball_save(launching_design()))
  expect cabinet.sim.plunge()
  cabinet.sim.weaken("trough", 3)
  cabinet.shoot("trough")
  expect_launch(edit cabinet)
}

test "nothing is launched automatically while the lane is stuck" {
  var rig = Rig.powered_up(launching_design(2), 4, ["lane"])
  rig.wait(11_000)
  rig.hit("start")
  rig.fill("trough", 3)
  rig.wait(5000)
  expect rig.starts[trough_kicker] > 1 and rig.starts[launch_coil] == 0
}

test "a lane that sticks in a multiball jams the launcher only until it's found to be stuck" {
  var cabinet = started(launching_design(2))
  cabinet.wait_for_lane()
  cabinet.set_stuck("lane", true)
  cabinet.wait(1000)
  cabinet.play(18)
  expect cabinet.rig.starts[launch_coil] == 3 and cabinet.sim.balls_in_lane() == 1
  expect cabinet.rig.faults().last_items(2) == ["launcher is jammed", "lane is stuck closed"]
}
