// A trough that serves one ball at a time into a launcher's lane, from which it's plunged by hand.
import ../design { Design, Device, Rule, Switch }
import ./cabinet { Cabinet }
import ./rig { Clocked, Rig, is_about }
import ./small {
  add_magnet, hand_plunger, launch_coil, launching_design, standard_launcher, trough_kicker,
  with_ball_save,
}
import ./timeline { Timeline, plain_design }

test "a multiball's balls are served one at a time, for as long as the player takes" {
  var cabinet = Cabinet.playing(launching_design(3, hand_plunger()))
  cabinet.wait(300_000)
  expect cabinet.rig.starts[trough_kicker] == 1
  expect cabinet.rig.counts() == (3, 1, 0) and cabinet.rig.faults() == []
  for _ in 0..2 {
    expect cabinet.sim.balls_in_lane() == 1 and cabinet.sim.plunge()
    expect is_about(cabinet.wait_for_pulse(trough_kicker), 1500)
    cabinet.wait(2000)
  }

  expect cabinet.rig.counts() == (1, 3, 0) and cabinet.rig.faults() == []
  expect cabinet.rig.score() == 23
}

test "a plunged ball that rolls back keeps the lane busy, and doesn't score again" {
  var cabinet = Cabinet.playing(launching_design(2, hand_plunger()))
  for _ in 0..3 {
    expect cabinet.sim.plunge()
    cabinet.wait(1450)
    expect cabinet.sim.send(:switch("lane"))
    cabinet.wait(100)
  }

  expect cabinet.rig.score() == 11 and cabinet.sim.plunge()
  expect is_about(cabinet.wait_for_pulse(trough_kicker), 1500)
  expect cabinet.rig.score() == 11 and cabinet.rig.faults() == []
}

test "a ball that rolls back once the lane is clear is taken for a new one" {
  var cabinet = Cabinet.playing(launching_design(1, hand_plunger()))
  expect cabinet.sim.plunge()
  cabinet.wait(1550)
  expect cabinet.sim.send(:switch("lane"))
  cabinet.wait(100)
  expect cabinet.rig.score() == 12
}

test "the next turn's serve waits for the lane to clear" {
  var cabinet = Cabinet.playing(launching_design(1, hand_plunger()))
  expect cabinet.sim.plunge()
  cabinet.shoot("trough")
  expect cabinet.rig.up() == (1, 2)
  expect is_about(cabinet.wait_for_pulse(trough_kicker), 1500 - 170)
}

test "a kick that's waiting for power is held back if a ball rolls into the lane" {
  var design = launching_design(1, hand_plunger())
  add_magnet(edit design)
  design.rules.push(Rule { on: :closed("flipper"), then: [:multiball(2)] })
  var cabinet = Cabinet.playing(design)
  expect cabinet.sim.plunge()
  cabinet.wait(2000)
  cabinet.sim.press("flipper", 300)
  cabinet.wait(100)
  expect cabinet.sim.send(:switch("lane"))
  cabinet.wait(5000)
  expect cabinet.rig.starts[trough_kicker] == 1 and cabinet.sim.plunge()
  expect is_about(cabinet.wait_for_pulse(trough_kicker), 1500) and cabinet.rig.faults() == []
}

test "the search doesn't fire an empty trough while the lane is busy" {
  var design = Design { ..launching_design(1, hand_plunger()), balls: 1, search_after_ms: 1000 }
  design.trough.kicker.is_searched = true
  var cabinet = Cabinet.playing(design)
  expect cabinet.sim.plunge()
  expect is_about(cabinet.wait_for_pulse(trough_kicker), 2000)
  expect cabinet.rig.faults() == ["searching for a ball", "searching for a ball"]
}

test "if the lane's switch is dead, the balls pile up there and nothing is reported" {
  var design = plain_design([Rule { on: :turn_started, then: [:multiball(3)] }])
  design.switches = launching_design().switches
  design.launcher = standard_launcher()
  var line = Timeline.new(design)
  line.disconnect("lane")
  line.hit(1000, "start")
  line.hit(6000, "launch")
  line.until(8000)
  expect line.balls_in("lane") == 3 and line.rig.counts() == (1, 3, 0)
  expect line.rig.starts[launch_coil] == 0 and line.rig.faults() == []
}

const stuck = "lane is stuck closed"

test "a lane that's closed with no ball in play is stuck, and only then is a ball served" {
  var rig = Rig.powered_up(launching_design(), 4, ["lane"])
  rig.wait(970)
  rig.hit("start")
  rig.wait(8970)
  expect rig.up() == (1, 1) and rig.starts[trough_kicker] == 0 and rig.faults() == []
  rig.wait(20)
  expect rig.starts[trough_kicker] == 1 and rig.faults() == [stuck]
  rig.eject("trough", 3)
  rig.wait(9000)
  expect rig.counts() == (3, 1, 0) and rig.faults() == []
}

test "a stuck lane counts as clear until it next closes" {
  var cabinet = Cabinet.playing(launching_design(1, hand_plunger()))
  cabinet.set_stuck("lane", true)
  expect cabinet.sim.plunge()

  // It's found out by a hit, or by the drain.
  if each(true, false) { cabinet.play(11) } else { cabinet.wait(10_000) }
  expect cabinet.sim.send(:device("trough"))
  expect is_about(cabinet.wait_for_pulse(trough_kicker), 160) and cabinet.rig.faults() == [stuck]
  cabinet.wait(1100)
  expect cabinet.sim.plunge()
  cabinet.set_stuck("lane", false)
  cabinet.shoot("trough")
  expect cabinet.rig.starts[trough_kicker] == 3

  // The third ball closes it again, so the next game has to wait.
  cabinet.wait(1100)
  expect cabinet.sim.plunge()
  cabinet.shoot("trough")
  cabinet.press_start()
  expect is_about(cabinet.wait_for_pulse(trough_kicker), 1500 - 210)
}

test "a ball that's really in the lane isn't missed while it has yet to be counted" {
  design = Design { ..launching_design(), stuck_ms: 30 }
  var rig = Rig.powered_up(design, 3, ["lane"])
  rig.wait(1000)
  expect rig.counts() == (3, 1, 0) and rig.faults() == []

  // With no exit switch, a served ball is in the lane before it's counted out.
  var cabinet = Cabinet.new(Design { ..design, trough: Device { ..design.trough, exit: none } })
  cabinet.press_start()
  cabinet.wait(2000)
  expect cabinet.rig.counts() == (3, 1, 0) and cabinet.rig.faults() == []
}

test "a second ball that's left in the lane doesn't keep the ball save on" {
  var design = with_ball_save(launching_design(2, hand_plunger()))
  design.rules.push(Rule { on: :multiball_ended, then: [:score(1000)] })
  var cabinet = Cabinet.playing(design)
  expect cabinet.sim.plunge()
  cabinet.play(20)
  cabinet.shoot("trough")
  expect cabinet.rig.score() == 1012 and cabinet.rig.up() == (1, 1)
  cabinet.wait(60_000)
  expect cabinet.rig.counts() == (3, 1, 0) and cabinet.rig.faults() == []
  expect cabinet.sim.balls_in_lane() == 1 and cabinet.sim.ejects("trough") == 2
}

test "the only ball in play still stops the ball save's clock while it's in the lane" {
  var cabinet = Cabinet.playing(with_ball_save(launching_design(1, hand_plunger())))
  cabinet.wait(20_000)
  expect cabinet.sim.plunge()
  seconds = each(7, 8)
  cabinet.play(seconds)

  // The clock only started once the lane's opening was believed.
  cabinet.wait(50)
  cabinet.shoot("trough")
  expect cabinet.rig.up() == if seconds == 7 { (1, 1) } else { (1, 2) }
}

test "a lane that isn't the launcher's stops the ball save however many balls are in play" {
  var design = with_ball_save(launching_design(2, hand_plunger()))
  design.switches.push(Switch { name: "other lane", row: 0, column: 5, kind: :shooter_lane })
  design.rules.push(Rule { on: :ball_saved, then: [:score(1000)] })
  var cabinet = Cabinet.playing(design)
  expect cabinet.sim.plunge()
  cabinet.wait(3000)
  if each(true, false) { expect cabinet.sim.plunge() }
  cabinet.set_stuck("other lane", true)
  cabinet.play(20)
  cabinet.shoot("trough")
  expect cabinet.rig.score() / 1000 == 1
}
