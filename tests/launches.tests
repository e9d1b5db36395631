// Balls that the player launches with the button, and launches that fail.
import ../design { Design, Launcher, SwitchKind }
import ./cabinet { Cabinet }
import ./rig { Clocked, Rig, is_about }
import ./small { add_magnet, launch_coil, launching_design, standard_launcher, trough_kicker }

const failed = "launcher failed to eject, and will try again"
const jammed = "launcher is jammed"

test "a ball waits for the button, which only launches the ball that's there" {
  var cabinet = Cabinet.playing(launching_design())
  cabinet.wait(300_000)
  expect cabinet.rig.starts[launch_coil] == 0
  expect cabinet.rig.counts() == (3, 1, 0) and cabinet.rig.faults() == []
  cabinet.sim.press("launch")
  expect is_about(cabinet.wait_for_pulse(launch_coil), 0)
  cabinet.play(3)
  expect cabinet.rig.score() == 11
  cabinet.sim.press("launch")
  cabinet.shoot("trough")
  cabinet.wait(20_000)
  expect cabinet.rig.up() == (1, 2) and cabinet.sim.balls_in_lane() == 1
  expect cabinet.rig.starts[launch_coil] == 1 and cabinet.rig.faults() == []
}

// The first ball has just closed the lane.
fn served(design: Design) -> Rig {
  var rig = Rig.powered_up(design, 4)
  rig.wait(300)
  rig.hit("start")
  rig.fill("trough", 3)
  rig.wait(40)
  rig.set("lane", true)
  rig
}

// The first ball's first pulse has just begun.
fn pulsed(design: Design) -> Rig {
  var rig = served(design)
  rig.wait(100)
  rig.hit("launch")
  expect is_about(rig.wait_for_pulse(launch_coil), 380)
  rig
}

test "a launch is retried if its ball stays or rolls back, and doesn't score again" {
  var rig = pulsed(launching_design())
  expect is_about(rig.wait_for_pulse(launch_coil), 1500)
  rig.set("lane", false)
  rig.wait(900)
  rig.set("lane", true)
  expect is_about(rig.wait_for_pulse(launch_coil), 500)
  rig.set("lane", false)
  rig.wait(5000)
  expect rig.faults() == [failed, failed] and rig.score() == 11 and rig.starts[launch_coil] == 3
}

// Three pulses haven't moved the first ball, and the jam has just been reported.
fn with_a_jam() -> Rig {
  var rig = pulsed(launching_design())
  rig.wait(4490)
  expect rig.faults() == [failed, failed]
  rig.wait(10)
  expect rig.faults() == [jammed] and rig.starts[launch_coil] == 3
  rig
}

test "a jammed launcher pauses before each further try, and its ball isn't replaced" {
  var rig = with_a_jam()
  expect is_about(rig.wait_for_pulse(launch_coil), 10_000) and rig.faults() == []
  for _ in 0..4 {
    rig.wait(2000)
    rig.hit("launch")
    expect is_about(rig.wait_for_pulse(launch_coil), 9480) and rig.faults() == [failed]
  }

  expect rig.starts[trough_kicker] == 1 and rig.counts() == (3, 1, 0)
}

test "a jam ends when its ball has been plunged by hand" {
  var rig = with_a_jam()
  rig.wait(3000)
  rig.set("lane", false)
  rig.wait(8000)
  expect rig.starts[launch_coil] == 3 and rig.faults() == [] and rig.score() == 11

  // The next ball has all of its tries.
  rig.set("lane", true)
  rig.hit("launch")
  rig.wait(4000)
  expect rig.starts[launch_coil] == 6 and rig.faults() == [failed, failed]
}

test "a try isn't counted against the pulse before it" {
  launcher = Launcher { ..standard_launcher(), clear_ms: 5 }
  var rig = pulsed(launching_design(1, launcher))
  rig.wait(1000)
  expect rig.faults() == [failed, failed, jammed] and rig.starts[launch_coil] == 3
}

// The ramp holds a magnet, which leaves too little power for a launch, and the flipper releases it.
fn with_a_magnet() -> Design {
  var launcher = standard_launcher()
  if edit launcher.coil is some(coil) { coil.is_searched = true }
  var design = launching_design(1, launcher)
  add_magnet(edit design, :closed("ramp"), :closed("flipper"))
  design
}

test "a pulse that waits for power hasn't failed, and is called off if the lane opens first" {
  var rig = served(with_a_magnet())
  for name in ["ramp", "launch"] { rig.hit(name) }
  rig.wait(5000)
  is_plunged = each(true, false)
  rig.set("lane", not is_plunged)
  rig.wait(10)
  rig.hit("flipper")
  rig.wait(1000)
  expect rig.starts[launch_coil] == Int(not is_plunged) and rig.faults() == []
}

test "the search fires a marked coil, but not at a ball that has come to wait in the lane since" {
  var rig = served(with_a_magnet())
  rig.wait(1000)
  rig.set("lane", false)
  expect is_about(rig.wait_for_pulse(launch_coil), 10_000)
  rig.hit("ramp")
  rig.wait(10_100)
  rig.set("lane", true)
  rig.wait(10)
  rig.hit("flipper")
  rig.wait(5000)
  expect rig.starts[launch_coil] == 1
  expect rig.faults() == ["searching for a ball", "searching for a ball"]
}

test "a button that's held down doesn't launch the next ball" {
  var cabinet = Cabinet.new(launching_design())
  cabinet.sim.press("launch", 5000)
  cabinet.press_start()
  cabinet.wait(6000)
  expect cabinet.sim.balls_in_lane() == 1 and cabinet.rig.starts[launch_coil] == 0
}

test "whatever its kind, the launch button is no sign of a ball" {
  var design = launching_design()
  design.switches[5].kind = each(SwitchKind.all)
  var rig = Rig.powered_up(design, 3)
  rig.wait(300)
  rig.hit("launch")
  expect rig.counts() == (3, 0, 1)

  // Nor is it a hit, which would make a lane stuck while its ball waits.
  rig = served(design)
  rig.wait(11_000)
  rig.hit("launch")
  rig.wait(1600)
  expect rig.faults() == [failed]
}

test "a lane that's its own button launches every ball" {
  launcher = Launcher { ..standard_launcher(), button: "lane" }
  var rig = served(launching_design(1, launcher))
  expect is_about(rig.wait_for_pulse(launch_coil), 500)
}

test "each press gives one pulse while the lane is stuck, and none fails" {
  var rig = Rig.powered_up(launching_design(), 4, ["lane"])
  rig.wait(970)
  rig.hit("start")
  expect is_about(rig.wait_for_pulse(trough_kicker), 9000)
  rig.eject("trough", 3)
  for presses in 1..=2 {
    rig.hit("launch")
    rig.wait(3000)
    expect rig.starts[launch_coil] == presses
  }

  expect rig.faults() == ["lane is stuck closed"]
}

test "a ball that's in the lane at power-up waits for the button, even between games" {
  var rig = Rig.powered_up(launching_design(), 3, ["lane"])
  rig.wait(970)
  is_playing = each(true, false)
  if is_playing { rig.hit("start") }
  rig.wait(30_000)
  expect rig.starts == [0; 64] and rig.counts() == (3, 1, 0)
  rig.set("launch", true)
  expect is_about(rig.wait_for_pulse(launch_coil), 0)
  rig.set("lane", false)
  rig.wait(3000)
  expect rig.score() == if is_playing { 10 } else { 0 }
  expect rig.starts[trough_kicker] == 0 and rig.faults() == []
}
