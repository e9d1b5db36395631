// A machine that's switched on with its shooter lane closed.
import ../design { Design }
import ./rig { Rig }
import ./small { standard_design }

fn with_lane_closed(design: Design, in_trough: Size) -> Rig {
  var rig = Rig.powered_up(design, in_trough, ["lane"])
  rig.wait(300)
  rig
}

fn settle(edit rig: Rig, device: Str, balls: Size) {
  rig.fill(device, balls)
  rig.wait(150)
}

test "a ball in the lane at power-up is in play, and becomes the first player's" {
  balls = each(4, 1)
  var rig = with_lane_closed(Design { ..standard_design(), balls }, balls - 1)
  expect rig.counts() == (balls - 1, 1, 0) and rig.faults() == []
  rig.hit("start")
  rig.wait(60_000)
  expect rig.up() == (1, 1) and rig.starts[1] == 0
  rig.set("lane", false)
  settle(edit rig, "trough", balls)
  expect rig.up() == (1, 2) and rig.starts[1] == 1 and rig.faults() == []
}

test "if that ball is plunged first, start is ignored until it has drained" {
  var rig = with_lane_closed(standard_design(), 3)
  rig.set("lane", false)
  rig.wait(100)

  // It may roll back into the lane.
  rig.set("lane", each(false, true))
  rig.hit("start")
  expect rig.up() == (0, 0)
  rig.set("lane", false)
  settle(edit rig, "trough", 4)
  rig.hit("start")
  expect rig.up() == (1, 1) and rig.starts[1] == 1
}

test "a closed lane holds no ball if the first count is full" {
  var rig = with_lane_closed(standard_design(), 4)
  expect rig.counts() == (4, 0, 0) and rig.faults() == []
  rig.hit("start")
  expect rig.up() == (1, 1) and rig.starts[1] == 1
}

test "a closed lane only accounts for one ball" {
  var rig = with_lane_closed(standard_design(), 2)
  expect rig.counts() == (2, 1, 1) and rig.faults() == ["1 ball went missing"]
}
