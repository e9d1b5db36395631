// A machine that's switched on with balls outside the trough, or with its shooter lane closed.
import random
import ../design { Design }
import ./draws { draw_timings }
import ./rig { Rig }
import ./small { saucer_kicker, standard_design, trough_kicker }
import ./timeline { Timeline, plain_design }

fn with_lane_closed(design: Design, in_trough: Size) -> Rig {
  var rig = Rig.powered_up(design, in_trough, ["lane"])
  rig.wait(300)
  rig
}

fn settle(edit rig: Rig, device: Str, balls: Size) {
  rig.fill(device, balls)
  rig.wait(150)
}

test "a ball in the lane at power-up is in play, and becomes the first player's" {
  balls = each(4, 1)
  var rig = with_lane_closed(Design { ..standard_design(), balls }, balls - 1)
  expect rig.counts() == (balls - 1, 1, 0) and rig.faults() == []
  rig.hit("start")
  rig.wait(60_000)
  expect rig.up() == (1, 1) and rig.starts[trough_kicker] == 0
  rig.set("lane", false)
  settle(edit rig, "trough", balls)
  expect rig.up() == (1, 2) and rig.starts[trough_kicker] == 1 and rig.faults() == []
}

test "if a ball that was in the lane at power-up is plunged, start waits until it has drained" {
  var rig = with_lane_closed(standard_design(), 3)
  rig.set("lane", false)
  rig.wait(100)

  // It may roll back into the lane.
  rig.set("lane", each(false, true))
  rig.hit("start")
  expect rig.up() == (0, 0)
  rig.set("lane", false)
  settle(edit rig, "trough", 4)
  rig.hit("start")
  expect rig.up() == (1, 1) and rig.starts[trough_kicker] == 1
}

test "a closed lane holds no ball if the first count is full" {
  var rig = with_lane_closed(standard_design(), 4)
  expect rig.counts() == (4, 0, 0) and rig.faults() == []
  rig.hit("start")
  expect rig.up() == (1, 1) and rig.starts[trough_kicker] == 1
}

test "a lane that's closed at power-up only accounts for one ball" {
  var rig = with_lane_closed(standard_design(), 2)
  expect rig.counts() == (2, 1, 1) and rig.faults() == ["1 ball went missing"]
}

test "wherever the balls are at power-up, they're counted there, and a game starts with just one" {
  in_lane = each(0, 1)
  in_saucer = each(0, 1)
  lost = each(0..3)
  var in_trough = 4 - in_lane - in_saucer - lost, design = standard_design()
  design.switches[2].debounce_ms = each(4, 255)
  var rig = Rig.powered_up(design, in_trough, if in_lane == 1 { ["lane"] } else { [] })
  rig.fill("saucer", in_saucer)
  rig.wait(300)
  expect rig.counts() == (in_trough + in_saucer, in_lane, lost)
  expect rig.faults().size == Int(lost > 0)

  // The saucer's ball is loose from before its kick until it has drained.
  if in_saucer == 1 {
    rig.hit("start")
    rig.fill("saucer", 0)
    rig.wait(1200)
    rig.hit("start")
    expect rig.up() == (0, 0)
    in_trough += 1
    settle(edit rig, "trough", in_trough)
  }

  // The builder may put lost balls back.
  found = each(0..=lost)
  in_trough += found
  settle(edit rig, "trough", in_trough)
  expect rig.counts() == (in_trough, in_lane, lost - found)
  rig.hit("start")
  expect rig.up() == if in_trough + in_lane > 0 { (1, 1) } else { (0, 0) }
  expect rig.starts[trough_kicker] == Int(in_lane == 0 and in_trough > 0)
}

test "a lane that turns out to be stuck has no ball for the first player" {
  var rig = with_lane_closed(standard_design(), 3)
  if each(true, false) {
    rig.wait(10_000)
    rig.hit("bumper")
    expect rig.faults() == ["lane is stuck closed"]
  } else {
    for in_trough in [4, 3] { settle(edit rig, "trough", in_trough) }
  }

  rig.hit("start")
  expect rig.up() == (0, 0) and rig.counts() == (3, 1, 0)
  settle(edit rig, "trough", 4)
  rig.hit("start")
  expect rig.up() == (1, 1) and rig.starts[trough_kicker] == 1
}

fn with_a_ball_in_the_saucer(in_trough: Int) -> Timeline {
  var design = plain_design()
  design.trough.settle_ms = each(150, 160, 200, 500)
  Timeline.new(design, [in_trough, 1])
}

test "a ball that's kicked out at power-up is in play, and start waits for it to drain" {
  var line = with_a_ball_in_the_saucer(3)
  line.hit(1660, "start")
  line.until(3000)
  expect line.rig.up() == (0, 0) and line.rig.counts() == (3, 1, 0)
  line.land(3700, "trough")
  line.hit(5000, "start")
  expect line.rig.up() == (1, 1) and line.rig.faults() == []
}

test "the saucer's ball is kicked as soon as the slowest device has had its time" {
  settle_ms = each(150, 500)
  var design = plain_design()
  design.trough.settle_ms = settle_ms
  var line = Timeline.new(design, [3, 1])
  for (ms, kicks) in [(settle_ms, 0), (settle_ms + 20, 1), (3000, 1)] {
    line.until(ms)
    expect line.rig.starts[saucer_kicker] == kicks
  }

  expect line.rig.faults() == []
}

test "at power-up, only a ball that's nowhere to be seen is reported missing" {
  var line = with_a_ball_in_the_saucer(2)
  line.until(3000)
  expect line.rig.counts() == (2, 1, 1) and line.rig.faults() == ["1 ball went missing"]
}

fn draw_settle_ms(edit rng: random.Rng) -> Int {
  [150, 2 + rng.below(200), 2 + rng.below(990)][rng.below(3)]
}

test "whatever the timings and wherever the balls are, power-up reports just those that are lost" {
  set_time_limit(120s)
  var rng = random.new(each(0..300)), design = plain_design()
  draw_timings(edit design.trough, draw_settle_ms(edit rng), edit rng)
  for edit device in design.devices {
    draw_timings(edit device, draw_settle_ms(edit rng), edit rng)
  }

  (in_saucer, in_lock, lost) = (rng.below(2), rng.below(3), rng.below(2))
  in_trough = 4 - in_saucer - in_lock - lost
  var line = Timeline.new(design, [in_trough, in_saucer, in_lock])

  // The kicked balls either stay on the playfield, or drain almost at once.
  drains = rng.below(2) == 0
  for ms in 50..7000 by 50 {
    line.until(ms)
    rolling = 4 - lost - ["trough", "saucer", "lock"].sum(name => line.balls_in(name))
    if drains and rolling > 0 { line.land(ms, "trough") }
  }

  home = line.balls_in("trough")
  expect line.balls_in("saucer") == 0 and line.balls_in("lock") == 0
  expect line.rig.counts() == (home, 4 - home - lost, lost)
  expect line.rig.faults() == if lost == 1 { ["1 ball went missing"] } else { [] }
  line.hit(7000, "start")
  expect line.rig.up() == if home + lost == 4 { (1, 1) } else { (0, 0) }
}

test "a chattering device doesn't keep the saucer's ball in, or take it for its own" {
  (name, switch, balls) = each(("trough", "trough 3", [3, 1]), ("lock", "lock 1", [2, 1, 1]))
  var line = Timeline.new(plain_design(), balls)
  for ms in 0..2000 by 80 { line.close_for(ms, switch, 40) }
  expect line.balls_in("saucer") == 0 and line.balls_in(name) > 0
  line.until(5000)
  rolling = 4 - line.balls_in("trough")
  expect line.rig.counts() == (4 - rolling, rolling, 0) and line.rig.faults() == []
}
