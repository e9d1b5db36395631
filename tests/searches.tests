// The search for a ball that has gone quiet, and the report that it's missing.
import random
import ../design { Design }
import ./draws { draw_debounce_ms, set_timings }
import ./rig { Rig }
import ./small {
  bumper_coil, lock_kicker, saucer_kicker, small_design, standard_design, trough_kicker,
}
import ./timeline { Timeline, plain_design }

const searches: List<Text> = ["searching for a ball", "searching for a ball"]

fn with_a_loose_ball() -> Rig {
  var design = small_design()
  design.trough.kicker.is_searched = true
  design.devices[0].kicker.is_searched = true
  var rig = Rig.new(design)
  rig.fill("trough", 2)
  _ = rig.faults()
  rig
}

test "a quiet ball is searched for twice, reported missing, and found when it moves" {
  var rig = with_a_loose_ball()
  rig.wait(9900)
  expect rig.faults() == []
  rig.wait(20_000)
  expect rig.faults() == ["searching for a ball", "searching for a ball"]

  // The trough isn't fired since it has balls in it, nor the lock since it isn't marked.
  expect rig.starts[bumper_coil] == 2 and rig.starts[saucer_kicker] == 2
  expect rig.starts[trough_kicker] == 0
    and rig.starts[lock_kicker] == 0
    and rig.counts() == (2, 1, 0)
  rig.wait(200)
  expect rig.faults() == ["1 ball went missing"] and rig.counts() == (2, 0, 1)
  rig.hit("start")
  expect rig.counts() == (2, 0, 1)
  rig.hit("bumper")
  expect rig.faults() == ["a missing ball was found"] and rig.counts() == (2, 1, 0)
}

test "a hit starts the search again from the beginning" {
  var rig = with_a_loose_ball()
  for _ in 0..3 {
    rig.wait(25_000)
    rig.hit("ramp")
  }

  expect rig.counts() == (2, 1, 0) and rig.starts[bumper_coil] == 6
}

test "a ball that's cradled or waiting to be plunged isn't searched for" {
  var rig = with_a_loose_ball()
  rig.set(each("flipper", "lane"), true)
  rig.wait(60_000)
  expect rig.faults() == [] and rig.counts() == (2, 1, 0)
}

// The ball's last hit is at 3 s, so it's due to be given up at 33 s. The saucer scores 1 for an
// entry and 100 for an eject.
fn with_a_lost_ball() -> Timeline {
  var line = Timeline.playing(plain_design(standard_design().rules))
  line.hit(3000, "bumper")
  line
}

test "a lost ball that rolls into the saucer as the search ends simply enters it" {
  var line = with_a_lost_ball()
  line.land(each(32_800, 32_900, 32_990), "saucer")
  line.until(36_000)
  expect line.rig.faults() == searches and line.rig.starts[trough_kicker] == 1
  expect line.rig.score() == 101 and line.rig.counts() == (3, 1, 0)
}

test "a lost ball that rolls into the trough as the search ends is an ordinary drain" {
  var line = with_a_lost_ball()
  line.land(each(32_800, 32_900, 32_990), "trough")
  line.until(36_000)
  expect line.rig.faults() == searches and line.rig.up() == (1, 2)
}

fn expect_replaced(edit line: Timeline, by_ms: Int) {
  line.until(by_ms)
  expect line.rig.faults().count(fault => fault == "1 ball went missing") == 1
  expect line.rig.starts[trough_kicker] == 2
}

test "a switch that's only brushed doesn't keep a lost ball from being reported" {
  var line = with_a_lost_ball()
  line.close_for(32_900, "saucer 0", 30)
  expect_replaced(edit line, 33_500)
}

test "a switch that chatters, however quickly, doesn't keep a lost ball from being reported" {
  var line = with_a_lost_ball()
  closed_ms = each(40, 2)
  for ms in 5000..33_450 by 2 * closed_ms { line.close_for(ms, "saucer 0", closed_ms) }
  expect_replaced(edit line, 33_500)
}

test "a device that has just begun to chatter holds up a lost ball's report until its own" {
  var line = with_a_lost_ball()
  (device, switch) = each(("saucer", "saucer 0"), ("trough", "trough 3"))
  for ms in 32_000..42_200 by 80 { line.close_for(ms, switch, 40) }
  chatters = "{device} can't count its balls while a switch chatters"
  expect line.rig.faults() == searches + [chatters, "1 ball went missing"]
}

test "switches that are brushed in turn don't keep a lost ball from being reported" {
  var line = with_a_lost_ball()
  for at in 0..30 {
    line.close_for(30_000 + 150 * at, ["saucer 0", "lock 0"][at % 2], 30)
  }

  expect_replaced(edit line, 34_500)
}

test "each search waits for a ball that's coming into a device, however long it bounces" {
  var line = with_a_lost_ball()
  for ms in 32_000..34_000 by 4 { line.close_for(ms, "saucer 0", 2) }
  expect_replaced(edit line, 34_000)

  // Its replacement is lost too.
  line.leave(35_000, "lane")
  for ms in 64_900..67_000 by 80 { line.close_for(ms, "saucer 0", 40) }
  line.land(67_100, "saucer")
  line.until(70_000)
  expect line.rig.faults() == searches and line.rig.score() == 101
}

// A ball is due to be given up by the search, or by the first count.
test "whatever the timings, a ball that has reached a device and stays isn't reported missing" {
  set_time_limit(120s)
  var rng = random.new(each(0..400))
  var design = Design { ..plain_design(), search_after_ms: 1000, search_rounds: 0 }
  settle_ms = 2 + rng.below(400)
  debounce_ms = draw_debounce_ms(settle_ms, edit rng)
  set_timings(edit design.trough, settle_ms, debounce_ms)
  set_timings(edit design.devices[0], settle_ms, debounce_ms)
  is_power_up = rng.below(3) == 0
  var line = if is_power_up { Timeline.new(design, [3]) } else { Timeline.playing(design) }
  if not is_power_up { line.hit(2500, "bumper") }

  // A switch may be brushed first. The ball lands shortly before the report would come.
  (device, switch) = [("trough", "trough 3"), ("saucer", "saucer 0")][rng.below(2)]
  if rng.below(2) == 0 {
    brush_ms = max(line.now_ms(), report_ms(line) - 1 - rng.below(min(settle_ms, 150)))
    line.close_for(brush_ms, [switch, "lock 0"][rng.below(2)], rng.below(min(settle_ms, 150)))
  }

  due_ms = report_ms(line)
  if due_ms <= line.now_ms() { return }
  line.land(max(line.now_ms(), due_ms - 1 - rng.below([3, settle_ms][rng.below(2)])), device)
  if rng.below(2) == 0 {
    line.leave(line.now_ms() + 1, device)
    line.land(line.now_ms() + rng.below(settle_ms), device)
  }

  line.until(line.now_ms() + 900)
  expect line.rig.faults() == [] and line.rig.counts().2 == 0
}

// When the ball would be reported missing, if nothing else moved.
fn report_ms(take line: Timeline) -> Int {
  loop {
    while line.rig.controller.next_report() is some(report) {
      if report.fault == :balls_missing(1) { return report.at_ms }
    }

    line.until(line.now_ms() + 10)
    expect line.now_ms() < 5000
  }
}
