// A launcher's lane that's never clear, and never closed for long enough to be stuck.
import ../design { Design }
import ./rig { Clocked, Rig, is_about }
import ./small { hand_plunger, launching_design, standard_launcher, trough_kicker }

const not_clear = "lane hasn't cleared, so no ball can be served"

// The lane closes for 100 ms and opens for 100 ms, over and over.
fn chatter(edit rig: Rig, ms: Size) {
  for at in 0..ms / 100 {
    rig.set("lane", at % 2 == 0)
    rig.wait(100)
  }
}

fn expect_report(edit rig: Rig, at_ms: Int) {
  report = rig.controller.next_report() else panic("nothing was reported")
  expect rig.controller.describe(report.fault) == not_clear and is_about(report.at_ms, at_ms)
  expect rig.faults() == []
}

fn at_one_second(design: Design) -> Rig {
  var rig = Rig.new(design)
  rig.wait(970)
  rig
}

test "a lane that chatters is reported once, and the trough still waits for it" {
  var rig = at_one_second(launching_design(1, each(standard_launcher(), hand_plunger())))
  chatter(edit rig, 1000)
  rig.set("start", true)
  chatter(edit rig, 200)
  rig.set("start", false)
  chatter(edit rig, 27_800)
  expect rig.up() == (1, 1) and rig.starts[trough_kicker] == 0
  _ = rig.wait_for_pulse(trough_kicker)
  expect is_about(rig.controller.now_ms(), 31_400)
  expect_report(edit rig, 11_000)
}

test "a lane that won't clear is only reported again once it has been clear" {
  var rig = at_one_second(launching_design())
  chatter(edit rig, 11_000)
  expect_report(edit rig, 11_000)
  is_clear = each(true, false)
  rig.wait(if is_clear { 1450 } else { 1350 })
  chatter(edit rig, 20_000)
  if is_clear { expect_report(edit rig, 23_450) } else { expect rig.faults() == [] }
}

test "a ball in play starts a blocked lane's time afresh, but brings no second report" {
  var rig = at_one_second(launching_design())
  for is_first in [true, false] {
    chatter(edit rig, 8000)
    rig.set("trough 3", false)
    chatter(edit rig, 15_000)
    expect rig.faults() == ["a ball left trough without being kicked"]
    rig.set("trough 3", true)
    chatter(edit rig, 12_000)
    if is_first { expect_report(edit rig, 34_150) } else { expect rig.faults() == [] }
  }
}

test "a blocked lane's time runs from its first closing, even before the balls are counted" {
  var rig = Rig.powered_up(launching_design(), 4, ["lane"])
  chatter(edit rig, 11_000)
  expect_report(edit rig, 10_000)
}

test "a lane that's simply closed is only reported as stuck, even if that waits for the count" {
  design = Design { ..launching_design(), stuck_ms: each(10_000, 30) }
  var rig = Rig.powered_up(design, 4, ["lane"])
  rig.wait(30_000)
  expect rig.faults() == ["lane is stuck closed"]
}

test "a lane that has been reported as not clearing can still stick, which clears it" {
  var rig = at_one_second(launching_design())
  chatter(edit rig, 1000)
  rig.set("lane", true)
  rig.wait(11_000)
  expect rig.faults() == [not_clear, "lane is stuck closed"]
  chatter(edit rig, 11_000)
  expect_report(edit rig, 23_200)
}
