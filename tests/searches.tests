// The end of a search. The ball's last hit is at 3 s, so it's due to be given up at 33 s.
import ./small { standard_design, trough_kicker }
import ./timeline { Timeline, plain_design }

const searches: List<Text> = ["searching for a ball", "searching for a ball"]

// The saucer scores 1 for an entry and 100 for an eject.
fn with_a_lost_ball() -> Timeline {
  var line = Timeline.playing(plain_design(standard_design().rules))
  line.hit(3000, "bumper")
  line
}

test "a lost ball that rolls into the saucer as the search ends simply enters it" {
  var line = with_a_lost_ball()
  line.land(each(32_800, 32_900, 32_990), "saucer")
  line.until(36_000)
  expect line.rig.faults() == searches and line.rig.starts[trough_kicker] == 1
  expect line.rig.score() == 101 and line.rig.counts() == (3, 1, 0)
}

test "in the trough, it's an ordinary drain" {
  var line = with_a_lost_ball()
  line.land(each(32_800, 32_900, 32_990), "trough")
  line.until(36_000)
  expect line.rig.faults() == searches and line.rig.up() == (1, 2)
}

fn expect_replaced(edit line: Timeline, by_ms: Int) {
  line.until(by_ms)
  expect line.rig.faults().count(fault => fault == "1 ball went missing") == 1
  expect line.rig.starts[trough_kicker] == 2
}

test "a switch that's only brushed doesn't keep a lost ball from being reported" {
  var line = with_a_lost_ball()
  line.close_for(32_900, "saucer 0", 30)
  expect_replaced(edit line, 33_500)
}

test "nor does one that chatters, even too quickly to be believed" {
  var line = with_a_lost_ball()
  closed_ms = each(40, 2)
  for ms in 5000..33_450 by 2 * closed_ms { line.close_for(ms, "saucer 0", closed_ms) }
  expect_replaced(edit line, 33_500)
}
