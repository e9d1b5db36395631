// Drains near the end of an 8 s ball save. The ball is plunged at 2 s, and each save scores 1.
import ../design { Design, Rule }
import ./timeline { Timeline, plain_design }

fn saving_design(settle_ms: Int = 150) -> Design {
  var design = plain_design([Rule { on: :ball_saved, then: [:score(1)] }])
  design.ball_save_ms = 8000
  design.trough.settle_ms = settle_ms
  design
}

// Returns the ball that's up and the number of saves, once the next ball has been served.
fn outcome(edit line: Timeline) -> (Int, Int) {
  line.until(line.now_ms() + 1200)
  expect line.balls_in("lane") == 1 and line.rig.faults() == []
  (line.rig.up().1, line.rig.score())
}

const saved = (1, 1)
const lost = (2, 0)

test "a ball that lands while the save is on is saved, though it's counted later" {
  (settle_ms, after_ms) = each((150, 7900), (150, 7980), (500, 7600), (500, 7980))
  var line = Timeline.playing(saving_design(settle_ms))
  line.land(2000 + after_ms, "trough")
  expect outcome(edit line) == saved
}

test "one that lands after the save has ended isn't" {
  var line = Timeline.playing(saving_design(each(150, 500)))
  line.land(2000 + 8050, "trough")
  expect outcome(edit line) == lost
}
