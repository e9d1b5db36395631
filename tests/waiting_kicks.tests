// A lock with one ball locked, and a second whose kick has to wait for power.
import ../design { Design, Mode, Rule }
import ./small { magnet }
import ./timeline { Timeline, plain_design }

const kicker = 3

// The lock keeps only the first ball, and scores 100 for an eject. The flipper holds the magnet.
fn locking_design() -> Design {
  var design = plain_design([
    Rule { on: :entered("lock"), unless: ["locked"], then: [:lock, :start("locked")] },
    Rule { on: :ejected("lock"), then: [:score(100)] },
    Rule { on: :closed("flipper"), then: [:hold("magnet")] },
    Rule { on: :opened("flipper"), then: [:release("magnet")] },
  ])

  design.modes = [Mode { name: "locked" }]
  design.coils.push(magnet)
  design
}

// It's 7 s, and the second ball is still there.
fn waiting(design: Design = locking_design()) -> Timeline {
  var line = Timeline.playing(design)
  line.land(3000, "lock")
  line.leave(5000, "lane")
  line.until(6000)
  line.rig.set("flipper", true)
  line.land(6100, "lock")
  line.until(7000)
  line
}

fn release(edit line: Timeline, ms: Int) {
  line.until(ms)
  line.rig.set("flipper", false)
}

test "a kick whose ball has just rolled out doesn't throw out the locked one" {
  var line = waiting()
  line.leave(7000, "lock")
  release(edit line, each(7020, 7100, 7200))
  line.until(11_000)
  expect line.rig.starts[kicker] == 0 and line.rig.score() == 0
  expect line.rig.controller.balls_in(2) == 1 and line.rig.counts() == (3, 1, 0)
  expect line.rig.faults() == ["a ball left lock without being kicked"]
}

test "a ball that only rattled is still kicked" {
  var line = waiting()
  line.leave(7000, "lock")
  line.land(7050, "lock")
  release(edit line, 7100)
  line.until(7500)
  expect line.rig.starts[kicker] == 1
  line.until(11_000)
  expect line.rig.starts[kicker] == 1 and line.rig.score() == 100 and line.rig.faults() == []
  expect line.rig.controller.balls_in(2) == 1 and line.rig.counts() == (3, 1, 0)
}
