// A device whose switch starts to chatter before an eject has been confirmed.
import ./cabinet { Cabinet }
import ./small { standard_design }

const chatters = "saucer can't count its balls while a switch chatters"

// Player 1 of two enters the saucer, whose switch chatters from this long after its first kick.
fn kicked(ms: Size, weak_kicks: Size = 0) -> Cabinet {
  var cabinet = Cabinet.playing(standard_design(), 2)
  cabinet.sim.weaken("saucer", weak_kicks)
  expect cabinet.sim.send(:device("saucer"))
  while cabinet.rig.starts[2] == 0 { cabinet.wait(1) }
  cabinet.wait(ms)
  cabinet.set_chattering("saucer 0", true)
  cabinet
}

// The ball drains 3 s later. This waits until just after the report.
fn drained(ms: Size) -> Cabinet {
  var cabinet = kicked(ms)
  cabinet.wait(3000)
  cabinet.shoot("trough")
  cabinet.wait(6700)
  expect cabinet.rig.up() == (1, 1) and cabinet.rig.faults() == []
  cabinet.wait(1000)
  expect cabinet.rig.faults() == [chatters]
  expect cabinet.rig.up() == (2, 1) and cabinet.sim.ejects("trough") == 2
  cabinet
}

test "a turn ends once a saucer has been reported as chattering, and its eject scores for nobody" {
  var cabinet = drained(each(300, 20))
  expect cabinet.rig.scores() == [1, 0]
  cabinet.set_chattering("saucer 0", false)
  cabinet.play(3)
  expect cabinet.rig.scores() == [1, 0] and cabinet.rig.counts() == (3, 1, 0)
}

test "if the chatter never stops, the game can be finished and another started" {
  var cabinet = drained(each(300, 20))
  for _ in 0..5 {
    cabinet.play(2)
    cabinet.shoot("trough")
  }

  expect cabinet.rig.up() == (0, 0) and cabinet.rig.scores() == [1, 0]
  cabinet.press_start()
  expect cabinet.rig.up() == (1, 1) and cabinet.rig.faults() == []
}
