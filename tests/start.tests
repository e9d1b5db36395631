// The start button, which a player presses and no ball does.
import ./rig { Rig }
import ./small { standard_design }

test "a start button of the default kind starts a game while a ball is missing" {
  var design = standard_design()
  design.switches[0].kind = :contact
  var rig = Rig.powered_up(design, 3)
  rig.wait(300)
  rig.hit("start")
  expect rig.up() == (1, 1)
  rig.eject("trough", 2)
  expect rig.counts() == (2, 1, 1) and rig.faults() == ["1 ball went missing"]
}
