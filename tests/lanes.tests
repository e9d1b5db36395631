// A shooter lane that stays closed, because it's stuck or because a ball is waiting there.
import ../design { Design }
import ./cabinet { Cabinet }
import ./small { standard_design }

const stuck = "lane is stuck closed"

fn saving_design() -> Design { Design { ..standard_design(), ball_save_ms: 8000 } }

test "a stuck lane is reported once, and doesn't keep the ball save on" {
  var cabinet = Cabinet.playing(saving_design())
  cabinet.set_stuck("lane", true)
  cabinet.wait(500)
  for ball in 1..=3 {
    expect cabinet.rig.up() == (1, ball)
    for second in 0..30 {
      cabinet.play(1)
      expect cabinet.rig.faults() == if (ball, second) == (1, 10) { [stuck] } else { [] }
    }

    cabinet.shoot("trough")
  }

  expect cabinet.rig.up() == (0, 0) and cabinet.rig.faults() == []
}
