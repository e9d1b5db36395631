// A shooter lane that stays closed, because it's stuck or because a ball is waiting there.
import ../design { Design, Lamp, Rule, Switch }
import ./cabinet { Cabinet }
import ./rig { Rig }
import ./small { small_design, standard_design, with_ball_save }

const stuck = "lane is stuck closed"

test "a stuck lane is reported once, and doesn't keep the ball save on" {
  var cabinet = Cabinet.playing(with_ball_save(standard_design()))
  cabinet.set_stuck("lane", true)
  cabinet.wait(500)
  for ball in 1..=3 {
    expect cabinet.rig.up() == (1, ball)
    for second in 0..30 {
      cabinet.play(1)
      expect cabinet.rig.faults() == if (ball, second) == (1, 10) { [stuck] } else { [] }
    }

    cabinet.shoot("trough")
  }

  expect cabinet.rig.up() == (0, 0) and cabinet.rig.faults() == []
}

test "a player who waits for five minutes still has the ball save" {
  var cabinet = Cabinet.playing(with_ball_save(standard_design()))
  cabinet.set_stuck("lane", true)
  cabinet.wait(300_000)
  cabinet.set_stuck("lane", false)
  cabinet.play(3)
  cabinet.shoot("trough")
  expect cabinet.rig.up() == (1, 1) and cabinet.rig.faults() == []
  expect cabinet.sim.ejects("trough") == 2
}

test "a ball can wait in the lane while the other ball of a multiball plays" {
  var design = with_ball_save(standard_design())
  design.rules.push(Rule { on: :turn_started, then: [:multiball(2)] })

  // A ball from the saucer hits the ramp before it has been counted out.
  design.devices[0].exit = "ramp"
  var cabinet = Cabinet.playing(design)
  cabinet.set_stuck("lane", true)
  cabinet.play(60)
  cabinet.shoot("saucer")
  cabinet.wait(2000)
  expect cabinet.rig.faults() == [] and cabinet.rig.counts() == (2, 2, 0)
}

test "a plunged ball that outruns the lane's debounce doesn't make it stuck" {
  var design = small_design()
  design.switches[2].debounce_ms = each(4, 200)
  design.switches[2].column = each(2, 9)
  var rig = Rig.new(design)
  rig.wait(200)
  rig.hit("start")
  rig.eject("trough", 2)
  rig.set("lane", true)
  rig.wait(11_000)
  rig.set("lane", false)
  rig.hit("bumper")
  expect rig.faults() == []
}

type Move = flip_lane | flip_other_lane | bumper | target | start | flipper | pause

data Lane { name: Text, closed_ms: Int? = none, is_stuck: Bool = false }

// Follows the two clocks that a lane can stop, and collects the reports that are due.
data Model {
  balls: Int,
  lanes: List<Lane> = [Lane { name: "lane" }, Lane { name: "other lane" }],
  save_left_ms: Int = 750,
  quiet_ms: Int = 0,
  faults: List<Text> = [],
}

fn Model.flip(edit self, lane: Size, edit rig: Rig) {
  name = @lanes[lane].name
  closes = @lanes[lane].closed_ms is none
  rig.set(name, closes)
  if closes { @quiet_ms = 0 }
  @lanes[lane] = Lane { name, closed_ms: if closes { 0 } else { none } }
}

fn Model.hit(edit self) {
  @quiet_ms = 0
  for edit lane in @lanes {
    if @balls == 1 and not lane.is_stuck and lane.closed_ms is some(ms) and ms >= 300 {
      lane.is_stuck = true
      @faults.push("{lane.name} is stuck closed")
    }
  }
}

fn Model.tick(edit self, is_cradled: Bool) {
  for edit lane in @lanes { lane.closed_ms = lane.closed_ms.map(ms => ms + 1) }
  if @lanes.any(lane => lane.closed_ms is not none and not lane.is_stuck) { return }
  @save_left_ms -= 1
  if not is_cradled { @quiet_ms += 1 }
  if @quiet_ms == 171 {
    @quiet_ms = 0
    @faults.push("searching for a ball")
  }
}

// The ramp starts the ball save, and the start button has the default kind.
fn two_lane_design(balls: Int) -> Design {
  var design = Design { ..small_design(), stuck_ms: 300, search_after_ms: 171, search_rounds: 99 }
  design.switches[0].kind = :contact
  design.switches.extend([
    Switch { name: "other lane", row: 0, column: 5, kind: :shooter_lane },
    Switch { name: "target", row: 0, column: 6, kind: :drop_target },
  ])

  for edit switch in design.switches { switch.debounce_ms = 1 }
  design.lamps = [Lamp { name: "save", output: 0 }]
  design.save_lamp = "save"
  design.rules = [
    Rule { on: :turn_started, then: [:multiball(balls)] },
    Rule { on: :closed("ramp"), then: [:save(750)] },
  ]

  design
}

test "lanes stop the ball save and the search, and are reported, just as a model says" (
  moves: [Move; 24],
) {
  balls = each(1, 2)
  var rig = Rig.playing(two_lane_design(balls)), model = Model { balls }
  if balls == 2 { rig.eject("trough", 1) }
  rig.hit("ramp")
  _ = rig.faults()
  for _ in 0..20 { model.tick(false) }
  for move in moves {
    match move {
      :flip_lane => model.flip(0, edit rig)
      :flip_other_lane => model.flip(1, edit rig)
      :bumper | :target => model.hit()
      :start | :flipper | :pause => {}
    }

    if move is :bumper | :target | :start | :flipper { rig.hit(move.name) } else { rig.wait(20) }
    rig.wait(80)
    for ms in 0..100 { model.tick(move == :flipper and ms < 10) }
    expect rig.faults() == replace(edit model.faults, [])
    expect rig.controller.is_lit(0) == (model.save_left_ms > 0)
  }
}
