// A table whose balls a test moves at exact times. Only the kicks take care of themselves.
import ../design { Design, Device, Rule, Switch }
import ./rig { Rig, set_column }
import ./small { standard_design }

// The standard design with no exit switch, whose kickers each draw half of the supply.
pub fn plain_design(rules: [Rule] = []) -> Design {
  var design = Design { ..standard_design(), supply_ma: 12_000, rules }
  design.trough.exit = none
  design.trough.kicker.draw_ma = 6000
  for edit device in design.devices { device.kicker.draw_ma = 6000 }
  design
}

// A device or the lane. Its balls close its first switches.
data Pocket {
  name: Text,
  switches: List<Switch>,
  kicker: Int?,
  balls: Int = 0,
  duds: Int = 0,
  leaves_at_ms: Int? = none,
}

fn pocket_of(device: Device) -> Pocket {
  Pocket { name: device.name, switches: device.switches, kicker: device.kicker.output }
}

pub data Timeline { rig: Rig, pockets: List<Pocket> }

// Powers up with these many balls in the devices, starting with the trough.
pub fn Timeline.new(design: Design, balls: [Int] = [4]) -> Timeline {
  rig = Rig.empty(design)
  var pockets = design.all_devices().map(pocket_of)
  kicker: Int? = if design.launcher?.coil is some(coil) { coil.output } else { none }
  pockets.push(Pocket { name: "lane", switches: [rig.switch("lane")], kicker })
  var line = Timeline { rig, pockets }
  for at, count in balls { line.move(at, count) }
  line
}

// Start is pressed at 1 s, and the ball is plunged at 2 s.
pub fn Timeline.playing(design: Design) -> Timeline {
  var line = Timeline.new(design)
  line.hit(1000, "start")
  line.leave(2000, "lane")
  line
}

pub fn Timeline.now_ms(self) -> Int { @rig.controller.now_ms() }

// A kicked ball leaves 10 ms after the pulse begins, and a served one then rests in the lane.
pub fn Timeline.until(edit self, ms: Int) {
  expect @now_ms() <= ms
  while @now_ms() < ms {
    was_on = @rig.on
    @rig.wait(1)
    if @rig.on != 0 { @follow_kicks(was_on) }
  }
}

fn Timeline.follow_kicks(edit self, was_on: u64) {
  now_ms = @now_ms()
  for at in 0..@pockets.size {
    edit pocket = @pockets[at]
    kicker = pocket.kicker else continue
    if ((@rig.on & ~was_on) >> kicker) & 1 == 1 {
      if pocket.duds > 0 { pocket.duds -= 1 } else { pocket.leaves_at_ms = now_ms + 10 }
    }

    if pocket.leaves_at_ms != now_ms or pocket.balls == 0 { continue }
    @move(at, -1)
    if at == 0 { @move(@find("lane"), 1) }
  }
}

fn Timeline.find(self, name: Str) -> Size {
  @pockets.find_where(pocket => pocket.name == name) else panic("no pocket {name}")
}

fn Timeline.move(edit self, at: Size, balls: Int) {
  edit pocket = @pockets[at]
  pocket.balls += balls
  expect pocket.balls >= 0
  for place, switch in pocket.switches { set_column(edit @rig.rows, switch, place < pocket.balls) }
}

// How many balls are really in a device or the lane.
pub fn Timeline.balls_in(self, name: Str) -> Int { @pockets[@find(name)].balls }

// The next few kicks there don't move the ball.
pub fn Timeline.fail_kicks(edit self, name: Str, kicks: Int) { @pockets[@find(name)].duds = kicks }

// A device's switches, or the lane's, no longer follow its balls.
pub fn Timeline.disconnect(edit self, name: Str) { @pockets[@find(name)].switches.clear() }

// Each of the rest waits until its time first.
pub fn Timeline.land(edit self, ms: Int, name: Str) {
  @until(ms)
  @move(@find(name), 1)
}

pub fn Timeline.leave(edit self, ms: Int, name: Str) {
  @until(ms)
  @move(@find(name), -1)
}

pub fn Timeline.close_for(edit self, ms: Int, switch: Str, closed_ms: Int) {
  @until(ms)
  @rig.set(switch, true)
  @until(ms + closed_ms)
  @rig.set(switch, false)
}

pub fn Timeline.hit(edit self, ms: Int, switch: Str) { @close_for(ms, switch, 10) }
