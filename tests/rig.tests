// A controller whose switches a test works by hand.
import ../design { Design, Switch }
import ../pinball { Controller }

pub data Rig {
  design: Design,
  controller: Controller,
  rows: List<u64>,
  on: u64 = 0,

  // How many times each output has come on, and for how long in all.
  starts: [Int; 64] = [0; 64],
  on_ms: [Int; 64] = [0; 64],
}

// Every switch is open, and no time has passed.
pub fn Rig.empty(design: Design) -> Rig {
  var rig = Rig { design, controller: Controller.new(design), rows: List.filled(design.rows(), 0) }
  for switch in design.all_switches() { rig.set(switch.name, false) }
  rig
}

// Powers up with every ball in the trough.
pub fn Rig.new(design: Design) -> Rig { Rig.powered_up(design, design.balls) }

pub fn Rig.powered_up(design: Design, in_trough: Size, closed: [Str] = []) -> Rig {
  var rig = Rig.empty(design)
  for name in closed { rig.set(name, true) }
  rig.fill("trough", in_trough)
  rig
}

pub fn Rig.switch(self, name: Str) -> Switch {
  switches = @design.all_switches()
  switches.first_where(each => each.name == name) else panic("no switch {name}")
}

pub fn Rig.set(edit self, name: Str, is_closed: Bool) {
  switch = @switch(name)
  set_column(edit @rows, switch, is_closed != switch.is_inverted)
}

pub fn set_column(edit rows: [u64], switch: Switch, is_one: Bool) {
  rows[switch.row] &= ~(u64(1) << switch.column)
  if is_one { rows[switch.row] |= u64(1) << switch.column }
}

// A rig, or something that works one.
pub trait Clocked {
  wait(edit self, ms: Size)
  pulses_of(self, output: Int) -> Int
}

pub Rig is Clocked {
  fn pulses_of(self, output: Int) -> Int { @starts[output] }

  fn wait(edit self, ms: Size) {
    for _ in 0..ms {
      on = @controller.tick(@rows)
      if on != 0 {
        for output in 0..64 {
          @starts[output] += Int(((on & ~@on) >> output) & 1)
          @on_ms[output] += Int((on >> output) & 1)
        }
      }

      @on = on
    }
  }
}

// Waits for an output's next pulse to begin, and returns how long that took.
pub fn Clocked.wait_for_pulse(edit self, output: Int) -> Int {
  pulses = @pulses_of(output)
  for ms in 1..20_000 {
    @wait(1)
    if @pulses_of(output) > pulses { return ms }
  }

  panic("output {output} wasn't pulsed")
}

// The launcher's times are given to within 20 ms, which allows for bouncing and debouncing.
pub fn is_about(ms: Int, expected_ms: Int) -> Bool { (ms - expected_ms).abs() <= 20 }

pub fn Rig.hit(edit self, name: Str) {
  for is_closed in [true, false] {
    @set(name, is_closed)
    @wait(10)
  }
}

// Makes a device show this many balls, for long enough that it settles.
pub fn Rig.fill(edit self, name: Str, balls: Size) {
  devices = @design.all_devices()
  device = devices.first_where(each => each.name == name) else panic("no device {name}")
  for at, switch in device.switches { @set(switch.name, at < balls) }
  @wait(30)
}

// Waits for a device's kicker to be on, and takes a ball out until the eject has been confirmed.
pub fn Rig.eject(edit self, name: Str, balls_left: Size) {
  devices = @design.all_devices()
  device = devices.first_where(each => each.name == name) else panic("no device {name}")
  for _ in 0..1000 {
    if (@on >> device.kicker.output) & 1 == 1 {
      @fill(name, balls_left)
      @wait(175)
      return
    }

    @wait(1)
  }

  panic("{name} didn't kick")
}

// Starts a game for one, and puts its first ball in play.
pub fn Rig.playing(design: Design) -> Rig {
  var rig = Rig.new(design)
  rig.hit("start")
  rig.eject("trough", design.balls - 1)
  rig
}

// The player and the ball, or zeros between games.
pub fn Rig.up(self) -> (Int, Int) {
  up = @controller.up() else return (0, 0)
  (up.player, up.ball)
}

pub fn Rig.score(self) -> Int { @controller.score(1) }

pub fn Rig.scores(self) -> List<Int> {
  List.filled_by(@controller.players(), at => @controller.score(at + 1))
}

pub fn Rig.counts(self) -> (Int, Int, Int) {
  balls = @controller.balls()
  (balls.held, balls.in_play, balls.missing)
}

pub fn Rig.faults(edit self) -> List<Text> {
  var faults = List<Text>()
  while @controller.next_report() is some(report) {
    faults.push(@controller.describe(report.fault))
  }

  faults
}
