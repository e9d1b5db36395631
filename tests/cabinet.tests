// A controller on a simulated table, some of whose switches a test makes stick or chatter.
import ../design { Design }
import ../simulator { Physics, Table }
import ./rig { Clocked, Rig, set_column }

pub data Cabinet {
  rig: Rig,
  sim: Table,

  // The columns of each row that are held closed, or change every 50 ms, whatever the balls do.
  stuck: List<u64>,
  chattering: List<u64>,
}

// Powers up, and waits for the balls to be counted.
pub fn Cabinet.new(design: Design, physics: Physics = Physics {}) -> Cabinet {
  rows = List.filled(design.rows(), u64(0))
  rig = Rig.empty(design)
  var cabinet = Cabinet { rig, sim: Table.new(design, physics), stuck: rows, chattering: rows }
  cabinet.wait(300)
  cabinet
}

// Starts a game, and waits for its first serve to be confirmed.
pub fn Cabinet.playing(design: Design, players: Int = 1, physics: Physics = Physics {}) -> Cabinet {
  var cabinet = Cabinet.new(design, physics)
  for _ in 0..players { cabinet.press_start() }
  cabinet.wait(1100)
  cabinet
}

pub Cabinet is Clocked {
  fn pulses_of(self, output: Int) -> Int { @rig.starts[output] }

  fn wait(edit self, ms: Size) {
    for _ in 0..ms {
      for row, reading in @sim.rows() {
        @rig.rows[row] = (reading | @stuck[row]) & ~@chattering[row]
        if @rig.controller.now_ms() % 100 < 50 { @rig.rows[row] |= @chattering[row] }
      }

      @rig.wait(1)
      @sim.step(@rig.on)
    }
  }
}

// Waits for a ball to come to rest in the launcher's lane.
pub fn Cabinet.wait_for_lane(edit self) {
  for _ in 0..20_000 {
    if @sim.balls_in_lane() > 0 { return }
    @wait(1)
  }

  panic("no ball reached the lane")
}

// Has a ball hit the bumper at the start of each second, if one is rolling.
pub fn Cabinet.play(edit self, seconds: Size) {
  for _ in 0..seconds {
    _ = @sim.send(:switch("bumper"))
    @wait(1000)
  }
}

pub fn Cabinet.press_start(edit self) {
  @sim.press("start", 20)
  @wait(40)
}

// Sends a ball into a device, for long enough that it settles.
pub fn Cabinet.shoot(edit self, device: Str) {
  expect @sim.send(:device(device))
  @wait(170)
}

pub fn Cabinet.set_stuck(edit self, name: Str, is_stuck: Bool) {
  set_column(edit @stuck, @rig.switch(name), is_stuck)
}

pub fn Cabinet.set_chattering(edit self, name: Str, is_chattering: Bool) {
  set_column(edit @chattering, @rig.switch(name), is_chattering)
}
