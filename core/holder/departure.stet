// What the switches have shown of a device's latest kick.

pub type Departure {
  // How long the verdict on the kick still has to wait for a pending reading.
  pub readonly wait_left_ms: Size = 0,
  has_moved: Bool = false,
  pub readonly has_passed_exit: Bool = false,
}

pub fn Departure.new() -> Departure { Departure {} }

// Called as a kick is asked for, and as it's judged.
pub fn Departure.forget_moves(edit self) {
  @has_moved = false
  @has_passed_exit = false
}

pub fn Departure.sense_move(edit self) { @has_moved = true }

// If nothing has moved in the device, whatever closed the exit switch was some other ball.
pub fn Departure.sense_exit(edit self) {
  if @has_moved { @has_passed_exit = true }
}

pub fn Departure.wait(edit self, ms: Size) { @wait_left_ms = ms }

pub fn Departure.is_waiting(self) -> Bool { @wait_left_ms > 0 }

pub fn Departure.step(edit self) {
  proved require @is_waiting()

  @wait_left_ms -= 1
}
