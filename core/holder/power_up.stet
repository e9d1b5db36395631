// The start of a device's life, in which the balls that it counts are taken to have been there all
// along.

pub type PowerUp {
  // How long its switches still have to show those balls.
  pub readonly wait_left_ms: Size,
  pub readonly is_over: Bool = false,
}

pub fn PowerUp.new(wait_ms: Size) -> PowerUp { PowerUp { wait_left_ms: wait_ms } }

pub fn PowerUp.is_waiting(self) -> Bool { @wait_left_ms > 0 }

pub fn PowerUp.step(edit self) {
  proved require @is_waiting()

  @wait_left_ms -= 1
}

// Called when the device's count is steady.
pub fn PowerUp.try_to_end(edit self) {
  if not @is_waiting() { @is_over = true }
}
