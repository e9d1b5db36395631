// A ball that may be coming into a device. It's remembered through its bounces, and waited for
// before any ball is reported missing.
import ../drivers { Millis }

pub type Arrival {
  settle_ms: Millis,

  // The most switches that have read closed, until no new ball has shown for settle_ms.
  pub readonly most_closed: Size = 0,
  memory_left_ms: Size = 0,

  // How long it can put off a report that a ball is missing, and how much of that is left.
  patience_ms: Size,
  patience_left_ms: Size,
}

pub fn Arrival.new(settle_ms: Millis, patience_ms: Size) -> Arrival {
  Arrival { settle_ms, patience_ms, patience_left_ms: patience_ms }
}

// Takes the closed switches of a reading that shows a new ball.
pub fn Arrival.remember(edit self, closed: Size) {
  @most_closed = max(@most_closed, closed)
  @memory_left_ms = @settle_ms + 1
}

pub fn Arrival.step(edit self) {
  if @memory_left_ms == 0 { return }
  @memory_left_ms -= 1
  if @memory_left_ms == 0 { @most_closed = 0 }
}

pub fn Arrival.has_patience(self) -> Bool { @patience_left_ms > 0 }

pub fn Arrival.renew_patience(edit self) { @patience_left_ms = @patience_ms }

// The last millisecond is kept until the device is steady, since a ball may still be bouncing.
pub fn Arrival.spend_patience(edit self, is_steady: Bool) {
  if @patience_left_ms > Int(not is_steady) { @patience_left_ms -= 1 }
}
