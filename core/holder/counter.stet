// How many balls a device's debounced switches show, and whether they've settled.
import ../drivers { Millis }

pub type Counter {
  settle_ms: Millis,
  pub readonly settle_left_ms: Size,

  // How many switches are closed, and how many of those were written off as extra balls.
  pub readonly closed: Size = 0,
  pub readonly extra: Size = 0,
}
  claim if @settle_left_ms == 0 { @extra <= @closed }

pub fn Counter.new(settle_ms: Millis) -> Counter {
  Counter { settle_ms, settle_left_ms: settle_ms }
}

// How many balls it would show with this many switches closed.
pub fn Counter.balls_for(self, closed: Size) -> Int { max(0, closed - @extra) }

pub fn Counter.balls(self) -> Int { @balls_for(@closed) }

pub fn Counter.is_settled(self) -> Bool { @settle_left_ms == 0 }

pub fn Counter.unsettle(edit self) { @settle_left_ms = @settle_ms }

// Takes the number of closed switches, whenever any of them changes.
pub fn Counter.sense(edit self, closed: Size) {
  @unsettle()
  @closed = closed
}

pub fn Counter.write_off_one(edit self) {
  proved require @balls() > 0

  @extra += 1
}

// Lets the balls that were written off be counted after all.
pub fn Counter.recount(edit self) { @extra = 0 }

pub fn Counter.step(edit self) {
  proved require not @is_settled()

  @settle_left_ms -= 1

  // An extra ball that only rattles is still written off.
  if @settle_left_ms == 0 { @extra = min(@extra, @closed) }
}
