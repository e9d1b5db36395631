// Notices when a device's switches have been unsettled for so long that one must be faulty.

pub type Chatter { limit_ms: Size, unsettled_ms: Size = 0 }

pub fn Chatter.new(limit_ms: Size) -> Chatter { Chatter { limit_ms } }

pub fn Chatter.is_reported(self) -> Bool { @unsettled_ms >= @limit_ms }

// Lets a millisecond of unsettled switches pass, and returns true if it's time to report them.
pub fn Chatter.step(edit self) -> Bool {
  if @is_reported() { return false }
  @unsettled_ms += 1
  @is_reported()
}

pub fn Chatter.end(edit self) { @unsettled_ms = 0 }
