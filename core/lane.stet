// The launcher's shooter lane. A ball that leaves it may roll back, so it stays busy for a while.
import ./drivers { Millis }
import ./switches { Reading }

pub type Lane {
  pub readonly clear_ms: Millis,
  pub readonly reading: Reading = :open,
  pub readonly changed_at_ms: Size = 0,
  pub readonly is_busy: Bool = false,

  // Whether it has opened since it last became busy.
  has_opened: Bool = false,
}

pub fn Lane.new(clear_ms: Millis) -> Lane { Lane { clear_ms } }

// Whether a change that `step` hasn't seen yet is to run rules. Only a ball's first closing and
// first opening do, however often it rolls back.
pub fn Lane.is_first(self, is_closed: Bool) -> Bool {
  if is_closed { not @is_busy } else { not @has_opened }
}

// Takes what its switch shows in each millisecond, and returns whether that has changed.
pub fn Lane.step(edit self, reading: Reading, now_ms: Size) -> Bool {
  claim @reading == reading and result == (reading != old @reading)
  claim @changed_at_ms == if result { now_ms } else { old @changed_at_ms }

  // A closing makes it busy, and it stays so until it's stuck or has been open for long enough.
  spec has_cleared = old @reading == :open and now_ms - old @changed_at_ms >= old @clear_ms
  claim if reading == :closed { @is_busy }
  claim if reading == :stuck { not @is_busy }
  claim if reading == :open { @is_busy == (old @is_busy and not has_cleared) }

  // Once it has opened, no change runs rules again until it has been clear.
  claim if @is_busy and (reading == :open or old (@is_busy and not @is_first(false))) {
    not @is_first(true) and not @is_first(false)
  }

  // But a new ball's opening does.
  claim if reading == :closed and (not old @is_busy or (old self).is_first(false)) {
    @is_first(false)
  }

  has_changed = replace(edit @reading, reading) != reading
  if has_changed { @changed_at_ms = now_ms }
  if reading == :open { @has_opened = true }
  if reading == :closed and not @is_busy { @has_opened = false }
  @is_busy = match reading {
    :open => @is_busy and now_ms - @changed_at_ms < @clear_ms
    :closed => true
    :stuck => false
  }

  has_changed
}
