// Notices when the launcher's lane stays busy with no ball in play, as it does if it chatters. The
// trough waits for the lane, so the machine would otherwise stand still without saying why.
import ./balls { Balls }
import ./drivers { Millis }

pub type Blockage {
  limit_ms: Millis,

  // Since when the lane has been busy with no ball in play.
  since_ms: Size? = none,
  is_reported: Bool = false,
}

pub fn Blockage.new(limit_ms: Millis) -> Blockage { Blockage { limit_ms } }

// Lets a millisecond pass, and returns true if it's time to report the lane.
pub fn Blockage.step(edit self, is_busy: Bool, balls: Balls, now_ms: Size) -> Bool {
  // The time starts afresh whenever the lane is clear or a ball is in play.
  claim @since_ms
    == if is_busy and balls.in_play == 0 { some(old @since_ms else now_ms) } else { none }
  claim result
    == (not old @is_reported
      and @since_ms is some(since)
      and now_ms - since >= @limit_ms
      and balls.is_first_count_done
      and balls.has_in_play(0))

  // There's one report until the lane has been clear.
  claim @is_reported == (is_busy and (result or old @is_reported))

  if not is_busy { @is_reported = false }
  if not is_busy or balls.in_play > 0 {
    @since_ms = none
    return false
  }

  since_ms = @since_ms else now_ms
  @since_ms = since_ms
  if @is_reported or now_ms - since_ms < @limit_ms { return false }

  // A ball that has yet to be counted may be what's in the lane.
  @is_reported = balls.is_first_count_done and balls.has_in_play(0)
  @is_reported
}
