// One player's turn, from its first serve until its last ball drains.
//
// The turn only says how many balls the player should have, and serves one whenever the ledger
// expects fewer. So a ball that's saved, locked, jammed or missing is replaced in the same way.
import ./balls { Balls }
import ./holder { Holder }

pub type Turn {
  pub readonly live: Size,
  pub readonly save_left_ms: Size,

  // While this lasts, the save covers the balls that are coming into the trough.
  cover_left_ms: Size = 0,
  is_multiball: Bool = false,
  pub readonly launches: Launches = :no_ball,

  // A ball has been saved in this tick, and `step` has yet to replace it.
  has_saved: Bool = false,
}
  claim if @live > 1 { @is_multiball }
  claim if @is_multiball { @launches == :every_ball }

// Which balls a launcher is to launch without a press. Outside a multiball, one is only served when
// no other is owed, so `served_ball` can last until the next serve.
pub type Launches = no_ball | served_ball | every_ball

// A stray is a ball that the player wasn't owed, such as one that has come unstuck.
pub type Drain = stray | saved | lost

pub fn Turn.new(save_ms: Size) -> Turn { Turn { live: 1, save_left_ms: save_ms } }

// A ball is only counted once the trough has settled, but it's saved if the save was on as it came.
// This comes before `step`, so that it sees the save as the lamp last showed it.
pub fn Turn.watch_trough(edit self, trough: Holder) {
  // A ball that comes in under the save stays covered for as long as the trough is unsettled.
  claim if trough.may_be_arriving()
      and (@save_left_ms > 0 or (old @cover_left_ms > 0 and not trough.is_steady())) {
    @cover_left_ms > 0
  }

  // Nothing else is covered.
  claim if @cover_left_ms > 0 {
    trough.may_be_arriving() and (@save_left_ms > 0 or old @cover_left_ms > 0)
  }

  if not trough.may_be_arriving() {
    @cover_left_ms = 0
  } else if @save_left_ms > 0 {
    @cover_left_ms = trough.timing.lag_ms()
  } else if @cover_left_ms > 0 and trough.is_steady() {
    // A ball would have been believed by the time that this runs out, so noise can't keep it up.
    @cover_left_ms -= 1
  }
}

// Takes how many balls are still expected, now that one has reached the trough.
pub fn Turn.drain(edit self, expected: Size) -> Drain {
  claim (result == :lost) == (expected < old @live and @save_left_ms == 0 and @cover_left_ms == 0)
  claim @live == old @live - Int(result == :lost)

  // The turn never ends while a ball is still out there, or while the save is on.
  claim if result == :lost { @live >= expected and @save_left_ms == 0 }

  if expected >= @live { return :stray }
  if @save_left_ms > 0 or @cover_left_ms > 0 {
    @has_saved = true
    return :saved
  }

  @live -= 1
  :lost
}

pub fn Turn.save(edit self, ms: Size) { @save_left_ms = max(@save_left_ms, ms) }

// Locked balls go first. `step` makes up the rest from the trough.
pub fn Turn.start_multiball(edit self, count: Size, edit balls: Balls) {
  @live = max(@live, count)
  if @live > 1 {
    @is_multiball = true
    @launches = :every_ball
  }

  for _ in balls.expected()..@live {
    if not balls.unlock_one() { return }
  }
}

// Returns true once for each multiball, when it's down to one ball or none.
pub fn Turn.end_multiball(edit self) -> Bool { @live <= 1 and replace(edit @is_multiball, false) }

// Lets a millisecond pass, and returns false if the machine has no ball left to play with.
pub fn Turn.step(edit self, is_save_paused: Bool, edit balls: Balls) -> Bool {
  if @save_left_ms > 0 and balls.in_play > 0 and not is_save_paused { @save_left_ms -= 1 }
  has_saved = replace(edit @has_saved, false)

  // A multiball that has ended may have left a ball owed.
  if @launches == :every_ball and not @is_multiball { @launches = :served_ball }
  expected = balls.expected()
  if expected >= @live { return true }
  if not @is_multiball {
    @launches = if has_saved { :served_ball } else { :no_ball }
  }

  if balls.serve() or balls.unlock_one() { return true }

  // A ball may be about to be counted.
  if balls.awaits_count() { return true }
  @live = expected
  expected > 0
}
