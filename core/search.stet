// When a ball in play goes quiet, fires coils to shake it loose, and in the end reports it missing.
import ./balls { Balls }
import ./drivers { Millis }
import ./faults { FaultLog }

pub type Search { after_ms: Millis, rounds: Size, quiet_ms: Size = 0, rounds_done: Size = 0 }
  claim @rounds_done <= @rounds

pub fn Search.new(after_ms: Millis, rounds: Size) -> Search { Search { after_ms, rounds } }

// Called on any sign of a ball.
pub fn Search.restart(edit self) {
  @quiet_ms = 0
  @rounds_done = 0
}

// Lets a millisecond pass, and returns true if it's time to fire the coils.
pub fn Search.step(edit self, is_parked: Bool, edit balls: Balls, edit faults: FaultLog) -> Bool {
  claim never panics

  if balls.in_play == 0 { @restart() }
  if balls.in_play == 0 or is_parked { return false }
  if @quiet_ms == 0 { balls.renew_patience() }
  if @quiet_ms < @after_ms { @quiet_ms += 1 }

  // A ball that has just been kicked isn't lost, however long the others have been quiet.
  if @quiet_ms < @after_ms or balls.awaits_eject() { return false }
  if @rounds_done == @rounds {
    if balls.wait_for_arrival() { return false }
    balls.give_up_search(edit faults)
    @restart()
    return false
  }

  @quiet_ms = 0
  @rounds_done += 1
  faults.add(:ball_search)
  true
}
