// Follows one device that holds balls, such as the trough, a lock or a saucer. It counts them by
// its switches, and kicks out those that it isn't told to keep until they've really gone.
//
// The balls are accounted for here. Each of the parts in holder/ keeps one of the clocks that say
// when the switches can be believed.
import ./drivers { Millis }
import ./holder/arrival { Arrival }
import ./holder/chatter { Chatter }
import ./holder/counter { Counter }
import ./holder/departure { Departure }
import ./holder/power_up { PowerUp }
import ./kick { Kick, Tries }

pub data Timing {
  // The longest debounce time of the device's switches.
  debounce_ms: Millis,
  settle_ms: Millis,
  eject_ms: Millis,
  max_tries: Tries,
  jam_pause_ms: Millis,
  stuck_ms: Millis,
}

// The longest that a ball which comes or goes can take to stop bouncing and be debounced.
pub fn Timing.lag_ms(self) -> Size { @settle_ms + @debounce_ms + 1 }

// Time enough for a switch to be brushed and settle, and for a ball then to land and be believed.
fn Timing.patience_ms(self) -> Size { @lag_ms() + @settle_ms + @lag_ms() }

// How long the switches have to keep changing to be reported as chattering.
fn Timing.too_long_ms(self) -> Size { @settle_ms + @stuck_ms }

pub type Event =
  // A new ball has come in. Only this and `ejected` can score.
  | entered
  // A ball is off the switches, but may yet come back.
  | left
  | fell_back
  | ejected
  // A ball has got away that was already due to leave before this turn.
  | ejected_late
  // A ball has gone without being kicked.
  | escaped
  // The switches show a ball that can't be one of those installed.
  | extra
  // The switches haven't been still for so long that one must be faulty.
  | chattering
  | needs_kick
  | kick_failed
  | jammed

// Whether there's a ball elsewhere that could be the one that has just come in.
pub type Source = available | unsure | exhausted

pub type Holder {
  pub readonly timing: Timing,
  pub readonly counter: Counter,
  chatter: Chatter,
  pub readonly power_up: PowerUp,
  arrival: Arrival,
  pub readonly kick: Kick,
  pub readonly departure: Departure = Departure.new(),

  // The balls that have been counted in, and how many of them it has been told to keep.
  pub readonly held: Size = 0,
  pub readonly kept: Size = 0,

  // The balls that have left and aren't yet known to have got away. They count as in play.
  pub readonly away: Size = 0,

  // How many of the balls that are due to leave, or are away, were so before this turn. The
  // switches can't tell balls apart, so these are taken to be the first that are ejected.
  pub readonly overdue: Size = 0,

  // It has been reported as chattering, so nothing waits for it. That lasts until it has settled
  // with no ball away.
  pub readonly is_set_aside: Bool = false,
}
  claim if @departure.has_passed_exit { @kick.phase == :watching }
  claim @kept + @overdue <= @held + @away <= 1 << 56
  claim every pub method except [step, start_turn] { @overdue == old @overdue }

pub fn Holder.new(timing: Timing) -> Holder {
  claim result.held == 0 and result.away == 0

  Holder {
    timing,
    counter: Counter.new(timing.settle_ms),
    chatter: Chatter.new(timing.too_long_ms()),
    power_up: PowerUp.new(timing.lag_ms()),
    arrival: Arrival.new(timing.settle_ms, timing.patience_ms()),
    kick: Kick.new(timing.max_tries, timing.jam_pause_ms),
  }
}

// Whether the balls that it has to eject can't be relied on to come.
pub fn Holder.is_blocked(self) -> Bool {
  @kick.is_jammed() or (@is_set_aside and not @counter.is_settled() and not @may_be_leaving())
}

// Whether its switches have settled, and show just the balls that are counted here.
pub fn Holder.is_steady(self) -> Bool { @counter.is_settled() and @counter.balls() == @held }

// Whether its switches may be behind the balls, though they seem to have settled.
pub fn Holder.is_lagging(self) -> Bool { @power_up.is_waiting() or @departure.is_waiting() }

// Whether a kick has disturbed the switches, which haven't yet settled to show if its ball has
// gone.
pub fn Holder.may_be_leaving(self) -> Bool {
  @kick.phase == :watching
    and @held > 0
    and @away == 0
    and (not @counter.is_settled() or @is_lagging())
}

// Whether a ball that's still counted here may already be somewhere else.
pub fn Holder.may_be_short(self) -> Bool {
  @counter.balls() < @held or (@held > 0 and @is_lagging()) or @may_be_leaving()
}

// Whether a ball that isn't counted here may have come in. That's so from the first reading that
// shows it, until it's counted or hasn't been seen for settle_ms.
pub fn Holder.may_be_arriving(self) -> Bool {
  @shows_new_ball(max(@counter.closed, @arrival.most_closed))
}

// Whether this many closed switches would show a ball that isn't counted here.
fn Holder.shows_new_ball(self, closed: Size) -> Bool { @counter.balls_for(closed) > @held }

// Whether a ball that's about to be reported missing may be the one that's coming in here.
pub fn Holder.is_worth_waiting_for(self) -> Bool {
  @may_be_arriving() and not @chatter.is_reported() and @arrival.has_patience()
}

pub fn Holder.to_eject(self) -> Size { max(0, @held - @kept) }

pub fn Holder.seems_empty(self) -> Bool { @held == 0 and @is_steady() }

// The balls in its care, from when they enter until they're known to be gone.
pub spec fn Holder.charges(self) -> Int { @held + @away }

// A device is only jammed, or pausing for a jam, while it has a ball that it can't get rid of.
spec fn Holder.has_no_stale_jam(self) -> Bool {
  if @kick.is_jammed() or @kick.phase == :pausing { @charges() > @kept }
}

// Its balls that are off the switches, whether or not they've been counted out yet.
pub fn Holder.unseated(self) -> Int { @away + max(0, @held - @counter.balls()) }

// Takes the number of closed switches, whenever any of them changes.
pub fn Holder.sense(edit self, closed: Size) {
  @note_arrival(max(@counter.closed, closed))
  @counter.sense(closed)
  @departure.sense_move()
}

// A switch has a pending reading. Within eject_ms of a kick that may be the ball leaving or falling
// back, so the verdict waits for it to stop bouncing and be debounced. Later readings don't put it
// off again, so noise can't do that for ever. It takes the number of switches that are closed or
// closing.
pub fn Holder.sense_pending(edit self, closed: Size) {
  claim if closed - @counter.extra > @held { @may_be_arriving() }

  @note_arrival(closed)
  if @kick.phase == :watching and @kick.left_ms > 0 { @departure.wait(@timing.lag_ms()) }
}

fn Holder.note_arrival(edit self, closed: Size) {
  if @shows_new_ball(closed) { @arrival.remember(closed) }
}

pub fn Holder.sense_exit(edit self) {
  if @kick.phase == :watching { @departure.sense_exit() }
}

pub fn Holder.keep_one(edit self) {
  if @kept + @overdue < @held + @away { @kept += 1 }
}

// Lets go of a ball that was being kept, and returns false if there's none.
pub fn Holder.release_one(edit self) -> Bool {
  if @kept == 0 { return false }
  @kept -= 1
  true
}

pub fn Holder.release_all(edit self) { @kept = 0 }

pub fn Holder.start_turn(edit self) { @overdue = @held + @away - @kept }

pub fn Holder.set_aside(edit self) { @is_set_aside = true }

pub fn Holder.call_off_kick(edit self) { @kick.call_off() }

pub fn Holder.recount(edit self) { @counter.recount() }

pub fn Holder.renew_patience(edit self) { @arrival.renew_patience() }

// A report has been put off for a millisecond. Noise and brushes wear out the patience, so that
// they can't do that for ever.
pub fn Holder.spend_patience(edit self) {
  // However long a ball bounces, it's waited for until the switches settle or are reported.
  claim if (old self).is_worth_waiting_for() and not @is_steady() { @is_worth_waiting_for() }

  if @is_worth_waiting_for() { @arrival.spend_patience(@is_steady()) }
}

// Lets a millisecond pass. If several things have happened, the rest come out in later calls.
pub fn Holder.step(edit self, source: Source, is_kick_waiting: Bool) -> Event? {
  claim never panics
  claim @held
    == old @held + match result {
      some(:entered) | some(:fell_back) => 1
      some(:left) => -1
      else => 0
    }

  claim if @held > old @held { source == :available }

  // A ball belongs to this device from when it scores for entering until it's known to be gone.
  // Leaving, falling back and being kicked again don't change that, so they can't score.
  claim @held + @away
    == old @held + old @away + match result {
      some(:entered) => 1
      some(:ejected) | some(:ejected_late) | some(:escaped) => -1
      else => 0
    }

  claim if result == :entered { old @away == 0 }

  // No eject scores until every ball from an earlier turn has gone, and after that each one does.
  claim if result == :ejected { old @overdue == 0 }
  claim @overdue == match result {
    some(:ejected_late) => old @overdue - 1
    some(:escaped) => min(old @overdue, @charges() - @kept)
    else => old @overdue
  }

  // A ball that has left isn't marked as gone while it still has time to fall back, or may be
  // landing.
  claim if (result == :ejected or result == :ejected_late) and not old @departure.has_passed_exit {
    old @kick.left_ms <= 1
      and old @departure.wait_left_ms <= 1
      and old @power_up.wait_left_ms <= 1
      and old @counter.settle_left_ms <= 1
  }

  claim @departure.wait_left_ms >= old @departure.wait_left_ms - 1
  claim @power_up.wait_left_ms >= old @power_up.wait_left_ms - 1
  claim if old @kick.phase == :watching {
    result != :escaped and (@kick.phase != :watching or @kick.left_ms >= old @kick.left_ms - 1)
  }

  claim if old @kick.phase == :queued and @kick.phase != :queued {
    not is_kick_waiting and @kick.phase == :watching and @kick.left_ms == @timing.eject_ms
  }

  // A failure leaves the ball due to be ejected, and an idle device kicks any ball that's due.
  claim if result == :kick_failed or result == :jammed { @to_eject() == (old self).to_eject() > 0 }
  claim if result == :kick_failed and not @kick.is_jammed() { @kick.phase == :idle }
  claim if old (@kick.phase == :idle and @is_steady() and @away == 0 and @to_eject() > 0) {
    result == :needs_kick
  }

  claim if (old self).has_no_stale_jam() { @has_no_stale_jam() }

  @run_clocks(is_kick_waiting)
  if @departure.has_passed_exit { return @follow_exit() }
  if not @counter.is_settled() { return @wait_to_settle() }
  @end_chatter()
  if @counter.balls() < @held { return @count_out() }
  if @counter.balls() > @held { return @count_in(source) }
  if not @power_up.is_over { @power_up.try_to_end() }
  @eject()
}

// Most are stopped in most ticks. They're tested here, since a part that's stepped is written back
// whether or not it has changed, which slows a tick by a tenth.
fn Holder.run_clocks(edit self, is_kick_waiting: Bool) {
  if not @counter.is_settled() { @counter.step() }
  if @power_up.is_waiting() { @power_up.step() }
  if @departure.is_waiting() { @departure.step() }
  if @kick.phase != :idle { @kick.step(is_kick_waiting, @timing.eject_ms) }
  @arrival.step()
}

fn Holder.wait_to_settle(edit self) -> Event? {
  // The switches may never show whether the kick worked. It most likely did, and the ball can't be
  // counted anywhere else until it has been counted out here.
  if @is_set_aside and @may_be_leaving() { return @count_out() }
  if @chatter.step() { :chattering } else { none }
}

fn Holder.end_chatter(edit self) {
  @chatter.end()
  if @away == 0 { @is_set_aside = false }
}

// The exit switch is believed without waiting for the count, which stays the same if the ball comes
// in again before the switches have settled.
fn Holder.follow_exit(edit self) -> Event? {
  if @away == 0 and @held > 0 {
    @counter.unsettle()
    return @count_out()
  }

  @judge_kick()
}

fn Holder.count_out(edit self) -> Event {
  proved require @held > 0

  @held -= 1
  @away += 1
  :left
}

fn Holder.count_in(edit self, source: Source) -> Event? {
  proved require @counter.balls() > @held

  match source {
    :unsure => none
    :exhausted => {
      @counter.write_off_one()
      :extra
    }
    :available => {
      @held += 1
      if @away == 0 { return :entered }
      @away -= 1
      :fell_back
    }
  }
}

// With a steady count, sees the last kick or escape through, and then asks for any kick that's due.
fn Holder.eject(edit self) -> Event? {
  if @kick.phase == :watching {
    return if @kick.is_due_a_verdict() and not @is_lagging() { @judge_kick() } else { none }
  }

  if @away > 0 { return @mark_gone(:escaped) }
  if @kick.phase != :idle or @to_eject() == 0 { return none }
  @kick.ask()
  @departure.forget_moves()
  :needs_kick
}

fn Holder.judge_kick(edit self) -> Event? {
  @departure.forget_moves()
  if @away > 0 {
    @kick.reset()
    if @overdue == 0 { return @mark_gone(:ejected) }
    @overdue -= 1
    return @mark_gone(:ejected_late)
  }

  if @to_eject() == 0 {
    @kick.stop()
    return none
  }

  match @kick.note_failure() {
    :failed => :kick_failed
    :jammed => :jammed
  }
}

// A ball that was away is known not to be coming back.
fn Holder.mark_gone(edit self, event: Event) -> Event {
  proved require @away > 0

  @away -= 1
  @kept = min(@kept, @held + @away)
  @overdue = min(@overdue, @held + @away - @kept)

  // With no ball left to get rid of, the next one starts afresh.
  if @kept == @held + @away { @kick.forget_failures() }
  event
}
