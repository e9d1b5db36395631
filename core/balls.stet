// The ledger that says where every ball must be: held by a device, in play or missing.
import ./faults { FaultLog }
import ./holder { Event, Holder, Source, Timing }
import ./parts { trough }

pub type BallCount = Int where 1 <= it < 1 << 32

// What has become of the last ball to enter a device. Until it's locked, this holds the device, and
// after that how many balls the device was then keeping.
pub type Newcomer = nobody | unlocked(Size) | locked(Size)

pub type Balls {
  pub readonly installed: BallCount,
  pub readonly holders: List<Holder>,
  pub readonly in_play: Size = 0,
  pub readonly missing: Size,

  // Every ball is missing at power-up, which isn't a fault until the devices have been counted.
  pub readonly is_first_count_done: Bool = false,

  // One of the balls in play has been in a shooter lane since power-up, and no game has taken it.
  pub readonly has_ball_waiting: Bool = false,
  pub readonly newcomer: Newcomer = :nobody,
}
  claim @holders.sum(holder => holder.held) + @in_play + @missing == @installed
  claim if @has_ball_waiting { @in_play > 0 }
  claim if @newcomer is :unlocked(device) { device < @holders.size }
  claim every method except [step] { @has_same_charges(old self) }

// No device has taken in a new ball, or seen the last of one.
pub spec fn Balls.has_same_charges(self, before: Balls) -> Bool {
  @holders.size == before.holders.size and every device in 0..@holders.size {
    @holders[device].charges() == before.holders[device].charges()
  }
}

pub fn Balls.new(installed: BallCount, timings: [Timing]) -> Balls {
  claim result.installed == installed

  Balls { installed, holders: timings.map(timing => Holder.new(timing)), missing: installed }
}

pub fn Balls.held(self) -> Int {
  claim result + @in_play + @missing == @installed

  @holders.sum(holder => holder.held)
}

// The balls in play that could turn up in a device.
fn Balls.rolling(self) -> Int { @in_play - Int(@has_ball_waiting) }

// The balls that are in play, or will be once they've been ejected. One in a jammed or chattering
// lock isn't waited for, but nothing could stand in for the trough.
pub fn Balls.expected(self) -> Size {
  claim never panics

  var count = @in_play
  for device, holder in @holders {
    invariant count <= @in_play + @holders[..device].sum(each => each.held)

    if device == trough or not holder.is_blocked() { count += holder.to_eject() }
  }

  count
}

pub fn Balls.sense(edit self, device: Size, closed: Size) { @holders[device].sense(closed) }

pub fn Balls.sense_pending(edit self, device: Size, closed: Size) {
  @holders[device].sense_pending(closed)
}

// An exit switch can't tell one ball from another, so it only confirms a kick if no other ball
// could have closed it. Otherwise the kick is judged by its time, as if there were no such switch.
pub fn Balls.sense_exit(edit self, device: Size) {
  // When it's believed, every ball but one is sitting on some device's switch.
  claim if @holders[device].departure.has_passed_exit
      and not old @holders[device].departure.has_passed_exit {
    (old @holders).sum(holder => min(holder.held, holder.counter.balls())) == @installed - 1
  }

  if @is_only_loose_ball_from(device) { @holders[device].sense_exit() }
}

// A missing ball may roll out at any time, and one that another device has just kicked may be on
// its way before that device's switches say so.
fn Balls.is_only_loose_ball_from(self, device: Size) -> Bool {
  if @holders[device].unseated() != 1 or @in_play + @missing != @holders[device].away {
    return false
  }

  for other, holder in @holders {
    if other != device and (holder.kick.phase == :watching or not holder.is_steady()) {
      return false
    }
  }

  true
}

// Lets a millisecond pass for one device.
pub fn Balls.step(edit self, device: Size, is_kick_waiting: Bool, edit faults: FaultLog) -> Event? {
  proved require device < @holders.size

  claim never panics
  claim @installed == old @installed
  claim every other in 0..@holders.size {
    other == device or @holders[other] == old @holders[other]
  }

  claim @holders[device].charges() - (old @holders[device]).charges() == match result {
    some(:entered) => 1
    some(:ejected) | some(:ejected_late) | some(:escaped) => -1
    else => 0
  }

  claim if result == :ejected { old @holders[device].overdue == 0 }

  // No device loses a ball. One is only found at power-up, or when none in play could explain it.
  spec is_first = old (not @is_first_count_done and not @holders[device].power_up.is_over)
  claim @missing == old @missing
    or (@missing == old @missing - 1 and (is_first or (old self).rolling() == 0))

  // A ball that has been in a device since power-up is never taken for one that's in play.
  claim if is_first and old @missing > 0 { @in_play >= old @in_play }

  source = if @holders[device].counter.balls() > @holders[device].held {
    @source()
  } else {
    :unsure
  }

  event = try @holders[device].step(source, is_kick_waiting)
  match event {
    :entered | :fell_back => {
      if event == :entered { @newcomer = :unlocked(device) }
      if device == trough and event == :entered { @holders[device].keep_one() }
      is_rolling = @in_play > Int(@has_ball_waiting)
      may_be_in_play = is_rolling and (@is_first_count_done or @holders[device].power_up.is_over)
      if may_be_in_play or @missing == 0 {
        @in_play -= 1
        if @in_play == 0 { @has_ball_waiting = false }
      } else {
        @missing -= 1
        if @is_first_count_done { faults.add(:ball_found) }
      }
    }
    :left => @in_play += 1
    :escaped => faults.add(:ball_escaped(device))
    :extra => faults.add(:extra_ball(device))
    :chattering => {
      faults.add(:chattering(device))
      if device != trough { @holders[device].set_aside() }
    }
    :kick_failed => faults.add(:eject_failed(device))
    :jammed => faults.add(:jammed(device))
    :ejected | :ejected_late | :needs_kick => {}
  }

  event
}

// A ball can reach one device before another has settled enough to say that it has gone.
fn Balls.source(self) -> Source {
  claim if result == :available { @in_play + @missing > 0 }

  if @rolling() > 0 { return :available }
  if @is_any_short() { return :unsure }
  if @in_play + @missing > 0 { :available } else { :exhausted }
}

fn Balls.is_any_short(self) -> Bool { @holders.any(holder => holder.may_be_short()) }

// Another ball that has just been kicked can close a switch before it's counted out.
pub fn Balls.has_in_play(self, count: Size) -> Bool {
  @in_play == count and not @holders.any(holder => holder.may_be_leaving())
}

pub fn Balls.is_steady(self) -> Bool { @holders.all(holder => holder.is_steady()) }

pub fn Balls.awaits_count(self) -> Bool {
  @holders.any(holder => not holder.is_steady() and not holder.is_set_aside)
}

pub fn Balls.awaits_eject(self) -> Bool {
  @holders.any(holder => holder.away > 0 and not holder.is_set_aside)
}

pub spec fn Balls.awaits_arrival(self) -> Bool {
  any holder in @holders { holder.is_worth_waiting_for() }
}

// Called in each millisecond that a ball is due to be reported missing. Returns true if that has to
// wait, because the ball may have just come into a device.
pub fn Balls.wait_for_arrival(edit self) -> Bool {
  claim result == (old self).awaits_arrival()
  claim result or identical(self, old self)

  if not @holders.any(holder => holder.is_worth_waiting_for()) { return false }
  for edit holder in @holders { holder.spend_patience() }
  true
}

pub fn Balls.renew_patience(edit self) {
  for edit holder in @holders { holder.renew_patience() }
}

// Whether a device still has time to show the balls that it had at power-up.
pub fn Balls.is_powering_up(self) -> Bool { @holders.any(holder => holder.power_up.is_waiting()) }

pub fn Balls.finish_first_count(edit self, is_lane_closed: Bool, edit faults: FaultLog) {
  // A closed lane accounts for just one ball, and only if the count is short.
  claim if @is_first_count_done and not old @is_first_count_done {
    @in_play == old @in_play + Int(is_lane_closed and old @missing > 0)
  }

  claim if @is_first_count_done and not old @is_first_count_done and old @missing > 0 {
    not @awaits_arrival()
  }

  if @is_first_count_done or @awaits_count() or @holders.any(holder => holder.is_lagging()) {
    return
  }

  if @missing > 0 and @wait_for_arrival() { return }
  @is_first_count_done = true
  if @missing > 0 and is_lane_closed {
    @missing -= 1
    @in_play += 1
    @has_ball_waiting = true
  }

  if @missing > 0 { faults.add(:balls_missing(@missing)) }
}

pub fn Balls.sense_empty_lanes(edit self) { @has_ball_waiting = false }

// A ball that's still on its way home from the last game would be taken for the player's, and so
// would an eject that's still to be confirmed.
pub fn Balls.is_ready_for_game(self) -> Bool {
  if not @is_first_count_done or @awaits_eject() { return false }
  if @has_ball_waiting { @expected() == 1 } else { @expected() == 0 and @holders[trough].kept > 0 }
}

// Something has hit a switch. If no ball that's known of could have, a missing one is back.
pub fn Balls.sense_playfield(edit self, edit faults: FaultLog) {
  if @in_play == 0
      and @missing > 0
      and @is_first_count_done
      and @is_steady()
      and not @is_any_short() {
    @missing -= 1
    @in_play += 1
    faults.add(:ball_found)
  }
}

pub fn Balls.give_up_search(edit self, edit faults: FaultLog) {
  proved require not @awaits_arrival()

  claim @in_play == 0 and @missing == old @missing + old @in_play

  faults.add(:balls_missing(@in_play))
  @missing += @in_play
  @in_play = 0
  @has_ball_waiting = false

  // If an extra ball was taken out by hand, the one that's missed may still be in that device.
  for edit holder in @holders { holder.recount() }
}

// A waiting ball becomes the player's. Those that are already due to leave a device aren't this
// turn's, so their ejects won't score.
pub fn Balls.start_turn(edit self) {
  claim every holder in @holders { holder.overdue + holder.kept == holder.charges() }

  @has_ball_waiting = false
  for edit holder in @holders { holder.start_turn() }
}

pub fn Balls.call_off_kick(edit self, device: Size) { @holders[device].call_off_kick() }

// An entry brings one ball to lock, however many rules ask for that.
pub fn Balls.lock_newcomer(edit self) {
  :unlocked(device) = @newcomer else return
  @holders[device].keep_one()
  @newcomer = :locked(@holders[device].kept)
}

// Each of these two starts a ball on its way into play, and returns false if it has none to send.
pub fn Balls.serve(edit self) -> Bool { @holders[trough].release_one() }

pub fn Balls.unlock_one(edit self) -> Bool {
  for device in trough + 1..@holders.size {
    if not @holders[device].is_blocked() and @holders[device].release_one() { return true }
  }

  false
}

pub fn Balls.unlock_all(edit self) {
  for device in trough + 1..@holders.size { @holders[device].release_all() }
}
