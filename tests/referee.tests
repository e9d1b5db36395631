// Matches each of a device's awards with what really happened on the simulated table, so that one
// which is doubled can't hide behind one that's withheld.
import ../design { Device }
import ../pinball { Controller }
import ../simulator { Table }

pub type Foul = doubled | lost

pub data Referee {
  number: Size,
  device: Device,

  // What the table showed a millisecond ago.
  inside: Int,
  entries: Int = 0,
  ejects: Int = 0,

  // The balls that are on their way back down, and how long it is since anything happened here.
  falling: Int = 0,
  quiet_ms: Int = 0,

  // Real events that haven't scored yet, and how many of them the switches couldn't make out.
  owed_entries: Int = 0,
  owed_ejects: Int = 0,
  doubts: Int = 0,

  // How long a new ball could still be taken for the one that was last kicked.
  doubt_left_ms: Int = 0,

  // How long the ball that was last kicked could still take to be counted out.
  leaving_ms: Int = 0,

  // The kicks since a ball last got clean away, and the balls that were left as a turn ended.
  tries: Int = 0,
  leftovers: Int = 0,
}

// The time that a contact takes to stop bouncing and be debounced, with a little to spare.
const contact_ms = 15

// Takes the awards that a tick gave, and whether it then ended the turn.
pub fn Referee.check_awards(edit self, entries: Int, ejects: Int, has_turn_ended: Bool) {
  has_failed = @tries > @owed_ejects
  @owed_entries -= entries
  @owed_ejects -= ejects
  if @owed_entries < 0 or @owed_ejects < 0 { fail Foul.doubled }
  if ejects > 0 {
    @tries = 0
    @leftovers = 0
  }

  // A turn can end with balls still due from a lock or a saucer whose kick has failed. Their ejects
  // then don't score.
  if has_turn_ended and has_failed and @number > 0 {
    @leftovers = @inside + @falling + @owed_ejects
  }
}

// Takes the table after a step, and whether the device's kicker came on for that step. An
// entry may wait while no ball is in play and one is leaving another device.
pub fn Referee.watch(
  edit self,
  sim: Table,
  controller: Controller,
  is_kicked: Bool,
  may_wait: Bool,
) {
  entered = sim.hits(:device(@device.name)) - @entries
  ejected = sim.ejects(@device.name) - @ejects
  has_left = is_kicked and @inside > 0
  fell_back = sim.balls_in(@number) - @inside - entered + Int(has_left)
  @falling += Int(has_left) - ejected - fell_back
  @inside = sim.balls_in(@number)
  @entries += entered
  @ejects += ejected
  if is_kicked {
    @follow_kick(ejected, @inside + Int(has_left) - controller.balls_in(@number))
  }

  @owed_entries += entered
  if @doubt_left_ms > 0 { @doubts += entered }
  @doubt_left_ms = max(0, @doubt_left_ms - 1)
  is_busy = is_kicked or entered > 0 or @falling > 0 or fell_back > 0
  @quiet_ms = if is_busy { 0 } else { @quiet_ms + 1 }
  is_stirred = has_left or (@leaving_ms > 0 and entered + fell_back > 0)
  @leaving_ms = if is_stirred { @device.settle_ms + contact_ms } else { max(0, @leaving_ms - 1) }
  if may_wait and @owed_entries > 0 { return }

  // What hasn't scored in good time never may.
  if @quiet_ms >= @device.settle_ms + 2 * contact_ms {
    if @owed_entries > @doubts { fail Foul.lost }
    @owed_entries = 0
  }

  if @doubt_left_ms == 0 and @quiet_ms > 2 * (@device.settle_ms + contact_ms) {
    @write_off_eject()
    @doubts = 0
  }
}

// Only the latest kick can score. A ball that hasn't been counted yet is as doubtful as a later
// one.
fn Referee.follow_kick(edit self, ejected: Int, uncounted: Int) {
  expect @falling + ejected <= 1
  if @owed_entries > @doubts + uncounted { fail Foul.lost }
  @write_off_eject()
  @tries += 1
  @owed_ejects = ejected
  @doubts = @owed_entries
  @doubt_left_ms = @device.eject_ms + @device.settle_ms + contact_ms
}

fn Referee.write_off_eject(edit self) {
  if @owed_ejects > @doubts {
    if @leftovers == 0 { fail Foul.lost }
    @leftovers -= 1
    @tries = 0
  }

  @owed_ejects = 0
}
