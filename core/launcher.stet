// Follows the ball in the launcher's lane, and if it's to be launched, pulses the coil until it has
// really gone.
import ../design as designs { Design, Millis }
import ./bits { Bit, mask_of }
import ./checks { Problem, find_switch }
import ./coils { Coils }
import ./faults { FaultLog }
import ./kick { Kick }
import ./lane { Lane }
import ./switches { Reading }
import ./turn { Launches }

pub type Launcher {
  // The numbers of the lane's switch and the button, and the coil's output.
  pub readonly switch: Size,
  pub readonly button: Size?,
  pub readonly coil: Bit?,
  launch_after_ms: Millis,
  pub readonly lane: Lane,

  // The button has been pressed in this tick.
  is_pressed: Bool = false,

  // The trough has kicked a ball, which is taken to be the next that closes the lane.
  awaits_serve: Bool = false,

  // These are about the ball that has made the lane busy, and start afresh when it's clear.
  is_due: Bool = false,
  pub readonly kick: Kick,
}

pub fn Launcher.new(design: Design, settings: designs.Launcher) -> Launcher fails Problem {
  Launcher {
    switch: find_switch(design, settings.lane),
    button: settings.button.map(name => find_switch(design, name)),
    coil: settings.coil?.output,
    launch_after_ms: settings.launch_after_ms,
    lane: Lane.new(settings.clear_ms),
    kick: Kick.new(settings.max_tries, settings.jam_pause_ms),
  }
}

pub fn Launcher.sense_press(edit self) { @is_pressed = true }

pub fn Launcher.sense_serve(edit self) { @awaits_serve = true }

// Lets a millisecond pass, before the coils do.
pub fn Launcher.step(
  edit self,
  reading: Reading,
  launches: Launches,
  now_ms: Size,
  edit coils: Coils,
  edit faults: FaultLog,
) {
  // It only asks for a pulse for a press while the lane is stuck, or for a ball that's due to be
  // launched and has closed the lane for long enough.
  claim if @has_pulse_in(coils) and not @has_pulse_in(old coils) {
    (reading == :stuck and old @is_pressed)
      or (reading == :closed and @is_due and now_ms - @lane.changed_at_ms >= @launch_after_ms)
  }

  claim if reading == :open and old @lane.reading != :open { not @has_pulse_in(coils) }

  // No ball becomes due without a press or the turn's say, and none inherits that from the last.
  claim if @is_due and not old @is_due { old @is_pressed or launches != :no_ball }
  claim if @coil is not none and not @lane.is_busy { not @is_due and not @kick.is_jammed() }

  // However its launches fail, a ball that's due stays so while the lane is busy.
  claim if old @is_due and @lane.is_busy { @is_due }

  has_changed = @lane.step(reading, now_ms)
  is_pressed = replace(edit @is_pressed, false)
  coil = @coil else return

  // A launch has clear_ms from when its pulse began, which was a millisecond before this sees it.
  @kick.step(coils.is_waiting(coil), @lane.clear_ms - 1)

  // A waiting pulse was meant for the lane as it was. Even a search's is called off, since it could
  // launch a ball that's to wait for the player.
  if has_changed and coils.is_waiting(coil) {
    coils.release(mask_of(coil))
    @kick.call_off()
  }

  if not @lane.is_busy {
    @is_due = false
    @kick.reset()
  }

  if reading == :stuck and is_pressed { coils.pulse(coil) }
  if reading != :closed { return }
  is_served = replace(edit @awaits_serve, false)
  if is_pressed or launches == :every_ball or (launches == :served_ball and is_served) {
    @is_due = true
  }

  if @kick.is_due_a_verdict() or (@kick.phase == :watching and has_changed) {
    faults.add(match @kick.note_failure() {
      :failed => :launch_failed
      :jammed => :launcher_jammed
    })
  }

  // A request for a coil that's still on would be part of that pulse, and not a new try.
  has_settled = now_ms - @lane.changed_at_ms >= @launch_after_ms
  if @kick.phase == :idle and @is_due and has_settled and not coils.is_running(coil) {
    coils.pulse(coil)
    @kick.ask()
  }
}

spec fn Launcher.has_pulse_in(self, coils: Coils) -> Bool {
  @coil is some(coil) and coils.is_waiting(coil)
}
