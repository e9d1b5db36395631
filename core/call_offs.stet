// Every reason to call off a pulse that's waiting for a device's kicker. The pulse is either the
// device's own kick, which it asks for again when it can, or a search's, which is dropped.
part of machine

// Called once the device has had this tick's readings.
inline fn Machine.call_off_unsafe_kick(edit self, device: Size) {
  proved require @is_sound() and device < @kickers.size

  if @coils.is_waiting(@kickers[device]) and @is_kick_unsafe(device) { @call_off_kick(device) }
}

fn Machine.is_kick_unsafe(self, device: Size) -> Bool {
  proved require @is_sound() and device < @kickers.size

  // A ball that was kicked too soon could join those that a slower device has yet to count.
  if @balls.is_powering_up() { return true }

  // Where a kept ball could be thrown out in place of one that has gone, one reading is enough.
  holder = @balls.holders[device]
  if holder.kept > 0 and @switches.is_opening(device) { return true }

  // If the device didn't ask for the pulse, the search did.
  if holder.kick.phase != :queued { return not holder.seems_empty() }

  // A ball that's off its switch may have gone, though it isn't counted out yet.
  holder.to_eject() == 0 or holder.counter.balls() < holder.held
}

// No ball is served into a busy lane.
pub inline fn Machine.hold_back_trough(edit self) {
  proved require @is_sound()

  claim never panics
  claim if @launcher is some(launcher) and launcher.lane.is_busy {
    not @coils.is_waiting(@kickers[trough])
  }

  launcher = @launcher else return
  if launcher.lane.is_busy and @coils.is_waiting(@kickers[trough]) { @call_off_kick(trough) }
}

fn Machine.call_off_kick(edit self, device: Size) {
  proved require @is_sound() and device < @kickers.size

  @coils.release(mask_of(@kickers[device]))
  @balls.call_off_kick(device)
}
