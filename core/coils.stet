// Queues pulses until their coils have rested and cooled, and the shared supply has room for them.
// Nothing here is trusted with a coil's safety, which is up to Drivers.
import ./bits { Bit, has_bit, mask_of, pop_bit }
import ./drivers { Drivers, Limits, Milliamps, Millis }
import ./faults { FaultLog }

pub type Coils { pub readonly drivers: Drivers, queue: Queue }
  claim every coil in 0..64 {
    if has_bit(@queue.running, coil) { @drivers.windings[coil].on_ms > 0 }
  }

// A coil is in the queue at most once, so the queue can't overflow however much is asked of it.
type Queue {
  usual_ms: [Millis; 64],

  // How long each coil's pulse will last, or what's left of it once it has started.
  pulse_ms: [Millis; 64] = [1; 64],
  order: [Bit; 64] = [0; 64],
  size: Int = 0,
  waiting: u64 = 0,
  running: u64 = 0,

  // The waiting or running coils that will stay on until they're released.
  held: u64 = 0,

  // The waiting coils that have been reported as too hot.
  reported: u64 = 0,
} where 0 <= size <= 64
  claim every at in 0..@size { has_bit(@waiting, @order[at]) }
  claim every at in 0..@size {
    every earlier in 0..at { @order[earlier] != @order[at] }
  }

pub fn Coils.new(limits: [Limits; 64], usual_ms: [Millis; 64], supply_ma: Milliamps) -> Coils {
  Coils { drivers: Drivers.new(limits, supply_ma), queue: Queue { usual_ms } }
}

// Asks for a pulse of the coil's usual length.
pub fn Coils.pulse(edit self, coil: Bit) { @queue.add(coil, @queue.usual_ms[coil]) }

pub fn Coils.pulse_for(edit self, coil: Bit, ms: Millis) { @queue.add(coil, ms) }

pub fn Coils.hold(edit self, coil: Bit) {
  @pulse(coil)
  @queue.held |= mask_of(coil)
}

// Switches coils off, and forgets any pulses that they were waiting for.
pub fn Coils.release(edit self, coils: u64) {
  @queue.running &= ~coils
  @queue.held &= ~coils
  @queue.remove(coils)
}

pub fn Coils.release_holds(edit self) { @release(@queue.held) }

pub fn Coils.is_waiting(self, coil: Bit) -> Bool { has_bit(@queue.waiting, coil) }

pub fn Coils.is_running(self, coil: Bit) -> Bool { has_bit(@queue.running, coil) }

// Whether a pulse began in the last step.
pub fn Coils.has_just_begun(self, coil: Bit) -> Bool { @drivers.windings[coil].on_ms == 1 }

// Lets a millisecond pass, and returns the coils that are on for it.
pub inline fn Coils.step(edit self, edit faults: FaultLog) -> u64 {
  claim never panics

  // A pulse only begins if it was waiting.
  claim every coil in 0..64 {
    if has_bit(result, coil) {
      old @drivers.windings[coil].on_ms > 0 or (old self).is_waiting(coil)
    }
  }

  if @queue.waiting != 0 { @queue.start_pulses(@drivers, edit faults) }
  on = @drivers.step(@queue.running)
  @queue.end_pulses(on, edit faults)
  on
}

// A request for a coil that's already waiting or on is part of that pulse.
fn Queue.add(edit self, coil: Bit, ms: Millis) {
  claim never panics

  if has_bit(@waiting | @running, coil) { return }
  proof pigeonhole_in_range(@order[..@size] + [coil], each => each, 0, 64)
  if @size == 64 { panic("a coil is in the queue at most once") }
  @order[@size] = coil
  @size += 1
  @waiting |= mask_of(coil)
  @pulse_ms[coil] = ms
}

fn Queue.remove(edit self, coils: u64) {
  var kept = 0
  for at in 0..@size {
    invariant every i in at..@size { @order[i] == old @order[i] }

    // The coils that have been kept are still waiting, and none of them is in the queue twice.
    invariant every i in 0..kept {
      has_bit(@waiting, @order[i]) and not has_bit(coils, @order[i])
    }

    invariant every i in 0..kept {
      every j in 0..i { @order[j] != @order[i] } and every j in at..@size { @order[j] != @order[i] }
    }

    if has_bit(coils, @order[at]) { continue }
    @order[kept] = @order[at]
    kept += 1
  }

  @size = kept
  @waiting &= ~coils
  @reported &= ~coils
}

// Starts waiting pulses, oldest first. One that's only short of power keeps its turn, so that small
// coils can't starve a big one. But it's passed if it's waiting for a held coil, which may be on
// for as long as the player likes.
fn Queue.start_pulses(edit self, drivers: Drivers, edit faults: FaultLog) {
  claim every coil in 0..64 {
    if has_bit(@running, coil) { has_bit(old @running, coil) or has_bit(old @waiting, coil) }
  }

  var load_ma: Int = drivers.load_ma, held_ma = total_draw_ma(drivers, @held & @running)
  var started: u64 = 0
  for coil in @order[..@size] {
    invariant every each in 0..64 {
      if has_bit(started, each) { has_bit(@waiting, each) }
    }

    winding = drivers.windings[coil]
    if winding.on_ms > 0 or winding.rest_left_ms > 0 { continue }
    if winding.is_too_hot_for(min(@pulse_ms[coil], winding.limits.max_on_ms)) {
      if not has_bit(@reported, coil) { faults.add(:too_hot(coil)) }
      @reported |= mask_of(coil)
      continue
    }

    draw_ma = winding.limits.draw_ma
    if held_ma + draw_ma > drivers.supply_ma { continue }
    if load_ma + draw_ma > drivers.supply_ma { break }
    load_ma += draw_ma
    if has_bit(@held, coil) { held_ma += draw_ma }
    started |= mask_of(coil)
  }

  @running |= started
  if started != 0 { @remove(started) }
}

fn Queue.end_pulses(edit self, on: u64, edit faults: FaultLog) {
  var refused = @running & ~on
  while pop_bit(edit refused) is some(coil) { faults.add(:cut_off(coil)) }
  @held &= on | @waiting
  @running &= on

  var timed = @running & ~@held
  while pop_bit(edit timed) is some(coil) {
    if @pulse_ms[coil] > 1 { @pulse_ms[coil] -= 1 } else { @running &= ~mask_of(coil) }
  }
}

fn total_draw_ma(drivers: Drivers, coils: u64) -> Int {
  claim 0 <= result <= 64 << 32

  var left = coils, total = 0
  while pop_bit(edit left) is some(coil) {
    invariant 0 <= total <= (64 - left.count_ones()) * (1 << 32)

    total += drivers.windings[coil].draw_ma()
  }

  total
}
