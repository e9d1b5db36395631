// The hardware's side of the controller, which knows nothing of games.
part call_offs

import ../design { Coil, Design }
import ./balls { Balls }
import ./bits { Bit, mask_of, pop_bit }
import ./blockage { Blockage }
import ./checks { Problem, check_hardware }
import ./coils { Coils }
import ./drivers { Drivers, Limits, Millis }
import ./faults { FaultLog }
import ./holder { Event, Timing }
import ./launcher { Launcher }
import ./parts { Parts, trough }
import ./search { Search }
import ./switches { Switches }
import ./turn { Launches }

pub data Machine {
  now_ms: Size = 0,
  switches: Switches,
  coils: Coils,
  balls: Balls,
  kickers: List<Bit>,
  launcher: Launcher?,
  blockage: Blockage,
  search: Search,
  search_coils: u64,
  faults: FaultLog,
}

// Its parts agree on how many devices there are, and the launcher's lane is one of its switches.
pub spec fn Machine.is_sound(self) -> Bool {
  @kickers.size > 0
    and @kickers.size == @balls.holders.size == @switches.devices()
    and if @launcher is some(launcher) { launcher.switch < @switches.wires.size }
}

pub spec fn Machine.is_lane_busy(self) -> Bool {
  @is_sound()
    and @launcher is some(launcher)
    and (launcher.lane.is_busy or @switches.read_lane(launcher.switch) == :closed)
}

// The output of the coil that a part kicks with.
pub spec fn kicker_of(design: Design, part: Int) -> Bit? {
  if part == trough {
    design.trough.kicker.output
  } else if 1 <= part <= design.devices.size {
    design.devices[part - 1].kicker.output
  } else {
    design.launcher?.coil?.output
  }
}

pub spec fn Machine.has_kickers_of(self, design: Design) -> Bool {
  @parts() == Parts.of(design)
    and @launcher?.coil == kicker_of(design, @parts().launcher())
    and every device, coil in @kickers { kicker_of(design, device) == coil }
}

pub spec fn Machine.has_scoring_kick(self) -> Bool {
  any part in 0..@parts().count() { @has_kicked(part) and not @kick_only_warns(part) }
}

// Each coil has an output of its own, whose driver has the coil's limits.
pub spec fn is_wired_for(drivers: Drivers, coils: [Coil]) -> Bool {
  coils.all_distinct(coil => coil.output)
    and every coil in coils { are_limits_of(drivers.windings[coil.output].limits, coil) }
}

pub spec fn are_limits_of(limits: Limits, coil: Coil) -> Bool {
  limits.draw_ma == coil.draw_ma
    and limits.max_on_ms == coil.max_on_ms
    and limits.rest_ms == coil.rest_ms
    and limits.duty_percent == coil.duty_percent
    and limits.burst_ms == coil.burst_ms
}

// No request ever names an output that has no coil.
const unwired = Limits { draw_ma: 0, max_on_ms: 1, rest_ms: 1, duty_percent: 1, burst_ms: 1 }

pub fn Machine.new(design: Design) -> Machine fails Problem {
  claim if succeeds {
    result.is_sound()
      and result.parts() == Parts.of(design)
      and result.kickers[trough] == design.trough.kicker.output
      and result.has_kickers_of(design)
      and result.switches.wires.size == design.all_switches().size
  }

  claim if succeeds {
    is_wired_for(result.coils.drivers, design.all_coils())
      and result.coils.drivers.supply_ma == design.supply_ma
      and result.balls.installed == design.balls
  }

  check_hardware(design)
  var limits = [unwired; 64], usual_ms = [Millis(1); 64], search_coils: u64 = 0
  coils = design.all_coils()
  for at, coil in coils {
    invariant every done in coils[..at] { are_limits_of(limits[done.output], done) }

    if coil.is_searched { search_coils |= mask_of(coil.output) }
    usual_ms[coil.output] = coil.pulse_ms
    limits[coil.output] = Limits {
      draw_ma: coil.draw_ma,
      max_on_ms: coil.max_on_ms,
      rest_ms: coil.rest_ms,
      duty_percent: coil.duty_percent,
      burst_ms: coil.burst_ms,
    }
  }

  devices = design.all_devices()
  timings = devices.map(device => Timing {
    debounce_ms: device.switches.map(switch => switch.debounce_ms).max() else 1,
    settle_ms: device.settle_ms,
    eject_ms: device.eject_ms,
    max_tries: device.max_tries,
    jam_pause_ms: device.jam_pause_ms,
    stuck_ms: design.stuck_ms,
  })

  Machine {
    switches: Switches.new(design),
    coils: Coils.new(limits, usual_ms, design.supply_ma),
    balls: Balls.new(design.balls, timings),
    kickers: devices.map(device => device.kicker.output),
    launcher: design.launcher.map(settings => Launcher.new(design, settings)),
    blockage: Blockage.new(design.stuck_ms),
    search: Search.new(design.search_after_ms, design.search_rounds),
    search_coils,
    faults: FaultLog.new(design.max_reports),
  }
}

pub inline fn Machine.start_tick(edit self) {
  proved require @now_ms < 1 << 56

  claim never panics

  @now_ms += 1
  @faults.set_time(@now_ms)
  @switches.poll_next_switch(@now_ms, edit @faults)
}

pub fn Machine.parts(self) -> Parts { Parts { devices: @kickers.size } }

// Whether a part's coil began a pulse in the last tick.
pub fn Machine.has_kicked(self, part: Size) -> Bool {
  coil = @kickers.get(part) else @launcher?.coil else return false
  @coils.has_just_begun(coil)
}

// Whether the kick that a part has just begun can't earn anything. That's so of any retry, and of a
// device's kick for a ball from an earlier turn.
pub fn Machine.kick_only_warns(self, part: Size) -> Bool {
  if @balls.holders.get(part) is some(holder) {
    return holder.kick.is_retry() or (holder.kick.phase == :queued and holder.overdue > 0)
  }

  @launcher is some(launcher) and launcher.kick.is_retry()
}

// Follows a switch that has changed, and returns its number if the rules are to hear of it.
pub fn Machine.follow_switch(edit self, row: Size, column: Bit) -> Size? {
  proved require @is_sound() and row < @switches.rows.size

  claim never panics
  claim if result is some(number) { number < @switches.wires.size }
  claim if (old @switches).is_in_device(row, column) { result is none }
  claim @switches.has_same_matrix(old @switches) and @balls.has_same_charges(old @balls)
  claim @is_sound() and @launcher?.coil == (old @launcher)?.coil

  number = @switches.accept(row, column, @now_ms)
  wire = @switches.wires[number]
  if wire.device is some(device) {
    @balls.sense(device, @switches.balls_in(device))
    return none
  }

  is_closed = @switches.is_closed(number)
  if is_closed {
    for device in wire.exit_of { @balls.sense_exit(device) }

    // Reading `wire` after the switches are edited would copy it, which allocates.
    kind = wire.kind
    if kind.is_hit and @switches.any_closed(:shooter_lane) and @balls.has_in_play(1) {
      @switches.sense_hit_by_only_ball(@now_ms, edit @faults)
    }

    if kind.shows_ball {
      @balls.sense_playfield(edit @faults)
      @search.restart()
    }
  }

  if not @switches.any_closed(:shooter_lane) { @balls.sense_empty_lanes() }
  if edit @launcher is some(launcher) {
    if launcher.button == number and is_closed { launcher.sense_press() }
    if launcher.switch == number and not launcher.lane.is_first(is_closed) { return none }
  }

  number
}

// Tells the devices of their pending readings, which aren't believed yet. In most ticks there are
// none.
pub fn Machine.follow_pending(edit self) {
  proved require @is_sound()

  claim never panics
  claim @balls.has_same_charges(old @balls)

  if not @switches.is_any_pending() { return }
  for device in 0..@kickers.size {
    if @switches.is_pending_in(device) {
      @balls.sense_pending(device, @switches.count_closed_or_closing(device))
    }
  }
}

// This runs for each device in every tick, where a call would cost a tenth of the time.
pub inline fn Machine.step_device(edit self, device: Size) -> Event? {
  proved require @is_sound() and device < @kickers.size

  claim never panics

  // A pulse only goes on waiting if the switches show more balls than are being kept, or none.
  claim if @coils.is_waiting(@kickers[device]) {
    @balls.holders[device].counter.balls() > @balls.holders[device].kept
      or @balls.holders[device].held == 0
  }

  kicker = @kickers[device]
  event = @balls.step(device, @coils.is_waiting(kicker), edit @faults)
  if event == :needs_kick { @coils.pulse(kicker) }
  @call_off_unsafe_kick(device)
  if event is some(:entered | :ejected | :ejected_late | :escaped) { @search.restart() }
  event
}

// Whether the ball that has just entered a device was locked in its last free place, even if a
// multiball has let it go again since.
pub fn Machine.has_just_filled(self, device: Size) -> Bool {
  proved require @is_sound() and device < @kickers.size

  @balls.newcomer == :locked(@switches.places_in(device))
}

// Whether a shooter lane stops the ball save's clock. A ball can wait in the launcher's while the
// others play, so that one only counts if there are no others.
pub fn Machine.is_save_paused(self) -> Bool {
  proved require @is_sound()

  is_left_out = @balls.in_play > 1
    and @launcher is some(launcher)
    and @switches.read_lane(launcher.switch) == :closed
  @switches.count_closed(:shooter_lane) > Int(is_left_out)
}

// The shooter lanes need time to show a ball too.
pub inline fn Machine.make_first_count(edit self) {
  proved require @is_sound()

  claim never panics

  if not @balls.is_first_count_done and @now_ms >= @switches.lane_debounce_ms {
    @balls.finish_first_count(@switches.any_closed(:shooter_lane), edit @faults)
  }
}

pub fn Machine.step_search(edit self) {
  proved require @is_sound()

  claim never panics

  if not @search.step(@switches.is_ball_parked(), edit @balls, edit @faults) { return }
  var coils = @search_coils
  for device, holder in @balls.holders {
    if not holder.seems_empty() { coils &= ~mask_of(@kickers[device]) }
  }

  while pop_bit(edit coils) is some(coil) { @coils.pulse(coil) }
}

// With no ball in play, none can be what keeps the launcher's lane closed.
pub inline fn Machine.find_stuck_lane(edit self) {
  proved require @is_sound()

  claim never panics

  launcher = @launcher else return
  if launcher.lane.is_busy and @balls.is_first_count_done and @balls.has_in_play(0) {
    @switches.report_lane_if_stuck(launcher.switch, @now_ms, edit @faults)
  }
}

pub inline fn Machine.step_launcher(edit self, launches: Launches) {
  proved require @is_sound()

  claim never panics
  claim if @is_lane_busy() { @launcher is some(launcher) and launcher.lane.is_busy }
  claim @launcher?.coil == (old @launcher)?.coil

  edit launcher = @launcher else return

  // A kick that began in the last tick is a serve, unless it's a search's.
  if @coils.has_just_begun(@kickers[trough]) and @balls.holders[trough].kick.phase == :watching {
    launcher.sense_serve()
  }

  launcher.step(@switches.read_lane(launcher.switch), launches, @now_ms, edit @coils, edit @faults)
}

pub inline fn Machine.find_blocked_lane(edit self) {
  proved require @is_sound()

  claim never panics

  launcher = @launcher else return
  if @blockage.step(launcher.lane.is_busy, @balls, @now_ms) { @faults.add(:lane_not_clear) }
}
