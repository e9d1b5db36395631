// A pinball machine's controller. Describe the machine in a Design, make a Controller from it, and
// call `tick` every millisecond with what the switches read.
pub module

part proofs/supply

import ./core/balls { Balls }
import ./core/bits { has_bit, pop_bit }
import ./core/checks
import ./core/drivers { Drivers, has_aged }
import ./core/faults
import ./core/game { Game }
import ./core/lamps { Lamps }
import ./core/machine { Machine, is_wired_for, kicker_of }
import ./core/parts { trough }
import ./core/rulebook { Cue }
import ./core/turn { Turn }
import ./design { Coil, Design, Launcher }

pub type Fault = faults.Fault
pub type Problem = checks.Problem
pub type Report = faults.Report
pub type Up = game.Up

pub data Whereabouts { held: Int, in_play: Int, missing: Int }

pub type Controller { design: Design, machine: Machine, game: Game, lamps: Lamps }
  claim @game.fits(@machine) and @lamps.modes() == @game.rulebook.modes

  // The limits that it keeps are those of the design that it was made from.
  claim is_wired_for(@machine.coils.drivers, coils_of(@design))
  claim @machine.coils.drivers.supply_ma == @design.supply_ma
  claim @machine.balls.installed == @design.balls
  claim @machine.kickers[trough] == @design.trough.kicker.output
  claim @machine.has_kickers_of(@design)
  claim @game.rulebook.follows_kicks == @design.rules.any(rule => rule.on is :kicked(_))
  claim every method { identical(@design, old @design) }

  // Nothing but the passing of time rests or cools a coil.
  claim every method except [tick] { @drivers() == (old self).drivers() }

// All the memory that play needs is set aside here.
pub fn Controller.new(design: Design) -> Controller fails Problem {
  claim if succeeds { identical(result.design, design) }
  claim if succeeds {
    result.installed() == design.balls and result.drivers().supply_ma == design.supply_ma
  }

  machine = Machine.new(design)

  // Without this step, the proof takes a long search.
  prove is_wired_for(machine.coils.drivers, coils_of(design))
  Controller { design, machine, game: Game.new(design), lamps: Lamps.new(design) }
}

// Takes one reading for each row of the switch matrix, in which bit n is column n. Returns the
// coils to switch on for the next millisecond, in which bit n is output n.
pub fn Controller.tick(edit self, rows: [u64]) -> u64 {
  require rows.size == @rows()
  require @now_ms() < 1 << 56  // That's over two million years.

  // A panic would leave the coils as the last tick had them.
  claim never panics
  claim never allocates
  claim never frees
  claim terminates

  // Each coil's on-time and heat follow the mask that's returned, and stay within its limits.
  spec before = (old self).drivers()
  claim every coil in 0..64 {
    has_aged(before.windings[coil], @drivers().windings[coil], has_bit(result, coil))
  }

  claim every winding in @drivers().windings {
    winding.on_ms <= winding.limits.max_on_ms
      and winding.heat <= winding.limits.burst_ms * (100 - winding.limits.duty_percent)
  }

  claim @drivers().windings
      .sum(winding => if winding.on_ms > 0 { winding.limits.draw_ma } else { 0 })
    <= before.supply_ma

  // The same, in the design's own terms.
  claim every coil in coils_of(@design) {
    was = before.windings[coil.output]
    if has_bit(result, coil.output) {
      was.on_ms < coil.max_on_ms
        and was.rest_left_ms == 0
        and was.heat <= (coil.burst_ms - 1) * (100 - coil.duty_percent)
    } else if was.on_ms > 0 {
      @drivers().windings[coil.output].rest_left_ms == coil.rest_ms - 1
    }
  }

  claim coils_of(@design).sum(coil => if has_bit(result, coil.output) { coil.draw_ma } else { 0 })
    <= @design.supply_ma

  claim @drivers().supply_ma == before.supply_ma
  claim @installed() == (old self).installed()

  // The trough never begins a kick while the launcher's lane is busy.
  spec kicker = (old @design).trough.kicker.output
  claim if @machine.is_lane_busy() and has_bit(result, kicker) { before.windings[kicker].on_ms > 0 }

  // In an uneventful tick, if no `kicked` rule is due and no mode or multiball ends, nothing about
  // any player changes: no score, mode or count.
  claim if @is_uneventful_since(old self)
      and not (old @game).has_kicks_to_follow(old @machine)
      and not (old @game).has_timeouts(@machine.now_ms)
      and not Turn.end_multiball returned true {
    identical(@game.players, old @game.players)
  }

  // This adds the ticks in which a kick only warns, as a retry does. Since a warning can start or
  // stop a mode, it only covers scores, and asks about timeouts once the warning has been given.
  claim if @is_uneventful_since(old self)
      and not (old @machine).has_scoring_kick()
      and not Game.has_timeouts returned true
      and not Turn.end_multiball returned true {
    @game.has_same_scores(old @game)
  }

  // In any tick, the rules for an entry or an eject run only for a ball that has just come into
  // that device's care, or gone out of it.
  claim before Game.run(_, cue, device, machine) {
    is_earned(cue, device, old @machine.balls, machine.balls)
  }

  // The rules for a kick run only if that part's coil came on in the last tick.
  claim before Game.run(_, cue, part, _) {
    if cue == :kicked {
      kicker_of(old @design, part) is some(coil) and before.windings[coil].on_ms == 1
    }
  }

  // And they run once for each entry, eject or kick.
  claim before Game.run(_, cue, device, _) {
    if cue is :entered | :ejected | :kicked { Game.run(_, cue, device, _) never called }
  }

  // Most of these steps are `inline`, since in a quiet tick a call costs as much as their work.
  @machine.start_tick()

  // The last tick's kicks are followed while the same player is up, and before a part's next step
  // forgets whether its kick only warns.
  @game.follow_kicks(edit @machine)

  // Each device has all of this tick's readings, believed or pending, before it judges a kick.
  @scan_switches(rows)
  @machine.follow_pending()
  @step_devices()

  // No ball is reported missing until the devices have had their chance to show it.
  @machine.make_first_count()
  @machine.step_search()

  // A mode still applies to this tick's hits as it times out. The turn then replaces any ball that
  // has just been saved, locked, jammed or reported missing, or that a rule has asked for.
  if @game.has_timeouts(@machine.now_ms) { @game.time_out_modes(edit @machine) }
  @game.step(edit @machine)

  // The launcher needs the turn's say on which balls to launch. A stuck lane counts as clear, so
  // that's found first, and it isn't reported as blocked too.
  @machine.find_stuck_lane()
  @machine.step_launcher(@game.launches())
  @machine.find_blocked_lane()

  // Nothing asks for a pulse after this, so no kick can slip into a busy lane.
  @machine.hold_back_trough()

  // The outputs come last, and show all that has happened in this tick.
  @lamps.step(@game, @machine.now_ms)
  on = @machine.coils.step(edit @machine.faults)
  proof draw_is_within_load(@drivers(), coils_of(@design), on)
  on
}

inline fn Controller.scan_switches(edit self, rows: [u64]) {
  proved require rows.size == @rows()

  claim never panics
  claim @machine.balls.has_same_charges(old @machine.balls)
  claim if @machine.switches.differ_only_in_devices(old @machine.switches) {
    identical(@game, old @game)
  }

  claim before Game.run(_, cue, _, _) { cue is :closed | :opened | :game_started | :turn_started }
  claim every Game.run(_, cue, _, _) returned _ { cue is not :entered | :ejected | :kicked }

  spec before = @machine.switches
  for row, reading in rows {
    // The rows still to be scanned are as they were.
    invariant every later in row..rows.size { @machine.switches.rows[later] == before.rows[later] }

    invariant @machine.launcher?.coil == (old @machine).launcher?.coil

    // The game only changes for a row in which a switch outside the devices has.
    invariant identical(@game, old @game) or any done in 0..row {
      not before.are_in_devices(
        done,
        @machine.switches.rows[done].closed ^ before.rows[done].closed,
      )
    }

    spec game = @game
    var changed = @machine.switches.scan(row, reading)
    spec all_changed = changed
    while pop_bit(edit changed) is some(column) {
      invariant every each in 0..64 {
        if has_bit(changed, each) { has_bit(all_changed, each) }
      }

      invariant if before.are_in_devices(row, all_changed) { identical(@game, game) }
      invariant @machine.launcher?.coil == (old @machine).launcher?.coil

      if @machine.follow_switch(row, column) is some(number) {
        @game.follow_switch(number, edit @machine)
      }
    }
  }
}

inline fn Controller.step_devices(edit self) {
  claim never panics
  claim if @machine.balls.has_same_charges(old @machine.balls) { identical(@game, old @game) }
  claim before Game.run(_, cue, device, machine) {
    is_earned(cue, device, old @machine.balls, machine.balls)
  }

  claim before Game.run(_, cue, device, _) {
    if cue is :entered | :ejected { Game.run(_, cue, device, _) never called }
  }

  claim before Game.run(_, cue, _, _) { cue != :kicked }

  spec before = @machine.balls.holders
  for device in 0..@machine.kickers.size {
    invariant every Game.run(_, cue, subject, _) returned _ {
      if cue is :entered | :ejected { subject < device }
    }

    invariant every later in device..before.size {
      @machine.balls.holders[later].charges() == before[later].charges()
    }

    // The game only changes for a device that has gained or given up a ball.
    invariant identical(@game, old @game) or any done in 0..device {
      @machine.balls.holders[done].charges() != before[done].charges()
    }

    if @machine.step_device(device) is some(event) {
      @game.follow_device(device, event, edit @machine)
    }
  }
}

// How many readings `tick` takes.
pub fn Controller.rows(self) -> Size { @machine.switches.rows.size }

// The lamps that are lit, 64 outputs to a word.
pub fn Controller.lamp_words(self) -> [u64] {
  claim never panics
  claim never allocates

  @lamps.lit
}

pub fn Controller.is_lit(self, output: u16) -> Bool {
  claim never panics

  @lamps.is_lit(output)
}

// How many ticks there have been.
pub fn Controller.now_ms(self) -> Int { @machine.now_ms }

// Whose turn it is, or none between games.
pub fn Controller.up(self) -> Up? {
  claim never panics

  @game.up()
}

// How many are playing, or played in the last game.
pub fn Controller.players(self) -> Size { @game.player_count }

// Players count from 1, as in `up`. Scores stay until the next game starts.
pub fn Controller.score(self, player: Int) -> Int {
  require 1 <= player <= @game.players.size

  claim never panics
  claim never allocates

  @game.players[player - 1].score
}

// Whether the player who's up has a mode on. It takes the mode's position in the design.
pub fn Controller.is_mode_on(self, mode: Size) -> Bool { @game.is_mode_on(mode) }

pub fn Controller.installed(self) -> Int { @machine.balls.installed }

pub fn Controller.balls(self) -> Whereabouts {
  claim result.held + result.in_play + result.missing == @installed()
  claim result.held >= 0 and result.in_play >= 0 and result.missing >= 0
  claim never panics
  claim never allocates

  balls = @machine.balls
  Whereabouts { held: balls.held(), in_play: balls.in_play, missing: balls.missing }
}

// How many balls a device holds. The trough is 0, and the design's other devices follow it.
pub fn Controller.balls_in(self, device: Size) -> Size { @machine.balls.holders[device].held }

// Removes and returns the oldest fault that hasn't been collected.
pub fn Controller.next_report(edit self) -> Report? {
  claim never panics
  claim never allocates

  @machine.faults.next()
}

// Puts one of this controller's faults into words. Unlike the calls above, this allocates.
pub fn Controller.describe(self, fault: Fault) -> Text {
  match fault {
    :cut_off(output) => "{@coil_name(output)} was cut off at its limit"
    :too_hot(output) => "{@coil_name(output)} has to cool before its next pulse"
    :stuck_switch(number) => "{@design.all_switches()[number].name} is stuck closed"
    :eject_failed(device) => "{@device_name(device)} failed to eject, and will try again"
    :jammed(device) => "{@device_name(device)} is jammed"
    :ball_escaped(device) => "a ball left {@device_name(device)} without being kicked"
    :extra_ball(device) => "{@device_name(device)} shows a ball that isn't one of those installed"
    :chattering(device) => "{@device_name(device)} can't count its balls while a switch chatters"
    :launch_failed => "{@launcher().name} failed to eject, and will try again"
    :launcher_jammed => "{@launcher().name} is jammed"
    :lane_not_clear => "{@launcher().lane} hasn't cleared, so no ball can be served"
    :ball_search => "searching for a ball"
    :balls_missing(count) => "{count.with_noun("ball", "balls")} went missing"
    :ball_found => "a missing ball was found"
    :out_of_balls => "the game was ended, since there's no ball left to play with"
    :reports_lost(count) => "{count.with_noun("report", "reports")} didn't fit in max_reports"
  }
}

fn Controller.coil_name(self, output: Int) -> Text {
  coils = @design.all_coils()
  coil = coils.first_where(coil => coil.output == output) else panic("another controller's fault")
  coil.name
}

fn Controller.device_name(self, device: Size) -> Text { @design.all_devices()[device].name }

fn Controller.launcher(self) -> Launcher {
  @design.launcher else panic("another controller's fault")
}

spec fn Controller.drivers(self) -> Drivers { @machine.coils.drivers }

// No turn has ended, and no switch has changed but the devices' own. Those may do anything, and any
// kick may fail, so long as no ball comes into a device's care or goes out of it.
spec fn Controller.is_uneventful_since(self, before: Controller) -> Bool {
  @machine.switches.differ_only_in_devices(before.machine.switches)
    and @machine.balls.has_same_charges(before.machine.balls)
    and @up() == before.up()
}

spec fn coils_of(design: Design) -> [Coil] {
  design.coils
    + [design.trough.kicker]
    + design.devices.map(device => device.kicker)
    + if design.launcher?.coil is some(coil) { [coil] } else { [] }
}

spec fn is_earned(cue: Cue, device: Size, before: Balls, after: Balls) -> Bool {
  if cue is :entered | :ejected {
    device < min(before.holders.size, after.holders.size)
      and after.holders[device].charges() - before.holders[device].charges()
        == if cue == :entered { 1 } else { -1 }
  }
}
