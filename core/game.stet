// Whose turn it is, and what the rules make of it, from the start button to the last ball.
import ../design { Design, Mode }
import ./balls { Balls }
import ./bits { mask_of }
import ./checks { Problem, find_switch }
import ./holder { Event }
import ./machine { Machine }
import ./parts { Parts, trough }
import ./player { Player }
import ./rulebook { Cue, Rulebook, Step }
import ./turn { Launches, Turn }

// Both numbers count from 1.
pub data Up { player: Int, ball: Int }

pub type Game {
  start_button: Size,
  balls_per_game: Int,
  ball_save_ms: Size,
  modes: List<Mode>,
  pub readonly rulebook: Rulebook,

  // There's one for each player who could join.
  pub readonly players: List<Player>,

  // How many are playing, or played in the last game.
  pub readonly player_count: Size = 0,
  player: Size = 0,
  ball: Int = 1,
  pub readonly is_on: Bool = false,
  pub readonly turn: Turn = Turn.new(0),

  // This moves on whenever `is_mode_on` may have a new answer.
  pub readonly mode_changes: u64 = 0,
}
  claim @player < @players.size and @player_count <= @players.size
  claim @modes.size == @rulebook.modes
  claim every player in @players { player.fits(@rulebook.modes, @rulebook.rules) }

// The rulebook has a place for each of the machine's switches, and each part that kicks.
pub spec fn Game.fits(self, machine: Machine) -> Bool {
  machine.is_sound()
    and @rulebook.subjects >= max(machine.switches.wires.size, machine.parts().count())
}

pub spec fn Game.has_kicks_to_follow(self, machine: Machine) -> Bool {
  @rulebook.follows_kicks and any part in 0..machine.parts().count() { machine.has_kicked(part) }
}

pub spec fn Game.has_same_scores(self, before: Game) -> Bool {
  @players.size == before.players.size
    and every at in 0..@players.size { @players[at].score == before.players[at].score }
}

// Nobody has gained or lost anything that could ever be worth a point or a ball.
spec fn Game.has_same_earnings(self, before: Game) -> Bool {
  @turn == before.turn and @players.size == before.players.size and every at in 0..@players.size {
    @players[at].has_same_earnings(before.players[at], @rulebook, @modes)
  }
}

pub fn Game.new(design: Design) -> Game fails Problem {
  claim if succeeds {
    result.rulebook.modes == design.modes.size
      and result.rulebook.follows_kicks == design.rules.any(rule => rule.on is :kicked(_))
      and result.rulebook.subjects >= max(design.all_switches().size, Parts.of(design).count())
  }

  Game {
    start_button: find_switch(design, design.start_button),
    balls_per_game: design.balls_per_game,
    ball_save_ms: design.ball_save_ms,
    modes: design.modes,
    rulebook: Rulebook.new(design),
    players: List.filled(design.max_players, Player.new(design.modes.size, design.rules.size)),
  }
}

pub fn Game.up(self) -> Up? {
  if @is_on { Up { player: @player + 1, ball: @ball } } else { none }
}

pub fn Game.is_mode_on(self, mode: Size) -> Bool { @is_on and @players[@player].is_on(mode) }

pub fn Game.launches(self) -> Launches {
  if @is_on { @turn.launches } else { :no_ball }
}

pub fn Game.has_timeouts(self, now_ms: Int) -> Bool {
  @is_on and @players[@player].has_timeouts(now_ms)
}

// Runs the rules for the pulses that began in the last tick.
pub fn Game.follow_kicks(edit self, edit machine: Machine) {
  proved require @fits(machine)

  claim never panics
  claim machine.balls.has_same_charges(old machine.balls)
  claim if not (old self).has_kicks_to_follow(old machine) {
    identical(self, old self) and identical(machine, old machine)
  }

  claim if not (old machine).has_scoring_kick() {
    @has_same_earnings(old self) and identical(machine.balls, old machine.balls)
  }

  claim before Game.run(_, cue, part, _) {
    cue == :kicked and (old machine).has_kicked(part) and Game.run(_, cue, part, _) never called
  }

  claim every Game.run(_, cue, _, _) returned _ { cue == :kicked }

  if not @rulebook.follows_kicks or not @is_on { return }
  for part in 0..machine.parts().count() {
    if machine.has_kicked(part) { @run(:kicked, part, edit machine) }
  }
}

pub fn Game.follow_switch(edit self, number: Size, edit machine: Machine) {
  proved require @fits(machine) and number < machine.switches.wires.size

  claim never panics
  claim machine.balls.has_same_charges(old machine.balls)
  claim before Game.run(_, cue, _, _) { cue is :closed | :opened | :game_started | :turn_started }
  claim every Game.run(_, cue, _, _) returned _ { cue is not :entered | :ejected | :kicked }

  is_closed = machine.switches.is_closed(number)
  if @is_on {
    @run(if is_closed { :closed } else { :opened }, number, edit machine)
  }

  if number == @start_button and is_closed { @press_start(edit machine) }
}

fn Game.press_start(edit self, edit machine: Machine) {
  proved require @fits(machine)

  if @is_on {
    if @ball == 1 and @player_count < @players.size { @player_count += 1 }
    return
  }

  if not machine.balls.is_ready_for_game() { return }
  for edit player in @players { player.reset(@modes) }
  @is_on = true
  @player_count = 1
  @player = 0
  @ball = 1
  @start_turn(edit machine)
}

fn Game.start_turn(edit self, edit machine: Machine) {
  proved require @fits(machine)

  // The last turn has had its chance to be awarded the ejects that it saw begin.
  proved require not machine.balls.awaits_eject()

  // The balls that were already due are told apart before any rule can let more go.
  claim Balls.start_turn returned _
  claim before Game.run(_, _, _, _) { Balls.start_turn returned _ }

  machine.balls.start_turn()
  @turn = Turn.new(@ball_save_ms)
  @mode_changes +%= 1
  if @ball == 1 { @run(:game_started, 0, edit machine) }
  @run(:turn_started, 0, edit machine)
}

pub fn Game.follow_device(edit self, device: Size, event: Event, edit machine: Machine) {
  proved require @fits(machine) and device < machine.kickers.size

  claim never panics
  claim machine.balls.has_same_charges(old machine.balls)

  // Nothing that happens in the course of a failed eject or its retry reaches the rules.
  claim if event != :entered and event != :ejected { identical(self, old self) }

  if not @is_on { return }
  if event == :entered { @follow_entry(device, edit machine) }
  if event == :ejected { @run(:ejected, device, edit machine) }
}

fn Game.follow_entry(edit self, device: Size, edit machine: Machine) {
  proved require @fits(machine) and device < machine.kickers.size

  if device == trough and @turn.drain(machine.balls.expected()) == :saved {
    @run(:ball_saved, 0, edit machine)
  }

  @run(:entered, device, edit machine)
  if machine.has_just_filled(device) { @run(:filled, device, edit machine) }
}

pub fn Game.time_out_modes(edit self, edit machine: Machine) {
  proved require @fits(machine) and @is_on

  claim never panics
  claim machine.balls.has_same_charges(old machine.balls)
  claim before Game.run(_, cue, _, _) { cue == :timed_out }

  for mode in 0..@modes.size {
    if not @players[@player].has_timed_out(mode, machine.now_ms) { continue }
    @players[@player].stop(mode, @modes)
    @mode_changes +%= 1
    @run(:timed_out, mode, edit machine)
  }

  @players[@player].refresh(@modes)
}

pub inline fn Game.step(edit self, edit machine: Machine) {
  proved require @fits(machine)

  claim never panics
  claim machine.balls.has_same_charges(old machine.balls)
  claim if @up() == (old self).up() and not Turn.end_multiball returned true {
    identical(@players, old @players)
  }

  // Only a device's event runs the rules for an entry or an eject, and only a kick those for a
  // kick.
  claim before Game.run(_, cue, _, _) { cue is not :entered | :ejected | :kicked }

  if not @is_on { return }
  @turn.watch_trough(machine.balls.holders[trough])
  if not @turn.step(machine.is_save_paused(), edit machine.balls) {
    machine.faults.add(:out_of_balls)
    @end(edit machine)
    return
  }

  if @turn.end_multiball() { @run(:multiball_ended, 0, edit machine) }

  // An eject that's still to be confirmed belongs to this turn.
  if @turn.live == 0 and not machine.balls.awaits_eject() { @end_turn(edit machine) }
}

fn Game.end_turn(edit self, edit machine: Machine) {
  proved require @fits(machine) and not machine.balls.awaits_eject()

  @players[@player].end_turn(@modes)
  machine.coils.release_holds()
  if @player + 1 < @player_count {
    @player += 1
  } else if @ball < @balls_per_game {
    @player = 0
    @ball += 1
  } else {
    @end(edit machine)
    return
  }

  @start_turn(edit machine)
}

fn Game.end(edit self, edit machine: Machine) {
  @is_on = false
  @mode_changes +%= 1
  machine.coils.release_holds()
  machine.balls.unlock_all()
}

// Runs a cue's rules. No step gives another cue, so rules can't set each other off for ever. It's
// only `pub` so that the claims of `tick` can name it.
pub inline fn Game.run(edit self, cue: Cue, subject: Size, edit machine: Machine) {
  proved require @fits(machine) and subject < @rulebook.subjects

  claim never panics
  claim machine.balls.has_same_charges(old machine.balls)
  claim if cue == :kicked and (old machine).kick_only_warns(subject) {
    @has_same_earnings(old self) and identical(machine.balls, old machine.balls)
  }

  // Many cues have no rules, and this saves them a call.
  if @rulebook.entries_for(cue, subject).is_empty() { return }
  if cue == :kicked and machine.kick_only_warns(subject) {
    @warn(subject, edit machine)
  } else {
    @run_in_full(cue, subject, edit machine)
  }
}

fn Game.run_in_full(edit self, cue: Cue, subject: Size, edit machine: Machine) {
  proved require @fits(machine) and subject < @rulebook.subjects

  edit player = @players[@player]
  for entry in @rulebook.entries_for(cue, subject) {
    if not player.triggers(entry) { continue }
    for step in entry.steps {
      if step is :start(_) | :stop(_) { @mode_changes +%= 1 }
      carry_out(step, @modes, edit player, edit @turn, edit machine)
    }
  }
}

// Runs just those steps of a part's `kicked` rules that can earn nothing. The kick isn't counted,
// so it's never the one that a rule has been counting up to.
fn Game.warn(edit self, part: Size, edit machine: Machine) {
  proved require @fits(machine) and part < @rulebook.subjects

  claim @has_same_earnings(old self) and identical(machine.balls, old machine.balls)

  @mode_changes +%= 1
  edit player = @players[@player]
  for entry in @rulebook.entries_for(:kicked, part) {
    invariant player.has_same_earnings(old @players[@player], @rulebook, @modes)
    invariant @turn == old @turn and identical(machine.balls, old machine.balls)

    if entry.nth > 1 or not player.has_modes_for(entry) { continue }
    for step in entry.steps {
      invariant player.has_same_earnings(old @players[@player], @rulebook, @modes)
      invariant @turn == old @turn and identical(machine.balls, old machine.balls)

      if @rulebook.is_warning(step, @modes) {
        carry_out(step, @modes, edit player, edit @turn, edit machine)
      }
    }
  }
}

// This takes just what a step can change, since its callers are still reading the rulebook.
inline fn carry_out(
  step: Step,
  modes: [Mode],
  edit player: Player,
  edit turn: Turn,
  edit machine: Machine,
) {
  match step {
    :score(points) => player.award(points)
    :start(mode) => player.start(mode, modes, machine.now_ms)
    :stop(mode) => player.stop(mode, modes)
    :pulse(coil, ms) => machine.coils.pulse_for(coil, ms)
    :hold(coil) => machine.coils.hold(coil)
    :release(coil) => machine.coils.release(mask_of(coil))
    :lock => machine.balls.lock_newcomer()
    :multiball(count) => turn.start_multiball(count, edit machine.balls)
    :save(ms) => turn.save(ms)
  }
}
