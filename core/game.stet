// Whose turn it is, from the start button to the last player's last ball.
import ../design { Design }
import ./balls { trough }
import ./checks { Problem, find_switch }
import ./holder { Event }
import ./machine { Machine }
import ./turn { Turn }

// Both numbers count from 1.
pub data Up { player: Int, ball: Int }

pub type Game {
  start_button: Size,
  balls_per_game: Int,
  ball_save_ms: Size,
  max_players: Size,

  // How many are playing, or played in the last game.
  pub readonly player_count: Size = 0,
  player: Size = 0,
  ball: Int = 1,
  pub readonly is_on: Bool = false,
  pub readonly turn: Turn = Turn.new(0),
}

pub fn Game.new(design: Design) -> Game fails Problem {
  Game {
    start_button: find_switch(design, design.start_button),
    balls_per_game: design.balls_per_game,
    ball_save_ms: design.ball_save_ms,
    max_players: design.max_players,
  }
}

pub fn Game.up(self) -> Up? {
  if @is_on { Up { player: @player + 1, ball: @ball } } else { none }
}

pub fn Game.follow_switch(edit self, number: Size, edit machine: Machine) {
  if number == @start_button and machine.switches.is_closed(number) { @press_start(edit machine) }
}

fn Game.press_start(edit self, edit machine: Machine) {
  if @is_on {
    if @ball == 1 and @player_count < @max_players { @player_count += 1 }
    return
  }

  // A ball that's still on its way home from the last game would be taken for the player's.
  balls = machine.balls
  if not balls.has_counted or balls.expected() > 0 or balls.holders[trough].kept == 0 { return }
  @is_on = true
  @player_count = 1
  @player = 0
  @ball = 1
  @start_turn()
}

fn Game.start_turn(edit self) { @turn = Turn.new(@ball_save_ms) }

pub fn Game.follow_device(edit self, device: Size, event: Event, edit machine: Machine) {
  if @is_on and event == :entered and device == trough { _ = @turn.drain(machine.balls.expected()) }
}

pub fn Game.step(edit self, edit machine: Machine) {
  if not @is_on { return }
  if not @turn.step(machine.switches.any_closed(:shooter_lane), edit machine.balls) {
    machine.faults.add(:out_of_balls)
    @end(edit machine)
    return
  }

  // An eject that's still to be confirmed belongs to this turn.
  if @turn.live == 0 and not machine.balls.is_any_away() { @end_turn(edit machine) }
}

fn Game.end_turn(edit self, edit machine: Machine) {
  if @player + 1 < @player_count {
    @player += 1
  } else if @ball < @balls_per_game {
    @player = 0
    @ball += 1
  } else {
    @end(edit machine)
    return
  }

  @start_turn()
}

fn Game.end(edit self, edit machine: Machine) {
  @is_on = false
  machine.balls.unlock_all()
}
