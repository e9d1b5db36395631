// Compares the launcher with a plain model of its rules, in every millisecond.
import ../design { Design, Launcher, Rule }
import ./rig { Rig }
import ./small { launch_coil, launching_design, standard_launcher }

const launch_after_ms = 60
const clear_ms = 150
const jam_pause_ms = 400
const stuck_ms = 700

type Move = flip_lane | launch | flipper | bumper | pause

// One stay of a ball, from when the lane closes until it's clear.
data Stay {
  began_at_ms: Int = 0,
  openings: Int = 0,
  is_wanted: Bool = false,
  failures: Int = 0,
  paused_until_ms: Int = 0,

  // The launch that has yet to work or fail.
  pulsed_at_ms: Int? = none,
}

data Model {
  is_playing: Bool,
  now_ms: Int = 0,
  is_closed: Bool = false,
  since_ms: Int = 0,
  is_busy: Bool = false,
  stay: Stay = Stay {},
  pulses: Int = 0,
  score: Int = 0,
  faults: List<Text> = [],
}

fn Model.flip(edit self) {
  @is_closed = not @is_closed
  @since_ms = @now_ms
  if not @is_closed {
    @stay.openings += 1
    if @stay.openings == 1 { @score += 10 }
  } else if not @is_busy {
    @is_busy = true
    @stay = Stay { began_at_ms: @now_ms }
    @score += 1
  } else if @stay.pulsed_at_ms is not none {
    @fail_launch()
  }
}

fn Model.fail_launch(edit self) {
  @stay.pulsed_at_ms = none
  @stay.failures += 1
  words = if @stay.failures == 2 { "is jammed" } else { "failed to eject, and will try again" }
  @faults.push("launcher {words}")
  if @stay.failures >= 2 { @stay.paused_until_ms = @now_ms + jam_pause_ms }
}

// No ball is in play between games, and in a game there's just one.
fn Model.tick(edit self, move: Move) {
  @now_ms += 1
  @follow(move)
  if @is_busy and not @is_playing and @now_ms == @stay.began_at_ms + stuck_ms {
    @faults.push("lane hasn't cleared, so no ball can be served")
  }
}

fn Model.follow(edit self, move: Move) {
  if move == :flip_lane { @flip() }
  still_ms = @now_ms - @since_ms
  if not @is_closed {
    if still_ms >= clear_ms { @is_busy = false }
    return
  }

  if @is_busy and still_ms >= stuck_ms and (move == :bumper or not @is_playing) {
    @is_busy = false
    @faults.push("lane is stuck closed")
  }

  if not @is_busy {
    if move == :launch { @pulses += 1 }
    return
  }

  if move == :launch or (move == :flipper and @is_playing) { @stay.is_wanted = true }
  if @stay.pulsed_at_ms == @now_ms - clear_ms { @fail_launch() }
  is_ready = still_ms >= launch_after_ms and @now_ms >= @stay.paused_until_ms
  if @stay.is_wanted and @stay.pulsed_at_ms is none and is_ready {
    @stay.pulsed_at_ms = @now_ms
    @pulses += 1
  }
}

// The flipper starts a multiball, which ends at once since there's only one ball. The coil never
// has to wait.
fn quick_design() -> Design {
  var launcher = Launcher {
    ..standard_launcher(),
    launch_after_ms,
    clear_ms,
    max_tries: 2,
    jam_pause_ms,
  }

  if edit launcher.coil is some(coil) {
    coil.pulse_ms = 1
    coil.rest_ms = 1
  }

  var design = Design { ..launching_design(1, launcher), balls: 1, stuck_ms }
  design.search_after_ms = 999_999
  for edit switch in design.switches { switch.debounce_ms = 1 }
  design.rules.push(Rule { on: :closed("flipper"), then: [:multiball(2)] })
  design
}

// Some moves land just before or after one of the launcher's times.
const gaps_ms = [7, 30, 59, 61, 149, 151, 390, 705]

type Gap = Int where 0 <= it < 8

test "a launcher's pulses, reports and lane score come just when a model says" (
  moves: [(Move, Gap); 24],
) {
  is_playing = each(true, false)
  var rig = Rig.new(quick_design()), model = Model { is_playing }
  rig.wait(200)
  if is_playing {
    rig.hit("start")
    rig.fill("trough", 0)
    rig.hit("lane")
    rig.wait(1200)
    model.score = 11
  }

  for (move, gap) in moves {
    for ms in 0..gaps_ms[gap] {
      model.tick(if ms == 0 { move } else { :pause })
      if ms < 2 and move is :launch | :flipper | :bumper { rig.set(move.name, ms == 0) }
      if ms == 0 and move == :flip_lane { rig.set("lane", model.is_closed) }
      rig.wait(1)
      expect rig.starts[launch_coil] == model.pulses
      expect rig.faults() == replace(edit model.faults, [])
      expect rig.score() == if is_playing { model.score } else { 0 }
    }
  }
}
