// Lamps show which modes are on. Rules never switch one directly, so none can be left on by
// mistake.
import ../design { Design, Millis }
import ./bits { mask_of }
import ./checks { Problem, check_names, check_wiring, find_lamp }
import ./game { Game }

// The outputs of one mode's lamps.
data Lighting { steady: List<u16>, blinking: List<u16> }

// Everything that the lamps depend on, so that they're only redrawn when it changes.
data Scene { mode_changes: u64 = 0, is_saving: Bool = false, is_blink_on: Bool = true }

pub type Lamps {
  pub readonly lit: List<u64>,
  lightings: List<Lighting>,
  save_lamp: u16?,
  blink_ms: Millis,
  next_blink_ms: Int,
  shown: Scene = Scene {},
}
  claim if @save_lamp is some(output) { output / 64 < @lit.size }
  claim every lighting in @lightings {
    fit(lighting.steady, @lit.size) and fit(lighting.blinking, @lit.size)
  }

spec fn fit(outputs: [u16], words: Int) -> Bool {
  every output in outputs { output / 64 < words }
}

pub spec fn Lamps.modes(self) -> Int { @lightings.size }

pub fn Lamps.new(design: Design) -> Lamps fails Problem {
  claim if succeeds { result.modes() == design.modes.size }

  check_names(design.lamps.map(lamp => lamp.name))
  check_wiring(design.lamps.map(lamp => (lamp.name, Int(lamp.output))))
  lightings = design.modes.map(mode => Lighting {
    steady: outputs_of(design, mode.lights),
    blinking: outputs_of(design, mode.blinks),
  })

  Lamps {
    lit: List.filled(words_for(design), u64(0)),
    lightings,
    save_lamp: if design.save_lamp is some(name) { find_lamp(design, name) } else { none },
    blink_ms: design.blink_ms,
    next_blink_ms: design.blink_ms,
  }
}

fn words_for(design: Design) -> Size {
  claim every lamp in design.lamps { lamp.output / 64 < result }

  design.lamps.map(lamp => Int(lamp.output) / 64 + 1).max() else 0
}

fn outputs_of(design: Design, names: [Text]) -> List<u16> fails Problem {
  claim if succeeds { fit(result, words_for(design)) }

  names.map(name => find_lamp(design, name))
}

pub fn Lamps.step(edit self, game: Game, now_ms: Size) {
  proved require @modes() == game.rulebook.modes

  claim never panics

  is_time_to_blink = now_ms >= @next_blink_ms
  if is_time_to_blink { @next_blink_ms += @blink_ms }
  scene = Scene {
    mode_changes: game.mode_changes,
    is_saving: game.is_on and game.turn.save_left_ms > 0,
    is_blink_on: @shown.is_blink_on != is_time_to_blink,
  }

  if scene == @shown { return }
  @shown = scene
  @lit.fill(0)
  if scene.is_saving and @save_lamp is some(output) { light(edit @lit, output) }
  for mode, lighting in @lightings {
    if not game.is_mode_on(mode) { continue }
    for output in lighting.steady { light(edit @lit, output) }
    if scene.is_blink_on {
      for output in lighting.blinking { light(edit @lit, output) }
    }
  }
}

pub fn Lamps.is_lit(self, output: u16) -> Bool {
  word = @lit.get(output / 64) else return false
  word & mask_of(output % 64) != 0
}

fn light(edit lit: [u64], output: u16) { lit[output / 64] |= mask_of(output % 64) }
