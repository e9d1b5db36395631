import ../design { Design, Lamp, Mode, Rule }
import ../pinball { Controller }
import ./rig { Rig }
import ./small { small_design }

fn lit_design() -> Design {
  Design {
    ..small_design(),
    balls_per_game: 1,
    lamps: [
      Lamp { name: "arrow", output: 0 },
      Lamp { name: "star", output: 65 },
      Lamp { name: "save", output: 63 },
    ],
    save_lamp: "save",
    modes: [
      Mode { name: "hurry", lasts: :ms(2000), blinks: ["arrow"] },
      Mode { name: "done", lasts: :game, lights: ["arrow", "star"] },
    ],
    rules: [
      Rule { on: :closed("ramp"), then: [:start("hurry")] },
      Rule { on: :closed("bumper"), then: [:start("done")] },
      Rule { on: :closed("flipper"), then: [:stop("done")] },
    ],
  }
}

fn lit_ms(edit rig: Rig, output: u16, ms: Size) -> Int {
  var total = 0
  for _ in 0..ms {
    rig.wait(1)
    total += Int(rig.controller.is_lit(output))
  }

  total
}

test "a lamp blinks until its mode times out" {
  var rig = Rig.playing(lit_design())
  rig.hit("ramp")
  expect lit_ms(edit rig, 0, 1500) == 750
  rig.wait(484)
  expect lit_ms(edit rig, 0, 1000) == 0
}

test "a steady lamp beats a blinking one, and goes out with its mode" {
  var rig = Rig.playing(lit_design())
  for name in ["ramp", "bumper"] { rig.hit(name) }
  expect lit_ms(edit rig, 0, 1000) == 1000 and rig.controller.lamp_words() == [1, 2]
  rig.hit("flipper")
  expect not rig.controller.is_lit(65)
}

test "the lamps are those of the player who's up, and are dark between games" {
  var rig = Rig.playing(lit_design())
  for name in ["start", "bumper"] { rig.hit(name) }
  rig.fill("trough", 3)
  expect rig.controller.lamp_words() == [0, 0]
  rig.eject("trough", 2)
  rig.hit("bumper")
  rig.fill("trough", 3)
  expect rig.up() == (0, 0) and rig.controller.lamp_words() == [0, 0]
}

test "the save lamp is lit while a drain would be saved" {
  var rig = Rig.playing(Design { ..lit_design(), ball_save_ms: 1000 })
  expect rig.controller.lamp_words() == [1 << 63, 0]
  rig.wait(900)
  expect rig.controller.lamp_words() == [0, 0]
}

expect Controller.new(Design { ..lit_design(), save_lamp: "sav" }) fails :unknown_lamp("sav")
