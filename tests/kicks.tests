// A saucer whose kicks have to wait for power while a magnet is held.
import ../design { Coil, Design, Mode, Rule }
import ./rig { Rig }
import ./small { small_design }

const kicker = 2

// The ramp holds the magnet and the bumper releases it. The flipper lights the saucer to lock one
// ball, which scores 1.
fn playing() -> Rig {
  var design = Design { ..small_design(), search_after_ms: 500, search_rounds: 99 }
  design.devices[0].kicker.is_searched = true
  design.coils.push(Coil {
    name: "magnet",
    output: 9,
    draw_ma: 5500,
    max_on_ms: 600_000,
    duty_percent: 100,
  })

  design.modes = [Mode { name: "lit" }]
  design.rules = [
    Rule { on: :closed("ramp"), then: [:hold("magnet")] },
    Rule { on: :closed("bumper"), then: [:release("magnet")] },
    Rule { on: :closed("flipper"), then: [:start("lit")] },
    Rule { on: :entered("saucer"), during: ["lit"], then: [:lock, :stop("lit"), :score(1)] },
  ]

  Rig.playing(design)
}

fn lock_and_release_magnet(edit rig: Rig) {
  rig.hit("flipper")
  rig.fill("saucer", 1)
  rig.hit("bumper")
  rig.wait(100)
}

test "a search's pulse that had to wait doesn't kick out a ball that has been locked since" {
  var rig = playing()
  rig.hit("ramp")
  rig.wait(600)
  expect rig.faults() == ["searching for a ball"]
  lock_and_release_magnet(edit rig)
  expect rig.score() == 1 and rig.starts[kicker] == 0
}

test "nor does the kick for an earlier ball that got out by itself" {
  var rig = playing()
  rig.hit("ramp")
  for balls in [1, 0] { rig.fill("saucer", balls) }
  lock_and_release_magnet(edit rig)
  expect rig.score() == 1 and rig.starts[kicker] == 0
}
