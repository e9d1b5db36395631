// A saucer whose kicks have to wait for power while a magnet is held.
import ../design { Coil, Design, Mode, Rule }
import ./rig { Rig }
import ./small { add_magnet, magnet, saucer_kicker, small_design }

// The ramp holds the magnet and the bumper releases it. The flipper lights the saucer to lock one
// ball, which scores 1.
fn playing() -> Rig {
  var design = Design { ..small_design(), search_after_ms: 500, search_rounds: 99 }
  design.devices[0].kicker.is_searched = true
  design.modes = [Mode { name: "lit" }]
  design.rules = [
    Rule { on: :closed("flipper"), then: [:start("lit")] },
    Rule { on: :entered("saucer"), during: ["lit"], then: [:lock, :stop("lit"), :score(1)] },
  ]

  add_magnet(edit design, :closed("ramp"), :closed("bumper"), Coil {
    ..magnet,
    draw_ma: 5500,
    max_on_ms: 600_000,
  })

  Rig.playing(design)
}

fn lock_and_release_magnet(edit rig: Rig) {
  rig.hit("flipper")
  rig.fill("saucer", 1)
  rig.hit("bumper")
  rig.wait(100)
}

test "a search's pulse that had to wait doesn't kick out a ball that has been locked since" {
  var rig = playing()
  rig.hit("ramp")
  rig.wait(600)
  expect rig.faults() == ["searching for a ball"]
  lock_and_release_magnet(edit rig)
  expect rig.score() == 1 and rig.starts[saucer_kicker] == 0
}

test "nor does the kick for an earlier ball that got out by itself" {
  var rig = playing()
  rig.hit("ramp")
  for balls in [1, 0] { rig.fill("saucer", balls) }
  lock_and_release_magnet(edit rig)
  expect rig.score() == 1 and rig.starts[saucer_kicker] == 0
}

type Move = hold_magnet | release_magnet | light | ball_in | ball_out | wait_for_search

test "whatever came before, a locked ball is never kicked and any other one is" (
  moves: [Move; 16],
) {
  var rig = playing(), is_inside = false, is_locked = false
  for move in moves {
    kicks = rig.starts[saucer_kicker]
    score = rig.score()
    match move {
      :hold_magnet => rig.hit("ramp")
      :release_magnet => rig.hit("bumper")
      :light => rig.hit("flipper")
      :wait_for_search => rig.wait(600)
      :ball_in | :ball_out => {
        is_inside = move == :ball_in
        is_locked = is_locked and is_inside
        rig.fill("saucer", Int(is_inside))
      }
    }

    if is_locked { expect rig.starts[saucer_kicker] == kicks }
    if rig.score() > score { is_locked = true }
  }

  kicks = rig.starts[saucer_kicker]
  rig.hit("bumper")
  rig.wait(11_000)
  if is_inside { expect (rig.starts[saucer_kicker] > kicks) == not is_locked }
}
