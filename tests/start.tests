// The start button, which a player presses and no ball does.
import ../design { Design, SwitchKind }
import ./rig { Rig }
import ./small { small_design, standard_design }

test "a start button of the default kind starts a game while a ball is missing" {
  var design = standard_design()
  design.switches[0].kind = :contact
  var rig = Rig.powered_up(design, 3)
  rig.wait(300)
  rig.hit("start")
  expect rig.up() == (1, 1)
  rig.eject("trough", 2)
  expect rig.counts() == (2, 1, 1) and rig.faults() == ["1 ball went missing"]
}

type Move = press | let_go | ball_out | ball_in | pause

// Returns all that can be seen after each move, on a table with one ball missing.
fn story(design: Design, is_held_at_power_up: Bool, moves: [Move]) -> List<Text> {
  var rig = Rig.powered_up(design, 2, if is_held_at_power_up { ["start"] } else { [] })
  var seen = List<Text>()
  for move in moves {
    match move {
      :press | :let_go => rig.set("start", move == :press)
      :ball_out => rig.fill("trough", 1)
      :ball_in => rig.fill("trough", 2)
      :pause => rig.wait(250)
    }

    rig.wait(10)
    seen.push("{rig.up()} {rig.counts()} {rig.faults()}")
  }

  seen
}

test "whatever its kind, the start button says no more about the balls than a plain button" (
  is_held_at_power_up: Bool,
  is_exit: Bool,
  moves: [Move; 12],
) {
  plain = Design { ..small_design(), ball_save_ms: 200, search_after_ms: 300 }
  var design = copy plain

  // A flipper button is no sign of a ball either, but it holds up the search.
  design.switches[0].kind = each(SwitchKind.all.filter(kind => kind != :flipper_button))
  if is_exit { design.trough.exit = "start" }
  expect story(design, is_held_at_power_up, moves) == story(plain, is_held_at_power_up, moves)
}
