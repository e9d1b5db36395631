import ../design { Design }
import ./rig { Rig }
import ./small { saucer_kicker, small_design, trough_kicker }

test "players take turns, and can only join on the first ball" {
  var rig = Rig.playing(Design { ..small_design(), balls_per_game: 2 })
  rig.hit("start")
  for up in [(2, 1), (1, 2), (2, 2)] {
    rig.fill("trough", 3)
    rig.eject("trough", 2)
    expect rig.up() == up
  }

  rig.hit("start")
  rig.fill("trough", 3)
  rig.wait(1000)
  expect rig.up() == (0, 0) and rig.controller.players() == 2
  expect rig.starts[trough_kicker] == 4 and rig.faults() == []
}

test "no more than max_players can join" {
  var rig = Rig.playing(small_design())
  for _ in 0..9 { rig.hit("start") }
  expect rig.controller.players() == 4
}

test "a game doesn't start while a ball is loose" {
  var rig = Rig.new(small_design())
  rig.fill("trough", 2)
  rig.hit("start")
  expect rig.up() == (0, 0)
}

test "an early drain is saved, and the save waits in the shooter lane and isn't renewed" {
  var rig = Rig.playing(Design { ..small_design(), ball_save_ms: 1000 })
  rig.set("lane", true)
  rig.wait(5000)
  rig.set("lane", false)
  rig.wait(600)
  rig.fill("trough", 3)
  rig.eject("trough", 2)
  expect rig.up() == (1, 1)
  rig.wait(100)
  rig.fill("trough", 3)
  expect rig.up() == (1, 2)
}

test "a serve that falls back into the trough isn't a drain" {
  var rig = Rig.new(small_design())
  rig.hit("start")
  rig.fill("trough", 2)
  rig.fill("trough", 3)
  rig.eject("trough", 2)
  expect rig.up() == (1, 1) and rig.counts() == (2, 1, 0)
  expect rig.faults() == ["trough failed to eject, and will try again"]
}

test "a missing ball is replaced, and is a stray once it has been found" {
  var rig = Rig.playing(Design { ..small_design(), search_rounds: 0 })
  rig.wait(9900)
  rig.eject("trough", 1)
  expect rig.up() == (1, 1) and rig.counts() == (1, 1, 1)

  // Nothing says which ball this is, so it ends the turn. The other then shows itself.
  rig.fill("trough", 2)
  rig.hit("bumper")
  rig.eject("trough", 1)
  expect rig.up() == (1, 2) and rig.counts() == (1, 2, 0)
  rig.fill("trough", 2)
  expect rig.up() == (1, 2)
}

test "a jammed ball is replaced, and the turn lasts until both have drained if it comes free" {
  var rig = Rig.playing(small_design())
  rig.fill("saucer", 1)
  rig.eject("trough", 1)
  expect rig.faults().last() == "saucer is jammed" and rig.counts() == (2, 1, 0)
  rig.wait(9500)
  rig.hit("bumper")
  rig.eject("saucer", 0)
  rig.fill("trough", 2)
  expect rig.up() == (1, 1) and rig.counts() == (2, 1, 0)
  rig.fill("trough", 3)
  expect rig.up() == (1, 2)
}

test "the game ends when its only ball goes missing" {
  var rig = Rig.playing(Design { ..small_design(), balls: 1, search_rounds: 0 })
  rig.wait(11_000)
  rig.hit("start")
  expect rig.up() == (0, 0)
    and rig.faults()
      == ["1 ball went missing", "the game was ended, since there's no ball left to play with"]
}

test "with an exit switch, a ball that drains at once isn't taken for a failed serve" {
  var design = small_design()
  design.trough.exit = "lane"
  var rig = Rig.new(design)
  rig.hit("start")
  rig.fill("trough", 2)
  rig.hit("lane")
  rig.fill("trough", 3)
  expect rig.up() == (1, 2) and rig.faults() == []
}

test "a jam ends when its ball is shaken free, so the next ball in is kicked and not replaced" {
  var rig = Rig.playing(small_design())
  rig.fill("saucer", 1)
  rig.eject("trough", 1)
  expect rig.faults().last() == "saucer is jammed"
  expect rig.starts[trough_kicker] == 2 and rig.starts[saucer_kicker] == 3
  rig.fill("saucer", 0)
  rig.fill("trough", 2)
  rig.fill("saucer", 1)
  rig.wait(100)
  expect rig.starts[trough_kicker] == 2 and rig.starts[saucer_kicker] == 4
}
