// Who's awarded an eject, when its ball gets away in a later turn than it came in.
import ../design { Design, Rule }
import ../simulator { Physics }
import ./cabinet { Cabinet }
import ./small { small_design, standard_design }

// The saucer's first three kicks fail, and the replacement ball is served.
fn jammed(design: Design, players: Int) -> Cabinet {
  var cabinet = Cabinet.playing(design, players)
  cabinet.sim.weaken("saucer", 3)
  cabinet.shoot("saucer")
  cabinet.play(5)
  expect cabinet.rig.faults().last() == "saucer is jammed"
  cabinet
}

test "a jammed ball that comes free in the next player's turn scores for nobody" {
  var cabinet = jammed(standard_design(), 2)
  cabinet.shoot("trough")
  cabinet.play(12)
  expect cabinet.rig.up() == (2, 1) and cabinet.rig.counts() == (2, 2, 0)
  expect cabinet.rig.scores() == [1, 0]
}

test "a jammed ball that comes free doesn't score in its player's next turn, or the next game" {
  balls_per_game = each(1, 2)
  var cabinet = jammed(Design { ..standard_design(), balls_per_game }, 1)
  cabinet.shoot("trough")
  cabinet.press_start()
  cabinet.play(12)
  expect cabinet.rig.up() == (1, balls_per_game) and cabinet.sim.ejects("saucer") == 1
  expect cabinet.rig.score() == if balls_per_game == 1 { 0 } else { 1 }
}

test "a jammed ball that comes free in its own turn scores" {
  var cabinet = jammed(standard_design(), 2)
  cabinet.play(12)
  expect cabinet.rig.scores() == [101, 0]
}

// Player 1 has locked a ball. The lock scores 100 for an eject, and the ramp starts a multiball.
fn locked(players: Int) -> Cabinet {
  rules: List<Rule> = [
    Rule { on: :entered("lock"), then: [:lock] },
    Rule { on: :ejected("lock"), then: [:score(100)] },
    Rule { on: :closed("ramp"), then: [:multiball(2)] },
  ]

  var cabinet = Cabinet.playing(Design { ..standard_design(), balls_per_game: 1, rules }, players)
  cabinet.shoot("lock")
  cabinet.play(2)
  cabinet
}

test "a locked ball's eject goes to the player who lets it go" {
  var cabinet = locked(2)
  cabinet.shoot("trough")
  cabinet.play(2)
  expect cabinet.sim.send(:switch("ramp"))
  cabinet.play(2)
  expect cabinet.rig.scores() == [0, 100]
}

test "a ball that jams as it's let go from a lock doesn't score in the next turn or game" {
  players = each(1, 2)
  var cabinet = locked(players)
  cabinet.sim.weaken("lock", 3)
  if players == 2 {
    expect cabinet.sim.send(:switch("ramp"))
    cabinet.play(5)
    cabinet.shoot("trough")
  }

  cabinet.shoot("trough")
  cabinet.play(4)
  if players == 1 { cabinet.press_start() }
  cabinet.play(12)
  expect cabinet.rig.up() == (players, 1) and cabinet.sim.ejects("lock") == 1
  expect cabinet.rig.scores().sum() == 0
}

table Pocket | points: Int {
  saucer     | 1
  lock       | 100
}

type Move = shoot(Pocket) | shoot_and_jam(Pocket) | free(Pocket) | drain

test "through any jams, an eject scores exactly if its ball came in during the same turn" (
  moves: [Move; 20],
) {
  var design = Design { ..small_design(), balls_per_game: 2, search_after_ms: 600_000 }
  for edit device in design.devices { device.jam_pause_ms = 500 }
  for pocket in Pocket.all {
    design.rules.push(Rule { on: :ejected(pocket.name), then: [:score(pocket.points)] })
  }

  var cabinet = Cabinet.playing(design, 2, Physics { fall_back_ms: 100 })

  // For each ball in each pocket, oldest first, whether it came in during this turn.
  var inside = [List<Bool>(), List<Bool>()], scores: List<Int> = [0, 0]
  for move in moves {
    up = cabinet.rig.up()
    if move is :shoot_and_jam(pocket) { cabinet.sim.weaken(pocket.name, 9999) }
    match move {
      :shoot(pocket) | :shoot_and_jam(pocket) => if cabinet.sim.send(:device(pocket.name)) {
        inside[Int(pocket)].push(up != (0, 0))
      }
      :free(pocket) => cabinet.sim.weaken(pocket.name, 0)
      :drain => _ = cabinet.sim.send(:device("trough"))
    }

    cabinet.wait(1300)
    for at, edit balls in inside {
      pocket = Pocket.all[at]
      while balls.size > cabinet.sim.hits(:device(pocket.name)) - cabinet.sim.ejects(pocket.name) {
        if balls.remove(0) { scores[up.0 - 1] += pocket.points }
      }

      if cabinet.rig.up() != up { balls.fill(false) }
    }

    expect cabinet.rig.scores() == scores
    if cabinet.rig.up() == (0, 0) {
      cabinet.press_start()
      cabinet.wait(300)
      if cabinet.rig.up() != (0, 0) { scores = [0] }
    }
  }
}
