// Any mix of locks and multiballs on one entry, against a model that does them one at a time.
import ../design { Action, Design, Mode, Rule }
import ../pinball { Controller }
import ../simulator { Table }
import ./small { small_design }

type MultiballSize = Int where 1 <= it <= 4
type Act = lock | multiball(MultiballSize)

// One of the three balls is locked, and another has just come into the lock, which holds two.
data Model {
  locked: Int = 1,
  loose: Int = 1,
  wanted: Int = 1,
  has_locked: Bool = false,
  fills: Int = 0,
}

fn Model.act(edit self, act: Act) {
  match act {
    :lock => if not @has_locked {
      @has_locked = true
      @locked += 1
      @loose -= 1
      if @locked == 2 { @fills += 1 }
    }
    :multiball(count) => {
      @wanted = max(@wanted, count)
      @unlock_down_to(0)
    }
  }
}

fn Model.unlock_down_to(edit self, shortfall: Int) {
  while @locked > 0 and @wanted - @loose > shortfall {
    @locked -= 1
    @loose += 1
  }
}

fn rule_for(act: Act) -> Rule {
  action: Action = match act {
    :lock => :lock
    :multiball(count) => :multiball(count)
  }

  Rule { on: :entered("lock"), during: ["second ball"], then: [action] }
}

test "locks and multiballs take effect in the order of their rules" (acts: List<Act>) {
  var design = Design { ..small_design(), modes: [Mode { name: "second ball" }] }
  design.rules = acts.map(rule_for)
  design.rules.extend([
    Rule { on: :entered("lock"), unless: ["second ball"], then: [:lock, :start("second ball")] },
    Rule { on: :filled("lock"), then: [:score(1)] },
  ])

  var controller = Controller.new(design), sim = Table.new(design)
  sim.run(edit controller, 100)
  sim.press("start")
  for _ in 0..2 {
    sim.run(edit controller, 400)
    expect sim.send(:device("lock"))
  }

  sim.run(edit controller, 1000)
  var model = Model {}
  for act in acts { model.act(act) }

  // The trough has one ball to make up the number with, and the lock gives any more.
  model.unlock_down_to(1)
  expect sim.balls_in(2) == model.locked and controller.score(1) == model.fills
  expect controller.balls().in_play == min(model.wanted, 3)
}
