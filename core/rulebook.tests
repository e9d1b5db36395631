import ../design { Mode }
import ../tests/small { hand_plunger, launching_design, small_design }

fn with_rules(rules: [Rule]) -> Rulebook {
  Rulebook.new(Design { ..small_design(), modes: [Mode { name: "lit" }], rules: copy rules })
}

test "rules are filed in order under their own cue and subject" {
  book = with_rules([
    Rule { on: :closed("ramp"), then: [:pulse("flipper"), :start("lit")] },
    Rule { on: :opened("ramp"), then: [] },
    Rule { on: :entered("lock"), then: [:lock] },
    Rule { on: :closed("ramp"), then: [] },
  ])

  expect book.entries_for(:closed, 4).map(entry => entry.number) == [0, 3]
  expect book.entries_for(:closed, 4)[0].steps == [:pulse(63, 20), :start(0)]
  expect book.entries_for(:entered, 2).map(entry => entry.number) == [2]
  expect book.entries_for(:closed, 2).is_empty()
}

test "a rule can only name what the design has" {
  expect with_rules([Rule { on: :entered("sauser"), then: [] }]) fails :unknown_device("sauser")
  expect with_rules([Rule { on: :ball_saved, unless: ["lt"], then: [] }]) fails :unknown_mode("lt")
  expect with_rules([Rule { on: :ball_saved, then: [:hold("flip")] }]) fails :unknown_coil("flip")
}

test "a rule can't score from a device's switch, or fire its kicker" {
  expect with_rules([Rule { on: :closed("saucer 0"), then: [] }]) fails :belongs_to_device(_)
  expect with_rules([
    Rule { on: :ball_saved, then: [:pulse("lock kicker")] },
  ]) fails :belongs_to_device(_)
}

test "a rule can't use the launcher's coil" {
  name = "launch coil"
  action =
    each(Action.pulse(name), Action.pulse_for(name, 5), Action.hold(name), Action.release(name))
  design = Design { ..launching_design(), rules: [Rule { on: :ball_saved, then: [action] }] }
  expect Rulebook.new(design) fails :belongs_to_device("launch coil")
}

test "only a ball that has just entered a lock can be locked" {
  on = each(
    Trigger.closed("ramp"),
    Trigger.entered("trough"),
    Trigger.ejected("lock"),
    Trigger.kicked("lock"),
  )
  expect with_rules([Rule { on, then: [:lock] }]) fails :nothing_to_lock(0)
}

fn problem_with_kick(name: Str, design: Design) -> Text {
  rules: List<Rule> = [Rule { on: :kicked(name), then: [] }]
  _ = Rulebook.new(Design { ..design, rules }) catch problem { return "{problem}" }
  "none"
}

test "a rule can only follow the kick of a device, or of a launcher that has a coil" {
  for name in ["trough", "saucer", "lock", "launcher"] {
    expect problem_with_kick(name, launching_design()) == "none"
  }

  for name in ["nowhere", "bumper", "saucer kicker", "launch coil"] {
    expect problem_with_kick(name, launching_design()) == "no device is named \"{name}\""
  }

  expect problem_with_kick("launcher", small_design()) == `no device is named "launcher"`
  expect problem_with_kick("launcher", launching_design(1, hand_plunger()))
    == `"launcher" has no coil, so it has no kick for a rule to follow`
}
