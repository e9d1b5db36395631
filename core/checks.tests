import ../tests/small { hand_plunger, launching_design, small_design, standard_launcher }

fn problem_with(change: fn(edit Design)) -> Text {
  var design = small_design()
  change(edit design)
  check_hardware(design) catch problem { return "{problem}" }
  "none"
}

expect problem_with((edit _) => {}) == "none"
expect small_design().rows() == 4

test "parts can't share a name or a wire, even with a device's parts" {
  expect problem_with((edit d) => { d.switches[0].name = "lock 1" })
    == `two parts of one kind are named "lock 1"`
  expect problem_with((edit d) => { d.devices[0].name = "trough" })
    == `two parts of one kind are named "trough"`
  expect problem_with((edit d) => { d.switches[0].row = 2 })
    == `"saucer 0" is wired to the same place as another part`
  expect problem_with((edit d) => { d.coils[0].output = 1 })
    == `"trough kicker" is wired to the same place as another part`
}

test "a coil has to be able to give its usual pulse" {
  expect problem_with((edit d) => { d.supply_ma = 4999 })
    == `"trough kicker" draws more than the supply gives`
  too_long = `the pulse_ms of "bumper" is over its max_on_ms or burst_ms`
  expect problem_with((edit d) => { d.coils[0].pulse_ms = 51 }) == too_long
  expect problem_with((edit d) => { d.coils[0].burst_ms = 19 }) == too_long
  expect problem_with((edit d) => { d.coils[0].pulse_ms = 50 }) == "none"
}

test "a device has to be able to count its balls" {
  expect problem_with((edit d) => { d.balls = 4 })
    == "the trough has fewer switches than there are balls"
  expect problem_with((edit d) => d.devices[0].switches.clear())
    == `"saucer" has no switches to count its balls with`
  expect problem_with((edit d) => { d.trough.settle_ms = 4 })
    == `the settle_ms of "trough" has to be over each debounce_ms`
  expect problem_with((edit d) => { d.trough.eject_ms = 20 })
    == `the eject_ms of "trough" has to be over its settle_ms and its pulse`
}

test "a device's own parts can't be looked up" {
  design = small_design()
  expect find_switch(design, "bumper") == 3 and find_coil(design, "flipper").output == 63
  expect find_switch(design, "saucer 0") fails :belongs_to_device("saucer 0")
  expect find_coil(design, "lock kicker") fails :belongs_to_device("lock kicker")
  expect find_switch(design, "bumpr") fails :unknown_switch("bumpr")
  expect find_coil(design, "bumpr") fails :unknown_coil("bumpr")
}

fn problem_with_launcher(change: fn(edit Launcher)) -> Text {
  var launcher = standard_launcher()
  change(edit launcher)
  check_hardware(launching_design(1, launcher)) catch problem { return "{problem}" }
  "none"
}

expect problem_with_launcher((edit _) => {}) == "none"
expect check_hardware(launching_design(1, hand_plunger())) succeeds

test "a launcher needs a shooter lane, a coil for its button and a name of its own" {
  expect problem_with_launcher((edit l) => { l.lane = "bumper" })
    == `"bumper" isn't a shooter lane, so it can't be the launcher's`
  expect problem_with_launcher((edit l) => { l.lane = "lain" }) == `no switch is named "lain"`
  expect problem_with_launcher((edit l) => { l.button = "lunch" }) == `no switch is named "lunch"`
  expect problem_with_launcher((edit l) => { l.button = "lock 0" })
    == `"lock 0" is part of a device, so only that device can use it`
  expect problem_with_launcher((edit l) => { l.coil = none })
    == `"launcher" has a button, but no coil for it to fire`
  expect problem_with_launcher((edit l) => { l.name = "saucer" })
    == `two parts of one kind are named "saucer"`
}

test "the start button can't be a launcher's lane or its button" {
  expect problem_with_launcher((edit l) => { l.button = "start" })
    == `"start" is the start button, so the launcher can't use it`
  design = Design { ..launching_design(), start_button: "lane" }
  expect check_hardware(design) fails :start_in_launcher("lane")
}

test "a launcher's coil is checked like any other" {
  coil = Coil { name: "plunger", output: 9, draw_ma: 6000 }
  expect problem_with_launcher((edit l) => { l.coil = Coil { ..coil, output: 1 } })
    == `"plunger" is wired to the same place as another part`
  expect problem_with_launcher((edit l) => { l.coil = Coil { ..coil, draw_ma: 10_001 } })
    == `"plunger" draws more than the supply gives`
}
