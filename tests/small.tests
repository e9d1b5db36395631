// A small machine for tests, with three balls, a saucer and a lock for two.
import ../design { Coil, Design, Device, Launcher, Row, Rule, Switch, Trigger }

// The coils' outputs. A device's switches are in the row with the same number as its kicker.
pub const bumper_coil = 0
pub const trough_kicker = 1
pub const saucer_kicker = 2
pub const lock_kicker = 3
pub const launch_coil = 4
pub const flasher = 10
pub const flipper_coil = 63

fn device(name: Str, row: Row, size: Size) -> Device {
  Device {
    name,
    switches: List.filled_by(size, column => Switch { name: "{name} {column}", row, column }),
    kicker: Coil { name: "{name} kicker", output: row, draw_ma: 5000 },
    settle_ms: 20,
    eject_ms: 200,
  }
}

pub fn small_design() -> Design {
  Design {
    balls: 3,
    supply_ma: 10_000,
    ball_save_ms: 0,
    trough: device("trough", trough_kicker, 3),
    devices: [device("saucer", saucer_kicker, 1), device("lock", lock_kicker, 2)],
    switches: [
      Switch { name: "start", row: 0, column: 0, kind: :button },
      Switch { name: "flipper", row: 0, column: 1, kind: :flipper_button },
      Switch { name: "lane", row: 0, column: 2, kind: :shooter_lane },
      Switch { name: "bumper", row: 0, column: 3 },
      Switch { name: "ramp", row: 0, column: 63, is_inverted: true },
    ],
    coils: [
      Coil { name: "bumper", output: bumper_coil, draw_ma: 4000, is_searched: true },
      Coil {
        name: "flipper",
        output: flipper_coil,
        draw_ma: 500,
        max_on_ms: 2000,
        duty_percent: 100,
      },
    ],
  }
}

// The same with four balls and the default timings. The lane is the trough's exit, and the saucer
// scores 1 for an entry and 100 for an eject.
pub fn standard_design() -> Design {
  small = small_design()
  Design {
    ..small,
    balls: 4,
    trough: Device { ..with_default_timings(device("trough", trough_kicker, 4)), exit: "lane" },
    devices: small.devices.map(with_default_timings),
    rules: [
      Rule { on: :entered("saucer"), then: [:score(1)] },
      Rule { on: :ejected("saucer"), then: [:score(100)] },
    ],
  }
}

pub fn standard_launcher() -> Launcher {
  Launcher {
    name: "launcher",
    lane: "lane",
    coil: Coil { name: "launch coil", output: launch_coil, draw_ma: 6000 },
    button: "launch",
  }
}

pub fn hand_plunger() -> Launcher { Launcher { name: "launcher", lane: "lane" } }

// The standard design with a launcher, whose lane scores 1 as it closes and 10 as it opens. Nothing
// else scores. A turn starts with this many balls.
pub fn launching_design(balls: Int = 1, launcher: Launcher = standard_launcher()) -> Design {
  var design = Design { ..standard_design(), launcher }
  design.switches.push(Switch { name: "launch", row: 0, column: 4, kind: :button })
  design.rules = [
    Rule { on: :closed("lane"), then: [:score(1)] },
    Rule { on: :opened("lane"), then: [:score(10)] },
  ]

  if balls > 1 {
    design.rules.push(Rule { on: :turn_started, then: [:multiball(balls)] })
  }

  design
}

// It leaves too little power for any other coil.
pub const magnet = Coil {
  name: "magnet",
  output: 9,
  draw_ma: 8000,
  max_on_ms: 60_000,
  duty_percent: 100,
}

// Adds a magnet that's held while the flipper button is down, unless it's given other triggers.
pub fn add_magnet(
  edit design: Design,
  hold: Trigger = :closed("flipper"),
  release: Trigger = :opened("flipper"),
  coil: Coil = magnet,
) {
  design.coils.push(coil)
  design.rules.push(Rule { on: hold, then: [:hold(coil.name)] })
  design.rules.push(Rule { on: release, then: [:release(coil.name)] })
}

// The designs above have no ball save, and this gives one the usual 8 s.
pub fn with_ball_save(take design: Design) -> Design { Design { ..design, ball_save_ms: 8000 } }

fn with_default_timings(quick: Device) -> Device {
  Device { name: quick.name, switches: quick.switches, kicker: quick.kicker }
}
