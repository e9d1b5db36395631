// A small machine for tests, with three balls, a saucer and a lock for two.
import ../design { Coil, Design, Device, Row, Switch }

fn device(name: Str, row: Row, size: Size) -> Device {
  Device {
    name,
    switches: List.filled_by(size, column => Switch { name: "{name} {column}", row, column }),
    kicker: Coil { name: "{name} kicker", output: row, draw_ma: 5000 },
    settle_ms: 20,
    eject_ms: 200,
  }
}

pub fn small_design() -> Design {
  Design {
    balls: 3,
    supply_ma: 10_000,
    ball_save_ms: 0,
    trough: device("trough", 1, 3),
    devices: [device("saucer", 2, 1), device("lock", 3, 2)],
    switches: [
      Switch { name: "start", row: 0, column: 0, kind: :button },
      Switch { name: "flipper", row: 0, column: 1, kind: :flipper_button },
      Switch { name: "lane", row: 0, column: 2, kind: :shooter_lane },
      Switch { name: "bumper", row: 0, column: 3 },
      Switch { name: "ramp", row: 0, column: 63, is_inverted: true },
    ],
    coils: [
      Coil { name: "bumper", output: 0, draw_ma: 4000, is_searched: true },
      Coil { name: "flipper", output: 63, draw_ma: 500, max_on_ms: 2000, duty_percent: 100 },
    ],
  }
}
