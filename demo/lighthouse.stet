// A small table. Three hits on the ramp light the lock, and two locked balls start a multiball. The
// saucer starts a storm, which doubles the score for ten seconds.
import pinball/design { Coil, Design, Device, Lamp, Launcher, Mode, Row, Rule, Switch }

fn holder(name: Str, row: Row, places: Size, output: Int) -> Device {
  Device {
    name,
    switches: List.filled_by(places, at => Switch { name: "{name} {at + 1}", row, column: at }),
    kicker: Coil { name: "{name} kicker", output, draw_ma: 6000 },
  }
}

const switches: List<Switch> = [
  Switch { name: "start", row: 0, column: 0, kind: :button },
  Switch { name: "flipper button", row: 0, column: 1, kind: :flipper_button },
  Switch { name: "launch button", row: 0, column: 2, kind: :button },
  Switch { name: "shooter lane", row: 1, column: 0, kind: :shooter_lane },
  Switch { name: "bumper", row: 1, column: 1 },
  Switch { name: "ramp", row: 1, column: 2, is_inverted: true },
]

// A flipper has a strong winding to raise it, and a weak one that can keep it up for a long time.
const coils: List<Coil> = [
  Coil { name: "flipper", output: 3, draw_ma: 8000, pulse_ms: 30 },
  Coil { name: "flipper hold", output: 4, draw_ma: 400, max_on_ms: 60_000, duty_percent: 100 },
  Coil { name: "bumper", output: 5, draw_ma: 5000, is_searched: true },
]

const modes: List<Mode> = [
  Mode { name: "lock lit", lasts: :game, blinks: ["lock"] },
  Mode { name: "multiball", blinks: ["jackpot"] },
  Mode { name: "storm", lasts: :ms(10_000), multiplier: 2, lights: ["storm"] },
]

const rules: List<Rule> = [
  Rule { on: :closed("flipper button"), then: [:pulse("flipper"), :hold("flipper hold")] },
  Rule { on: :opened("flipper button"), then: [:release("flipper"), :release("flipper hold")] },
  Rule { on: :closed("bumper"), then: [:pulse("bumper"), :score(100)] },
  Rule { on: :closed("ramp"), then: [:score(1000)] },
  Rule { on: :entered("saucer"), then: [:score(5000), :start("storm")] },
  Rule {
    on: :closed("ramp"),
    unless: ["lock lit", "multiball"],
    nth: 3,
    then: [:start("lock lit")],
  },
  Rule { on: :entered("lock"), during: ["lock lit"], then: [:lock, :score(10_000)] },
  Rule {
    on: :filled("lock"),
    then: [:stop("lock lit"), :start("multiball"), :multiball(3), :save(8000)],
  },
  Rule { on: :closed("ramp"), during: ["multiball"], then: [:score(50_000)] },
  Rule { on: :multiball_ended, then: [:stop("multiball")] },
]

pub fn lighthouse() -> Design {
  Design {
    balls: 3,
    supply_ma: 12_000,
    trough: Device { ..holder("trough", 2, 3, 0), exit: "shooter lane" },
    devices: [holder("saucer", 3, 1, 1), holder("lock", 4, 2, 2)],
    launcher: Launcher {
      name: "launcher",
      lane: "shooter lane",
      coil: Coil { name: "launch coil", output: 6, draw_ma: 6000, is_searched: true },
      button: "launch button",
    },
    switches,
    coils,
    lamps: [
      Lamp { name: "save", output: 0 },
      Lamp { name: "lock", output: 1 },
      Lamp { name: "jackpot", output: 2 },
      Lamp { name: "storm", output: 3 },
    ],
    save_lamp: "save",
    modes,
    rules,
  }
}
