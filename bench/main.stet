// Times the controller alone, on readings that were made beforehand.
import pinball { Controller }
import random
import pinball/design { Coil, Design, Lamp, Mode, Rule, Switch }
import pinball/simulator { Physics, Shot, Table }
import ../demo/lighthouse { lighthouse }

fn time(name: Str, design: Design, readings: [u64]) {
  var controller = Controller.new(design), coil_ms = 0
  start = Clock.monotonic()
  for rows in readings.chunks(design.rows()) { coil_ms += controller.tick(rows).count_ones() }
  ticks = controller.now_ms()
  each_ns = (Clock.monotonic() - start).micros() * 1000 / ticks
  Console.print(
    "{name}: {each_ns} ns a tick ({ticks.with_commas()} ticks, coils on for {coil_ms} ms)"
  )
}

fn hour_of_play(design: Design) -> List<u64> {
  var shots = ["bumper", "ramp"].map(name => Shot { target: :switch(name), weight: 5 })
  for device in design.all_devices() { shots.push(Shot { target: :device(device.name) }) }
  var sim = Table.new(design, Physics { shots, weak_kick_percent: 10, plunge_after_ms: 1000 })
  var controller = Controller.new(design), readings = List<u64>()
  for ms in 0..3_600_000 {
    if ms % 1000 == 0 {
      sim.press(if controller.up() is none { "start" } else { "flipper button" })
    }

    readings.extend(sim.rows())
    sim.step(controller.tick(sim.rows()))
  }

  readings
}

// Lighthouse with all 64 coils, and 1,024 more switches that each have a rule, a mode and a lamp.
fn huge_design() -> Design {
  var design = lighthouse()
  design.supply_ma = 1_000_000
  for output in 7..64 {
    design.coils.push(Coil { name: "c{output}", output, draw_ma: 4000 })
  }

  for at in 0..1024 {
    name = "n{at}"
    design.switches.push(Switch { name, row: u16(5 + at / 64), column: at % 64, debounce_ms: 1 })
    design.lamps.push(Lamp { name, output: u16(4 + at) })
    design.modes.push(Mode { name, lasts: :ms(3), blinks: [name] })
    design.rules.push(Rule {
      on: :closed(name),
      then: [:score(1), :start(name), :pulse("c{7 + at % 57}")],
    })
  }

  design
}

// A game is started, and then each of the added switches reads at random.
fn noise(design: Design) -> List<u64> {
  rows = design.rows()
  var rng = random.new(1), readings = List<u64>()
  for ms in 0..20_000 {
    readings.extend([u64(Int(200 < ms < 250)), 0b100, 0b111, 0, 0])
    for _ in 5..rows {
      readings.push(if ms > 250 { rng.next() } else { 0 })
    }
  }

  readings
}

fn main() {
  time("an hour of Lighthouse", lighthouse(), hour_of_play(lighthouse()))
  plain = Design { ..lighthouse(), launcher: none }
  time("the same with no launcher", plain, hour_of_play(plain))
  time("1,024 chattering switches", huge_design(), noise(huge_design()))
}
