// Plays one game of Lighthouse on a worn simulated table, and prints what happens. It takes a seed.
import pinball { Controller }
import pinball/design { Design }
import pinball/simulator { Physics, Shot, Table }
import ./lighthouse { lighthouse }

const shots: List<Shot> = [
  Shot { target: :switch("bumper"), weight: 8 },
  Shot { target: :switch("ramp"), weight: 5 },
  Shot { target: :device("saucer"), weight: 1 },
  Shot { target: :device("lock"), weight: 2 },
  Shot { target: :device("trough"), weight: 2 },
]

fn status(design: Design, controller: Controller) -> Text {
  up = controller.up() else return "game over"
  var line = "ball {up.ball}"
  for at, mode in design.modes {
    if controller.is_mode_on(at) { line.add(", {mode.name}") }
  }

  line
}

fn print_line(controller: Controller, text: Str) {
  seconds = (F64(controller.now_ms()) / 1000.0).to_fixed(1)
  score = controller.score(1).with_commas()
  balls = controller.balls()
  counts = "{balls.held}     {balls.in_play}        {balls.missing}"
  Console.print("{seconds.pad_start(6)}s {score.pad_start(10)}     {counts}  {text}")
}

fn play(seed: Int) {
  design = lighthouse()
  var controller = Controller.new(design)
  var sim = Table.new(design, Physics { seed, shots, weak_kick_percent: 15, stick_percent: 3 })

  // The balls have to be counted before a game can start.
  sim.run(edit controller, 500)
  sim.press("start")

  Console.print("   time      score  held  play  missing")
  var shown = ""
  while shown != "game over" {
    if controller.now_ms() % 1500 == 0 { sim.press("flipper button", 200) }
    if controller.now_ms() % 4000 == 0 { sim.press("launch button") }
    sim.run(edit controller, 100)
    while controller.next_report() is some(report) {
      print_line(controller, "! {controller.describe(report.fault)}")
    }

    line = status(design, controller)
    if line != shown { print_line(controller, line) }
    shown = line
  }
}

fn main() -> u8 {
  seed = match Env.args() {
    [] => some(1)
    [argument] => argument.to_int()
    else => none
  }

  play(seed else {
    Log.line("usage: demo [SEED]")
    return 2
  })

  0
}
