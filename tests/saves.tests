// Drains near the end of an 8 s ball save. The ball is plunged at 2 s, and each save scores 1.
import random
import ../design { Design, Lamp, Rule, Switch }
import ./draws { set_timings }
import ./small { with_ball_save }
import ./timeline { Timeline, plain_design }

fn save_counting_design(settle_ms: Int = 150) -> Design {
  var design = with_ball_save(plain_design([Rule { on: :ball_saved, then: [:score(1)] }]))
  design.trough.settle_ms = settle_ms
  design
}

// Returns the ball that's up and the number of saves, once the next ball has been served.
fn outcome(edit line: Timeline) -> (Int, Int) {
  line.until(line.now_ms() + 1200)
  expect line.balls_in("lane") == 1 and line.rig.faults() == []
  (line.rig.up().1, line.rig.score())
}

const saved = (1, 1)
const lost = (2, 0)

test "a ball that lands while the save is on is saved, though it's counted later" {
  (settle_ms, after_ms) = each((150, 7900), (150, 7980), (500, 7600), (500, 7980))
  var line = Timeline.playing(save_counting_design(settle_ms))
  line.land(2000 + after_ms, "trough")
  expect outcome(edit line) == saved
}

test "a ball that lands after the save has ended isn't saved" {
  var line = Timeline.playing(save_counting_design(each(150, 500)))
  line.land(2000 + 8050, "trough")
  expect outcome(edit line) == lost
}

test "a brush or noise under the save doesn't cover a later drain" {
  var line = Timeline.playing(save_counting_design())
  match each("brush", "noise", "rattle") {
    "brush" => line.close_for(9800, "trough 3", each(1, 30))
    "noise" => for ms in 9000..10_300 by 10 { line.close_for(ms, "trough 3", 1) }
    else => {
      line.leave(9900, "trough")
      line.land(9950, "trough")
    }
  }

  line.land(max(line.now_ms(), 10_050), "trough")
  expect outcome(edit line) == lost
}

test "a rule's save can make the one that's on longer, but never shorter" {
  (hit_ms, drain_ms, expected) =
    each((3000, 9000, saved), (9500, 10_400, saved), (9500, 10_600, lost))
  var design = save_counting_design()
  design.rules.push(Rule { on: :closed("bumper"), then: [:save(1000)] })
  var line = Timeline.playing(design)
  line.hit(hit_ms, "bumper")
  line.land(drain_ms, "trough")
  expect outcome(edit line) == expected
}

// The bumper starts a multiball of this many, all of which are plunged, and the ramp starts a save.
fn in_multiball(balls: Int) -> Timeline {
  var design = Design { ..save_counting_design(), ball_save_ms: 0 }
  design.rules.extend([
    Rule { on: :closed("bumper"), then: [:multiball(balls)] },
    Rule { on: :closed("ramp"), then: [:save(1000)] },
  ])

  var line = Timeline.playing(design)
  line.hit(3000, "bumper")
  for _ in 1..balls { line.leave(6000, "lane") }
  line
}

test "of the balls that settle in the trough together, the first decides whether all are saved" {
  first_ms = each(7980, 8020)
  var line = in_multiball(3)
  line.hit(7000, "ramp")
  for ball in 0..3 { line.land(first_ms + 140 * ball, "trough") }
  line.until(12_000)
  expect (line.rig.up().1, line.rig.score()) == if first_ms < 8000 { (1, 3) } else { lost }
}

test "a ball that drains as another is counted, or after that, is saved or lost by its own time" {
  var line = in_multiball(2)
  line.hit(7000, "ramp")

  // The first is counted as the save ends, at 8,003 ms. If its replacement left at once, the second
  // would be taken for that one falling back.
  line.fail_kicks("trough", 1)
  line.land(each(7848..7853), "trough")
  second_ms = each(8001, 8002, 8020)
  line.land(second_ms, "trough")
  line.until(13_000)
  expect line.rig.up() == (1, 1) and line.rig.score() == 1 + Int(second_ms < 8003)
}

test "a save that starts while a ball is settling covers it" {
  var line = in_multiball(1)
  line.land(7000, "trough")
  line.hit(7100, "ramp")
  expect outcome(edit line) == saved
}

// Opens and closes a switch that has just closed, and leaves it closed. It's either believed from
// the start and then never still for settle_ms, or stops bouncing within that time.
fn bounce(edit line: Timeline, switch: Switch, settle_ms: Int, edit rng: random.Rng) {
  is_slow = rng.below(2) == 0
  bounces = rng.below(5)
  for _ in 0..bounces {
    for is_closed in [false, true] {
      ms = if is_slow {
        switch.debounce_ms + rng.below(settle_ms - switch.debounce_ms)
      } else {
        1 + rng.below(settle_ms / (2 * bounces))
      }

      line.until(line.now_ms() + ms)
      line.rig.set(switch.name, is_closed)
    }
  }
}

test "whatever the timings and the bounces, a drain is saved just if the lamp was lit as it landed" {
  set_time_limit(120s)
  var rng = random.new(each(0..200))
  settle_ms = 10 + rng.below(490)
  var design = Design { ..save_counting_design(settle_ms), ball_save_ms: 1500, save_lamp: "save" }
  design.lamps = [Lamp { name: "save", output: 0 }]
  debounce_ms = [1, 4, 1 + rng.below(min(settle_ms - 1, 255))][rng.below(3)]
  set_timings(edit design.trough, settle_ms, debounce_ms)
  var line = Timeline.playing(design)

  // Half of the drains are within a few milliseconds of the save's end.
  spread_ms = [4, 600][rng.below(2)]
  line.land(3503 - spread_ms + rng.below(2 * spread_ms), "trough")
  was_lit = line.rig.controller.is_lit(0)
  bounce(edit line, design.trough.switches[3], settle_ms, edit rng)
  expect outcome(edit line) == if was_lit { saved } else { lost }
}
