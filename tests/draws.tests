// Timings and readings that are drawn at random.
import random { Rng }
import ../design { DebounceMs, Design, Device, Millis }

pub fn set_timings(edit device: Device, settle_ms: Millis, debounce_ms: DebounceMs) {
  device.settle_ms = settle_ms
  for edit switch in device.switches { switch.debounce_ms = debounce_ms }
}

// Any debounce that this settle_ms allows. At least half of them are as quick as the default.
pub fn draw_debounce_ms(settle_ms: Millis, edit rng: Rng) -> DebounceMs {
  1 + rng.below(min(settle_ms - 1, [4, 255][rng.below(2)]))
}

pub fn draw_timings(edit device: Device, settle_ms: Millis, edit rng: Rng) {
  set_timings(edit device, settle_ms, draw_debounce_ms(settle_ms, edit rng))
}

// The lane's column in the small design's first row.
pub const lane_mask: u64 = 0b100

// Four seconds of readings for the small design. A game is started properly, and after that the
// switches do anything at all. For a launcher to get anywhere, the lane and the devices have to
// change less often.
pub fn draw_readings(design: Design, edit rng: Rng) -> List<[u64; 4]> {
  has_launcher = design.launcher is not none
  var rows = [u64(1) << 63, 0b111, 0, 0], readings = List<[u64; 4]>()
  (noisy, device_odds) = if has_launcher { (~lane_mask, 80) } else { (u64.max_value(), 40) }
  for ms in 0..4000 {
    if ms == 40 { rows[0] |= 1 }
    if ms > 50 and rng.below(4) == 0 { rows[0] ^= rng.next() & rng.next() & noisy }
    if has_launcher and rng.below(80) == 0 { rows[0] ^= lane_mask }
    if ms > 50 and rng.below(device_odds) == 0 { rows[1 + rng.below(3)] = rng.next() }
    readings.push(rows)
  }

  readings
}
