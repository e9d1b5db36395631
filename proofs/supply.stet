// Why the design's coils that are on draw no more than the drivers' load.
part of pinball

proof fn draw_is_within_load(drivers: Drivers, coils: [Coil], on: u64) {
  require is_wired_for(drivers, coils)
  require every output in 0..64 { has_bit(on, output) == (drivers.windings[output].on_ms > 0) }

  claim coils.sum(coil => if has_bit(on, coil.output) { coil.draw_ma } else { 0 })
    <= drivers.load_ma

  spec draws = drivers.windings.map(winding => Int(winding.draw_ma()))
  sum_of_some(draws, coils)
}

// No two coils share an output, so none of the draws is counted twice.
proof fn sum_of_some(draws: [Int], coils: [Coil]) {
  require draws.size == 64, draws.all(draw => draw >= 0), coils.all_distinct(coil => coil.output)

  claim coils.sum(coil => draws[coil.output]) <= draws.sum()

  if coils.last() is some(last) {
    spec rest = coils[..coils.size - 1]
    spec others = draws[..last.output] + [0] + draws[last.output + 1..]
    sum_of_some(others, rest)
  }
}
