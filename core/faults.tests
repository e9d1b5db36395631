import ./collect { collect }

test "faults come out in order with their times, around the end of the ring" {
  var log = FaultLog.new(2)
  for ms in 1..=5 {
    log.set_time(ms)
    log.add(:cut_off(ms))
    if ms > 1 {
      expect log.next() == Report { at_ms: ms - 1, fault: :cut_off(ms - 1) }
    }
  }
}

test "a full log says how many faults it dropped" {
  var log = FaultLog.new(2)
  for coil in 0..5 { log.add(:too_hot(coil)) }
  expect collect(edit log) == [:too_hot(0), :too_hot(1), :reports_lost(3)]
  expect collect(edit log) == []
}
