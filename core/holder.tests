const timing = Timing {
  debounce_ms: 1,
  settle_ms: 10,
  eject_ms: 50,
  max_tries: 3,
  jam_pause_ms: 500,
  stuck_ms: 999,
}

// Shows this many balls for a time, and returns what came of it.
fn Holder.show(edit self, balls: Size, ms: Size) -> List<Event> {
  if balls != @counter.closed { @sense(balls) }
  var events = List<Event>()
  for _ in 0..ms {
    if @step(:available, false) is some(event) { events.push(event) }
  }

  events
}

fn just_kicked() -> Holder {
  var holder = Holder.new(timing)
  expect holder.show(1, 12) == [:entered, :needs_kick]
  holder
}

test "a ball that only rattles through isn't counted" {
  var holder = Holder.new(timing)
  expect holder.show(1, 9) == [] and holder.show(0, 99) == []
}

test "an eject is confirmed once the ball has stayed away" {
  var holder = just_kicked()
  expect holder.show(0, 49) == [:left] and holder.show(0, 1) == [:ejected]
  expect holder.show(1, 10) == [:entered]
}

test "a ball that falls back is kicked again, and doesn't enter again" {
  var holder = just_kicked()
  expect holder.show(0, each(10..50)) == [:left]
  expect holder.show(1, 45).first_items(3) == [:fell_back, :kick_failed, :needs_kick]
  expect holder.show(0, 99) == [:left, :ejected]
}

test "two balls that one weak kick unsettles both fall back" {
  var holder = Holder.new(timing)
  expect holder.show(2, 13) == [:entered, :entered, :needs_kick]
  expect holder.show(0, 20) == [:left, :left]
  expect holder.show(2, 31) == [:fell_back, :fell_back, :kick_failed, :needs_kick]
}

test "a jam is reported once, and is retried after each pause" {
  var holder = just_kicked()
  expect holder.show(1, 600) == [:kick_failed, :needs_kick, :kick_failed, :needs_kick, :jammed]
  expect holder.kick.is_jammed()
  expect holder.show(1, 620) == [:needs_kick, :kick_failed, :needs_kick]
  expect holder.show(0, 99) == [:left, :ejected] and not holder.kick.is_jammed()
}

test "a kick that's waiting for power isn't judged" {
  var holder = Holder.new(timing)
  expect holder.show(1, 11) == [:entered, :needs_kick]
  for _ in 0..999 { expect holder.step(:available, true) is none }
  expect holder.show(0, 99) == [:left, :ejected]
}

test "a kept ball stays until it's released, or escapes" {
  var holder = Holder.new(timing)
  expect holder.show(1, 10) == [:entered]
  holder.keep_one()
  expect holder.show(1, 999) == []
  if each(true, false) {
    expect holder.release_one() and holder.show(1, 1) == [:needs_kick]
  } else {
    expect holder.show(0, 99) == [:left, :escaped]
  }

  expect not holder.release_one()
}

test "the exit switch tells a ball that left from one that came in at once" {
  var holder = just_kicked()
  expect holder.show(0, 2) == [] and holder.show(1, 2) == []
  holder.sense_exit()
  expect holder.show(1, 11) == [:left, :ejected, :entered]
}

test "the exit switch is ignored if the ball hasn't moved" {
  var holder = just_kicked()
  holder.sense_exit()
  expect holder.show(1, 50) == [:kick_failed]
}
