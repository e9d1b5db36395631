fn Kick.wait(edit self, ms: Size) {
  for _ in 0..ms { @step(false, 5) }
}

// Asks for a pulse, which begins at once and fails.
fn Kick.try_in_vain(edit self) -> Failure {
  @ask()
  @wait(5)
  expect not @is_due_a_verdict()
  @wait(1)
  expect @is_due_a_verdict()
  @note_failure()
}

test "a kick jams when it has used up its tries, and then pauses after each failure" {
  var kick = Kick.new(2, 10)
  expect kick.try_in_vain() == :failed and kick.phase == :idle
  for failure in [Failure.jammed, :failed] {
    expect kick.try_in_vain() == failure and kick.is_jammed()
    kick.wait(9)
    expect kick.phase == :pausing
    kick.wait(1)
    expect kick.phase == :idle
  }
}

test "a pulse that waits and is called off isn't a try" {
  var kick = Kick.new(1, 10)
  kick.ask()
  for _ in 0..99 { kick.step(true, 5) }
  kick.call_off()
  expect kick.phase == :idle
  kick.ask()
  expect not kick.is_retry()
}

test "a kick after a failure is a retry, unless that ball has gone" {
  var kick = Kick.new(each(1, 3), 10)
  _ = kick.try_in_vain()
  has_gone = each(true, false)
  if has_gone { kick.forget_failures() } else { kick.wait(10) }
  expect kick.phase == :idle
  kick.ask()
  expect kick.is_retry() == not has_gone
}
