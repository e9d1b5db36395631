import system { FakeStdout }

test "the demo plays three balls, with a multiball, a failed eject and a failed launch" {
  var stdout = FakeStdout.new()
  with Console = edit stdout { play(3) }
  printed = stdout.out.utf8_lossy()
  for part in ["ball 3", "multiball", "lock failed to eject", "launcher failed to eject"] {
    expect printed.contains(part)
  }

  expect printed.ends_with("game over\n")
}
