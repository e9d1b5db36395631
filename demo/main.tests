import system { FakeStdout }

test "the demo plays three balls, with a multiball and a failed eject" {
  var stdout = FakeStdout.new()
  with Console = edit stdout { play(1) }
  printed = stdout.out.utf8_lossy()
  for part in ["ball 3", "multiball", "failed to eject"] { expect printed.contains(part) }
  expect printed.ends_with("game over\n")
}
