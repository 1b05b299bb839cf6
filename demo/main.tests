import system { FakeLog, FakeStdout }

test "the demo draws each step of its session" {
  var stdout = FakeStdout.new()
  code = with Console = edit stdout, Log = FakeLog.new() { main() }
  expect code == 0
  picture = stdout.out.utf8_lossy()
  expect picture.starts_with("<svg") and picture.count("<polyline") == 12
  expect picture.contains(`points="120,140 140,140 140,70 290,70 290,300 220,300"`)

  // One panel has a detour, and one marks a hit.
  expect picture.contains(`points="120,140 140,140 140,210 290,210 290,70 370,70"`)
  expect picture.count("crimson") == 1
}
