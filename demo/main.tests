import system { FakeLog, FakeStdout }

test "the demo's stall raises the delay for a moment, and not the lasting delay" {
  var stdout = FakeStdout.new()
  code = with Console = edit stdout, Log = FakeLog.new() { main() }
  expect code == 0
  lines = stdout.out.utf8_lossy().lines().map(line => "{line}")
  expect lines[8].starts_with("One stall of 300 ms")
  expect lines[6].ends_with("  29 ms   15 ms")
  expect lines[9].ends_with(" 309 ms   15 ms")
  expect lines[10].ends_with("  29 ms   15 ms")
}
