import system { FakeLog, FakeStdout }

test "the second receipt is spoiled once, and printed again" {
  var stdout = FakeStdout.new()
  code = with Console = edit stdout, Log = FakeLog.new() { main() }
  expect code == 0
  shown = stdout.out.utf8_lossy()
  expect shown.starts_with("Stopped, as the power dipped: void the spoiled copy of Receipt 1043,")
  expect shown.count("┌") == 3
}
