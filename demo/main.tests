import system { FakeLog, FakeStdout }

test "the demo finds the reason that the uploads failed" {
  var stdout = FakeStdout.new()
  with Console = edit stdout, Log = FakeLog.new() { main() }

  lines = stdout.out.utf8_lossy().lines()
  expect lines[0]
    == "200 failures, caused by 198 x [ECONNREFUSED] connection refused, and 1 other root cause"
  expect lines.has("    hint: check that the store is running")
  expect lines.last() == "1,990 frames: 7 shown, 1,983 folded"
}
