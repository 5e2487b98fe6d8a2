import system { FakeLog, FakeStdout }

test "the README's example builds both views, and then refreshes one incrementally" {
  var stdout = FakeStdout.new()
  code = with Console = edit stdout, Log = FakeLog.new() { main() }
  printed = stdout.out.utf8_lossy()
  expect code == 0 and printed.count("full") == 2 and printed.count("incremental") == 2
  expect printed.count("delete sales") == 2
}
