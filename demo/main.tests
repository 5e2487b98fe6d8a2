import system { FakeLog, FakeStdout }

test "each incident is traced to sales, and only the dashboard misses its lag" {
  var stdout = FakeStdout.new()
  code = with Console = edit stdout, Log = FakeLog.new() { main() }
  printed = stdout.out.utf8_lossy()
  expect code == 0 and printed.count("missed") == 7 and printed.count("dashboard missed") == 7
  expect printed.contains("03:00:35 dashboard missed its lag by 23.4s: sales ran longer")
  expect printed.contains("09:02:36 dashboard missed its lag by 144.6s: sales failed")
  expect printed.contains("15:01:40 dashboard missed its lag by 88s: sales needed a full refresh")
  expect printed.contains("  sales as of 21:07:12\n  sales as of 21:19:12\n")
}
