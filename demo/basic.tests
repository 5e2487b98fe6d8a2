import system { FakeLog, FakeStdout }

test "the README's example builds both views, and then refreshes one incrementally" {
  var stdout = FakeStdout.new()
  code = with Console = edit stdout, Log = FakeLog.new() { main() }
  printed = stdout.out.utf8_lossy()
  expect code == 0 and printed.count("full") == 2 and printed.count("incremental") == 2
  expect printed.count("delete sales") == 2
}

// Each reading is a second later than the last, so there's always another refresh due.
type HurriedClock { seconds: Int = 0 }

HurriedClock is Clock {
  fn now(edit self) -> Moment {
    @seconds += 1
    expect @seconds < 100
    Moment.from_seconds(@seconds)
  }

  fn monotonic(self) -> MonotonicTime { panic("it isn't read") }
  fn monotonic_micros(self) -> Int { panic("it isn't read") }
}

test "the README's example still stops on time if its worker is never idle" {
  code = with Clock = HurriedClock {}, Console = FakeStdout.new(), Log = FakeLog.new() { main() }
  expect code == 0
}
