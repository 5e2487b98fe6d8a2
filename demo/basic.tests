import system { FakeLog, FakeStdout }

test "the README's example builds both views, and then refreshes one incrementally" {
  var stdout = FakeStdout.new()
  code = with Console = edit stdout, Log = FakeLog.new() { main() }
  printed = stdout.out.utf8_lossy()
  expect code == 0 and printed.count("full") == 2 and printed.count("incremental") == 2
  expect printed.count("delete sales") == 2
}

// Each reading is a step later than the last. At a second, there's always another refresh due.
type HurriedClock { step: Duration = 1s, readings: Int = 0 }

HurriedClock is Clock {
  fn now(edit self) -> Moment {
    @readings += 1
    expect @readings < 100
    Moment.epoch() + @step * @readings
  }

  fn monotonic(self) -> MonotonicTime { panic("it isn't read") }
  fn monotonic_micros(self) -> Int { panic("it isn't read") }
}

test "the README's example still stops on time if its worker is never idle" {
  code = with Clock = HurriedClock {}, Console = FakeStdout.new(), Log = FakeLog.new() { main() }
  expect code == 0
}

type StepMs = Int where 100 <= it <= 1500

test "however busy its worker is, the README's example deletes old versions as it goes" (
  step_ms: StepMs,
) {
  var stdout = FakeStdout.new()
  with Clock = HurriedClock { step: step_ms * 1ms }, Console = edit stdout, Log = FakeLog.new() {
    expect main() == 0
  }

  // It needs the current version of sales, and at most one more for the report.
  var stored = 0
  for line in stdout.out.utf8_lossy().lines() {
    if line.starts_with("refresh") { expect stored <= 2 }
    if line.starts_with("refresh sales") { stored += 1 }
    if line.starts_with("delete sales") { stored -= 1 }
  }
}
