import system { FakeLog, FakeStdout }

// Settled writes are released after task 4325, which is between the two that race.
test "the demo finds its one race, and releases the writes that have settled" {
  var stdout = FakeStdout.new()
  code = with Console = edit stdout, Log = FakeLog.new() { main() }
  expect code == 0
  expect stdout.out.utf8_lossy().lines() == [
    "tasks 4321 and 4329 race on register 1",
    "0 writes are still held",
    "before collection: 5000 columns, 2504 bytes a clock",
    "after collection: 0 columns, 0 bytes a clock",
  ]
}
