import system { FakeLog, FakeStdout }

test "the demo finds its one race, and keeps a column for each register" {
  var stdout = FakeStdout.new()
  code = with Console = edit stdout, Log = FakeLog.new() { main() }
  expect code == 0
  expect stdout.out.utf8_lossy().lines() == [
    "tasks 4321 and 4329 race on register 1",
    "before collection: 5000 columns, 2504 bytes a clock",
    "after collection: 8 columns, 8 bytes a clock",
  ]
}
