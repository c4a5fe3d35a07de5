import system { FakeLog, FakeStdout }

test "the generator relieves the battery, and nothing is left to the grid" {
  var stdout = FakeStdout.new()
  code = with Console = edit stdout, Log = FakeLog.new() { main() }
  expect code == 0

  printed = stdout.out.utf8_lossy()
  expect printed.contains(row(["85", "190.0", "0.0", "90.0", "100.0", "100.0", "310.0", "290.0"]))
  expect printed.contains(row(["125", "190.0", "0.0", "33.5", "156.5", "200.0", "310.0", "290.0"]))
  expect printed.contains(row(["165", "190.0", "0.0", "-10.0", "200.0", "200.0", "310.0", "290.0"]))
}
