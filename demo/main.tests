import system { FakeLog, FakeStdout }

test "the demo sends for the plumber, and shows the conflict" {
  var stdout = FakeStdout.new()
  code = with Console = edit stdout, Log = FakeLog.new() { main() }
  expect code == 0
  expect stdout.out.utf8_lossy().lines().last_items(2) == [
    "Dempster's rule discarded 23/50 of the weight as conflict.",
    "Whom to call: plumber 0.81 to 0.86, electrician 0.14 to 0.19",
  ]
}
