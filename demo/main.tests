import system { FakeLog, FakeStdout }

test "the demo follows a permit from refusal to closing" {
  var stdout = FakeStdout.new()
  code = with Console = edit stdout, Log = FakeLog.new() { main() }
  expect code == 0
  expect stdout.out.utf8_lossy().lines() == [
    "Refused: no verified isolation on the path tank - inlet - pump",
    "Permit 1 for pump is active",
    "Permit 1 for pump is suspended: breaker has lost its verification",
    "Refused: inlet is held by open permits: 1",
    "The permit is closed",
  ]
}
