import system { FakeLog, FakeStdout }

test "the demo prints a plan for each limit" {
  var stdout = FakeStdout.new()
  code = with Console = edit stdout, Log = FakeLog.new() { main() }
  expect code == 0
  expect stdout.out.utf8_lossy().lines().filter(line => line.starts_with("Moving")) == [
    "Moving up to 2 places: 310 s of purging, 200 s saved, the best possible",
    "Moving up to 5 places: 210 s of purging, 300 s saved, the best possible",
  ]
}
