import system { FakeLog, FakeStdout }

test "the demo finds the three rushes, and keeps the one at midnight whole" {
  var stdout = FakeStdout.new()
  code = with Console = edit stdout, Log = FakeLog.new() { main() }
  expect code == 0
  expect stdout.out.utf8_lossy().lines().filter(line => line.starts_with("Peak")) == [
    "Peak 1 at 17:39 has 348 passengers in 170 rides.",
    "Peak 0 at 23:57 has 219 passengers in 110 rides.",
    "Peak 2 at 08:01 has 182 passengers in 90 rides.",
  ]
}
