import system { FakeLog, FakeStdout }

test "the demo finds terms from both batches" {
  var stdout = FakeStdout.new()
  code = with Console = edit stdout, Log = FakeLog.new() { main() }
  expect code == 0
  expect stdout.out.utf8_lossy().lines() == [
    "11 terms in 131 bytes",
    "walked is at 17",
    "ran isn't there",
    "talk*: talk at 35",
    "talk*: talked at 57",
    "talk*: talks at 43",
    "from b to t: he at 14",
    "from b to t: she at 0",
  ]
}
