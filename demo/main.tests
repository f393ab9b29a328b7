import system { FakeLog, FakeStdout }

test "the demo finds the Nile's known change, and no other" {
  var stdout = FakeStdout.new()
  code = with Console = edit stdout, Log = FakeLog.new() { main() }
  expect code == 0
  printed = stdout.out.utf8_lossy()
  expect printed.count("Confirmed") == 1 and printed.contains("a change in 1899")
}
