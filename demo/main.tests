import system { FakeLog, FakeStdout }

test "the demo finds its one duplicate" {
  var stdout = FakeStdout.new()
  code = with Console = edit stdout, Log = FakeLog.new() { main() }
  printed = stdout.out.utf8_lossy()

  expect code == 0
  expect printed.contains("   12 N SAINT JAMES ST APT 04\n   SPRINGFIELD MA 01104\n2. ")
  expect printed.contains("Duplicate of 1\n3. ") and printed.count("Duplicate") == 1
}
