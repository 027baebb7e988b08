import system { FakeLog, FakeStdout }

test "the demo packs to a quarter, and notices only the slow day" {
  var stdout = FakeStdout.new()
  code = with Console = edit stdout, Log = FakeLog.new() { main() }
  printed = stdout.out.utf8_lossy()
  expect code == 0
  expect printed.contains("200000 bytes pack into 50000, plus 88 for the table")
  expect printed.contains("10031 cache hits come back as 10031\n")
  expect printed.contains("An ordinary day: the data still suits the table")
  expect printed.contains("A slow day: the mean squared error has grown")
}
