import system { FakeLog, FakeStdout }

test "the demo packs to a quarter, and notices only the slow day" {
  var stdout = FakeStdout.new()
  code = with Console = edit stdout, Log = FakeLog.new() { main() }
  printed = stdout.out.utf8_lossy()
  expect code == 0
  expect printed.contains("200000 bytes pack into 50000, plus 90 for the table")
  expect printed.contains("10031 cache hits come back as 10031\n")
  expect printed.contains("An ordinary day: the data still suits the table")
  expect printed.contains("A slow day: the mean squared error has grown")
}

test "whatever the day, a time comes back as a cache hit or a timeout just when it was one" {
  table = table_for(Histogram.of(response_times(each(1..=3), each(5.0, 300.0, 15_000.0))))
  times = List.filled_by(slowest + 1, time => u16(time)) + [timeout]
  for i, decoded in table.unpack(table.pack(times), times.size) {
    expect (decoded == cache_hit) == (times[i] == cache_hit)
    expect (decoded == timeout) == (times[i] == timeout)
  }
}
