// Stores a service's response times in four bits each. Most are short and a few are very long. A
// time of 0 means a cache hit and 65,535 a timeout, so those two have to come back exactly, and no
// other time may come back as either.
import compand { Cap, Histogram, Span, Table, design }
import random

const cache_hit = 0
const timeout = 65_535
const slowest = 20_000

// Makes up a day's response times, in milliseconds.
fn response_times(day: Int, median: F64) -> List<u16> {
  var rng = random.new(day)
  List.filled_by(100_000, _ => {
    if rng.chance(0.1) { return cache_hit }
    milliseconds = (median * rng.normal().exp()).to_int_clamped(1, timeout)
    if milliseconds > slowest { timeout } else { u16(milliseconds) }
  })
}

// Quick responses would round to a cache hit, so the time beside it is reserved too. The cap keeps
// slow ones from rounding to a timeout.
fn table_for(sample: Histogram) -> Table {
  cap = Cap { max_error: 1500, covering: Span { low: 0, high: slowest } }
  design(sample, 4, reserved: [cache_hit, cache_hit + 1, timeout], cap: cap)
}

fn describe(name: Str, table: Table) {
  typical = table.sample_fit.mean_squared_error().sqrt().to_fixed(1)
  Console.print("{name}: RMS error {typical} ms, worst {table.sample_fit.worst_error} ms")
  Console.print("  {table.levels()}")
}

fn main() {
  times = response_times(1, 300.0)
  sample = Histogram.of(times)
  describe("No constraints", design(sample, 4))

  table = table_for(sample)
  describe("Reserved and capped", table)

  saved = table.to_bytes()
  packed = table.pack(times)
  Console.print("\n{2 * times.size} bytes pack into {packed.size}, plus {saved.size} for the table")

  // Another program needs only `saved`, `packed` and the number of values.
  decoded = Table.from_bytes(saved).unpack(packed, times.size)
  Console.print("  before: {times[..10]}\n  after:  {decoded[..10]}")
  for (name, code) in [("cache hits", u16(cache_hit)), ("timeouts", u16(timeout))] {
    (had, has) = (times.count(time => time == code), decoded.count(time => time == code))
    Console.print("  {had} {name} come back as {has}")
  }

  Console.print("\nAn ordinary day: {table.check_drift(Histogram.of(response_times(2, 300.0)))}")
  Console.print("A slow day: {table.check_drift(Histogram.of(response_times(3, 1200.0)))}")
}
