import compand { Cap, Histogram, design }
import random

fn waits(seed: Int, mean: F64) -> Histogram {
  var rng = random.new(seed)
  Histogram.of(
    List.filled_by(20_000, _ => u16((-mean * (1.0 - rng.float()).ln()).to_int_clamped(0, 65_535)))
  )
}

test "more data from the same source suits, and a wider spread doesn't" {
  table = design(waits(0, 1000.0), 4)
  seed = each(1..=5)
  expect table.check_drift(waits(seed, 1000.0)) is :suits
  expect table.check_drift(waits(seed, 2000.0)) is :error_grew(_)
}

test "the tolerance is exact, however large the samples are" {
  count = each(1, 1 << 45)
  var sample = Histogram.new(), fresh = Histogram.new()
  sample.add_count(1001, count)
  table = design(sample, 1, reserved: [0, 1000])
  expect table.check_drift(sample, 0) is :suits

  // Each error was 1, and is now 2.
  fresh.add_count(1002, count)
  expect table.check_drift(fresh, 299) == :error_grew(4.0)
  expect table.check_drift(fresh, 300) is :suits
  fresh.add([1003])
  expect table.check_drift(fresh, 300) is :error_grew(_)
  expect table.check_drift(fresh, u32.max_value()) is :suits
}

test "one value over the cap is drift, whatever the tolerance" {
  table = design(Histogram.of([0, 10, 100]), 1, cap: Cap { max_error: 5 })
  expect table.check_drift(Histogram.of([100, 105])) is :suits
  expect table.check_drift(Histogram.of([100, 106]), u32.max_value()) == :over_cap(6)
}

test "any error is drift for an exact table, and no data is none" {
  table = design(Histogram.of([0, 10]), 1)
  expect table.check_drift(Histogram.of([0, 11])) == :error_grew(0.5)
  expect table.check_drift(Histogram.new()) is :suits
  expect table.fit(Histogram.new()).mean_squared_error() == 0.0
}

test "a fit is the sum of each value's error, for a small sample or a large one" {
  bits = each(1, 5, 8, 11)
  size = each(1, 63, 1100, 33_000)
  table = design(waits(0, 1000.0), bits)
  var rng = random.new(size)
  values = List.filled_by(size, _ => u16(rng.below(2 << rng.below(16))))
  errors = values.map(value => (Int(value) - table.round(value)).abs())
  fit = table.fit(Histogram.of(values))
  expect fit.count == size and fit.squared_error == errors.sum(error => error * error)
  expect errors.max() == Int(fit.worst_error)
}

test "by default, the mean squared error may double and no more" {
  var sample = Histogram.new(), fresh = Histogram.new()
  sample.add_count(1001, 3_000_000)
  table = design(sample, 1, reserved: [0, 1000])

  // Each error was 1, and now a third of them are 2.
  fresh.add_count(1001, 2_000_000)
  fresh.add_count(1002, 1_000_000)
  expect table.check_drift(fresh) is :suits
  fresh.add([1002])
  expect table.check_drift(fresh) is :error_grew(_)
}

test "a small error isn't reported as none" {
  table = design(Histogram.of([0, 10]), 1)
  var fresh = Histogram.of([11])
  fresh.add_count(0, 999)
  expect "{table.check_drift(fresh)}" == "the mean squared error has grown to 0.001"
}

type Scale = Int where 0 <= it <= 46
type Miss = u16 where it > 0

test "a report gives the error to within 1%, however large or small" (scale: Scale, miss: Miss) {
  var fresh = Histogram.of([miss])
  fresh.add_count(0, (1 << scale) - 1)
  mean = F64(Int(miss) * miss) / F64(1 << scale)
  report = "{design(Histogram.of([0]), 1).check_drift(fresh)}"
  expect report.words().last() is some(word)
    and word.to_float() is some(shown)
    and (shown - mean).abs() <= mean / 100.0
}

// Has `count` each of the values from `low` to `high`.
fn evenly(low: u16, high: u16, count: Size) -> Histogram {
  Histogram.of(List.filled_by(high - low + 1, i => u16(low + i)).repeat(count))
}

test "data that all comes back as one number doesn't suit" {
  table = design(evenly(0, 4095, 1), 4)
  shrunk = evenly(96, 159, 100)
  expect table.round(96) == 128 and table.round(159) == 128
  expect table.fit(shrunk).mean_squared_error() == 341.5
  expect "{table.check_drift(shrunk)}" == "a new table would cut the mean squared error to 1.50"
}
