import compand { Cap, Histogram, Span, Table, design }
import random
import ./helpers { as_version_1, capped_clusters, many_clusters, two_clusters, version_1_clusters }

fn waits(seed: Int, mean: F64) -> Histogram {
  var rng = random.new(seed)
  Histogram.of(
    List.filled_by(20_000, _ => u16((-mean * (1.0 - rng.float()).ln()).to_int_clamped(0, 65_535)))
  )
}

test "more data from the same source suits, and a wider spread doesn't" {
  table = design(waits(0, 1000.0), 4)
  seed = each(1..=5)
  expect table.check_drift(waits(seed, 1000.0)) is :suits
  expect table.check_drift(waits(seed, 2000.0)) is :error_grew(_)
}

test "the tolerance is exact, however large the samples are" {
  count = each(1, 1 << 45)
  var sample = Histogram.new(), fresh = Histogram.new()
  sample.add_count(1001, count)
  table = design(sample, 1, reserved: [0, 1000])
  expect table.check_drift(sample, 0) is :suits

  // Each error was 1, and is now 2.
  fresh.add_count(1002, count)
  expect table.check_drift(fresh, 299) == :error_grew(4.0)
  expect table.check_drift(fresh, 300) is :suits
  fresh.add([1003])
  expect table.check_drift(fresh, 300) is :error_grew(_)
  expect table.check_drift(fresh, u32.max_value()) is :suits
}

test "one value over the cap is drift, whatever the tolerance" {
  table = design(Histogram.of([0, 10, 100]), 1, cap: Cap { max_error: 5 })
  expect table.check_drift(Histogram.of([100, 105])) is :suits
  expect table.check_drift(Histogram.of([100, 106]), u32.max_value()) == :over_cap(6)
}

test "any error is drift for an exact table, and no data is none" {
  table = design(Histogram.of([0, 10]), 1)
  expect table.check_drift(Histogram.of([0, 11])) == :error_grew(0.5)
  expect table.check_drift(Histogram.new()) is :suits
  expect table.fit(Histogram.new()).mean_squared_error() == 0.0
}

test "a fit is the sum of each value's error, for a small sample or a large one" {
  bits = each(1, 5, 8, 11)
  size = each(1, 63, 1100, 33_000)
  table = design(waits(0, 1000.0), bits)
  var rng = random.new(size)
  values = List.filled_by(size, _ => u16(rng.below(2 << rng.below(16))))
  errors = values.map(value => (Int(value) - table.round(value)).abs())
  fit = table.fit(Histogram.of(values))
  expect fit.count == size and fit.squared_error == errors.sum(error => error * error)
  expect errors.max() == Int(fit.worst_error)
}

test "by default, the mean squared error may double and no more" {
  var sample = Histogram.new(), fresh = Histogram.new()
  sample.add_count(1001, 3_000_000)
  table = design(sample, 1, reserved: [0, 1000])

  // Each error was 1, and now a third of them are 2.
  fresh.add_count(1001, 2_000_000)
  fresh.add_count(1002, 1_000_000)
  expect table.check_drift(fresh) is :suits
  fresh.add([1002])
  expect table.check_drift(fresh) is :error_grew(_)
}

test "a small error isn't reported as none" {
  table = design(Histogram.of([0, 10]), 1)
  var fresh = Histogram.of([11])
  fresh.add_count(0, 999)
  expect "{table.check_drift(fresh)}" == "the mean squared error has grown to 0.001"
}

type Scale = Int where 0 <= it <= 46
type Miss = u16 where it > 0

test "a report gives the error to within 1%, however large or small" (scale: Scale, miss: Miss) {
  var fresh = Histogram.of([miss])
  fresh.add_count(0, (1 << scale) - 1)
  mean = F64(Int(miss) * miss) / F64(1 << scale)
  report = "{design(Histogram.of([0]), 1).check_drift(fresh)}"
  expect report.words().last() is some(word)
    and word.to_float() is some(shown)
    and (shown - mean).abs() <= mean / 100.0
}

// Has `count` each of the values from `low` to `high`.
fn evenly(low: u16, high: u16, count: Size) -> Histogram {
  Histogram.of(List.filled_by(high - low + 1, i => u16(low + i)).repeat(count))
}

test "data that all comes back as one number doesn't suit" {
  table = design(evenly(0, 4095, 1), 4)
  shrunk = evenly(96, 159, 100)
  expect table.round(96) == 128 and table.round(159) == 128
  expect table.fit(shrunk).mean_squared_error() == 341.5
  expect "{table.check_drift(shrunk)}" == "a new table would cut the mean squared error to 1.50"
  expect table.check_drift(shrunk) == :could_be_better(1.5)
  expect table.check_drift(shrunk, compare: false) is :suits
}

fn counted(counts: [(u16, Size)]) -> Histogram {
  var histogram = Histogram.new()
  for (value, count) in counts { histogram.add_count(value, count) }
  histogram
}

fn low_cluster() -> Histogram { counted([(90, 500), (110, 500)]) }

test "a comparison needs 1,000 values, whatever the tolerance" {
  tolerance = each(0, 100, u32.max_value())
  expect two_clusters().check_drift(low_cluster(), tolerance) == :could_be_better(0.0)
  expect two_clusters().check_drift(counted([(90, 499), (110, 500)]), tolerance) is :suits
}

test "a missed cap or an error that grew comes before a better table" {
  fresh = counted([(130, 1000)])
  expect two_clusters().check_drift(fresh) == :error_grew(900.0)
  expect capped_clusters().check_drift(fresh) == :over_cap(30)
}

test "the new design has the table's constraints, also after saving and loading" {
  is_saved = each(false, true)
  spanned = Cap { max_error: 10, covering: Span { low: 990, high: 1010 } }
  tables = [two_clusters([1000]), two_clusters(cap: spanned), capped_clusters()]
  drifts = tables.map(table => {
    (if is_saved { Table.from_bytes(table.to_bytes()) } else { table }).check_drift(low_cluster())
  })

  expect drifts == [:suits, :suits, :could_be_better(0.0)]
}

test "the error has to be more than 16 times the new design's" {
  table = two_clusters()
  expect table.check_drift(counted([(96, 400), (98, 400), (104, 300)])) is :suits
  expect table.check_drift(counted([(96, 400), (98, 400), (104, 301)]))
    == :could_be_better(800.0 / 1101.0)

  // A float can't hold these errors exactly.
  many = 1 << 35
  var heavy = counted([(96, 400 * many), (98, 400 * many), (104, 300 * many)])
  expect table.check_drift(heavy) is :suits
  heavy.add([104])
  expect table.check_drift(heavy) is :could_be_better(_)
}

test "at 1 bit, data that all comes back as one number can suit" {
  table = two_clusters()
  expect table.round(90) == 100 and table.round(110) == 100
  expect table.check_drift(evenly(90, 110, 10_000)) is :suits
}

test "a mean squared error of 1 isn't worth cutting" {
  var fresh = counted([(99, 500), (101, 500)])
  expect two_clusters().check_drift(fresh) is :suits
  fresh.add([102])
  expect two_clusters().check_drift(fresh) == :could_be_better(1.0 / 1001.0)
  expect "{two_clusters().check_drift(fresh)}"
    == "a new table would cut the mean squared error to 0.000999000999000999"
}

test "a comparison needs 30 values for each code, or for each different value" {
  table = many_clusters()
  forty = List.filled_by(40, i => u16(80 + i)).repeat(30)
  expect table.check_drift(Histogram.of(forty)) == :could_be_better(0.0)
  expect table.check_drift(Histogram.of(forty[1..])) is :suits

  eighty = List.filled_by(80, i => u16(60 + i)).repeat(24)
  expect table.check_drift(Histogram.of(eighty)) == :could_be_better(0.2)
  expect table.check_drift(Histogram.of(eighty[1..])) is :suits
}

test "a version 1 table is never compared" {
  saved = version_1_clusters()
  table = Table.from_bytes(saved)
  expect table.levels() == [100, 1000] and table.to_bytes() == saved
  expect table.constraints is none
  expect table.check_drift(low_cluster()) is :suits
  expect table.check_drift(counted([(130, 1000)])) == :error_grew(900.0)
}

test "a version 1 table goes by its cap, though it doesn't know its constraints" {
  table = Table.from_bytes(as_version_1(capped_clusters()))
  expect table.max_error == 10 and table.constraints is none
  fresh = counted([(90, 500), (110, 500), (111, 1)])
  expect table.check_drift(fresh) == :over_cap(11)
  expect table.rounded_part(fresh) == low_cluster()
  expect table.check_drift(fresh, marker: 0) is :suits
  expect capped_clusters().check_drift(fresh, marker: 0) == :could_be_better(0.0)
}

test "as a block, up to 1% of the values may be outliers, however many there are" {
  scale = each(1, 1 << 32)
  table = capped_clusters()
  var fresh = counted([u16(90), 110, 990, 1010].map(value => (value, 2475 * scale)))
  fresh.add_count(5000, 100 * scale)
  expect design(fresh, 1, cap: Cap { max_error: 10 }) fails :too_few_bits(_)
  expect table.check_drift(fresh, as_block: true) is :suits
  expect table.check_drift(fresh) == :over_cap(4000)

  fresh.add([5000])
  drift = table.check_drift(fresh, as_block: true)
  expect drift == :too_many_outliers(100 * scale + 1)
  expect "{drift}" == "over 1% of the values are outliers: {100 * scale + 1}"
  expect table.check_drift(fresh) == :over_cap(4000)
}

test "as a block, no data suits, and one outlier alone doesn't" {
  expect capped_clusters().check_drift(Histogram.new(), as_block: true) is :suits
  expect capped_clusters().check_drift(Histogram.of([110]), as_block: true) is :suits
  expect capped_clusters().check_drift(Histogram.of([111]), as_block: true) == :too_many_outliers(1)
}

test "as a block, a table with no cap has no outliers" {
  expect two_clusters().check_drift(Histogram.of([65_535]), as_block: true)
    == :error_grew(64_535.0 * 64_535.0)
}

test "as a block, the new design leaves the outliers out" {
  table = capped_clusters()
  fresh = counted([(90, 500), (110, 500), (each(111, 5000), 1)])
  expect table.check_drift(fresh, as_block: true) == :could_be_better(0.0)
  expect table.check_drift(fresh, compare: false, as_block: true) is :suits
}

test "as a block, a few spikes don't hide a flat line" {
  cap = Cap { max_error: 128 }
  table = design(evenly(0, 4095, 1), 4, cap: cap)
  var fresh = evenly(96, 159, 100)
  expect table.check_drift(fresh, as_block: true) == :could_be_better(1.5)
  fresh.add(List.filled_by(16, i => u16(5000 + 1000 * i)))
  expect table.check_drift(fresh, as_block: true) == :could_be_better(1.5)

  rounded = table.rounded_part(fresh)
  expect rounded == evenly(96, 159, 100)
  expect design(rounded, 4, cap: cap).sample_fit.mean_squared_error() == 1.5
}

test "as a block, an outlier counts as a value with no error" {
  sample = counted([(99, 1000), (101, 1000), (999, 1000), (1001, 1000)])
  cap = Cap { max_error: 10, covering: Span { low: 995, high: 1005 } }
  table = design(sample, 1, [1000, 100, 1000], cap)
  expect table.check_drift(counted([(110, 199), (5000, 1)]), as_block: true) == :error_grew(99.5)
}

test "a rounded part leaves out the marker and what's beyond the limit, in either form" {
  values: List<u16> = [0, 90, 111, 1000, 65_535]
  batch = each(Histogram.of(values), counted(values.map(value => (value, 1))))
  expect two_clusters().rounded_part(batch, 10, marker: 1000) == Histogram.of([90])
  expect two_clusters().rounded_part(batch, marker: 65_535) == Histogram.of([0, 90, 111, 1000])
  expect capped_clusters().rounded_part(batch) == Histogram.of([90, 1000])
  expect capped_clusters().rounded_part(batch, 11) == Histogram.of([90, 111, 1000])
  expect capped_clusters().rounded_part(batch, 0, marker: 1000) == Histogram.new()
}

// Has `count` each of the four values that the tables were designed for, and some others.
fn clusters_with(count: Size, others: [(u16, Size)]) -> Histogram {
  counted([u16(90), 110, 990, 1010].map(value => (value, count)) + others)
}

test "missing readings don't raise an alarm" {
  table = two_clusters()
  fresh = clusters_with(1000, [(65_535, 1)])
  expect "{table.check_drift(fresh, as_block: true)}"
    == "the mean squared error has grown to 1041031.30"
  expect table.check_drift(fresh, marker: 65_535) is :suits
  expect table.check_drift(clusters_with(1000, [(65_535, 4000)]), marker: 65_535) is :suits
  expect table.check_drift(counted([(65_535, 4000)]), marker: 65_535) is :suits
}

test "markers don't water down the error, or the share of outliers" {
  expect two_clusters().check_drift(counted([(130, 1000), (65_535, 9000)]), marker: 65_535)
    == :error_grew(900.0)

  table = capped_clusters()
  expect table.check_drift(clusters_with(2475, [(0, 5000), (5000, 100)]), marker: 0) is :suits
  expect table.check_drift(clusters_with(2475, [(0, 5000), (5000, 101)]), marker: 0)
    == :too_many_outliers(101)
}

test "markers don't make a batch large enough to compare" {
  marker: u16 = each(0, 100, 105)
  var fresh = counted([(90, 499), (110, 500), (marker, 5000)])
  expect two_clusters().check_drift(fresh, marker: marker) is :suits
  fresh.add([90])
  expect two_clusters().check_drift(fresh, marker: marker) == :could_be_better(0.0)
}

test "an outlier counts among a batch's different values, and a marker doesn't" {
  table = many_clusters()
  var fresh = evenly(80, 119, 30)
  fresh.add([65_535])
  expect table.check_drift(fresh, limit: 50, marker: 65_535) == :could_be_better(0.0)
  expect table.check_drift(fresh, limit: 50) is :suits

  // The 41 different values need 1,230 in all.
  fresh.add_count(80, 28)
  expect table.check_drift(fresh, limit: 50) is :suits
  fresh.add([80])
  expect table.check_drift(fresh, limit: 50) == :could_be_better(0.0)
}

test "a reading that a block would keep apart from its marker isn't an outlier to the check" {
  expect capped_clusters().check_drift(clusters_with(1000, []), marker: each(100, 105)) is :suits
}

test "the check's outliers are the readings beyond the limit that it's given" {
  fresh = counted([u16(89), 111, 989, 1011].map(value => (value, 1000)))
  table = each(two_clusters(), capped_clusters())
  expect table.check_drift(fresh, limit: 10) == :too_many_outliers(4000)
  expect table.check_drift(fresh, limit: 11) is :suits
  expect table.check_drift(clusters_with(1000, []), limit: 9) == :too_many_outliers(4000)
}

test "under a limit that's above the cap, no value is over the cap" {
  expect capped_clusters().check_drift(counted([(130, 1000)]), limit: 30) == :error_grew(900.0)
}

test "there's no better table if what the limit lets through can't meet the cap" {
  (table, fresh) = (capped_clusters(), counted([(70, 1), (95, 500), (105, 500), (130, 1)]))
  expect design(table.rounded_part(fresh, 30), 1, cap: Cap { max_error: 10 }) fails :too_few_bits(3)
  expect table.check_drift(fresh, limit: 30) is :suits
  expect table.check_drift(fresh, limit: 29) == :could_be_better(0.0)
}
