// A slow and obvious version of the whole drift check, written from README.md's words, and tests
// that compare the two on data that has shrunk by any amount.
import compand { Bits, Cap, Drift, Histogram, Span, Table, design }
import random

data DriftCase {
  sample: List<u16>,
  bits: Bits,
  reserved: List<u16>,
  cap: Cap?,
  fresh: List<u16>,
  tolerance_percent: u32,
}

// The cap is loose enough for any sample, and the batch's size is often at one of the limits.
fn DriftCase.draw(edit rng: random.Rng) -> DriftCase {
  bits = rng.between(1, 8)
  width = 1 << rng.between(bits + 1, 16)
  sample = List.filled_by(32 << bits, _ => u16(rng.below(width)))
  reserved = List.filled_by(rng.below(min(bits, 4)), _ => u16(rng.below(width)))
  span = Span { low: u16(rng.below(width / 2)), high: u16(width - 1 - rng.below(width / 2)) }
  max_error = u16(min((width << rng.below(3)) >> bits, 65_535))
  cap = if rng.chance(0.4) {
    none
  } else {
    Cap { max_error, covering: if rng.chance(0.5) { span } else { none } }
  }

  spread = max(width >> rng.below(8), 1)
  low = rng.below(min(width + width / 8, 65_536) - spread + 1)
  values = List.filled_by(1 + rng.below(2 << bits), _ => u16(low + rng.below(spread)))
  limit = [1000, 30 << bits, 30 * Set.of(values).size, rng.below(40_000)][rng.below(4)]
  fresh = List.filled_by(max(limit - rng.below(2), 0), i => values[i % values.size])
  tolerance_percent = [0, 100, u32.max_value()][rng.below(3)]
  DriftCase { sample, bits, reserved: reserved + reserved, cap, fresh, tolerance_percent }
}

fn DriftCase.table_for(self, values: [u16]) -> Table {
  design(Histogram.of(values), @bits, @reserved, @cap)
}

fn errors(table: Table, values: [u16]) -> List<Int> {
  values.map(value => (Int(table.round(value)) - value).abs())
}

fn squared_error(table: Table, values: [u16]) -> i128 {
  errors(table, values).sum(error => error * error)
}

fn DriftCase.has_worsened(self, table: Table) -> Bool {
  (@cap is some(cap) and errors(table, @fresh).any(error => error > cap.max_error))
    or 100 * squared_error(table, @fresh) * @sample.size
      > (100 + i128(@tolerance_percent)) * squared_error(table, @sample) * @fresh.size
}

// Returns the new design's mean squared error, if the rule says to report it.
fn DriftCase.better_mean(self, table: Table) -> F64? {
  size = @fresh.size
  if @has_worsened(table) or size < 1000 { return none }
  if size < 30 << @bits and size < 30 * Set.of(@fresh).size { return none }
  (error, least) = (squared_error(table, @fresh), squared_error(@table_for(@fresh), @fresh))
  if error > size and error > 16 * least { F64(least) / F64(size) } else { none }
}

test "data suits just when it hasn't got worse, and no new design is far better" {
  var rng = random.new(each(0..4)), suited = 0, bettered = 0
  for _ in 0..100 {
    case = DriftCase.draw(edit rng)
    table = case.table_for(case.sample)
    (fresh, tolerance) = (Histogram.of(case.fresh), case.tolerance_percent)
    drift = table.check_drift(fresh, tolerance)
    better_mean = case.better_mean(table)
    expect (drift is :suits) == (not case.has_worsened(table) and better_mean is none)
    expect (if drift is :could_be_better(mean) { mean } else { none }) == better_mean
    expect Table.from_bytes(table.to_bytes()).check_drift(fresh, tolerance) == drift
    expect table.check_drift(fresh, tolerance, compare: false)
      == if better_mean is none { drift } else { :suits }
    expect table.check_drift(Histogram.of(case.sample), tolerance) is :suits
    suited += Int(drift is :suits)
    bettered += Int(better_mean is not none)
  }

  expect suited >= 10 and bettered >= 10
}

fn DriftCase.draw_wild(edit rng: random.Rng) -> DriftCase {
  var case = DriftCase.draw(edit rng)
  for i in 0..rng.below(case.fresh.size / 60 + 1) { case.fresh[i] = u16.wrap(rng.next()) }
  case
}

fn DriftCase.drift_as_block(self, table: Table, named_limit: u16? = none) -> Drift {
  (size, limit) = (@fresh.size, named_limit else @cap?.max_error else 65_535)
  rounded = @fresh.filter(value => (Int(table.round(value)) - value).abs() <= limit)
  if 100 * (size - rounded.size) > size { return :too_many_outliers(size - rounded.size) }
  error = squared_error(table, rounded)
  if 100 * error * @sample.size
      > (100 + i128(@tolerance_percent)) * squared_error(table, @sample) * size {
    return :error_grew(F64(error) / F64(size))
  }

  if size < 1000 or (size < 30 << @bits and size < 30 * Set.of(@fresh).size) { return :suits }
  redesigned = @table_for(rounded) catch :too_few_bits(_) { return :suits }
  least = squared_error(redesigned, rounded)
  if error > size and error > 16 * least {
    :could_be_better(F64(least) / F64(rounded.size))
  } else {
    :suits
  }
}

test "as a block, data with a few wild values gets the answer that the rules give" {
  var rng = random.new(each(0..4)), answers = List<Drift>()
  for _ in 0..100 {
    case = DriftCase.draw_wild(edit rng)
    table = case.table_for(case.sample)
    tolerance = case.tolerance_percent
    drift = table.check_drift(Histogram.of(case.fresh), tolerance, as_block: true)
    expect drift == case.drift_as_block(table)
    expect table.check_drift(Histogram.of(case.sample), tolerance, as_block: true) is :suits
    answers.push(drift)
  }

  expect_every_kind(answers)
}

// The marker may be at either end, a level or among the readings.
test "however many markers a batch has, it gets the answer that its readings would" {
  var rng = random.new(each(4..8)), answers = List<Drift>()
  for _ in 0..100 {
    case = DriftCase.draw_wild(edit rng)
    table = case.table_for(case.sample)
    reading = rng.choice(case.fresh) else 9999
    marker = [0, 65_535, table.round(reading), reading, reading ^ 1][rng.below(5)]
    readings = DriftCase { ..case, fresh: case.fresh.filter(value => value != marker) }
    expected = readings.drift_as_block(table)
    var fresh = Histogram.of(case.fresh)
    expect table.check_drift(fresh, case.tolerance_percent, marker: marker) == expected
    fresh.add_count(marker, 1 << rng.below(46))
    expect table.check_drift(fresh, case.tolerance_percent, marker: marker) == expected
    answers.push(expected)
  }

  expect_every_kind(answers)
}

// The limit is often just at some reading's error, and may be on either side of the cap.
test "under any limit, the check follows the rules, and agrees with the block that's packed" {
  var rng = random.new(each(8..12)), answers = List<Drift>()
  for _ in 0..100 {
    case = DriftCase.draw_wild(edit rng)
    table = case.table_for(case.sample)
    error = rng.choice(errors(table, case.fresh)) else 0
    limit = u16([0, error, min(4 * error, 65_535), rng.below(65_536), 65_535][rng.below(5)])
    (fresh, tolerance) = (Histogram.of(case.fresh), case.tolerance_percent)
    drift = table.check_drift(fresh, tolerance, limit: limit)
    expect drift == case.drift_as_block(table, limit)
    expect table.check_drift(Histogram.of(case.fresh + [7]), tolerance, limit: limit, marker: 7)
      == DriftCase { ..case, fresh: case.fresh.filter(value => value != 7) }.drift_as_block(
        table, limit,
      )

    outlier_count = table.open_block(table.pack_block(case.fresh, limit)).outlier_count
    expect (drift == :too_many_outliers(outlier_count)) == (100 * outlier_count > fresh.total)
    expect table.rounded_part(fresh, limit).total == fresh.total - outlier_count
    answers.push(drift)
  }

  expect_every_kind(answers)
}

fn expect_every_kind(answers: [Drift]) {
  expect answers.has(:suits) and answers.any(drift => drift is :too_many_outliers(_))
  expect answers.any(drift => drift is :error_grew(_))
  expect answers.any(drift => drift is :could_be_better(_))
}
