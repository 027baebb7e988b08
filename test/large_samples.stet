// Checks designs for samples that are too large for the other tests.
import compand { Cap, Histogram, Span, Table, design }
import random

data Entry { value: u16, count: Size }

fn histogram_of(entries: [Entry]) -> Histogram {
  var histogram = Histogram.new()
  for entry in entries { histogram.add_count(entry.value, entry.count) }
  histogram
}

// Each value occurs 2^weight times. That's even, so the best ranges are equal, and their error has
// a formula.
fn check_even_sample(weight: Int) {
  sample =
    histogram_of(List.filled_by(1 << 16, value => Entry { value: u16(value), count: 1 << weight }))
  for bits in 1..=16 {
    width = 1 << (16 - bits)
    expected = i128(width * (width * width + 2) / 12) << (weight + bits)
    table = design(sample, bits)
    if table.sample_fit.squared_error != expected { panic("the even sample, at {bits} bits") }
    if Table.from_bytes(table.to_bytes()) != table { panic("saving a table of {bits} bits") }
    if table.check_drift(sample) is not :suits { panic("its own sample, at {bits} bits") }
  }
}

// The fullest batch there can be has shrunk to a sixteenth of the range, under a cap on all of it.
fn check_shrunk_sample() {
  sample = Histogram.of(List.filled_by(1 << 16, value => u16(value)))
  shrunk =
    histogram_of(List.filled_by(1 << 12, value => Entry { value: u16(value), count: 1 << 34 }))
  for bits in 4..=13 {
    cap = Cap { max_error: u16(200_000 >> bits), covering: Span { low: 0, high: 65_535 } }
    table = Table.from_bytes(design(sample, bits, [65_535], cap).to_bytes())
    mean = design(shrunk, bits, [65_535], cap).sample_fit.mean_squared_error()
    if table.check_drift(shrunk) != :could_be_better(mean) { panic("shrunk data, at {bits} bits") }
  }
}

// The fullest batch there can be is half markers, and has every value as a reading or an outlier.
fn check_shrunk_block() {
  var batch = histogram_of(List.filled_by(1 << 16, value => {
    Entry { value: u16(value), count: if value < 1 << 8 { 1 << 37 } else { 1 } }
  }))

  batch.add_count(65_535, (1 << 46) - batch.total)
  cap = Cap { max_error: 64 }
  table = design(Histogram.of(List.filled_by(1 << 14, value => u16(value))), 8, cap: cap)
  for limit in [u16(32), 64, 2000] {
    rounded = table.rounded_part(batch, limit, 65_535)
    if rounded.count(65_535) > 0 or rounded.count(0) != 1 << 37 { panic("the rounded part") }
    mean = design(rounded, 8, cap: cap).sample_fit.mean_squared_error()
    if table.check_drift(batch, limit: limit, marker: 65_535) != :could_be_better(mean) {
      panic("a shrunk block, under a limit of {limit}")
    }
  }
}

fn check_largest_saved_table() {
  everything = List.filled_by(1 << 16, value => u16(65_535 - value))
  cap = Cap { max_error: 0, covering: Span { low: 0, high: 65_535 } }
  table = design(Histogram.of([0]), 16, everything, cap)
  if Table.from_bytes(table.to_bytes()) != table { panic("saving with every value reserved") }
}

// The search runs from left to right, so a mirrored sample takes it another way to the same error.
fn check_mirrored_sample(weight: Int) {
  var rng = random.new(1)
  entries = List.filled_by(1 << 16, value => Entry {
    value: u16(value),
    count: rng.below(1 << rng.below(weight)),
  })

  sample = histogram_of(entries)
  mirrored = histogram_of(entries.map(entry => Entry { ..entry, value: 65_535 - entry.value }))
  for bits in 1..=16 {
    cap = Cap { max_error: u16(50_000 >> bits), covering: Span { low: 0, high: 65_535 } }
    error = design(sample, bits, [0], cap).sample_fit.squared_error
    if design(mirrored, bits, [65_535], cap).sample_fit.squared_error != error {
      panic("the mirrored sample, at {bits} bits")
    }
  }
}

const impossible = i128(1) << 100

// Item i is the least error of the range that starts at entry i and takes in the last one.
fn suffix_errors(entries: [Entry], reserved: u16, cap: u16) -> List<i128> {
  var errors = List.filled(entries.size, impossible)
  var count = i128(0), sum = i128(0), squares = i128(0), low = i128(0), high = i128(65_535)
  for i, entry in reverse entries {
    value = i128(entry.value)
    count += entry.count
    sum += value * entry.count
    squares += value * value * entry.count
    allowed = if value == reserved { 0 } else { cap }
    (low, high) = (max(low, value - allowed), min(high, value + allowed))
    for level in [low, sum / count, sum / count + 1, high] {
      if low <= level <= high {
        errors[i] = min(errors[i], squares - 2 * level * sum + level * level * count)
      }
    }
  }

  errors
}

// The textbook dynamic program tries every start for every range, and assumes nothing about costs.
fn check_against_textbook(cap: u16, weight: Int) {
  var rng = random.new(cap)
  entries = List.filled_by(1000, i => Entry {
    value: u16(65 * i + rng.below(65)),
    count: 1 + rng.below(1 << rng.below(weight)),
  })

  sample = histogram_of(entries)
  reserved = entries[300].value
  errors = List.filled_by(entries.size + 1, end => suffix_errors(entries[..end], reserved, cap))

  // Item i is the least error of the first i entries, in at most `level_count` ranges.
  var least = List.filled(entries.size + 1, impossible)
  least[0] = 0
  var bits = 1
  for level_count in 1..=256 {
    for end in reverse 1..least.size {
      for start, error in errors[end] { least[end] = min(least[end], least[start] + error) }
    }

    if level_count < 1 << bits { continue }
    found = (design(sample, bits, [reserved], Cap {
      max_error: cap,
    }).sample_fit.squared_error) catch :too_few_bits(_) {
      impossible
    }

    if found != least[entries.size] { panic("the textbook differs at {bits} bits, with cap {cap}") }
    bits += 1
  }
}

// Each check has a sample that's too heavy for floats, and one that they can take. A weight of 30
// makes the fullest histogram there can be, and 7 nearly the fullest for floats.
fn main() {
  for weight in [30, 7] { check_even_sample(weight) }
  for weight in [32, 6] { check_mirrored_sample(weight) }
  for weight in [36, 12] {
    for cap in [u16(65_535), 5000, 300] { check_against_textbook(cap, weight) }
  }

  check_shrunk_sample()
  check_shrunk_block()
  check_largest_saved_table()
}
