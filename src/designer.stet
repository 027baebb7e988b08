// Turns a sample and its constraints into points, and their best division into a table.

import ./codebook { Codebook }
import ./division { divide }
import ./histogram { Count, Histogram, Tally, value_count }
import ./packing { Bits }
import ./ranges { Points, Ranges }
import ./tables { Table, measure }

// A limit on the error of each value in the sample. Fresh data will have other values too, so the
// limit can also cover a whole span.
pub data Cap { max_error: u16, covering: Span? = none }

// The values from `low` to `high`, including both.
pub data Span { low: u16, high: u16 } where low <= high

// `too_few_bits` has the fewest levels that could meet the constraints.
pub type DesignError = empty_sample | too_few_bits(Int)

pub DesignError is Shown {
  fn text(self) -> Text {
    match self {
      :empty_sample => "a table can't be designed for an empty sample"
      :too_few_bits(levels) => "too few bits: the reserved values and the cap need {levels} levels"
    }
  }
}

pub fn design(sample: Histogram, bits: Bits, reserved: [u16], cap: Cap?) -> Table
    fails DesignError {
  if sample.total == 0 { fail :empty_sample }
  tally = sample.tally()
  ranges = Ranges.new(points_of(tally, reserved, cap))
  best = divide(ranges, 1 << bits)
  if best.range_count() > 1 << bits { fail :too_few_bits(best.range_count()) }

  // The table rounds each value to its nearest level, which is never further than its range's.
  levels = List.filled_by(best.range_count(), i => ranges.level(best.cuts[i], best.cuts[i + 1]))
  codebook = Codebook.of(levels) else panic("each level lies within its own range")

  // The search isn't proved, so its answer is checked against what the caller asked for.
  if reserved.any(value => codebook.round(value) != value) { panic("a reserved value was lost") }
  if cap is some(limit) { check_cap(codebook, tally.values, limit) }
  Table.new(bits, codebook, cap?.max_error, measure(codebook, tally, proof_only(sample)))
}

fn check_cap(codebook: Codebook, values: [u16], cap: Cap) {
  claim every value in values { (Int(codebook.round(value)) - value).abs() <= cap.max_error }
  claim if cap.covering is some(span) {
    every value: u16 {
      if span.low <= value <= span.high {
        (Int(codebook.round(value)) - value).abs() <= cap.max_error
      }
    }
  }

  for value in values {
    if (Int(codebook.round(value)) - value).abs() > cap.max_error {
      panic("a value missed the cap")
    }
  }

  if cap.covering is some(span) and not covers(codebook.levels, cap.max_error, span) {
    panic("a value in the span missed the cap")
  }
}

// Whether every value in the span is within `max_error` of one of the rising levels.
fn covers(levels: [u16], max_error: u16, span: Span) -> Bool {
  claim if result { are_near(levels, max_error, span.low, span.high + 1) }

  var next = Int(span.low)
  for level in levels {
    if Int(level) - max_error <= next { next = max(next, Int(level) + max_error + 1) }
  }

  next > span.high
}

spec fn are_near(levels: [u16], max_error: Int, start: Int, end: Int) -> Bool {
  every value in start..end {
    any level in levels { (level - value).abs() <= max_error }
  }
}

pub spec fn meets_cap(table: Table, sample: Histogram, cap: Cap) -> Bool {
  every value: u16 {
    if sample.count(value) > 0 or (cap.covering is some(span) and span.low <= value <= span.high) {
      (Int(table.round(value)) - value).abs() <= cap.max_error
    }
  }
}

// Lists the values that are in the sample, or that a constraint applies to.
fn points_of(sample: Tally, reserved: [u16], cap: Cap?) -> Points {
  var tally = if cap?.covering is some(span) { with_span(sample, span) } else { copy sample }
  var missing = reserved.filter(value => tally.values.get(position(tally.values, value)) != value)
  if missing.size > 0 {
    missing.sort()
    missing.dedup()
    tally = with_values(tally, missing)
  }

  Tally { values, counts } = take tally
  var max_errors = List.filled(values.size, cap?.max_error else u16.max_value())
  for value in reserved { max_errors[position(values, value)] = 0 }
  Points { values, counts, max_errors }
}

// Adds the span's other values, each with a count of 0.
fn with_span(tally: Tally, span: Span) -> Tally {
  (start, end) = (position(tally.values, span.low), position(tally.values, Int(span.high) + 1))
  width = Int(span.high) - span.low + 1
  size = tally.values.size - (end - start) + width
  var values = List.filled(size, u16(0)), counts = List<Count>.filled(size, 0)
  for i, edit value in values[start..][..width] { value = u16(span.low + i) }
  for i, value in tally.values {
    at = if i < start {
      i
    } else if i < end {
      start + value - span.low
    } else {
      i - end + start + width
    }

    (values[at], counts[at]) = (value, tally.counts[i])
  }

  Tally { values, counts }
}

// Adds some rising values that the tally doesn't have, each with a count of 0.
fn with_values(tally: Tally, missing: [u16]) -> Tally {
  size = tally.values.size + missing.size
  var values = List.filled(size, u16(0)), counts = List<Count>.filled(size, 0), start = 0
  for added in 0..=missing.size {
    end = position(tally.values, missing.get(added) else value_count)
    values[start + added..end + added].copy_from(tally.values[start..end])
    counts[start + added..end + added].copy_from(tally.counts[start..end])
    if added < missing.size { values[end + added] = missing[added] }
    start = end
  }

  Tally { values, counts }
}

// Returns where a value is among the rising values, or where it would go.
fn position(values: [u16], value: Int) -> Int { values.partition_point(other => other < value) }
