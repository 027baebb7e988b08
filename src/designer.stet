// Turns a sample and its constraints into points, and their best division into a table.

import ./codebook { Codebook }
import ./division { divide }
import ./histogram { Histogram, value_count }
import ./packing { Bits }
import ./ranges { Point, Ranges }
import ./tables { Table, measure }

// A limit on the error of each value in the sample. Fresh data will have other values too, so the
// limit can also cover a whole span.
pub data Cap { max_error: u16, covering: Span? = none }

// The values from `low` to `high`, including both.
pub data Span { low: u16, high: u16 } where low <= high

fn Cap.spans(self, value: u16) -> Bool {
  @covering is some(span) and span.low <= value <= span.high
}

// `too_few_bits` has the fewest levels that could meet the constraints.
pub type DesignError = empty_sample | too_few_bits(Int)

pub DesignError is Shown {
  fn text(self) -> Text {
    match self {
      :empty_sample => "a table can't be designed for an empty sample"
      :too_few_bits(levels) => "too few bits: the reserved values and the cap need {levels} levels"
    }
  }
}

pub fn design(sample: Histogram, bits: Bits, reserved: [u16], cap: Cap?) -> Table
    fails DesignError {
  if sample.total == 0 { fail :empty_sample }
  ranges = Ranges.new(points_of(sample, reserved, cap))
  best = divide(ranges, 1 << bits)
  if best.range_count() > 1 << bits { fail :too_few_bits(best.range_count()) }

  // The table rounds each value to its nearest level, which is never further than its range's.
  levels = List.filled_by(best.range_count(), i => ranges.level(best.cuts[i], best.cuts[i + 1]))
  codebook = Codebook.of(levels) else panic("each level lies within its own range")
  table = Table.new(bits, codebook, cap?.max_error, measure(codebook, sample))

  // The search isn't proved, so its answer is checked against what the caller asked for.
  if reserved.any(value => table.round(value) != value) { panic("a reserved value was lost") }
  if cap is some(limit) { check_cap(table, sample, limit) }
  table
}

fn check_cap(table: Table, sample: Histogram, cap: Cap) {
  claim meets_cap(table, sample, cap)

  for number in 0..value_count {
    value = u16(number)
    if sample.count(value) > 0 or cap.spans(value) {
      if (number - table.round(value)).abs() > cap.max_error { panic("a value missed the cap") }
    }
  }
}

pub spec fn meets_cap(table: Table, sample: Histogram, cap: Cap) -> Bool {
  every value: u16 {
    if sample.count(value) > 0 or (cap.covering is some(span) and span.low <= value <= span.high) {
      (Int(table.round(value)) - value).abs() <= cap.max_error
    }
  }
}

// Lists the values that are in the sample, or that a constraint applies to.
fn points_of(sample: Histogram, reserved: [u16], cap: Cap?) -> List<Point> {
  var is_reserved = List.filled(value_count, false)
  for value in reserved { is_reserved[value] = true }

  max_error = cap?.max_error else u16.max_value()
  var points = List<Point>()
  for number in 0..value_count {
    value = u16(number)
    count = sample.count(value)
    if is_reserved[value] {
      points.push(Point { value, count, max_error: 0 })
    } else if count > 0 or (cap is some(limit) and limit.spans(value)) {
      points.push(Point { value, count, max_error })
    }
  }

  points
}
