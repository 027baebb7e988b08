// Turns a sample and its constraints into points, and their best division into a table.

import ./codebook { Codebook }
import ./division { divide }
import ./histogram { Histogram, Tally }
import ./packing { Bits }
import ./ranges { Point, Ranges }
import ./tables { Table, measure }

// A limit on the error of each value in the sample. Fresh data will have other values too, so the
// limit can also cover a whole span.
pub data Cap { max_error: u16, covering: Span? = none }

// The values from `low` to `high`, including both.
pub data Span { low: u16, high: u16 } where low <= high

// `too_few_bits` has the fewest levels that could meet the constraints.
pub type DesignError = empty_sample | too_few_bits(Int)

pub DesignError is Shown {
  fn text(self) -> Text {
    match self {
      :empty_sample => "a table can't be designed for an empty sample"
      :too_few_bits(levels) => "too few bits: the reserved values and the cap need {levels} levels"
    }
  }
}

pub fn design(sample: Histogram, bits: Bits, reserved: [u16], cap: Cap?) -> Table
    fails DesignError {
  if sample.total == 0 { fail :empty_sample }
  tally = sample.tally()
  ranges = Ranges.new(points_of(tally, reserved, cap))
  best = divide(ranges, 1 << bits)
  if best.range_count() > 1 << bits { fail :too_few_bits(best.range_count()) }

  // The table rounds each value to its nearest level, which is never further than its range's.
  levels = List.filled_by(best.range_count(), i => ranges.level(best.cuts[i], best.cuts[i + 1]))
  codebook = Codebook.of(levels) else panic("each level lies within its own range")
  table = Table.new(bits, codebook, cap?.max_error, measure(codebook, tally))

  // The search isn't proved, so its answer is checked against what the caller asked for.
  if reserved.any(value => table.round(value) != value) { panic("a reserved value was lost") }
  if cap is some(limit) { check_cap(table, limit) }
  table
}

// The table's `sample_fit` has to be that of the sample.
fn check_cap(table: Table, cap: Cap) {
  if table.sample_fit.worst_error > cap.max_error { panic("a value missed the cap") }
  if cap.covering is some(span) and not covers(table.levels(), cap.max_error, span) {
    panic("a value in the span missed the cap")
  }
}

// Whether every value in the span is within `max_error` of one of the rising levels.
fn covers(levels: [u16], max_error: u16, span: Span) -> Bool {
  var next = Int(span.low)
  for level in levels {
    if Int(level) - max_error <= next { next = max(next, Int(level) + max_error + 1) }
  }

  next > span.high
}

pub spec fn meets_cap(table: Table, sample: Histogram, cap: Cap) -> Bool {
  every value: u16 {
    if sample.count(value) > 0 or (cap.covering is some(span) and span.low <= value <= span.high) {
      (Int(table.round(value)) - value).abs() <= cap.max_error
    }
  }
}

// Lists the values that are in the sample, or that a constraint applies to.
fn points_of(sample: Tally, reserved: [u16], cap: Cap?) -> List<Point> {
  max_error = cap?.max_error else u16.max_value()
  var points = List.filled_by(sample.values.size, i => Point {
    value: sample.values[i],
    count: sample.counts[i],
    max_error,
  })

  if cap?.covering is some(span) {
    var spanned = List.filled_by(Int(span.high) - span.low + 1, i => Point {
      value: u16(span.low + i),
      count: 0,
      max_error,
    })

    start = points.partition_point(point => point.value < span.low)
    end = points.partition_point(point => point.value <= span.high)
    for point in points[start..end] { spanned[point.value - span.low] = point }
    points.replace_range(start, end, spanned)
  }

  var missing = List<u16>()
  for value in reserved {
    at = points.partition_point(point => point.value < value)
    if points.get(at)?.value == value { points[at].max_error = 0 } else { missing.push(value) }
  }

  if missing.is_empty() { return points }
  missing.sort()
  missing.dedup()
  var merged = List<Point>(), done = 0
  for value in missing {
    at = points.partition_point(point => point.value < value)
    merged.extend(points[done..at])
    merged.push(Point { value, count: 0, max_error: 0 })
    done = at
  }

  merged + points[done..]
}
