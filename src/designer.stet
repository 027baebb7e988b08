// Turns a sample and its constraints into points, and their best division into a table.

part proofs/designer

import ./codebook { Codebook, rises }
import ./constraints { Cap, Constraints, Span }
import ./division { divide, floats_were_exact }
import ./fits
import ./histogram { Count, Histogram, Tally, tally_has_the_sum, tally_has_the_total }
import ./packing { Bits }
import ./proofs/prices { Rival, cost_of, divides, is_best, is_division }
import ./ranges { Points, Ranges, best_level_has_the_cost, inner_range_allows_more }
import ./tables { Table }

// `too_few_bits` has the fewest levels that could meet the constraints.
pub type DesignError = empty_sample | too_few_bits(Int)

pub DesignError is Shown {
  fn text(self) -> Text {
    match self {
      :empty_sample => "a table can't be designed for an empty sample"
      :too_few_bits(levels) => "too few bits: the reserved values and the cap need {levels} levels"
    }
  }
}

pub fn design(sample: Histogram, bits: Bits, constraints: Constraints) -> Table fails DesignError {
  if sample.total == 0 { fail :empty_sample }
  design_from(sample.tally(), bits, constraints, proof_only(sample))
}

// For a caller that has tallied the sample already, which can be most of a small design's work.
pub fn design_from(
  tally: Tally,
  bits: Bits,
  constraints: Constraints,
  sample: ProofOnly<Histogram>,
) -> Table fails DesignError {
  proved require sample.total > 0
    and tally.is_of(sample)
    and every count in tally.counts { count > 0 }

  spec reserved = constraints.reserved
  spec cap = constraints.cap

  claim never (fails :empty_sample)
  claim if succeeds {
    result.bits == bits
      and result.max_error == cap?.max_error
      and result.constraints == constraints
      and result.sample_fit.is_of(result.codebook, sample)
      and meets(result.codebook, sample, reserved, cap)
  }

  claim if succeeds and floats_were_exact() {
    is_unbeaten(result.codebook, sample, reserved, cap, 1 << bits)
  }

  claim if fails :too_few_bits(needed) {
    needed > 1 << bits
      and needs_levels(sample, reserved, cap, needed)
      and are_enough_levels(sample, reserved, cap, needed)
  }

  points = points_of(tally, constraints.reserved, constraints.cap, sample)
  spec given = points
  ranges = Ranges.new(points)
  best = divide(ranges, 1 << bits)
  if best.range_count() > 1 << bits {
    proof no_codebook_has_fewer(sample, reserved, cap, given, ranges, best.range_count())
    proof division_gives_a_table(sample, reserved, cap, given, ranges, best.cuts)
    fail :too_few_bits(best.range_count())
  }

  // The table rounds each value to its nearest level, which is never further than its range's.
  codebook = codebook_of(ranges, best.cuts)
  proof division_gives_the_best_codebook(
    sample,
    reserved,
    cap,
    given,
    ranges,
    best.cuts,
    codebook,
    1 << bits,
  )
  fit = fits.measure_tally(codebook, tally, sample)
  Table.new(bits, codebook, constraints.cap?.max_error, fit, constraints)
}

fn codebook_of(ranges: Ranges, cuts: [Int]) -> Codebook {
  proved require is_division(ranges, cuts)

  claim never panics
  claim has_levels_of(result, ranges, cuts)

  levels = List.filled_by(cuts.size - 1, i => ranges.level(cuts[i], cuts[i + 1]))

  // The value at each cut parts the levels on its two sides, so they rise.
  prove every i in 1..levels.size { levels[i - 1] < ranges.values[cuts[i]] <= levels[i] }
  Codebook.of(levels) else panic("each level lies within its own range")
}

pub spec fn meets_constraints(table: Table, sample: Histogram, reserved: [u16], cap: Cap?) -> Bool {
  (every value in reserved { table.round(value) == value })
    and if cap is some(limit) { meets_cap(table, sample, limit) }
}

spec fn meets_cap(table: Table, sample: Histogram, cap: Cap) -> Bool {
  every value: u16 {
    if sample.count(value) > 0 or (cap.covering is some(span) and span.low <= value <= span.high) {
      (Int(table.round(value)) - value).abs() <= cap.max_error
    }
  }
}

spec fn meets(codebook: Codebook, sample: Histogram, reserved: [u16], cap: Cap?) -> Bool {
  every value: u16 {
    codebook.error(value) <= allowed_error(sample, reserved, cap, value)
  }
}

spec fn needs_levels(sample: Histogram, reserved: [u16], cap: Cap?, needed: Int) -> Bool {
  every other: Codebook {
    if meets(other, sample, reserved, cap) { other.levels.size >= needed }
  }
}

spec fn are_enough_levels(sample: Histogram, reserved: [u16], cap: Cap?, count: Int) -> Bool {
  any table: Table {
    meets(table.codebook, sample, reserved, cap) and table.levels().size == count
  }
}

spec fn is_unbeaten(
  codebook: Codebook,
  sample: Histogram,
  reserved: [u16],
  cap: Cap?,
  most: Int,
) -> Bool {
  every other: Codebook {
    if other.levels.size <= most and meets(other, sample, reserved, cap) {
      codebook.total_error(sample) <= other.total_error(sample)
    }
  }
}

// How far off the constraints let a value come back.
spec fn allowed_error(sample: Histogram, reserved: [u16], cap: Cap?, value: u16) -> Int {
  if reserved.has(value) { return 0 }
  is_covered =
    sample.count(value) > 0 or (cap?.covering is some(span) and span.low <= value <= span.high)
  if cap is some(limit) and is_covered { limit.max_error } else { 65_535 }
}

spec fn are_points_for(points: Points, sample: Histogram, reserved: [u16], cap: Cap?) -> Bool {
  Tally { values: points.values, counts: points.counts }.is_of(sample)
    and (every i, value in points.values {
      points.max_errors[i] == allowed_error(sample, reserved, cap, value)
    })
    and every value: u16 {
      points.values.has(value) or allowed_error(sample, reserved, cap, value) == 65_535
    }
}

// Lists the values that are in the sample, or that a constraint applies to.
fn points_of(counted: Tally, reserved: [u16], cap: Cap?, sample: ProofOnly<Histogram>) -> Points {
  proved require sample.total > 0
    and rises(reserved)
    and counted.is_of(sample)
    and every count in counted.counts { count > 0 }

  claim never panics
  claim result.is_valid() and are_points_for(result, sample, reserved, cap)

  var tally = if cap?.covering is some(span) {
    with_span(counted, span, sample)
  } else {
    copy counted
  }

  spec covered = tally.values
  missing = reserved.filter(value => tally.values.get(position(tally.values, value)) != value)

  if missing.size > 0 {
    prove every value: u16 {
      missing.has(value) == (reserved.has(value) and not covered.has(value))
    }

    tally = with_values(tally, missing, sample)
  }

  prove every value: u16 {
    tally.values.has(value) == (reserved.has(value) or covered.has(value))
  }

  proof tally_has_the_total(tally, sample)
  Tally { values, counts } = take tally
  usual = cap?.max_error else u16.max_value()
  var max_errors = List.filled(values.size, usual)
  for at, value in reserved {
    invariant every i, each in values {
      max_errors[i] == if reserved[..at].has(each) { 0 } else { usual }
    }

    prove values.has(value)
    max_errors[position(values, value)] = 0
  }

  Points { values, counts, max_errors }
}

// Adds the span's other values, each with a count of 0.
fn with_span(tally: Tally, span: Span, sample: ProofOnly<Histogram>) -> Tally {
  proved require tally.is_of(sample)

  claim never panics
  claim result.is_of(sample)
  claim every value: u16 {
    result.values.has(value) == (tally.values.has(value) or span.low <= value <= span.high)
  }

  (start, end) = (position(tally.values, span.low), position(tally.values, Int(span.high) + 1))
  values = List.filled_by(Int(span.high) - span.low + 1, i => u16(span.low + i))
  var counts = List<Count>.filled(values.size, 0)
  for at in start..end {
    invariant every i, value in values {
      counts[i] == if tally.values[..at].has(value) { sample.count(value) } else { 0 }
    }

    counts[tally.values[at] - span.low] = tally.counts[at]
  }

  prove every value: u16 {
    if span.low <= value <= span.high { values[value - span.low] == value and values.has(value) }
  }

  Tally {
    values: tally.values[..start] + values + tally.values[end..],
    counts: tally.counts[..start] + counts + tally.counts[end..],
  }
}

// Adds some rising values that the tally doesn't have, each with a count of 0.
fn with_values(tally: Tally, missing: [u16], sample: ProofOnly<Histogram>) -> Tally {
  proved require tally.is_of(sample)
    and rises(missing)
    and every value in missing { not tally.values.has(value) }

  claim never panics
  claim result.is_of(sample)
  claim every value: u16 {
    result.values.has(value) == (tally.values.has(value) or missing.has(value))
  }

  var values = List<u16>(), counts = List<Count>(), start = 0
  values.reserve(tally.values.size + missing.size)
  counts.reserve(tally.values.size + missing.size)
  for added, value in missing {
    invariant 0 <= start <= tally.values.size
      and values.size == start + added
      and counts.size == values.size
    invariant every i, each in tally.values {
      (i < start) == (added > 0 and each < missing[added - 1])
    }

    invariant every each in values { added > 0 and each <= missing[added - 1] }

    end = position(tally.values, value)
    values.extend(tally.values[start..end])
    counts.extend(tally.counts[start..end])
    values.push(value)
    counts.push(0)
    start = end
  }

  values.extend(tally.values[start..])
  counts.extend(tally.counts[start..])
  Tally { values, counts }
}

// Returns where a value is among the rising values, or where it would go.
fn position(values: [u16], value: Int) -> Int {
  claim never panics
  claim 0 <= result <= values.size
  claim if rises(values) {
    every i, other in values { (i < result) == (other < value) }
  }

  values.partition_point(other => other < value)
}
