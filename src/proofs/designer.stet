// Ties divisions to codebooks. A division's levels make a codebook that's at least as good, and any
// codebook's codes make a division that's at least as good. So the best of one gives the best of
// the other.
part of designer

spec fn is_near(points: Points, start: Int, end: Int, level: Int) -> Bool {
  0 <= start
    and end <= points.values.size
    and every i in start..end { (level - points.values[i]).abs() <= points.max_errors[i] }
}

spec fn suits(codebook: Codebook, points: Points, end: Int) -> Bool {
  end <= points.values.size
    and every i in 0..end { codebook.error(points.values[i]) <= points.max_errors[i] }
}

// The squared error of the points before `end`, less the sum of their squares.
spec fn cost_before(codebook: Codebook, points: Points, end: Int) -> Int {
  opaque

  require 0 <= end <= points.values.size

  tally = Tally { values: points.values, counts: points.counts }
  tally.sum_before(end, value => codebook.squared_error(value)) - points.squares_before(end)
}

spec fn has_levels_of(codebook: Codebook, ranges: Ranges, cuts: [Int]) -> Bool {
  is_division(ranges, cuts)
    and codebook.levels.size == cuts.size - 1
    and every i in 1..cuts.size { codebook.levels[i - 1] == ranges.level(cuts[i - 1], cuts[i]) }
}

proof fn one_point_compares(
  codebook: Codebook,
  points: Points,
  ranges: Ranges,
  at: Int,
  level: u16,
) {
  require ranges.is_of(points), 0 <= at < points.values.size

  spec value = points.values[at]
  spec distance = (Int(level) - value).abs()
  spec cost = cost_before(codebook, points, at + 1) - cost_before(codebook, points, at)
  claim if codebook.error(value) <= distance { cost <= ranges.cost_at(at, at + 1, level) }
  claim if codebook.error(value) >= distance { cost >= ranges.cost_at(at, at + 1, level) }

  spec count = points.counts[at]
  prove cost == count * codebook.squared_error(value) - count * value * value
  prove ranges.cost_at(at, at + 1, level) == count * distance * distance - count * value * value
  squares_keep_order(count, codebook.error(value), distance)
}

proof fn squares_keep_order(count: Int, a: Int, b: Int) {
  claim if count >= 0 and 0 <= a <= b { count * (a * a) <= count * (b * b) }
}

proof fn nearer_levels_cost_less(
  codebook: Codebook,
  points: Points,
  ranges: Ranges,
  start: Int,
  end: Int,
  level: u16,
) {
  require ranges.is_of(points), 0 <= start <= end <= points.values.size
  decreases end

  spec values = points.values
  spec cost = cost_before(codebook, points, end) - cost_before(codebook, points, start)
  claim if every i in start..end { codebook.error(values[i]) <= (Int(level) - values[i]).abs() } {
    cost <= ranges.cost_at(start, end, level)
  }

  claim if every i in start..end { codebook.error(values[i]) >= (Int(level) - values[i]).abs() } {
    cost >= ranges.cost_at(start, end, level)
  }

  if start == end { return }
  nearer_levels_cost_less(codebook, points, ranges, start, end - 1, level)
  one_point_compares(codebook, points, ranges, end - 1, level)
}

proof fn codebook_is_no_worse(
  codebook: Codebook,
  points: Points,
  ranges: Ranges,
  cuts: [Int],
  count: Int,
) {
  require ranges.is_of(points), has_levels_of(codebook, ranges, cuts), 0 <= count < cuts.size

  claim 0 <= cuts[count]
    and suits(codebook, points, cuts[count])
    and cost_before(codebook, points, cuts[count]) <= cost_of(ranges, cuts[..count + 1])

  if count == 0 { return }

  spec (start, end, level) = (cuts[count - 1], cuts[count], codebook.levels[count - 1])
  codebook_is_no_worse(codebook, points, ranges, cuts, count - 1)
  prove every i in start..end {
    (Int(level) - points.values[i]).abs() <= points.max_errors[i]
  } by {
    inner_range_allows_more(ranges, start, i, i + 1, end)
  }

  nearer_levels_cost_less(codebook, points, ranges, start, end, level)
}

// The points beyond a range rule out no level that's within it.
proof fn near_level_is_allowed(points: Points, ranges: Ranges, start: Int, end: Int, level: Int) {
  require ranges.is_of(points), start < end, is_near(points, start, end, level)
  require points.values[start] <= level <= points.values[end - 1]

  claim ranges.allows(start, end, level)

  prove every cut in 0..=end { ranges.lowest_levels[cut] <= level }
  prove every left in 0..=points.values.size - start {
    ranges.highest_levels[points.values.size - left] >= level
  }
}

// The first of the values that have the same code as the one before `end`.
spec fn run_start(codebook: Codebook, values: [u16], end: Int) -> Int {
  require 0 < end <= values.size

  spec code = codebook.encode(values[end - 1])
  claim 0 <= result < end
    and (result == 0 or codebook.encode(values[result - 1]) != code)
    and every i in result..end { codebook.encode(values[i]) == code }

  if end > 1 and codebook.encode(values[end - 2]) == codebook.encode(values[end - 1]) {
    run_start(codebook, values, end - 1)
  } else {
    end - 1
  }
}

// Cuts the values before `end` wherever the code changes.
spec fn cuts_of(codebook: Codebook, values: [u16], end: Int) -> [Int] {
  require 0 <= end <= values.size
  decreases end

  if end == 0 {
    [0]
  } else {
    cuts_of(codebook, values, run_start(codebook, values, end)) + [end]
  }
}

proof fn run_is_a_range(
  codebook: Codebook,
  points: Points,
  ranges: Ranges,
  start: Int,
  end: Int,
  level: u16,
) {
  require ranges.is_of(points), 0 <= start < end, suits(codebook, points, end)
  require every i in start..end { codebook.round(points.values[i]) == level }

  claim ranges.is_range(start, end)
  claim ranges.least_cost(start, end)
    <= cost_before(codebook, points, end) - cost_before(codebook, points, start)

  // A level that's beyond the run does no better than the run's nearer end.
  spec values = points.values
  spec inside = min(max(level, values[start]), values[end - 1])
  near_level_is_allowed(points, ranges, start, end, inside)
  nearer_levels_cost_less(codebook, points, ranges, start, end, inside)
}

proof fn division_is_no_worse(codebook: Codebook, points: Points, ranges: Ranges, end: Int) {
  require ranges.is_of(points), 0 <= end, suits(codebook, points, end)
  decreases end

  spec values = points.values
  spec cuts = cuts_of(codebook, values, end)
  claim divides(ranges, cuts, end) and cost_of(ranges, cuts) <= cost_before(codebook, points, end)
  claim end == 0 or cuts.size - 2 <= codebook.encode(values[end - 1])

  if end == 0 { return }

  spec start = run_start(codebook, values, end)
  division_is_no_worse(codebook, points, ranges, start)
  run_is_a_range(codebook, points, ranges, start, end, codebook.round(values[end - 1]))
}

proof fn points_stand_for_the_sample(
  sample: Histogram,
  reserved: [u16],
  cap: Cap?,
  points: Points,
  codebook: Codebook,
) {
  require are_points_for(points, sample, reserved, cap)

  spec size = points.values.size
  claim meets(codebook, sample, reserved, cap) == suits(codebook, points, size)
  claim codebook.total_error(sample)
    == cost_before(codebook, points, size) + points.squares_before(size)

  tally_has_the_sum(
    Tally { values: points.values, counts: points.counts },
    sample,
    value => codebook.squared_error(value),
  )
}

proof fn codebook_has_a_division(
  sample: Histogram,
  reserved: [u16],
  cap: Cap?,
  points: Points,
  ranges: Ranges,
  codebook: Codebook,
) {
  require are_points_for(points, sample, reserved, cap),
    ranges.is_of(points),
    meets(codebook, sample, reserved, cap)

  claim any rival: Rival {
    is_division(ranges, rival.cuts)
      and rival.cuts.size - 1 <= codebook.levels.size
      and cost_of(ranges, rival.cuts) + ranges.sum_of_squares <= codebook.total_error(sample)
  }

  spec values = points.values
  points_stand_for_the_sample(sample, reserved, cap, points, codebook)
  division_is_no_worse(codebook, points, ranges, values.size)
}

proof fn no_codebook_has_fewer(
  sample: Histogram,
  reserved: [u16],
  cap: Cap?,
  points: Points,
  ranges: Ranges,
  needed: Int,
) {
  require are_points_for(points, sample, reserved, cap),
    ranges.is_of(points),
    not ranges.fit_in(needed - 1)

  claim needs_levels(sample, reserved, cap, needed)

  prove every other: Codebook {
    if meets(other, sample, reserved, cap) { other.levels.size >= needed }
  } by {
    codebook_has_a_division(sample, reserved, cap, points, ranges, other)
  }
}

proof fn division_gives_the_best_codebook(
  sample: Histogram,
  reserved: [u16],
  cap: Cap?,
  points: Points,
  ranges: Ranges,
  cuts: [Int],
  codebook: Codebook,
  most: Int,
) {
  require are_points_for(points, sample, reserved, cap),
    ranges.is_of(points),
    has_levels_of(codebook, ranges, cuts)

  claim meets(codebook, sample, reserved, cap)
  claim if is_best(ranges, cuts, most) { is_unbeaten(codebook, sample, reserved, cap, most) }

  points_stand_for_the_sample(sample, reserved, cap, points, codebook)
  codebook_is_no_worse(codebook, points, ranges, cuts, cuts.size - 1)
  if not is_best(ranges, cuts, most) { return }
  prove every other: Codebook {
    if other.levels.size <= most and meets(other, sample, reserved, cap) {
      codebook.total_error(sample) <= other.total_error(sample)
    }
  } by {
    codebook_has_a_division(sample, reserved, cap, points, ranges, other)
  }
}

proof fn division_gives_a_table(
  sample: Histogram,
  reserved: [u16],
  cap: Cap?,
  points: Points,
  ranges: Ranges,
  cuts: [Int],
) {
  require are_points_for(points, sample, reserved, cap),
    ranges.is_of(points),
    is_division(ranges, cuts)

  claim are_enough_levels(sample, reserved, cap, cuts.size - 1)

  prices.division_is_bounded(ranges, cuts, ranges.values.size)
  spec codebook = codebook_of(ranges, cuts)
  division_gives_the_best_codebook(sample, reserved, cap, points, ranges, cuts, codebook, 0)

  // Only its levels matter here.
  spec table =
    Table.new(16, codebook, none, fits.Fit { count: 1, squared_error: 0, worst_error: 0 }, none)
  prove meets(table.codebook, sample, reserved, cap) and table.levels().size == cuts.size - 1
}

pub proof fn constraints_give_allowed_errors(
  sample: Histogram,
  reserved: [u16],
  constraints: Constraints,
) {
  require every value: u16 { constraints.reserved.has(value) == reserved.has(value) }

  claim every table: Table {
    meets_constraints(table, sample, reserved, constraints.cap)
      == meets(table.codebook, sample, constraints.reserved, constraints.cap)
  }
}

pub proof fn counts_decide_the_design(
  a: Histogram,
  b: Histogram,
  bits: Bits,
  constraints: Constraints,
) {
  require every value: u16 { a.count(value) == b.count(value) }

  claim if design(a, bits, constraints) returns table {
    design(b, bits, constraints) returns other
      and identical(table, other)
      and table.total_error(a) == other.total_error(b)
  }

  claim if design(b, bits, constraints) returns _ { design(a, bits, constraints) returns _ }

  histogram.counts_decide_the_rest(a, b)
}
