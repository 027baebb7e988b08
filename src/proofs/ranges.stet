// Shows that the running sums describe the points, and that each range gets its best level.
part of ranges

// The highest value that can be before a cut. In a thinned copy, a point stands for several values.
pub spec fn last_before(values: [u16], cut: Int) -> Int {
  if values.get(cut) is some(next) { next - 1 } else { 65_535 }
}

spec fn has_mean_inside(values: [u16], counts: [Count], sums: [Sum], start: Int, end: Int) -> Bool {
  opaque

  require 0 <= start < end <= values.size, counts.size > values.size, sums.size > values.size

  (count, sum) = (counts[end] - counts[start], sums[end] - sums[start])
  count >= 0 and values[start] * count <= sum <= last_before(values, end) * count
}

spec fn has_limits_around(
  values: [u16],
  lowest: [u16],
  highest: [u16],
  start: Int,
  end: Int,
) -> Bool {
  opaque

  require 0 <= start < end <= values.size, lowest.size > values.size, highest.size > values.size

  lowest[start] <= lowest[end] <= last_before(values, end)
    and values[start] <= highest[start] <= highest[end]
}

pub proof fn range_is_sound(ranges: Ranges, start: Int, end: Int) {
  require 0 <= start < end <= ranges.values.size

  spec count = ranges.counts[end] - ranges.counts[start]
  spec first = ranges.values[start]
  spec last = last_before(ranges.values, end)
  claim count >= 0 and first * count <= ranges.sums[end] - ranges.sums[start] <= last * count
  claim 0 <= ranges.sums[end] - ranges.sums[start] <= 65_535 * count
  claim ranges.lowest_levels[start] <= ranges.lowest_levels[end] <= last
  claim first <= ranges.highest_levels[start] <= ranges.highest_levels[end]
}

pub spec fn Ranges.is_of(self, points: Points) -> Bool {
  @values == points.values
    and @sum_of_squares == points.squares_before(@values.size)
    and runs_up_to(points, @counts, @sums, @lowest_levels, @values.size)
    and runs_down_to(points, @highest_levels, 0)
}

pub spec fn Points.squares_before(self, end: Int) -> Int {
  require 0 <= end <= @values.size

  range_list(0, end).sum(at => @counts[at] * @values[at] * @values[at])
}

spec fn runs_up_to(points: Points, counts: [Count], sums: [Sum], lowest: [u16], end: Int) -> Bool {
  size = points.values.size
  0 <= end <= size
    and counts.size == size + 1
    and sums.size == size + 1
    and lowest.size == size + 1
    and counts[0] == 0
    and sums[0] == 0
    and lowest[0] == 0
    and every at in 0..end {
      counts[at + 1] == counts[at] + points.counts[at]
        and sums[at + 1] == sums[at] + points.counts[at] * points.values[at]
        and lowest[at + 1] == max(Int(lowest[at]), points.values[at] - points.max_errors[at])
        and lowest[at + 1] <= points.values[at]
    }
}

spec fn runs_down_to(points: Points, highest: [u16], start: Int) -> Bool {
  size = points.values.size
  0 <= start <= size
    and highest.size == size + 1
    and highest[size] == 65_535
    and every at in start..size {
      highest[at] == min(Int(highest[at + 1]), points.values[at] + points.max_errors[at])
        and highest[at] >= points.values[at]
    }
}

proof fn running_sums_have_the_mean(
  points: Points,
  counts: [Count],
  sums: [Sum],
  lowest: [u16],
  start: Int,
  end: Int,
) {
  require rises(points.values), runs_up_to(points, counts, sums, lowest, points.values.size)
  require 0 <= start < end <= points.values.size

  claim has_mean_inside(points.values, counts, sums, start, end)

  if start < end - 1 {
    running_sums_have_the_mean(points, counts, sums, lowest, start, end - 1)
  }
}

proof fn running_limits_are_around(
  points: Points,
  counts: [Count],
  sums: [Sum],
  lowest: [u16],
  highest: [u16],
  start: Int,
  end: Int,
) {
  require rises(points.values), runs_up_to(points, counts, sums, lowest, points.values.size)
  require runs_down_to(points, highest, 0), 0 <= start < end <= points.values.size

  claim has_limits_around(points.values, lowest, highest, start, end)

  if start < end - 1 {
    running_limits_are_around(points, counts, sums, lowest, highest, start, end - 1)
  }
}

proof fn nearer_the_mean_is_better(count: Int, sum: Int, center: Int, near: Int, far: Int) {
  require count >= 0, (2 * center - 1) * count <= 2 * sum <= (2 * center + 1) * count
  require near == far or center <= near < far or far < near <= center

  claim parabola(count, sum, near) <= parabola(count, sum, far)

  midpoint_decides(count, sum, min(near, far), max(near, far))
}

// The better of two levels is the one that's on the mean's side of their midpoint.
proof fn midpoint_decides(count: Int, sum: Int, low: Int, high: Int) {
  require low <= high

  claim if 2 * sum <= (low + high) * count {
    parabola(count, sum, low) <= parabola(count, sum, high)
  }

  claim if 2 * sum >= (low + high) * count {
    parabola(count, sum, low) >= parabola(count, sum, high)
  }

  // The difference has two factors, and the second gives its sign.
  prove parabola(count, sum, high) - parabola(count, sum, low)
    == (high - low) * ((low + high) * count - 2 * sum)
}

pub proof fn best_level_has_the_cost(ranges: Ranges, start: Int, end: Int) {
  require ranges.is_range(start, end)

  claim ranges.least_cost(start, end) == ranges.cost_at(start, end, ranges.level(start, end))
}

pub proof fn no_level_costs_less(ranges: Ranges, start: Int, end: Int, level: u16) {
  require ranges.allows(start, end, level)

  claim ranges.least_cost(start, end) <= ranges.cost_at(start, end, level)
}

pub proof fn inner_range_allows_more(ranges: Ranges, a: Int, b: Int, c: Int, d: Int) {
  require 0 <= a <= b < c <= d <= ranges.values.size

  claim ranges.highest_levels[a] <= ranges.highest_levels[b]
    and ranges.lowest_levels[c] <= ranges.lowest_levels[d]
}

pub proof fn cost_is_bounded(ranges: Ranges, start: Int, end: Int) {
  require ranges.is_range(start, end)

  spec count = ranges.counts[end] - ranges.counts[start]
  claim -(count << 33) <= ranges.least_cost(start, end) <= count << 32

  range_is_sound(ranges, start, end)
}

// The two overlapping ranges can take the two nested ones' levels, and do no worse. The points
// that change levels are all on one side of a cut, and so of the two levels' midpoint. If that's
// the wrong side, then the outer level suits the inner range too.
pub proof fn quadrangle_inequality(ranges: Ranges, a: Int, b: Int, c: Int, d: Int) {
  require a <= b < c <= d, ranges.is_range(a, d)

  claim ranges.is_range(a, c) and ranges.is_range(b, d) and ranges.is_range(b, c)
  claim ranges.least_cost(a, c) + ranges.least_cost(b, d)
    <= ranges.least_cost(a, d) + ranges.least_cost(b, c)

  inner_range_allows_more(ranges, a, b, c, d)
  if a == b or c == d { return }
  spec (outer, inner) = (ranges.level(a, d), ranges.level(b, c))
  no_level_costs_less(ranges, a, c, outer)
  no_level_costs_less(ranges, b, d, outer)
  no_level_costs_less(ranges, a, c, min(outer, inner))
  no_level_costs_less(ranges, b, d, max(outer, inner))
  if outer <= inner {
    one_side_gains(ranges, b, c, d, outer, inner)
  } else {
    one_side_gains(ranges, a, b, c, inner, outer)
  }
}

proof fn one_side_gains(ranges: Ranges, start: Int, cut: Int, end: Int, low: Int, high: Int) {
  require 0 <= start < cut < end <= ranges.values.size, low <= high

  claim ranges.cost_at(start, cut, low) <= ranges.cost_at(start, cut, high)
    or ranges.cost_at(cut, end, high) <= ranges.cost_at(cut, end, low)

  spec (counts, sums) = (ranges.counts, ranges.sums)
  if low + high < 2 * ranges.values[cut] {
    midpoint_decides(counts[end] - counts[cut], sums[end] - sums[cut], low, high)
  } else {
    range_is_sound(ranges, start, cut)
    midpoint_decides(counts[cut] - counts[start], sums[cut] - sums[start], low, high)
  }
}

pub proof fn cutting_costs_nothing(ranges: Ranges, start: Int, cut: Int, end: Int) {
  require start < cut < end, ranges.is_range(start, end)

  claim ranges.is_range(start, cut) and ranges.is_range(cut, end)
  claim ranges.least_cost(start, cut) + ranges.least_cost(cut, end) <= ranges.least_cost(start, end)

  spec level = ranges.level(start, end)
  range_is_sound(ranges, start, cut)
  range_is_sound(ranges, cut, end)
  no_level_costs_less(ranges, cut, end, level)
}

// Whether each range would have no level if it took one more point.
spec fn are_greedy(ranges: Ranges, cuts: [Int]) -> Bool {
  cuts.size > 0 and divides(ranges, cuts, cuts[cuts.size - 1]) and every i in 1..cuts.size {
    cuts[i] < ranges.values.size and not ranges.is_range(cuts[i - 1], cuts[i] + 1)
  }
}

proof fn greedy_cuts_stay_ahead(ranges: Ranges, cuts: [Int], other: [Int], i: Int) {
  require are_greedy(ranges, cuts), is_division(ranges, other), 0 <= i < min(cuts.size, other.size)

  claim other[i] <= cuts[i]

  if i == 0 { return }
  greedy_cuts_stay_ahead(ranges, cuts, other, i - 1)
  if other[i] > cuts[i] {
    inner_range_allows_more(ranges, other[i - 1], cuts[i - 1], cuts[i] + 1, other[i])
  }
}

proof fn greedy_cuts_are_fewest(ranges: Ranges, cuts: [Int]) {
  require are_greedy(ranges, cuts), ranges.is_range(cuts[cuts.size - 1], ranges.values.size)

  claim ranges.fit_in(cuts.size) and not ranges.fit_in(cuts.size - 1)

  division_fits(ranges, Rival { cuts: cuts + [ranges.values.size] })
  prove every rival: Rival {
    if is_division(ranges, rival.cuts) { rival.cuts.size > cuts.size }
  } by {
    greedy_cuts_stay_ahead(ranges, cuts, rival.cuts, rival.cuts.size - 1)
  }
}

pub proof fn division_fits(ranges: Ranges, rival: Rival) {
  require is_division(ranges, rival.cuts)

  claim ranges.fit_in(rival.cuts.size - 1)
}
