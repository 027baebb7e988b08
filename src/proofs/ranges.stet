// Shows that the running sums describe the points, and that each range gets its best level.
part of ranges

// The highest value that can be before a cut. In a thinned copy, a point stands for several values.
pub spec fn last_before(values: [u16], cut: Int) -> Int {
  if values.get(cut) is some(next) { next - 1 } else { 65_535 }
}

spec fn has_mean_inside(values: [u16], counts: [Count], sums: [Sum], start: Int, end: Int) -> Bool {
  opaque

  require 0 <= start < end <= values.size, counts.size > values.size, sums.size > values.size

  (count, sum) = (counts[end] - counts[start], sums[end] - sums[start])
  count >= 0 and values[start] * count <= sum <= last_before(values, end) * count
}

spec fn has_limits_around(
  values: [u16],
  lowest: [u16],
  highest: [u16],
  start: Int,
  end: Int,
) -> Bool {
  opaque

  require 0 <= start < end <= values.size, lowest.size > values.size, highest.size > values.size

  lowest[start] <= lowest[end] <= last_before(values, end)
    and values[start] <= highest[start] <= highest[end]
}

pub proof fn range_is_sound(ranges: Ranges, start: Int, end: Int) {
  require 0 <= start < end <= ranges.values.size

  spec count = ranges.counts[end] - ranges.counts[start]
  spec first = ranges.values[start]
  spec last = last_before(ranges.values, end)
  claim count >= 0 and first * count <= ranges.sums[end] - ranges.sums[start] <= last * count
  claim 0 <= ranges.sums[end] - ranges.sums[start] <= 65_535 * count
  claim ranges.lowest_levels[start] <= ranges.lowest_levels[end] <= last
  claim first <= ranges.highest_levels[start] <= ranges.highest_levels[end]

  unfold has_mean_inside(ranges.values, ranges.counts, ranges.sums, start, end)
  unfold has_limits_around(ranges.values, ranges.lowest_levels, ranges.highest_levels, start, end)
}

pub spec fn Ranges.is_of(self, points: Points) -> Bool {
  @values == points.values
    and @sum_of_squares == points.squares_before(@values.size)
    and runs_up_to(points, @counts, @sums, @lowest_levels, @values.size)
    and runs_down_to(points, @highest_levels, 0)
}

pub spec fn Points.squares_before(self, end: Int) -> Int {
  require 0 <= end <= @values.size

  range_list(0, end).sum(at => @counts[at] * @values[at] * @values[at])
}

spec fn runs_up_to(points: Points, counts: [Count], sums: [Sum], lowest: [u16], end: Int) -> Bool {
  size = points.values.size
  0 <= end <= size
    and counts.size == size + 1
    and sums.size == size + 1
    and lowest.size == size + 1
    and counts[0] == 0
    and sums[0] == 0
    and lowest[0] == 0
    and every at in 0..end {
      counts[at + 1] == counts[at] + points.counts[at]
        and sums[at + 1] == sums[at] + points.counts[at] * points.values[at]
        and lowest[at + 1] == max(Int(lowest[at]), points.values[at] - points.max_errors[at])
        and lowest[at + 1] <= points.values[at]
    }
}

spec fn runs_down_to(points: Points, highest: [u16], start: Int) -> Bool {
  size = points.values.size
  0 <= start <= size
    and highest.size == size + 1
    and highest[size] == 65_535
    and every at in start..size {
      highest[at] == min(Int(highest[at + 1]), points.values[at] + points.max_errors[at])
        and highest[at] >= points.values[at]
    }
}

proof fn running_sums_have_the_mean(
  points: Points,
  counts: [Count],
  sums: [Sum],
  lowest: [u16],
  start: Int,
  end: Int,
) {
  require rises(points.values), runs_up_to(points, counts, sums, lowest, points.values.size)
  require 0 <= start < end <= points.values.size

  claim has_mean_inside(points.values, counts, sums, start, end)

  unfold has_mean_inside(points.values, counts, sums, start, end)
  prove points.values[start] <= points.values[end - 1] <= last_before(points.values, end)
  if start < end - 1 {
    running_sums_have_the_mean(points, counts, sums, lowest, start, end - 1)
    unfold has_mean_inside(points.values, counts, sums, start, end - 1)
  }
}

proof fn running_limits_are_around(
  points: Points,
  counts: [Count],
  sums: [Sum],
  lowest: [u16],
  highest: [u16],
  start: Int,
  end: Int,
) {
  require rises(points.values), runs_up_to(points, counts, sums, lowest, points.values.size)
  require runs_down_to(points, highest, 0), 0 <= start < end <= points.values.size

  claim has_limits_around(points.values, lowest, highest, start, end)

  unfold has_limits_around(points.values, lowest, highest, start, end)
  if start < end - 1 {
    running_limits_are_around(points, counts, sums, lowest, highest, start, end - 1)
    unfold has_limits_around(points.values, lowest, highest, start, end - 1)
  }
}

proof fn nearer_the_mean_is_better(count: Int, sum: Int, center: Int, near: Int, far: Int) {
  require count >= 0, (2 * center - 1) * count <= 2 * sum <= (2 * center + 1) * count
  require near == far or center <= near < far or far < near <= center

  claim parabola(count, sum, near) <= parabola(count, sum, far)

  midpoint_decides(count, sum, min(near, far), max(near, far))
}

// The better of two levels is the one that's on the mean's side of their midpoint.
proof fn midpoint_decides(count: Int, sum: Int, low: Int, high: Int) {
  require low <= high

  claim if 2 * sum <= (low + high) * count {
    parabola(count, sum, low) <= parabola(count, sum, high)
  }

  claim if 2 * sum >= (low + high) * count {
    parabola(count, sum, low) >= parabola(count, sum, high)
  }

  prove parabola(count, sum, high) - parabola(count, sum, low)
    == (high - low) * ((low + high) * count - 2 * sum)
}
