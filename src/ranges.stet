// Finds the best level for any range of consecutive points in constant time, from running sums.
//
// A range is given by the position of its first point, `start`, and the one after its last, `end`.
// Those are also the positions of the cuts on each side of it.

part proofs/ranges

import ./codebook { rises, rising_values_are_few }
import ./histogram { Count, max_total, value_count }
import ./proofs/prices { Rival, divides, is_division }

// A point is a value that occurs so many times, and whose level may be at most so far away from it.
// A reserved value is one whose `max_error` is 0.
pub data Points { values: List<u16>, counts: List<Count>, max_errors: List<u16> }
  where counts.size == values.size and max_errors.size == values.size

pub spec fn Points.is_valid(self) -> Bool {
  @values.size > 0 and rises(@values) and @counts.sum() <= max_total
}

// Apart from `values`, each list has an item for each cut.
pub type Ranges {
  pub readonly values: List<u16>,

  // The count and the sum of the values before the cut.
  pub readonly counts: List<Count>,
  pub readonly sums: List<Sum>,

  // A range that ends here can't have a lower level, and one that starts here can't have a higher.
  // Each is taken over all the points on its side. Those beyond the range do no harm, since they
  // only rule out levels that are beyond it too.
  pub readonly lowest_levels: List<u16>,
  pub readonly highest_levels: List<u16>,

  pub readonly sum_of_squares: i128,

  // No range can span more values than this.
  pub readonly max_width: Int,
}
  where counts.size == values.size + 1
    and sums.size == counts.size
    and lowest_levels.size == counts.size
    and highest_levels.size == counts.size
  claim 0 < @values.size <= value_count and rises(@values) and @counts[0] == 0 and @sums[0] == 0
  claim 0 <= @sum_of_squares <= 1 << 78 and 0 < @max_width < 2 * value_count
  claim every at in 0..@values.size { @lowest_levels[at + 1] <= @highest_levels[at] }
  claim every end in 1..=@values.size {
    every start in 0..end { has_mean_inside(@values, @counts, @sums, start, end) }
  }
  claim every end in 1..=@values.size {
    every start in 0..end {
      has_limits_around(@values, @lowest_levels, @highest_levels, start, end)
    }
  }

pub type Sum = Int where 0 <= it < 1 << 62

pub simd fn Ranges.new(take points: Points) -> Ranges {
  proved require points.is_valid()

  claim never panics
  claim result.is_of(old points)

  spec given = points
  Points { values, counts: point_counts, max_errors } = take points
  size = values.size
  var counts = List<Count>.filled(size + 1, 0), sums = List<Sum>.filled(size + 1, 0)
  var lowest_levels = List.filled(size + 1, u16(0))
  var highest_levels = List.filled(size + 1, u16.max_value())
  var count: Count = 0, sum: Sum = 0, sum_of_squares = i128(0), lowest = 0, highest = 65_535
  for at, value in values {
    invariant count == counts[at] and sum == sums[at] and lowest == lowest_levels[at]
    invariant count == point_counts[..at].sum() and sum <= 65_535 * count
    invariant sum_of_squares == given.squares_before(at) and 0 <= sum_of_squares <= count << 32

    weight = point_counts[at] * value
    count += point_counts[at]
    sum += weight
    sum_of_squares += i128(weight) * value
    lowest = max(lowest, Int(value) - max_errors[at])
    (counts[at + 1], sums[at + 1], lowest_levels[at + 1]) = (count, sum, u16(lowest))
  }

  for at, value in reverse values {
    invariant highest == highest_levels[at] and runs_down_to(given, highest_levels, at)

    highest = min(highest, Int(value) + max_errors[at])
    highest_levels[at] = u16(highest)
  }

  var max_error: u16 = 0
  for each in max_errors { max_error = max(max_error, each) }
  max_width = 2 * Int(max_error) + 1
  proof rising_values_are_few(values)
  prove every end in 1..=size {
    every start in 0..end { has_mean_inside(values, counts, sums, start, end) }
  } by {
    running_sums_have_the_mean(given, counts, sums, lowest_levels, start, end)
  }

  prove every end in 1..=size {
    every start in 0..end {
      has_limits_around(values, lowest_levels, highest_levels, start, end)
    }
  } by {
    running_limits_are_around(given, counts, sums, lowest_levels, highest_levels, start, end)
  }

  Ranges { values, counts, sums, lowest_levels, highest_levels, sum_of_squares, max_width }
}

pub fn Ranges.point_count(self) -> Size { @values.size }

// Whether some level is near enough to every point of the range.
pub inline fn Ranges.has_level(self, start: Int, end: Int) -> Bool {
  require 0 <= start < end <= @values.size

  @lowest_levels[end] <= @highest_levels[start]
}

pub spec fn Ranges.is_range(self, start: Int, end: Int) -> Bool {
  0 <= start < end <= @values.size and @lowest_levels[end] <= @highest_levels[start]
}

pub spec fn Ranges.allows(self, start: Int, end: Int, level: Int) -> Bool {
  @is_range(start, end) and @lowest_levels[end] <= level <= @highest_levels[start]
}

// The range's squared error at any level, less the sum of its values' squares.
pub spec fn Ranges.cost_at(self, start: Int, end: Int, level: Int) -> Int {
  require 0 <= start <= end <= @values.size

  parabola(@counts[end] - @counts[start], @sums[end] - @sums[start], level)
}

spec fn parabola(count: Int, sum: Int, level: Int) -> Int { level * (level * count - 2 * sum) }

// Returns the level with the least squared error, of those that are near enough to every point.
pub inline fn Ranges.level(self, start: Int, end: Int) -> u16 {
  require 0 <= start < end <= @values.size, @has_level(start, end)

  claim never panics
  claim @allows(start, end, result) and @values[start] <= result <= last_before(@values, end)
  claim every other: u16 {
    if @allows(start, end, other) { @cost_at(start, end, result) <= @cost_at(start, end, other) }
  }

  count = @counts[end] - @counts[start]
  sum = @sums[end] - @sums[start]
  proof range_is_sound(self, start, end)
  center = if count > 0 {
    (sum + count / 2) / count
  } else {
    (Int(@values[start]) + @values[end - 1]) / 2
  }

  // The error grows on both sides of the mean, so the nearest level that's allowed is the best.
  level = center.clamp(@lowest_levels[end], @highest_levels[start])
  prove every other: u16 {
    if @allows(start, end, other) { parabola(count, sum, level) <= parabola(count, sum, other) }
  } by {
    nearer_the_mean_is_better(count, sum, center, level, other)
  }

  u16(level)
}

// Returns the range's squared error at its best level, less the sum of its values' squares. Those
// come to `sum_of_squares` however the points are divided, so a search can leave them out.
pub inline fn Ranges.cost(self, start: Int, end: Int) -> i128 {
  require 0 <= start < end <= @values.size, @has_level(start, end)

  claim never panics
  claim result == @least_cost(start, end)

  proof range_is_sound(self, start, end)
  level = Int(@level(start, end))
  count = @counts[end] - @counts[start]
  sum = @sums[end] - @sums[start]
  i128(level) * i128(level * count - 2 * sum)
}

pub spec fn Ranges.least_cost(self, start: Int, end: Int) -> Int {
  opaque

  if @is_range(start, end) { @cost_at(start, end, @level(start, end)) } else { 0 }
}

pub spec fn Ranges.fit_in(self, most: Int) -> Bool {
  any rival: Rival {
    is_division(self, rival.cuts) and rival.cuts.size - 1 <= most
  }
}

// Returns the fewest ranges that the points can be divided into.
pub fn Ranges.fewest(self) -> Int {
  claim never panics
  claim 0 < result <= @values.size and @fit_in(result) and not @fit_in(result - 1)

  var count = 1, highest = @highest_levels[0]
  spec var cuts: List<Int> = [0]
  for at in 0..@values.size {
    invariant count == cuts.size and 0 < count <= max(at, 1) and are_greedy(self, cuts)
    invariant 0 <= cuts[count - 1] < max(at, 1) and highest == @highest_levels[cuts[count - 1]]
    invariant at == 0 or @lowest_levels[at] <= highest

    if @lowest_levels[at + 1] > highest {
      (count, highest) = (count + 1, @highest_levels[at])
      spec cuts = cuts + [at]
    }
  }

  proof greedy_cuts_are_fewest(self, cuts)
  count
}

// How many cuts a thinned copy keeps for each range, by position and again by value.
const cuts_per_range = 12

// Keeps just enough of the cuts for a good division into `wanted` ranges. Returns none if that
// would be too many of them to save time.
pub simd fn Ranges.thinned(self, wanted: Int) -> Ranges? {
  proved require 0 < wanted <= value_count

  claim never panics

  size = @point_count()
  var counted = 0
  for i in 0..size { counted += Int(@counts[i + 1] > @counts[i]) }
  step = max(counted / (cuts_per_range * wanted), 1)
  if 3 * counted > step * size { return none }

  // Where the cap binds, ranges are as wide as it allows. So the marks repeat with that period.
  marks = max(@max_width * cuts_per_range * wanted / value_count, 1)
  var kept: List<Int> = [0], skipped = 0, next_mark = 0, highest = @highest_levels[0]
  for i in 1..size {
    spec last = kept[kept.size - 1]

    invariant 0 < kept.size <= i and kept[0] == 0 and 0 <= last < i
    invariant highest == @highest_levels[last] and @lowest_levels[i] <= highest
    invariant every j in 0..kept.size {
      every k in 0..j { kept[k] < kept[j] }
    }

    invariant every j in 1..kept.size { @is_range(kept[j - 1], kept[j]) }

    value = @values[i]
    skipped += Int(@counts[i] > @counts[i - 1])
    if skipped >= step or value >= next_mark or @lowest_levels[i + 1] > highest {
      if 5 * kept.size > 2 * size { return none }
      kept.push(i)
      (skipped, highest) = (0, @highest_levels[i])
      if value >= next_mark {
        next_mark = ((value * marks / @max_width + 1) * @max_width).ceil_div(marks)
      }
    }
  }

  values = kept.map(i => @values[i])
  kept.push(size)
  counts = kept.map(i => @counts[i])
  sums = kept.map(i => @sums[i])
  lowest_levels = kept.map(i => @lowest_levels[i])
  highest_levels = kept.map(i => @highest_levels[i])

  // Each range of the copy is a range of the original.
  prove every end in 1..kept.size {
    every start in 0..end {
      has_mean_inside(values, counts, sums, start, end)
        and has_limits_around(values, lowest_levels, highest_levels, start, end)
    }
  } by {
    range_is_sound(self, kept[start], kept[end])
    prove last_before(values, end) == last_before(@values, kept[end])
    unfold has_mean_inside(values, counts, sums, start, end)
    unfold has_limits_around(values, lowest_levels, highest_levels, start, end)
  }

  Ranges { ..self, values, counts, sums, lowest_levels, highest_levels }
}
