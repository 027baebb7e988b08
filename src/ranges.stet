// Finds the best level for any range of consecutive points in constant time, from running sums.
//
// A range is given by the position of its first point, `start`, and the one after its last, `end`.

import ./histogram { Count }

// A value that occurs `count` times, and whose level may be at most `max_error` away from it. A
// reserved value is one whose `max_error` is 0.
pub data Point { value: u16, count: Count, max_error: u16 }

// What's known at a place where the points could be cut.
pub data Cut {
  // The count and the sum of the values before the cut.
  count: Count,
  sum: Sum,

  // A range that ends here can't have a lower level, and one that starts here can't have a higher.
  // Each is taken over all the points on its side. Those beyond the range do no harm, since they
  // only rule out levels that are beyond it too.
  lowest_level: u16,
  highest_level: u16,
}

pub type Sum = Int where 0 <= it < 1 << 62

pub type Ranges {
  values: List<u16>,
  pub readonly cuts: List<Cut>,
  pub readonly sum_of_squares: i128,
}

// The points have to be in rising order, with a total that's a Count.
pub fn Ranges.new(points: [Point]) -> Ranges {
  var cut = Cut { count: 0, sum: 0, lowest_level: 0, highest_level: u16.max_value() }
  var cuts: List<Cut> = [cut], sum_of_squares = i128(0)
  for point in points {
    value = Int(point.value)
    cut.count += point.count
    cut.sum += point.count * value
    cut.lowest_level = u16(max(cut.lowest_level, value - point.max_error))
    cuts.push(cut)
    sum_of_squares += i128(point.count) * (value * value)
  }

  for at, point in reverse points {
    highest = min(cuts[at + 1].highest_level, Int(point.value) + point.max_error)
    cuts[at].highest_level = u16(highest)
  }

  Ranges { values: points.map(point => point.value), cuts, sum_of_squares }
}

pub fn Ranges.point_count(self) -> Size { @values.size }

// Whether some level is near enough to every point of the range.
pub inline fn Ranges.has_level(self, start: Int, end: Int) -> Bool {
  @cuts[end].lowest_level <= @cuts[start].highest_level
}

// Returns the level with the least squared error, of those that are near enough to every point.
pub inline fn Ranges.level(self, start: Int, end: Int) -> u16 {
  require start < end, @has_level(start, end)

  count = @cuts[end].count - @cuts[start].count
  sum = @cuts[end].sum - @cuts[start].sum
  center = if count > 0 {
    (sum + count / 2) / count
  } else {
    (Int(@values[start]) + @values[end - 1]) / 2
  }

  // The error grows on both sides of the mean, so the nearest level that's allowed is the best.
  u16(center.clamp(@cuts[end].lowest_level, @cuts[start].highest_level))
}

// Returns the range's squared error at its best level, less the sum of its values' squares. Those
// come to `sum_of_squares` however the points are divided, so a search can leave them out.
pub inline fn Ranges.cost(self, start: Int, end: Int) -> i128 {
  level = Int(@level(start, end))
  count = @cuts[end].count - @cuts[start].count
  sum = @cuts[end].sum - @cuts[start].sum
  i128(level) * i128(level * count - 2 * sum)
}
