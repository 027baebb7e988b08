// Finds the best level for any range of consecutive points in constant time, from running sums.
//
// A range is given by the position of its first point, `start`, and the one after its last, `end`.

import ./histogram { Count, value_count }

// A value that occurs `count` times, and whose level may be at most `max_error` away from it. A
// reserved value is one whose `max_error` is 0.
pub data Point { value: u16, count: Count, max_error: u16 }

// What's known at a place where the points could be cut.
pub data Cut {
  // The count and the sum of the values before the cut.
  count: Count,
  sum: Sum,

  // A range that ends here can't have a lower level, and one that starts here can't have a higher.
  // Each is taken over all the points on its side. Those beyond the range do no harm, since they
  // only rule out levels that are beyond it too.
  lowest_level: u16,
  highest_level: u16,
}

pub type Sum = Int where 0 <= it < 1 << 62

pub type Ranges {
  pub readonly values: List<u16>,
  pub readonly cuts: List<Cut>,
  pub readonly sum_of_squares: i128,

  // No range can span more values than this.
  pub readonly max_width: Int,
}

// The points have to be in rising order, with a total that's a Count.
pub fn Ranges.new(points: [Point]) -> Ranges {
  var cut = Cut { count: 0, sum: 0, lowest_level: 0, highest_level: u16.max_value() }
  var cuts: List<Cut> = [cut], sum_of_squares = i128(0)
  for point in points {
    value = Int(point.value)
    cut.count += point.count
    cut.sum += point.count * value
    cut.lowest_level = u16(max(cut.lowest_level, value - point.max_error))
    cuts.push(cut)
    sum_of_squares += i128(point.count) * (value * value)
  }

  for at, point in reverse points {
    highest = min(cuts[at + 1].highest_level, Int(point.value) + point.max_error)
    cuts[at].highest_level = u16(highest)
  }

  var max_error: u16 = 0
  for point in points { max_error = max(max_error, point.max_error) }
  values = points.map(point => point.value)
  Ranges { values, cuts, sum_of_squares, max_width: 2 * Int(max_error) + 1 }
}

pub fn Ranges.point_count(self) -> Size { @values.size }

// Whether some level is near enough to every point of the range.
pub inline fn Ranges.has_level(self, start: Int, end: Int) -> Bool {
  @cuts[end].lowest_level <= @cuts[start].highest_level
}

// Returns the level with the least squared error, of those that are near enough to every point.
pub inline fn Ranges.level(self, start: Int, end: Int) -> u16 {
  require start < end, @has_level(start, end)

  count = @cuts[end].count - @cuts[start].count
  sum = @cuts[end].sum - @cuts[start].sum
  center = if count > 0 {
    (sum + count / 2) / count
  } else {
    (Int(@values[start]) + @values[end - 1]) / 2
  }

  // The error grows on both sides of the mean, so the nearest level that's allowed is the best.
  u16(center.clamp(@cuts[end].lowest_level, @cuts[start].highest_level))
}

// Returns the range's squared error at its best level, less the sum of its values' squares. Those
// come to `sum_of_squares` however the points are divided, so a search can leave them out.
pub inline fn Ranges.cost(self, start: Int, end: Int) -> i128 {
  level = Int(@level(start, end))
  count = @cuts[end].count - @cuts[start].count
  sum = @cuts[end].sum - @cuts[start].sum
  i128(level) * i128(level * count - 2 * sum)
}

// Returns the fewest ranges that the points can be divided into.
pub fn Ranges.fewest(self) -> Int {
  var count = 1, start = 0
  for end in 1..@cuts.size {
    if not @has_level(start, end) { (count, start) = (count + 1, end - 1) }
  }

  count
}

// How many cuts a thinned copy keeps for each range, by position and again by value.
const cuts_per_range = 12

// Keeps just enough of the cuts for a good division into `wanted` ranges. Returns none if that
// would be too many of them to save time.
pub fn Ranges.thinned(self, wanted: Int) -> Ranges? {
  size = @point_count()
  var counted = 0
  for i in 0..size { counted += Int(@cuts[i + 1].count > @cuts[i].count) }
  step = max(counted / (cuts_per_range * wanted), 1)
  if 3 * counted > step * size { return none }

  // Where the cap binds, ranges are as wide as it allows. So the marks repeat with that period.
  marks = max(@max_width * cuts_per_range * wanted / value_count, 1)
  var values: List<u16> = [@values[0]], cuts: List<Cut> = [@cuts[0]]
  var last = 0, skipped = 0, next_mark = 0
  for i in 1..size {
    value = @values[i]
    skipped += Int(@cuts[i].count > @cuts[i - 1].count)
    if skipped >= step or value >= next_mark or not @has_level(last, i + 1) {
      values.push(value)
      cuts.push(@cuts[i])
      (last, skipped) = (i, 0)
      next_mark = ((value * marks / @max_width + 1) * @max_width).ceil_div(marks)
    }
  }

  cuts.push(@cuts[size])
  if 5 * cuts.size > 2 * size { none } else { Ranges { ..self, values, cuts } }
}
