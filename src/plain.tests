// Slow and obvious versions of the design, written from the spec's words. They share no code with
// the package.

import ./ranges { Point }

pub type Small = u8 where it <= 5

// Points are generated close together and with small counts, so that ties are common.
pub data Step { gap: Small, count: Small, max_error: Small? }
pub type Steps = List<Step> where 1 <= it.size <= 14

pub fn points_from(steps: [Step]) -> List<Point> {
  var points = List<Point>(), next = 0
  for step in steps {
    value = next + step.gap
    max_error: u16 = if step.max_error is some(limit) { limit } else { 65_535 }
    points.push(Point { value: u16(value), count: step.count, max_error })
    next = value + 1
  }

  points
}

// The squared error of rounding all the points to one level, or none if it's too far from one.
pub fn error_at(points: [Point], level: Int) -> i128? {
  var total = i128(0)
  for point in points {
    error = (level - point.value).abs()
    if error > point.max_error { return none }
    total += i128(point.count) * error * error
  }

  total
}

// Tries every level from a little below the points to a little above them.
pub fn least_range_error(points: [Point]) -> i128? {
  var errors = List<i128>()
  for level in Int(points[0].value) - 3..=Int(points[points.size - 1].value) + 3 {
    if error_at(points, level) is some(error) { errors.push(error) }
  }

  errors.min()
}
