// Slow and obvious versions of the design, written from the spec's words. They share no code with
// the package.

import random
import ./histogram { Count }
import ./ranges { Points, Ranges }

pub data Point { value: u16, count: Count, max_error: u16 }

pub fn ranges_of(points: [Point]) -> Ranges {
  Ranges.new(Points {
    values: points.map(point => point.value),
    counts: points.map(point => point.count),
    max_errors: points.map(point => point.max_error),
  })
}

pub type Small = u8 where it <= 5

// Points are generated close together and with small counts, so that ties are common.
pub data Step { gap: Small, count: Small, max_error: Small? }
pub type Steps = List<Step> where 1 <= it.size <= 14

pub fn points_from(steps: [Step]) -> List<Point> {
  var points = List<Point>(), next = 0
  for step in steps {
    value = next + step.gap
    max_error: u16 = if step.max_error is some(limit) { limit } else { 65_535 }
    points.push(Point { value: u16(value), count: step.count, max_error })
    next = value + 1
  }

  points
}

// Makes up to `most` points, in stretches that are each dense or sparse, and light, heavy or empty.
pub fn random_points(edit rng: random.Rng, most: Int) -> List<Point> {
  var points = List<Point>(), value = rng.below(1 << rng.below(16))
  size = rng.between(1, most)
  cap = if rng.chance(0.5) { 65_535 } else { rng.below(2 << rng.below(12)) }
  reserved_share = [0.0, 0.002, 0.05][rng.below(3)]
  weight = [1, 3, 12, 24][rng.below(4)]
  while points.size < size {
    widest_gap = 1 << rng.below(1 + rng.below(10))
    most_count = rng.below(1 << rng.between(0, weight))
    least_count = if rng.chance(0.3) { most_count } else { 0 }
    for _ in 0..rng.between(1, size - points.size) {
      if value > 65_535 { return points }
      count = rng.between(least_count, most_count)
      max_error = if rng.chance(reserved_share) { 0 } else { cap }
      points.push(Point { value: u16(value), count, max_error: u16(max_error) })
      value += rng.between(1, widest_gap)
    }
  }

  points
}

// The squared error of rounding all the points to one level, or none if it's too far from one.
pub fn error_at(points: [Point], level: Int) -> i128? {
  var total = i128(0)
  for point in points {
    error = (level - point.value).abs()
    if error > point.max_error { return none }
    total += i128(point.count) * error * error
  }

  total
}

// Tries every level from a little below the points to a little above them.
pub fn least_range_error(points: [Point]) -> i128? {
  var errors = List<i128>()
  for level in Int(points[0].value) - 3..=Int(points[points.size - 1].value) + 3 {
    if error_at(points, level) is some(error) { errors.push(error) }
  }

  errors.min()
}

// Item k is the least squared error of any division into k ranges, or none if there's no such
// division. This is the textbook dynamic program.
pub fn least_errors(points: [Point]) -> List<i128?> {
  var least = List.filled(points.size + 1, List<i128?>.filled(points.size + 1, none))
  least[0][0] = 0
  for end in 1..=points.size {
    for start in 0..end {
      last = least_range_error(points[start..end]) else continue
      for count in 0..=start {
        before = least[start][count] else continue
        keep_least(edit least[end][count + 1], before + last)
      }
    }
  }

  least[points.size]
}

// The same as `least_errors`, by trying every division.
pub fn least_errors_by_brute_force(points: [Point]) -> List<i128?> {
  var least = List<i128?>.filled(points.size + 1, none)
  for choice in 0..1 << (points.size - 1) {
    var cuts: List<Int> = [0]
    for cut in 1..points.size {
      if (choice >> (cut - 1)) & 1 == 1 { cuts.push(cut) }
    }

    cuts.push(points.size)
    if division_error(points, cuts) is some(error) { keep_least(edit least[cuts.size - 1], error) }
  }

  least
}

pub fn division_error(points: [Point], cuts: [Int]) -> i128? {
  var total = i128(0)
  for i in 1..cuts.size { total += try least_range_error(points[cuts[i - 1]..cuts[i]]) }
  total
}

fn keep_least(edit least: i128?, error: i128) { least = min(least else error, error) }
