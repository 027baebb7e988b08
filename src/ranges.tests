import ./histogram { max_total }
import ./plain { Point, Steps, ranges_of }

test "every range gets the best level that a search of them all finds" (steps: Steps) {
  points = plain.points_from(steps)
  ranges = ranges_of(points)
  for end in 1..=points.size {
    for start in 0..end {
      range = points[start..end]
      least = plain.least_range_error(range)
      expect ranges.has_level(start, end) == (least is not none)
      if least is none { continue }

      squares = range.sum(point => i128(point.count) * point.value * point.value)
      expect plain.error_at(range, ranges.level(start, end)) == least
      expect ranges.cost(start, end) + squares == least
    }
  }
}

test "the largest sample doesn't overflow" {
  ranges = ranges_of([
    Point { value: 1, count: 0, max_error: 0 },
    Point { value: 65_535, count: max_total, max_error: 65_535 },
  ])

  expect ranges.cost(0, 2) + ranges.sum_of_squares == i128(max_total) * 65_534 * 65_534
  expect ranges.cost(1, 2) + ranges.sum_of_squares == 0
}
