import random
import ./plain { Steps }
import ./ranges { Point }

// Asks for every size in turn, and compares each answer with the least error for its size.
fn expect_best(points: [Point], least: [i128?]) {
  ranges = Ranges.new(points)
  fewest = least.find_where(error => error is not none) else panic("one point has a level")
  for wanted in 1..=points.size + 1 {
    division = divide(ranges, wanted)
    size = wanted.clamp(fewest, points.size)
    expect division.range_count() == size
    expect division.cuts[0] == 0 and division.cuts[size] == points.size
    expect division.squared_error == least[size]
    expect plain.division_error(points, division.cuts) == least[size]
  }
}

test "no other division has less error" (steps: Steps) {
  points = plain.points_from(steps.first_items(9))
  expect_best(points, plain.least_errors_by_brute_force(points))
}

test "longer samples match the textbook dynamic program" (seed: u32) {
  var rng = random.new(seed), points = List<Point>(), value = 0
  widest_gap = rng.between(1, 4)
  count_bits = [1, 2, 8, 40][rng.below(4)]
  cap = if rng.chance(0.5) { 65_535 } else { rng.below(12) }
  reserved_share = if rng.chance(0.5) { 0.0 } else { 0.1 }
  for _ in 0..rng.between(15, 45) {
    value += rng.between(1, widest_gap)
    count = rng.below(1 << rng.between(1, count_bits))
    max_error = if rng.chance(reserved_share) { 0 } else { cap }
    points.push(Point { value: u16(value), count, max_error: u16(max_error) })
  }

  expect_best(points, plain.least_errors(points))
}

// Here many sizes tie at one price, so they can only be reached by splicing.
test "an even sample gets every size" {
  count = each(0, 1, 1000)
  max_error: u16 = each(1, 3, 65_535)
  points = List.filled_by(30, i => Point { value: u16(i), count, max_error })
  expect_best(points, plain.least_errors(points))
}
