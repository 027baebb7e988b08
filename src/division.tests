import random
import ./plain { Point, Steps, ranges_of }

// Asks for every size in turn, and compares each answer with the least error for its size.
fn expect_best(points: [Point], least: [i128?]) {
  ranges = ranges_of(points)
  fewest = least.find_where(error => error is not none) else panic("one point has a level")
  for wanted in 1..=points.size + 1 {
    division = divide(ranges, wanted)
    size = wanted.clamp(fewest, points.size)
    expect division.range_count() == size
    expect division.cuts[0] == 0 and division.cuts[size] == points.size
    expect division.squared_error == least[size]
    expect plain.division_error(points, division.cuts) == least[size]
  }
}

test "no other division has less error" (steps: Steps) {
  points = plain.points_from(steps.first_items(9))
  expect_best(points, plain.least_errors_by_brute_force(points))
}

test "longer samples match the textbook dynamic program" (seed: u32) {
  var rng = random.new(seed), points = List<Point>(), value = 0
  widest_gap = rng.between(1, 4)
  count_bits = [1, 2, 8, 40][rng.below(4)]
  cap = if rng.chance(0.5) { 65_535 } else { rng.below(12) }
  reserved_share = if rng.chance(0.5) { 0.0 } else { 0.1 }
  for _ in 0..rng.between(15, 45) {
    value += rng.between(1, widest_gap)
    count = rng.below(1 << rng.between(1, count_bits))
    max_error = if rng.chance(reserved_share) { 0 } else { cap }
    points.push(Point { value: u16(value), count, max_error: u16(max_error) })
  }

  expect_best(points, plain.least_errors(points))
}

// Here many sizes tie at one price, so they can only be reached by splicing.
test "an even sample gets every size" {
  count = each(0, 1, 1000)
  max_error: u16 = each(1, 3, 65_535)
  points = List.filled_by(30, i => Point { value: u16(i), count, max_error })
  expect_best(points, plain.least_errors(points))
}

// The search as it first was, with no guesses and no floats. It decides which of several equally
// good divisions is the answer.
fn plain_divide(ranges: Ranges, wanted: Int) -> Division {
  var many = Division { cuts: List.filled_by(ranges.point_count() + 1, i => i), squared_error: 0 }
  if many.range_count() <= wanted { return many }
  var few = Division.at(ranges, heavy.cheapest_cuts(ranges, prohibitive_price))
  while few.range_count() < wanted {
    mean_saving =
      (few.squared_error - many.squared_error) / (many.range_count() - few.range_count())
    found = Division.at(ranges, heavy.cheapest_cuts(ranges, mean_saving))
    if not (few.range_count() < found.range_count() < many.range_count()) {
      return splice(ranges, few, many, wanted)
    }

    if found.range_count() <= wanted { few = found } else { many = found }
  }

  few
}

test "guessing prices changes no cut" (seed: u32) {
  var rng = random.new(seed)
  points = plain.random_points(edit rng, [20, 150, 700][rng.below(3)])
  ranges = ranges_of(points)
  for wanted in [rng.between(1, 8), ranges.fewest() + rng.below(3), rng.between(1, points.size)] {
    expect divide(ranges, wanted) == plain_divide(ranges, wanted)
  }
}

test "a thinned copy can run out of cuts that save anything" {
  count = each(0, 1 << 44)
  ranges = ranges_of(List.filled_by(600, i => Point {
    value: u16(i),
    count: if i % 200 == 7 { count } else if i % 200 == 8 { 1 } else { 0 },
    max_error: 150,
  }))

  expect ranges.thinned(8) is not none
  expect divide(ranges, 8) == plain_divide(ranges, 8)
}
