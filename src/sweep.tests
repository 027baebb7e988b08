import random
import ./heavy
import ./plain { Point, ranges_of }

test "floats find the same cuts as integers, at any price" (seed: u32) {
  var rng = random.new(seed)
  ranges = ranges_of(plain.random_points(edit rng, [20, 150, 900][rng.below(3)]))
  var sweep = Sweep.new(ranges) else return
  for _ in 0..4 {
    price = i128(rng.below(1 << rng.below(40)))
    expect sweep.cheapest_cuts(price) == heavy.cheapest_cuts(ranges, price)
  }
}

fn far_apart(count: Int) -> Ranges {
  values: List<u16> = [0, 1, 2, 3, 65_532, 65_533, 65_534, 65_535]
  ranges_of(values.map(value => Point { value, count, max_error: 65_535 }))
}

test "the heaviest sample that floats take is exact to the last unit of price" {
  count = (1 << 19) - 1
  ranges = far_apart(count)
  var sweep = Sweep.new(ranges) else panic("its squares are just under the limit")
  price = i128(count * each(1, 4) - each(0, 1))
  expect sweep.cheapest_cuts(price) == heavy.cheapest_cuts(ranges, price)
}

test "a sample or a total that floats can't hold is turned away" {
  expect Sweep.new(far_apart(1 << 20)) is none
  expect Sweep.new(ranges_of([Point { value: 7, count: max_count + 1, max_error: 0 }])) is none

  var sweep = Sweep.new(far_apart(1 << 18)) else panic("it's light enough")
  expect sweep.cheapest_cuts(exact_limit * 3 / 4) is none
  expect sweep.cheapest_cuts(exact_limit) is none
}

// The limits are written out in these tests, so that they don't move with the code's.
test "floats take 2^34 values, and no more" {
  count = (1 << 34) + each(0, 1)
  sweep = Sweep.new(ranges_of([Point { value: 65_535, count, max_error: 0 }]))
  expect (sweep is none) == (count > 1 << 34)
}

test "floats take squares about the mean that come to less than 2^52" {
  count = (1 << 31) - each(0, 1)
  ranges = ranges_of([u16(0), 2048].map(value => Point { value, count, max_error: 65_535 }))
  expect (Sweep.new(ranges) is none) == (count == 1 << 31)
}

test "floats take a total of less than 2^52" {
  // The cap forces two ranges, whose squared error is `count`. Each adds a half to its price.
  count = each(998, 999)
  values: List<u16> = [0, 1, 60_000]
  ranges = ranges_of(values.map(value => Point { value, count, max_error: 1 }))
  var sweep = Sweep.new(ranges) else panic("it's light enough")
  cuts = sweep.cheapest_cuts((1 << 51) - 500)
  expect if count == 998 { cuts == [0, 2, 3] } else { cuts is none }
}

fn expect_exact_or_turned_away(ranges: Ranges, price: i128) {
  var sweep = Sweep.new(ranges) else return
  cuts = sweep.cheapest_cuts(price) else return
  expect cuts == heavy.cheapest_cuts(ranges, price)
}

// The running sums are as large as they can be for their count, while a slip of 1 changes the cuts.
test "one huge count doesn't blur the small ones after it" (seed: u32) {
  var rng = random.new(seed)
  for weight in 30..46 {
    ranges = ranges_of(List.filled_by(30, i => Point {
      value: u16(65_505 + i),
      count: if i == 0 { (1 << weight) - rng.between(100, 1000) } else { rng.below(4) },
      max_error: 65_535,
    }))

    expect_exact_or_turned_away(ranges, rng.below(20))
  }
}

// The cap forces the same number of ranges at any high price, and small errors decide their cuts.
test "a huge price doesn't blur small errors, on either side of the limit" (seed: u32) {
  var rng = random.new(seed)
  max_error = u16(rng.between(2, 30))
  points = List.filled_by(200, i => Point { value: u16(i), count: rng.below(3), max_error })
  ranges = ranges_of(points)
  for percent in [90, 99, 101, 110, 119, 150, 300] {
    expect_exact_or_turned_away(ranges, (1 << 52) / 100 * percent / ranges.fewest() + rng.below(9))
  }
}

// Here a probe's total, or a losing range's, can be far too large to be exact.
test "any sample is exact when it's scaled up to the most that floats take" (seed: u32) {
  var rng = random.new(seed)
  var points = plain.random_points(edit rng, 150)
  loop {
    heavier = points.map(point => Point { ..point, count: point.count * 3 / 2 + rng.below(2) })
    if Sweep.new(ranges_of(heavier)) is none { break }
    points = heavier
  }

  for weight in [0, 10, 20, 30, 40, 45, 50] {
    expect_exact_or_turned_away(ranges_of(points), rng.below(1 << weight))
  }
}

// A probe's range takes in both the reserved value and the huge count, so its totals are rounded by
// far more than they differ.
test "a probe that's too heavy to be exact doesn't rule out the best start" (seed: u32) {
  var rng = random.new(seed)
  size = rng.between(60, 200)
  reserved = size - rng.between(1, 40)
  light = List.filled_by(size, i => Point {
    value: u16(i),
    count: rng.below(4),
    max_error: if i == reserved { 0 } else { 65_535 },
  })

  huge = Point { value: 65_535, count: rng.between(1 << 32, 1 << 33), max_error: 65_535 }
  ranges = ranges_of(light + [huge])
  var sweep = Sweep.new(ranges) else panic("it's light enough")
  for weight in 8..18 {
    price = i128(rng.below(1 << weight))
    expect sweep.cheapest_cuts(price) == heavy.cheapest_cuts(ranges, price)
  }
}

// The mean is within 2^-34 of a half. One range's error is `count` at the nearer level, and 1 more
// at the other.
test "the largest sample's mean rounds to the right side of a half" {
  count = (1 << 33) - 1
  heavier = each(0, 1)
  ranges = ranges_of(List.filled_by(2, i => Point {
    value: u16(i),
    count: count + Int(i == heavier),
    max_error: 65_535,
  }))

  var sweep = Sweep.new(ranges) else panic("it's light enough")
  expect sweep.cheapest_cuts(count - 1) == [0, 1, 2]
  expect sweep.cheapest_cuts(count) == [0, 2]
}

// The proof of least error assumes that floats are exact on these too.
test "floats find the same cuts as integers on a thinned copy" (seed: u32) {
  var rng = random.new(seed)
  ranges = ranges_of(plain.random_points(edit rng, 3000))
  thin = ranges.thinned(rng.between(1, 8)) else return
  for _ in 0..4 {
    expect_exact_or_turned_away(thin, rng.below(1 << rng.below(45)))
  }
}

// Only long ranges stack up many probes.
test "floats find the same cuts as integers among all 65,536 values" {
  price = i128(1) << each(0, 12, 24, 36, 44, 48)
  max_error: u16 = each(9000, 65_535)
  var rng = random.new(max_error)
  ranges =
    ranges_of(List.filled_by(1 << 16, i => Point { value: u16(i), count: rng.below(8), max_error }))
  var sweep = Sweep.new(ranges) else panic("it's light enough")
  expect sweep.cheapest_cuts(price) == heavy.cheapest_cuts(ranges, price)
}
