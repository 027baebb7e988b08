import random
import ./heavy
import ./plain { Point, ranges_of }

test "floats find the same cuts as integers, at any price" (seed: u32) {
  var rng = random.new(seed)
  ranges = ranges_of(plain.random_points(edit rng, [20, 150, 900][rng.below(3)]))
  var sweep = Sweep.new(ranges) else return
  for _ in 0..4 {
    price = i128(rng.below(1 << rng.below(40)))
    expect sweep.cheapest_cuts(price) == heavy.cheapest_cuts(ranges, price)
  }
}

fn far_apart(count: Int) -> Ranges {
  values: List<u16> = [0, 1, 2, 3, 65_532, 65_533, 65_534, 65_535]
  ranges_of(values.map(value => Point { value, count, max_error: 65_535 }))
}

test "the heaviest sample that floats take is exact to the last unit of price" {
  count = (1 << 19) - 1
  ranges = far_apart(count)
  var sweep = Sweep.new(ranges) else panic("its squares are just under the limit")
  price = i128(count * each(1, 4) - each(0, 1))
  expect sweep.cheapest_cuts(price) == heavy.cheapest_cuts(ranges, price)
}

test "a sample or a total that floats can't hold is turned away" {
  expect Sweep.new(far_apart(1 << 20)) is none
  expect Sweep.new(ranges_of([Point { value: 7, count: max_count + 1, max_error: 0 }])) is none

  var sweep = Sweep.new(far_apart(1 << 18)) else panic("it's light enough")
  expect sweep.cheapest_cuts(exact_limit * 3 / 4) is none
  expect sweep.cheapest_cuts(exact_limit) is none
}
