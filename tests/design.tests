import compand { Cap, Fit, Histogram, Span, design, from_signed, to_signed }
import ./helpers { two_clusters }

test "a table worked by hand" {
  sample = Histogram.of([0, 1, 2, 2, 100, 104])
  table = design(sample, 1)
  expect table.levels() == [1, 102]
  expect table.sample_fit == Fit { count: 6, squared_error: 11, worst_error: 2 }
  expect table.sample_fit.mean_squared_error() == 11.0 / 6.0
  expect design(sample, 1, reserved: [0]).levels() == [0, 102]
}

test "a cap pulls a level toward a rare value" {
  var sample = Histogram.of([10])
  sample.add_count(0, 1000)
  sample.add_count(500, 1000)
  expect design(sample, 1).levels() == [0, 500]
  expect design(sample, 1, cap: Cap { max_error: 7 }).levels() == [3, 500]
  expect design(sample, 1, cap: Cap { max_error: 4 }) fails :too_few_bits(3)
}

test "reserved values may be unsorted, repeated or missing from the sample" {
  sample = Histogram.of([5, 6, 7])
  expect design(sample, 1, reserved: [65_535, 0, 65_535]).levels() == [0, 65_535]
  expect design(sample, 1, reserved: [9, 8, 7]) fails :too_few_bits(3)
}

test "a sample with few values is kept exactly, and leaves codes unused" {
  table = design(Histogram.of([9, 65_535, 0, 9]), each(2, 16))
  expect table.levels() == [0, 9, 65_535] and table.decode(3) is none
}

test "an empty sample is refused" {
  expect design(Histogram.new(), 4, reserved: [0]) fails :empty_sample
}

test "a refusal says how many levels are needed" {
  expect two_clusters(cap: Cap { max_error: 9 }) fails problem
    and "{problem}" == "too few bits: the reserved values and the cap need 4 levels"
}

test "for signed data, a reserved value has to be converted too" {
  sample = Histogram.of([i16(-100), 1, 102, 102].map(from_signed))
  expect design(sample, 1, reserved: [from_signed(0)]).levels().map(to_signed) == [0, 102]
  expect design(sample, 1, reserved: [0]).levels().map(to_signed) == [-32_768, 26]
}

// A world of twelve values is small enough to try every possible table in.
const world_size = 12

type Value = u16 where it < world_size
type Sample = List<Value> where it.size > 0
type Reserved = List<Value> where it.size <= 3
type Limit = u16 where it <= 4
type FewBits = Int where 1 <= it <= 3

data Problem { sample: Sample, reserved: Reserved, max_error: Limit?, span: (Value, Value)? }

fn distance_to(levels: [Int], value: Int) -> Int {
  levels.map(level => (level - value).abs()).min() else panic("there's a level")
}

// Returns the sample's squared error, or none if the levels break a constraint.
fn Problem.error_with(self, levels: [Int]) -> Int? {
  if not @reserved.all(value => levels.has(value)) { return none }
  if @max_error is some(limit) {
    for value in 0..world_size {
      is_in_span = @span is some((a, b)) and min(a, b) <= value <= max(a, b)
      is_capped = is_in_span or @sample.any(each => each == value)
      if is_capped and distance_to(levels, value) > limit { return none }
    }
  }

  @sample.sum(value => distance_to(levels, value).pow(2))
}

// Returns the size and the error of each set of levels that meets the constraints.
fn Problem.solutions(self) -> List<(Int, Int)> {
  var found = List<(Int, Int)>()
  for choice in 1..1 << world_size {
    levels = List.filled_by(world_size, i => i).filter(i => (choice >> i) & 1 == 1)
    if @error_with(levels) is some(error) { found.push((levels.size, error)) }
  }

  found
}

test "no table does better, and a refusal means that none exists" (
  problem: Problem,
  bits: FewBits,
  is_at_top: Bool,
) {
  base: u16 = if is_at_top { 65_536 - world_size } else { 0 }
  sample = Histogram.of(problem.sample.map(value => base + value))
  reserved = problem.reserved.map(value => base + value)
  covering = problem.span.map(((a, b)) => Span { low: base + min(a, b), high: base + max(a, b) })
  cap = problem.max_error.map(max_error => Cap { max_error, covering })

  solutions = problem.solutions()
  least = solutions.filter(((size, _)) => size <= 1 << bits).map(((_, error)) => error).min() else {
    fewest = solutions.map(((size, _)) => size).min() else panic("every value could be a level")
    expect design(sample, bits, reserved, cap) fails :too_few_bits(needed) and needed == fewest
    return
  }

  table = design(sample, bits, reserved, cap)
  expect table.levels().size <= 1 << bits
  expect problem.error_with(table.levels().map(level => Int(level) - base)) == least
  expect table.sample_fit.squared_error == least
}
