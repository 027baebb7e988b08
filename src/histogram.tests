import random

test "each value is counted as often as it occurs" (values: List<u16>, other: u16) {
  histogram = Histogram.of(values)
  expect histogram.total == values.size
  for value in values + [other] {
    expect histogram.count(value) == values.count(each => each == value)
  }
}

test "pieces, counts and merges all add up to the whole" (first: List<u16>, second: List<u16>) {
  var pieces = Histogram.of(first), counted = Histogram.of(first), merged = Histogram.of(first)
  pieces.add(second)
  for value in second { counted.add_count(value, 1) }
  merged.merge(Histogram.of(second))

  whole = Histogram.of(first + second)
  expect pieces == whole and counted == whole and merged == whole
}

test "histograms of the same size are equal just if their values are" (a: [u16; 3], b: [u16; 3]) {
  var first = Histogram.of(a), second = Histogram.of(b)
  if each(false, true) { first.start_counts() }
  if each(false, true) { second.start_counts() }
  expect (first == second) == (a.sorted() == b.sorted())
}

test "a filter keeps just the values that pass" (values: List<u16>) {
  var histogram = Histogram.of(values + values)
  if each(false, true) { histogram.start_counts() }
  kept = values.filter(value => value % 3 > 0)
  filtered = histogram.filter(value => value % 3 > 0)
  expect filtered == Histogram.of(kept + kept) and filtered.total == 2 * kept.size
}

test "a full histogram refuses more, and stays as it was" {
  var histogram = Histogram.new()
  histogram.add_count(7, max_total)
  expect histogram.add([1]) fails HistogramFull {}
  expect histogram.add_count(1, 1) fails HistogramFull {}
  one = Histogram.of([1])
  expect histogram.merge(one) fails HistogramFull {}
  expect histogram.total == max_total and histogram.count(1) == 0
}

test "a sample is the same whether it's kept or counted" {
  size = each(max_listed - 1, max_listed, max_listed + 1)
  var rng = random.new(size), plain = List.filled(value_count, 0), counted = Histogram.new()
  values = List.filled_by(size, _ => u16((65_535 * rng.below(2)) ^ rng.below(1 << rng.below(17))))
  for value in values {
    plain[value] += 1
    counted.add_count(value, 1)
  }

  var pieces = Histogram.of(values[..9]), merged = Histogram.of(values[9..])
  pieces.add(values[9..])
  merged.merge(Histogram.of(values[..9]))
  expect pieces == counted and merged == counted and Histogram.of(values.reversed()) == counted

  tally = pieces.tally()
  expect tally.values == List.filled_by(value_count, v => u16(v)).filter(v => plain[v] > 0)
  expect tally.counts == tally.values.map(value => plain[value])
  for value in [u16(0), 1, 40_000, 65_535] { expect pieces.count(value) == plain[value] }

  var twice = copy counted
  twice.merge(pieces)
  pieces.merge(counted)
  expect twice == pieces and twice.count(0) == 2 * plain[0] and twice != counted
}

test "the longest kept sample can be all one value" {
  histogram = Histogram.of(List.filled(max_listed, u16(7)))
  expect histogram.count(7) == max_listed and histogram.tally().counts == [max_listed]
  expect histogram != Histogram.of(List.filled(max_listed, u16(8)))
}

test "a long slice is counted as its short pieces are" {
  values = List.filled_by(long_slice + 5, i => u16.wrap(if i % 3 == 0 { i * i } else { -(i % 5) }))
  var whole = Histogram.of([1]), pieces = Histogram.of([1])
  whole.add(values)
  for piece in values.chunks(100_000) { pieces.add(piece) }
  expect whole == pieces
}
