test "each value is counted as often as it occurs" (values: List<u16>, other: u16) {
  histogram = Histogram.of(values)
  expect histogram.total == values.size
  for value in values + [other] {
    expect histogram.count(value) == values.count(each => each == value)
  }
}

test "pieces, counts and merges all add up to the whole" (first: List<u16>, second: List<u16>) {
  var pieces = Histogram.of(first), counted = Histogram.of(first), merged = Histogram.of(first)
  pieces.add(second)
  for value in second { counted.add_count(value, 1) }
  merged.merge(Histogram.of(second))

  whole = Histogram.of(first + second)
  expect pieces == whole and counted == whole and merged == whole
}

test "a full histogram refuses more, and stays as it was" {
  var histogram = Histogram.new()
  histogram.add_count(7, max_total)
  expect histogram.add([1]) fails HistogramFull {}
  expect histogram.add_count(1, 1) fails HistogramFull {}
  one = Histogram.of([1])
  expect histogram.merge(one) fails HistogramFull {}
  expect histogram.total == max_total and histogram.count(1) == 0
}
