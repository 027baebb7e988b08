type Near = u16 where it <= 20

test "a span is covered when each of its values is near a level" (
  unsorted: List<Near>,
  max_error: Near,
  ends: (Near, Near),
) {
  var levels: List<u16> = unsorted.map(level => u16(level)).sorted()
  levels.dedup()
  span = Span { low: min(ends.0, ends.1), high: max(ends.0, ends.1) }
  values = List.filled_by(span.high - span.low + 1, i => span.low + i)
  is_covered = values.all(value => levels.any(level => (value - level).abs() <= max_error / 4))
  expect covers(levels, max_error / 4, span) == is_covered
}
