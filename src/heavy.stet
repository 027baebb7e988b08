// Finds the cheapest division at a price in 128-bit integers, for a sample that's too heavy for
// sweep.stet's floats.

import ./ranges { Ranges }

// A place for the last range to start, which is the best one known for each end from `first_end`
// until the next leader's.
data Leader { start: Int, first_end: Int }

// Returns the cuts of the division whose squared error, plus `price` for each range, is least. In a
// tie, it has the fewest ranges, and then the latest cuts.
pub fn cheapest_cuts(ranges: Ranges, price: i128) -> List<Int> {
  size = ranges.point_count()

  // For the cheapest division of the first i points: its total, and where its last range starts.
  // Totals are doubled, and a range adds 1 more. That's a price halfway to the next whole one, at
  // which divisions of different sizes can't tie for cheapest.
  var totals = List.filled(size + 1, i128(0)), starts = List.filled(size + 1, 0)

  // Those before `current` have been overtaken.
  var leaders: List<Leader> = [Leader { start: 0, first_end: 1 }], current = 0
  for end in 1..=size {
    if current + 1 < leaders.size and leaders[current + 1].first_end == end { current += 1 }
    start = leaders[current].start
    totals[end] = totals[start] + 2 * (ranges.cost(start, end) + price) + 1
    starts[end] = start
    if end < size { challenge(ranges, totals, edit leaders, end) }
  }

  var cuts: List<Int> = [size], cut = size
  while cut > 0 {
    cut = starts[cut]
    cuts.push(cut)
  }

  cuts.reverse()
  cuts
}

// Makes `start` the leader for the ends at which it beats the earlier starts. Once a later start
// beats an earlier one, it does at every later end too.
fn challenge(ranges: Ranges, totals: [i128], edit leaders: List<Leader>, start: Int) {
  past_last = ranges.point_count() + 1
  var first_end = past_last
  while leaders.last() is some(rival) {
    from = max(rival.first_end, start + 1)
    first_end = gallop(from, first_end, end => beats(ranges, totals, start, rival.start, end))
    if first_end > rival.first_end { break }
    leaders.pop()
  }

  if first_end < past_last { leaders.push(Leader { start, first_end }) }
}

inline fn beats(ranges: Ranges, totals: [i128], later: Int, earlier: Int, end: Int) -> Bool {
  not ranges.has_level(earlier, end)
    or totals[later] + 2 * ranges.cost(later, end)
      <= totals[earlier] + 2 * ranges.cost(earlier, end)
}

// Returns the first number in from..to that passes a test, or `to` if none does. All that follow it
// have to pass too. It's quickest when the answer is `to`, or is near `from`.
inline fn gallop(from: Int, to: Int, passes: fn(Int) -> Bool) -> Int {
  if from >= to or not passes(to - 1) { return to }
  var low = from, high = to - 1
  while low < high {
    probe = low + min(low - from, high - low) / 2
    if passes(probe) { high = probe } else { low = probe + 1 }
  }

  low
}
