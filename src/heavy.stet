// Finds the cheapest division at a price in 128-bit integers, for a sample that's too heavy for
// sweep.stet's floats.

part proofs/heavy

import ./proofs/prices { Rival, divides, is_cheapest, is_division, total_of }
import ./ranges { Ranges, cost_is_bounded, quadrangle_inequality }

// A place for the last range to start, which is the best one known for each end from `first_end`
// until the next leader's.
data Leader { start: Int, first_end: Int }

// Returns the cuts of the division whose squared error, plus `price` for each range, is least. In a
// tie, it has the fewest ranges, and then the latest cuts.
pub fn cheapest_cuts(ranges: Ranges, price: i128) -> List<Int> {
  proved require 0 <= price <= 1 << 80

  claim never panics
  claim terminates
  claim is_cheapest(ranges, result, 2 * price + 1)

  size = ranges.point_count()

  // For the cheapest division of the first i points: its total, and where its last range starts.
  // Totals are doubled, and a range adds 1 more. That's a price halfway to the next whole one, at
  // which divisions of different sizes can't tie for cheapest.
  var totals = List.filled(size + 1, i128(0)), starts = List.filled(size + 1, 0)

  // Those before `current` have been overtaken.
  var leaders: List<Leader> = [Leader { start: 0, first_end: 1 }], current = 0
  for end in 1..size + 1 {
    invariant are_least(ranges, 2 * price + 1, totals, starts, end) and are_bounded(totals)
    invariant every i, leader in leaders { (i <= current) == (leader.first_end < max(end, 2)) }
    invariant end > size or are_leaders(ranges, totals, leaders, end - 1, end)

    if current + 1 < leaders.size and leaders[current + 1].first_end == end { current += 1 }
    start = leaders[current].start
    proof cost_is_bounded(ranges, start, end)
    totals[end] = totals[start] + 2 * (ranges.cost(start, end) + price) + 1
    starts[end] = start
    if end < size { challenge(ranges, totals, edit leaders, end) }
  }

  var cuts: List<Int> = [size], cut = size
  while cut > 0 {
    invariant cuts_before(starts, cut) + cuts.reversed() == cuts_before(starts, size) + [size]
    decreases cut

    cut = starts[cut]
    cuts.push(cut)
  }

  cuts.reverse()
  proof least_totals_give_the_cheapest(ranges, 2 * price + 1, totals, starts)
  cuts
}

// Makes `start` the leader for the ends at which it beats the earlier starts. Once a later start
// beats an earlier one, it does at every later end too.
fn challenge(ranges: Ranges, totals: [i128], edit leaders: List<Leader>, start: Int) {
  proved require 0 < start < ranges.values.size and leaders.size <= start and are_bounded(totals)
  proved require are_leaders(ranges, totals, leaders, start - 1, start + 1)

  claim never panics
  claim terminates
  claim are_leaders(ranges, totals, leaders, start, start + 1) and leaders.size <= start + 1

  // The leaders whose turns have begun stay as they are.
  claim every i, leader in old leaders { leader.first_end > start or leaders.get(i) == leader }
  claim every i, leader in leaders { leader.first_end > start or (old leaders).get(i) == leader }

  past_last = ranges.point_count() + 1
  var first_end = past_last
  while leaders.last() is some(rival) {
    invariant leaders.size > 0
      and leaders.is_prefix_of(old leaders)
      and start < first_end <= past_last
    invariant first_end == turn_end(ranges, old leaders, leaders.size - 1)
    invariant every end in first_end..past_last { is_best_start(ranges, totals, start, start, end) }
    decreases leaders.size

    spec to = first_end
    from = max(rival.first_end, start + 1)
    first_end = gallop(from, first_end, end => beats(ranges, totals, start, rival.start, end))
    prove every end in first_end..to { is_best_start(ranges, totals, start, start, end) } by {
      later_start_stays_ahead(ranges, totals, start, rival.start, first_end, end)
      prove is_best_start(ranges, totals, rival.start, start - 1, end)
    }

    prove every end in start + 1..first_end {
      if first_end > from { is_no_worse(ranges, totals, rival.start, start, end) }
    } by {
      later_start_stays_ahead(ranges, totals, start, rival.start, end, first_end - 1)
    }

    if first_end > rival.first_end { break }
    leaders.pop()
  }

  if first_end < past_last { leaders.push(Leader { start, first_end }) }
}

inline fn beats(ranges: Ranges, totals: [i128], later: Int, earlier: Int, end: Int) -> Bool {
  proved require 0 <= earlier < later < end <= ranges.values.size
  proved require totals.size == ranges.values.size + 1 and are_bounded(totals)

  claim never panics
  claim result == is_no_worse(ranges, totals, later, earlier, end)

  not ranges.has_level(earlier, end)
    or totals[later] + 2 * ranges.cost(later, end)
      <= totals[earlier] + 2 * ranges.cost(earlier, end)
}

// Returns the first number in from..to that passes a test, or `to` if none does. All that follow it
// have to pass too. It's quickest when the answer is `to`, or is near `from`.
inline fn gallop(from: Int, to: Int, passes: fn(Int) -> Bool) -> Int {
  if from >= to or not passes(to - 1) { return to }
  var low = from, high = to - 1
  while low < high {
    invariant from <= low <= high < to and passes(high) and (low == from or not passes(low - 1))

    probe = low + min(low - from, high - low) / 2
    if passes(probe) { high = probe } else { low = probe + 1 }
  }

  low
}
