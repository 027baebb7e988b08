// Divides points into a given number of consecutive ranges, with the least squared error.
//
// The usual dynamic program takes a pass for each range. This one puts a price on a range instead,
// finds the cheapest division of any size in one pass, and searches for the price that gives the
// right size (a Lagrangian relaxation). That takes few passes, however many ranges are wanted.
//
// It all rests on the quadrangle inequality. For cuts a <= b < c <= d,
//
//   cost(a, c) + cost(b, d) <= cost(a, d) + cost(b, c)
//
// where a range with no level costs infinitely much. It holds because the two overlapping ranges
// could take the two nested ones' levels, in order, and no point would be further from its level.
// It follows that each extra range saves no more error than the one before it did.

import ./ranges { Ranges }

// Range i runs from cuts[i] to cuts[i + 1].
pub data Division { cuts: List<Int>, squared_error: i128 }

pub fn Division.range_count(self) -> Int { @cuts.size - 1 }

// More than any sample's squared error, so that the fewest ranges are the cheapest.
const prohibitive_price = i128(1) << 80

// Returns the best division into `wanted` ranges. If there's no division of that size, it returns
// the best of the nearest size that there is.
pub fn divide(ranges: Ranges, wanted: Int) -> Division {
  var many = Division { cuts: List.filled_by(ranges.point_count() + 1, i => i), squared_error: 0 }
  if many.range_count() <= wanted { return many }
  var few = cheapest_division(ranges, prohibitive_price)

  // Each of `few` and `many` is the best of its size, and they close in on `wanted`.
  while few.range_count() < wanted {
    decreases many.range_count() - few.range_count()

    mean_saving =
      (few.squared_error - many.squared_error) / (many.range_count() - few.range_count())
    found = cheapest_division(ranges, mean_saving)

    // No size between the two is cheaper, so every range between them saves just the same.
    if not (few.range_count() < found.range_count() < many.range_count()) {
      return splice(ranges, few, many, wanted)
    }

    if found.range_count() <= wanted { few = found } else { many = found }
  }

  few
}

fn Division.at(ranges: Ranges, take cuts: List<Int>) -> Division {
  var squared_error = ranges.sum_of_squares
  for i in 1..cuts.size { squared_error += ranges.cost(cuts[i - 1], cuts[i]) }
  Division { cuts, squared_error }
}

// Given two divisions that are both cheapest at one price, makes one of a size between theirs. It
// follows `many`, and crosses over to `few` where one of its ranges lies inside one of few's. By
// the quadrangle inequality, that's as cheap as they are.
fn splice(ranges: Ranges, few: Division, many: Division, wanted: Int) -> Division {
  extra = wanted - few.range_count()
  var at = 1
  while many.cuts[at + extra] > few.cuts[at] { at += 1 }
  Division.at(ranges, many.cuts[..at + extra] + few.cuts[at..])
}

// A place for the last range to start, which is the best one known for each end from `first_end`
// until the next leader's.
data Leader { start: Int, first_end: Int }

// Returns the division whose squared error, plus `price` for each range, is least. In a tie, it
// has the fewest ranges.
fn cheapest_division(ranges: Ranges, price: i128) -> Division {
  size = ranges.point_count()

  // For the cheapest division of the first i points: its total, and where its last range starts.
  // Totals are doubled, and a range adds 1 more. That's a price halfway to the next whole one, at
  // which divisions of different sizes can't tie for cheapest.
  var totals = List.filled(size + 1, i128(0)), starts = List.filled(size + 1, 0)

  // Those before `current` have been overtaken.
  var leaders: List<Leader> = [Leader { start: 0, first_end: 1 }], current = 0
  for end in 1..=size {
    if current + 1 < leaders.size and leaders[current + 1].first_end == end { current += 1 }
    start = leaders[current].start
    totals[end] = totals[start] + 2 * (ranges.cost(start, end) + price) + 1
    starts[end] = start
    if end < size { challenge(ranges, totals, edit leaders, end) }
  }

  var cuts: List<Int> = [size], cut = size
  while cut > 0 {
    cut = starts[cut]
    cuts.push(cut)
  }

  cuts.reverse()
  Division.at(ranges, cuts)
}

// Makes `start` the leader for the ends at which it beats the earlier starts. Once a later start
// beats an earlier one, it does at every later end too.
fn challenge(ranges: Ranges, totals: [i128], edit leaders: List<Leader>, start: Int) {
  past_last = ranges.point_count() + 1
  var first_end = past_last
  while leaders.last() is some(rival) {
    from = max(rival.first_end, start + 1)
    first_end = gallop(from, first_end, end => beats(ranges, totals, start, rival.start, end))
    if first_end > rival.first_end { break }
    leaders.pop()
  }

  if first_end < past_last { leaders.push(Leader { start, first_end }) }
}

inline fn beats(ranges: Ranges, totals: [i128], later: Int, earlier: Int, end: Int) -> Bool {
  not ranges.has_level(earlier, end)
    or totals[later] + 2 * ranges.cost(later, end)
      <= totals[earlier] + 2 * ranges.cost(earlier, end)
}

// Returns the first number in from..to that passes a test, or `to` if none does. All that follow it
// have to pass too. It's quickest when the answer is `to`, or is near `from`.
inline fn gallop(from: Int, to: Int, passes: fn(Int) -> Bool) -> Int {
  if from >= to or not passes(to - 1) { return to }
  var low = from, high = to - 1
  while low < high {
    probe = low + min(low - from, high - low) / 2
    if passes(probe) { high = probe } else { low = probe + 1 }
  }

  low
}
