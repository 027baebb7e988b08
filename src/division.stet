// Divides points into a given number of consecutive ranges, with the least squared error.
//
// The usual dynamic program takes a pass for each range. This one puts a price on a range instead,
// finds the cheapest division of any size in one pass, and searches for the price that gives the
// right size (a Lagrangian relaxation). That takes few passes, however many ranges are wanted.
//
// It all rests on the quadrangle inequality. For cuts a <= b < c <= d,
//
//   cost(a, c) + cost(b, d) <= cost(a, d) + cost(b, c)
//
// where a range with no level costs infinitely much. It holds because the two overlapping ranges
// could take the two nested ones' levels, in order, and no point would be further from its level.
// It follows that each extra range saves no more error than the one before it did.

import ./heavy
import ./ranges { Ranges }
import ./sweep { Sweep }

// Range i runs from cuts[i] to cuts[i + 1].
pub data Division { cuts: List<Int>, squared_error: i128 }

pub fn Division.range_count(self) -> Int { @cuts.size - 1 }

// More than any sample's squared error, so that the fewest ranges are the cheapest.
const prohibitive_price = i128(1) << 80

// Returns the best division into `wanted` ranges. If there's no division of that size, it returns
// the best of the nearest size that there is.
pub fn divide(ranges: Ranges, wanted: Int) -> Division {
  var many = Division { cuts: List.filled_by(ranges.point_count() + 1, i => i), squared_error: 0 }
  if many.range_count() <= wanted { return many }
  var sweep = Sweep.new(ranges)
  var few = cheapest_division(ranges, edit sweep, prohibitive_price)

  // Each of `few` and `many` is the best of its size, and they close in on `wanted`.
  while few.range_count() < wanted {
    decreases many.range_count() - few.range_count()

    mean_saving =
      (few.squared_error - many.squared_error) / (many.range_count() - few.range_count())
    found = cheapest_division(ranges, edit sweep, mean_saving)

    // No size between the two is cheaper, so every range between them saves just the same.
    if not (few.range_count() < found.range_count() < many.range_count()) {
      return splice(ranges, few, many, wanted)
    }

    if found.range_count() <= wanted { few = found } else { many = found }
  }

  few
}

fn Division.at(ranges: Ranges, take cuts: List<Int>) -> Division {
  var squared_error = ranges.sum_of_squares
  for i in 1..cuts.size { squared_error += ranges.cost(cuts[i - 1], cuts[i]) }
  Division { cuts, squared_error }
}

// Given two divisions that are both cheapest at one price, makes one of a size between theirs. It
// follows `many`, and crosses over to `few` where one of its ranges lies inside one of few's. By
// the quadrangle inequality, that's as cheap as they are.
fn splice(ranges: Ranges, few: Division, many: Division, wanted: Int) -> Division {
  extra = wanted - few.range_count()
  var at = 1
  while many.cuts[at + extra] > few.cuts[at] { at += 1 }
  Division.at(ranges, many.cuts[..at + extra] + few.cuts[at..])
}

// Returns the division whose squared error, plus `price` for each range, is least. In a tie, it
// has the fewest ranges, and then the latest cuts.
fn cheapest_division(ranges: Ranges, edit sweep: Sweep?, price: i128) -> Division {
  quick_cuts = if edit sweep is some(quick) { quick.cheapest_cuts(price) } else { none }
  Division.at(ranges, quick_cuts else heavy.cheapest_cuts(ranges, price))
}
