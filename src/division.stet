// Divides points into a given number of consecutive ranges, with the least squared error.
//
// The usual dynamic program takes a pass for each range. This one puts a price on a range instead,
// finds the cheapest division of any size in one pass, and searches for the price that gives the
// right size (a Lagrangian relaxation). That takes few passes, however many ranges are wanted.
//
// It all rests on the quadrangle inequality. For cuts a <= b < c <= d,
//
//   cost(a, c) + cost(b, d) <= cost(a, d) + cost(b, c)
//
// where a range with no level costs infinitely much. It holds because the two overlapping ranges
// could take the two nested ones' levels, in order, and no point would be further from its level.
// It follows that each extra range saves no more error than the one before it did.

import ./estimates { Estimate, interpolate }
import ./heavy
import ./ranges { Ranges }
import ./sweep { Sweep }

// Range i runs from cuts[i] to cuts[i + 1].
pub data Division { cuts: List<Int>, squared_error: i128 }

pub fn Division.range_count(self) -> Int { @cuts.size - 1 }

// Returns the best division into `wanted` ranges. If there's no division of that size, it returns
// the best of the nearest size that there is.
pub fn divide(ranges: Ranges, wanted: Int) -> Division {
  if ranges.point_count() <= wanted {
    return Division { cuts: every_cut(ranges), squared_error: 0 }
  }

  size = max(wanted, ranges.fewest())
  var estimate = Estimate.new(ranges, size)

  // Nearly the same price suits a small share of the cuts, and is much quicker to find there.
  if ranges.thinned(size) is some(thin) and thin.fewest() <= size < thin.point_count() {
    estimate.price = F64(search(thin, size, estimate).price)
  }

  search(ranges, size, estimate).division
}

// More than any sample's squared error, so that the fewest ranges are the cheapest.
const prohibitive_price = i128(1) << 80

// The cheapest division at a price. Each range that it has beyond the fewest saves more than that
// price, and no further one would.
data Trial { price: i128, division: Division }

fn Trial.range_count(self) -> Int { @division.range_count() }

// After this many trials, a search stops guessing, and takes only steps that are sure to gain.
const max_guesses = 8

// Tries prices until one gives `wanted` ranges, which has to be possible. The estimate decides how
// long that takes, but not which division is found.
fn search(ranges: Ranges, wanted: Int, estimate: Estimate) -> Trial {
  var sweep = Sweep.new(ranges), price = price_near(estimate.price, 0, prohibitive_price)

  // Each of `few` and `many` is the best of its size, and they close in on `wanted`.
  var few: Trial? = none, many: Trial? = none, trials = 0
  loop {
    invariant -1 <= (many?.price else -1) < price
    invariant price < (few?.price else prohibitive_price + 1) <= prohibitive_price + 1
    decreases (few?.price else prohibitive_price + 1) - (many?.price else -1)

    found = Trial { price, division: cheapest_division(ranges, edit sweep, price) }
    (count, squared_error) = (found.range_count(), found.division.squared_error)
    if count == wanted { return found }
    is_new = few?.range_count() != count and many?.range_count() != count
    if count < wanted { few = found } else { many = found }

    // No range beyond these saves anything.
    if count < wanted and price == 0 {
      cuts = every_cut(ranges)
      many = Trial { price: -1, division: Division { cuts, squared_error } }
    }

    if few is some(fewer) and many is some(more) {
      extra = more.range_count() - fewer.range_count()
      saving = fewer.division.squared_error - more.division.squared_error

      // If the mean saving is at either limit, then every range between the two saves just that.
      if saving == extra * fewer.price or saving == extra * (more.price + 1) {
        return Trial { price, division: splice(ranges, fewer.division, more.division, wanted) }
      }

      price = saving / extra
      if not (more.price < price < fewer.price) { panic("each saving is between the two prices") }
      if is_new and trials < max_guesses {
        share = F64(wanted - fewer.range_count()) / F64(extra)
        guess = interpolate(F64(fewer.price), F64(saving) / F64(extra), F64(more.price + 1), share)
        price = price_near(guess, more.price + 1, fewer.price - 1)
      }
    } else {
      guess = estimate.adjust(F64(price), wanted - count, trials)
      price = if count < wanted {
        price_near(guess, 0, price - 1)
      } else {
        price_near(guess, price + 1, prohibitive_price)
      }
    }

    trials += 1
  }
}

// Returns a whole price from `low` to `high`. A guess can be too large for an Int.
fn price_near(guess: F64, low: i128, high: i128) -> i128 {
  claim low <= result <= high

  shift = if guess < 1e18 { 0 } else { 24 }
  (i128((guess / F64(1 << shift)).to_int_clamped()) << shift).clamp(low, high)
}

fn every_cut(ranges: Ranges) -> List<Int> { List.filled_by(ranges.point_count() + 1, i => i) }

fn Division.at(ranges: Ranges, take cuts: List<Int>) -> Division {
  var squared_error = ranges.sum_of_squares
  for i in 1..cuts.size { squared_error += ranges.cost(cuts[i - 1], cuts[i]) }
  Division { cuts, squared_error }
}

// Given two divisions that are both cheapest at one price, makes one of a size between theirs. It
// follows `many`, and crosses over to `few` where one of its ranges lies inside one of few's. By
// the quadrangle inequality, that's as cheap as they are.
fn splice(ranges: Ranges, few: Division, many: Division, wanted: Int) -> Division {
  extra = wanted - few.range_count()
  var at = 1
  while many.cuts[at + extra] > few.cuts[at] { at += 1 }
  Division.at(ranges, many.cuts[..at + extra] + few.cuts[at..])
}

// Returns the division whose squared error, plus `price` for each range, is least. In a tie, it
// has the fewest ranges, and then the latest cuts.
fn cheapest_division(ranges: Ranges, edit sweep: Sweep?, price: i128) -> Division {
  proved require 0 <= price <= prohibitive_price

  quick_cuts = if edit sweep is some(quick) { quick.cheapest_cuts(price) } else { none }
  Division.at(ranges, quick_cuts else heavy.cheapest_cuts(ranges, price))
}
