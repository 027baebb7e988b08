// Divides points into a given number of consecutive ranges, with the least squared error.
//
// The usual dynamic program takes a pass for each range. This one puts a price on a range instead,
// finds the cheapest division of any size in one pass, and searches for the price that gives the
// right size (a Lagrangian relaxation). That takes few passes, however many ranges are wanted.
//
// It all rests on the quadrangle inequality. For cuts a <= b < c <= d,
//
//   cost(a, c) + cost(b, d) <= cost(a, d) + cost(b, c)
//
// where a range with no level costs infinitely much. It holds because the two overlapping ranges
// could take the two nested ones' levels, in order, and no point would be further from its level.
// It follows that each extra range saves no more error than the one before it did.

part proofs/division

import ./estimates { Estimate, interpolate }
import ./heavy
import ./proofs/prices { Rival, cost_of, is_best, is_cheapest, is_division }
import ./ranges { Ranges }
import ./sweep { Sweep }

// Range i runs from cuts[i] to cuts[i + 1].
pub data Division { cuts: List<Int>, squared_error: i128 }

pub fn Division.range_count(self) -> Int { @cuts.size - 1 }

// Whether each answer from sweep.stet so far was the cheapest division. The prover can't show that
// a product of floats is exact, so this is a condition of the claims, and sweep.tests tests it.
pub spec fn floats_were_exact() -> Bool {
  every quick_cuts(ranges, _, price) returned found {
    if found is some(cuts) { is_cheapest(ranges, cuts, 2 * price + 1) }
  }
}

pub fn floats_were_wrong() -> never { panic("the pass in floats missed the cheapest division") }

// Returns the best division into `wanted` ranges. If there's no division of that size, it returns
// the best of the nearest size that there is.
pub fn divide(ranges: Ranges, wanted: Int) -> Division {
  proved require 0 < wanted <= 1 << 16

  claim never panics except [floats_were_wrong]
  claim terminates

  spec count = result.range_count()
  claim is_division(ranges, result.cuts) and (count <= wanted or not ranges.fit_in(count - 1))
  claim if floats_were_exact() { is_best(ranges, result.cuts, wanted) }

  if ranges.point_count() <= wanted {
    proof every_cut_is_best(ranges, wanted)
    return Division { cuts: every_cut(ranges), squared_error: 0 }
  }

  size = max(wanted, ranges.fewest())
  var estimate = Estimate.new(ranges, size)

  // Nearly the same price suits a small share of the cuts, and is much quicker to find there.
  if ranges.thinned(size) is some(thin) and thin.fewest() <= size < thin.point_count() {
    estimate.price = F64(search(thin, size, estimate).price)
  }

  search(ranges, size, estimate).division
}

// More than any sample's squared error, so that the fewest ranges are the cheapest.
const prohibitive_price = i128(1) << 80

// The cheapest division at a price. Each range that it has beyond the fewest saves more than that
// price, and no further one would.
data Trial { price: i128, division: Division }

fn Trial.range_count(self) -> Int { @division.range_count() }

// After this many trials, a search stops guessing, and takes only steps that are sure to gain.
const max_guesses = 8

// Tries prices until one gives `wanted` ranges, which has to be possible. The estimate decides how
// long that takes, but not which division is found.
fn search(ranges: Ranges, wanted: Int, estimate: Estimate) -> Trial {
  proved require 0 < wanted <= ranges.values.size and ranges.fit_in(wanted)
  proved require wanted < ranges.values.size or not ranges.fit_in(wanted - 1)

  claim before floats_were_wrong() { not floats_were_exact() }
  claim never panics except [floats_were_wrong]
  claim terminates
  claim is_division(ranges, result.division.cuts) and result.range_count() == wanted
  claim if floats_were_exact() { is_best(ranges, result.division.cuts, wanted) }

  var sweep = Sweep.new(ranges), price = price_near(estimate.price, 0, prohibitive_price)

  // Each of `few` and `many` is the best of its size, and they close in on `wanted`.
  var few: Trial? = none, many: Trial? = none, trials = 0
  loop {
    invariant -1 <= (many?.price else -1) < price
    invariant price < (few?.price else prohibitive_price + 1) <= prohibitive_price + 1
    invariant if few is some(trial) { trial.is_valid(ranges) and trial.range_count() < wanted }
    invariant if many is some(trial) { trial.is_valid(ranges) and trial.range_count() > wanted }
    invariant if floats_were_exact() and few is some(trial) { trial.is_right(ranges) }
    invariant if floats_were_exact() and many is some(trial) { trial.is_right(ranges) }
    decreases (few?.price else prohibitive_price + 1) - (many?.price else -1)

    found = Trial { price, division: cheapest_division(ranges, edit sweep, price) }
    proof cheapest_trial_is_right(ranges, found, wanted)
    (count, squared_error) = (found.range_count(), found.division.squared_error)
    if count == wanted { return found }
    proof if price == 0 { free_ranges_save_nothing(ranges, found) }
    is_new = few?.range_count() != count and many?.range_count() != count
    if count < wanted { few = found } else { many = found }

    // No range beyond these saves anything.
    if count < wanted and price == 0 {
      cuts = every_cut(ranges)
      many = Trial { price: -1, division: Division { cuts, squared_error } }
    }

    if few is some(fewer) and many is some(more) {
      extra = more.range_count() - fewer.range_count()
      saving = fewer.division.squared_error - more.division.squared_error
      proof savings_are_between_the_prices(ranges, fewer, more)

      // If the mean saving is at either limit, then every range between the two saves just that.
      if saving == extra * fewer.price or saving == extra * (more.price + 1) {
        return Trial { price, division: splice(ranges, fewer.division, more.division, wanted) }
      }

      price = saving / extra
      if not (more.price < price < fewer.price) { floats_were_wrong() }
      if is_new and trials < max_guesses {
        share = F64(wanted - fewer.range_count()) / F64(extra)
        guess = interpolate(F64(fewer.price), F64(saving) / F64(extra), F64(more.price + 1), share)
        price = price_near(guess, more.price + 1, fewer.price - 1)
      }
    } else {
      guess = estimate.adjust(F64(price), wanted - count, trials)
      price = if count < wanted {
        price_near(guess, 0, price - 1)
      } else {
        price_near(guess, price + 1, prohibitive_price)
      }
    }

    trials = trials.saturating_add(1)
  }
}

// Returns a whole price from `low` to `high`. A guess can be too large for an Int.
fn price_near(guess: F64, low: i128, high: i128) -> i128 {
  claim low <= result <= high

  shift = if guess < 1e18 { 0 } else { 24 }
  (i128((guess / F64(1 << shift)).to_int_clamped()) << shift).clamp(low, high)
}

fn every_cut(ranges: Ranges) -> List<Int> {
  claim result == range_list(0, ranges.values.size + 1)

  List.filled_by(ranges.point_count() + 1, i => i)
}

fn Division.at(ranges: Ranges, take cuts: List<Int>) -> Division {
  proved require is_division(ranges, cuts)

  claim never panics
  claim result.cuts == old cuts and result.has_its_error(ranges)

  var squared_error = ranges.sum_of_squares
  for i in 1..cuts.size {
    invariant squared_error == ranges.sum_of_squares + cost_of(ranges, cuts[..i])

    proof prices.division_is_bounded(ranges, cuts[..i + 1], cuts[i])
    squared_error += ranges.cost(cuts[i - 1], cuts[i])
  }

  Division { cuts, squared_error }
}

// Given two divisions that are both cheapest at one price, makes one of a size between theirs. It
// follows `many`, and crosses over to `few` where one of its ranges lies inside one of few's. By
// the quadrangle inequality, that's as cheap as they are.
fn splice(ranges: Ranges, few: Division, many: Division, wanted: Int) -> Division {
  proved require is_division(ranges, few.cuts) and is_division(ranges, many.cuts)
  proved require few.range_count() < wanted < many.range_count()

  claim never panics
  claim is_division(ranges, result.cuts) and result.range_count() == wanted
  claim if are_tied(ranges, few.cuts, many.cuts) { is_best(ranges, result.cuts, wanted) }

  extra = wanted - few.range_count()
  var at = 1
  while many.cuts[at + extra] > few.cuts[at] { at += 1 }

  proof splice_of_a_tie_is_best(ranges, few.cuts, many.cuts, at, at + extra)
  Division.at(ranges, many.cuts[..at + extra] + few.cuts[at..])
}

// Returns the division whose squared error, plus `price` for each range, is least. In a tie, it
// has the fewest ranges, and then the latest cuts.
fn cheapest_division(ranges: Ranges, edit sweep: Sweep?, price: i128) -> Division {
  proved require 0 <= price <= prohibitive_price

  claim before floats_were_wrong() { not floats_were_exact() }
  claim is_division(ranges, result.cuts) and result.has_its_error(ranges)
  claim if floats_were_exact() or price == prohibitive_price {
    is_cheapest(ranges, result.cuts, 2 * price + 1)
  }

  cuts = quick_cuts(ranges, edit sweep, price) else heavy.cheapest_cuts(ranges, price)

  // With this check, the reserved values and the cap don't depend on the floats.
  if not are_valid_cuts(ranges, cuts) { floats_were_wrong() }
  Division.at(ranges, cuts)
}

// Takes the ranges that the sweep was made from, so that `floats_were_exact` can name them.
fn quick_cuts(_ranges: Ranges, edit sweep: Sweep?, price: i128) -> List<Int>? {
  claim if price == prohibitive_price { result is none }

  if edit sweep is some(quick) { quick.cheapest_cuts(price) } else { none }
}

fn are_valid_cuts(ranges: Ranges, cuts: [Int]) -> Bool {
  claim never panics
  claim result == is_division(ranges, cuts)

  size = ranges.point_count()
  cuts.first() == 0 and cuts.last() == size and every i in 1..cuts.size {
    0 <= cuts[i - 1] < cuts[i] <= size and ranges.has_level(cuts[i - 1], cuts[i])
  }
}
