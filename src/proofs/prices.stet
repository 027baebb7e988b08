// Says what it is for a division to be the cheapest at a price, and shows what follows from that.

import ../ranges { Ranges, cost_is_bounded, cutting_costs_nothing, quadrangle_inequality }

// Whether the cuts divide the points before `end` into ranges that each have a level.
pub spec fn divides(ranges: Ranges, cuts: [Int], end: Int) -> Bool {
  cuts.size > 0
    and cuts[0] == 0
    and cuts[cuts.size - 1] == end
    and every i in 1..cuts.size { ranges.is_range(cuts[i - 1], cuts[i]) }
}

pub spec fn is_division(ranges: Ranges, cuts: [Int]) -> Bool {
  divides(ranges, cuts, ranges.values.size)
}

pub spec fn cost_of(ranges: Ranges, cuts: [Int]) -> Int {
  if cuts.size < 2 { return 0 }
  cost_of(ranges, cuts[..cuts.size - 1])
    + ranges.least_cost(cuts[cuts.size - 2], cuts[cuts.size - 1])
}

// The passes use a price that's halfway between whole ones, so prices and totals are in halves
// here.
pub spec fn total_of(ranges: Ranges, cuts: [Int], halves: Int) -> Int {
  2 * cost_of(ranges, cuts) + halves * (cuts.size - 1)
}

// Any cuts at all, without the limits that code's lists have.
pub spec data Rival { cuts: List<Int> }

pub spec fn is_cheapest(ranges: Ranges, cuts: [Int], halves: Int) -> Bool {
  is_division(ranges, cuts) and is_lower_bound(ranges, total_of(ranges, cuts, halves), halves)
}

pub spec fn is_lower_bound(ranges: Ranges, total: Int, halves: Int) -> Bool {
  opaque

  every rival: Rival {
    if is_division(ranges, rival.cuts) { total <= total_of(ranges, rival.cuts, halves) }
  }
}

// Whether no division into at most `most` ranges has less error.
pub spec fn is_best(ranges: Ranges, cuts: [Int], most: Int) -> Bool {
  every rival: Rival {
    if is_division(ranges, rival.cuts) and rival.cuts.size - 1 <= most {
      cost_of(ranges, cuts) <= cost_of(ranges, rival.cuts)
    }
  }
}

pub proof fn is_no_dearer(ranges: Ranges, cuts: [Int], other: [Int], halves: Int) {
  require is_cheapest(ranges, cuts, halves), is_division(ranges, other)

  claim total_of(ranges, cuts, halves) <= total_of(ranges, other, halves)
}

pub proof fn cheapest_is_best_of_its_size(ranges: Ranges, cuts: [Int], halves: Int) {
  require is_cheapest(ranges, cuts, halves), halves >= 0

  claim is_best(ranges, cuts, cuts.size - 1)
}

pub proof fn division_is_bounded(ranges: Ranges, cuts: [Int], end: Int) {
  require divides(ranges, cuts, end)
  decreases cuts.size

  claim cuts.size - 1 <= end <= ranges.values.size
  claim -(ranges.counts[end] << 33) <= cost_of(ranges, cuts) <= ranges.counts[end] << 32

  if cuts.size > 1 {
    division_is_bounded(ranges, cuts[..cuts.size - 1], cuts[cuts.size - 2])
    cost_is_bounded(ranges, cuts[cuts.size - 2], end)
  }
}

proof fn costs_join(ranges: Ranges, front: [Int], back: [Int]) {
  require front.size > 0, back.size > 0
  decreases back.size

  claim cost_of(ranges, front + back)
    == cost_of(ranges, front)
      + ranges.least_cost(front[front.size - 1], back[0])
      + cost_of(ranges, back)

  if back.size > 1 { costs_join(ranges, front, back[..back.size - 1]) }
}

// Where range j of `many` lies inside range i of `few`, the two can swap their tails at no cost.
pub proof fn tails_can_swap(ranges: Ranges, few: [Int], many: [Int], i: Int, j: Int) {
  require is_division(ranges, few), is_division(ranges, many), 0 < i < few.size, 0 < j < many.size
  require few[i - 1] <= many[j - 1], many[j] <= few[i]

  spec first = many[..j] + few[i..]
  spec second = few[..i] + many[j..]
  claim is_division(ranges, first) and is_division(ranges, second)
  claim cost_of(ranges, first) + cost_of(ranges, second)
    <= cost_of(ranges, few) + cost_of(ranges, many)

  quadrangle_inequality(ranges, few[i - 1], many[j - 1], many[j], few[i])

  // Every range but the two at the crossing is in both pairs of divisions.
  costs_join(ranges, few[..i], few[i..])
  costs_join(ranges, many[..j], many[j..])
  costs_join(ranges, many[..j], few[i..])
  costs_join(ranges, few[..i], many[j..])
}

// Finds a place to swap tails, from `at` on, that gives `few` one more range.
spec fn crossing(few: [Int], many: [Int], at: Int) -> Int {
  require 0 < at < few.size < many.size,
    few[at - 1] <= many[at],
    many[few.size] <= few[few.size - 1]
  decreases few.size - at

  claim 0 < result < few.size
    and few[result - 1] <= many[result]
    and many[result + 1] <= few[result]

  if many[at + 1] <= few[at] { at } else { crossing(few, many, at + 1) }
}

// Costs are whole, so a rival that differs by one range is no cheaper at the whole prices on each
// side. Swapping tails brings any other rival one range nearer.
proof fn no_rival_gains_by_rounding(ranges: Ranges, cuts: [Int], other: [Int], price: Int) {
  require is_cheapest(ranges, cuts, 2 * price + 1), is_division(ranges, other)
  decreases (other.size - cuts.size).abs()

  spec extra = other.size - cuts.size
  claim cost_of(ranges, cuts) <= cost_of(ranges, other) + price * extra + min(extra, 0)

  if extra.abs() <= 1 { return }
  spec (few, many) = if extra > 0 { (cuts, other) } else { (other, cuts) }
  spec at = crossing(few, many, 1)
  tails_can_swap(ranges, few, many, at, at + 1)
  spec (first, second) = (many[..at + 1] + few[at..], few[..at] + many[at + 1..])
  spec (near, far) = if extra > 0 { (first, second) } else { (second, first) }
  no_rival_gains_by_rounding(ranges, cuts, near, price)
  no_rival_gains_by_rounding(ranges, cuts, far, price)
}

pub proof fn cheapest_at_both_whole_prices(ranges: Ranges, cuts: [Int], price: Int) {
  require is_cheapest(ranges, cuts, 2 * price + 1)

  claim is_cheapest(ranges, cuts, 2 * price) and is_cheapest(ranges, cuts, 2 * price + 2)

  prove every rival: Rival {
    if is_division(ranges, rival.cuts) {
      total_of(ranges, cuts, 2 * price) <= total_of(ranges, rival.cuts, 2 * price)
        and total_of(ranges, cuts, 2 * price + 2) <= total_of(ranges, rival.cuts, 2 * price + 2)
    }
  } by {
    no_rival_gains_by_rounding(ranges, cuts, rival.cuts, price)
  }
}

proof fn every_cut_costs_least(ranges: Ranges, cuts: [Int], end: Int) {
  require end >= 0, divides(ranges, cuts, end)
  decreases end

  claim cost_of(ranges, range_list(0, end + 1)) <= cost_of(ranges, cuts)

  if cuts.size < 2 { return }
  spec (front, start) = (cuts[..cuts.size - 1], cuts[cuts.size - 2])
  if start == end - 1 {
    every_cut_costs_least(ranges, front, start)
  } else {
    cutting_costs_nothing(ranges, start, end - 1, end)
    every_cut_costs_least(ranges, front + [end - 1], end - 1)
  }
}

pub proof fn every_cut_is_cheapest_when_free(ranges: Ranges, halves: Int) {
  require halves <= 0

  spec size = ranges.values.size
  spec cuts = range_list(0, size + 1)
  claim is_cheapest(ranges, cuts, halves)

  prove every rival: Rival {
    if is_division(ranges, rival.cuts) {
      total_of(ranges, cuts, halves) <= total_of(ranges, rival.cuts, halves)
    }
  } by {
    every_cut_costs_least(ranges, rival.cuts, size)
  }
}
