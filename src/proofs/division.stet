// Shows that the search for a price ends at the best division of the wanted size.
part of division

spec fn Division.has_its_error(self, ranges: Ranges) -> Bool {
  @squared_error == ranges.sum_of_squares + cost_of(ranges, @cuts)
}

// This much holds whatever the floats do.
spec fn Trial.is_valid(self, ranges: Ranges) -> Bool {
  is_division(ranges, @division.cuts)
    and @division.cuts.size <= ranges.values.size + 1
    and -(1 << 80) <= @division.squared_error <= 1 << 80
}

spec fn Trial.is_right(self, ranges: Ranges) -> Bool {
  @division.has_its_error(ranges)
    and is_cheapest(ranges, @division.cuts, 2 * @price)
    and is_cheapest(ranges, @division.cuts, 2 * @price + 2)
}

spec fn are_tied(ranges: Ranges, few: [Int], many: [Int]) -> Bool {
  any price: i128 { are_tied_at(ranges, few, many, price) }
}

spec fn are_tied_at(ranges: Ranges, few: [Int], many: [Int], price: i128) -> Bool {
  opaque

  price >= 0 and is_cheapest(ranges, few, 2 * price) and is_cheapest(ranges, many, 2 * price)
}

proof fn every_cut_is_best(ranges: Ranges, wanted: Int) {
  spec cuts = range_list(0, ranges.values.size + 1)
  claim is_division(ranges, cuts) and is_best(ranges, cuts, wanted)

  prices.every_cut_is_cheapest_when_free(ranges, 0)
}

proof fn cheapest_trial_is_right(ranges: Ranges, trial: Trial, wanted: Int) {
  spec cuts = trial.division.cuts
  spec halves = 2 * trial.price + 1

  require is_division(ranges, cuts),
    trial.division.has_its_error(ranges),
    trial.price >= 0,
    ranges.fit_in(wanted)

  claim trial.is_valid(ranges) and (cuts.size > wanted or ranges.fit_in(wanted - 1))
  claim if is_cheapest(ranges, cuts, halves) {
    trial.is_right(ranges)
      and is_best(ranges, cuts, cuts.size - 1)
      and (trial.price != prohibitive_price or cuts.size - 1 <= wanted)
  }

  prices.division_is_bounded(ranges, cuts, ranges.values.size)
  if not is_cheapest(ranges, cuts, halves) { return }
  prices.cheapest_at_both_whole_prices(ranges, cuts, trial.price)
  prove every rival: Rival {
    if trial.price == prohibitive_price and is_division(ranges, rival.cuts) {
      cuts.size <= rival.cuts.size
    }
  } by {
    prices.division_is_bounded(ranges, rival.cuts, ranges.values.size)
  }
}

proof fn free_ranges_save_nothing(ranges: Ranges, trial: Trial) {
  require trial.price == 0

  spec cuts = range_list(0, ranges.values.size + 1)
  claim is_cheapest(ranges, cuts, -2) and is_cheapest(ranges, cuts, 0)
  claim if trial.is_right(ranges) {
    cost_of(ranges, cuts) == cost_of(ranges, trial.division.cuts)
  }

  prices.every_cut_is_cheapest_when_free(ranges, -2)
  if not trial.is_right(ranges) { return }
}

proof fn savings_are_between_the_prices(ranges: Ranges, fewer: Trial, more: Trial) {
  spec few = fewer.division.cuts
  spec many = more.division.cuts

  require few.size < many.size, -1 <= more.price < fewer.price <= prohibitive_price

  spec extra = many.size - few.size
  spec saving = fewer.division.squared_error - more.division.squared_error
  claim if fewer.is_right(ranges) and more.is_right(ranges) {
    if saving == extra * fewer.price or saving == extra * (more.price + 1) {
      are_tied(ranges, few, many)
    } else {
      more.price < saving / extra < fewer.price
    }
  }

  if not (fewer.is_right(ranges) and more.is_right(ranges)) { return }
  prices.is_no_dearer(ranges, many, few, 2 * more.price + 2)
  prove extra * (more.price + 1) <= saving <= extra * fewer.price
  prove if saving == extra * fewer.price { are_tied_at(ranges, few, many, fewer.price) }
}

proof fn splice_of_a_tie_is_best(ranges: Ranges, few: [Int], many: [Int], i: Int, j: Int) {
  require is_division(ranges, few), is_division(ranges, many), 0 < i < few.size, 0 < j < many.size
  require few[i - 1] <= many[j - 1], many[j] <= few[i]

  spec cuts = many[..j] + few[i..]
  claim is_division(ranges, cuts) and cuts.size <= ranges.values.size + 1
  claim if are_tied(ranges, few, many) { is_best(ranges, cuts, cuts.size - 1) }

  prices.tails_can_swap(ranges, few, many, i, j)
  prove every price: i128 {
    if are_tied_at(ranges, few, many, price) { is_best(ranges, cuts, cuts.size - 1) }
  } by {
    prices.is_no_dearer(ranges, many, few[..i] + many[j..], 2 * price)
    prices.cheapest_is_best_of_its_size(ranges, cuts, 2 * price)
  }
}
