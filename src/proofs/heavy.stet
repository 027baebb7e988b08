// Shows that the pass in integers finds the cheapest division.
part of heavy

spec fn are_bounded(totals: [i128]) -> Bool {
  every end, total in totals { -(end << 83) <= total <= end << 83 }
}

spec fn total_from(ranges: Ranges, totals: [i128], start: Int, end: Int) -> Int {
  (totals.get(start) else 0) + 2 * ranges.least_cost(start, end)
}

spec fn is_no_worse(ranges: Ranges, totals: [i128], start: Int, other: Int, end: Int) -> Bool {
  not ranges.is_range(other, end)
    or (ranges.is_range(start, end)
      and total_from(ranges, totals, start, end) <= total_from(ranges, totals, other, end))
}

// Whether no start up to `last` is better for this end.
spec fn is_best_start(ranges: Ranges, totals: [i128], start: Int, last: Int, end: Int) -> Bool {
  every other in 0..=last { is_no_worse(ranges, totals, start, other, end) }
}

spec fn turn_end(ranges: Ranges, leaders: [Leader], i: Int) -> Int {
  leaders.get(i + 1)?.first_end else (ranges.values.size + 1)
}

// Whether each end from `from` on has a leader that's the best of the starts up to `last`.
spec fn are_leaders(
  ranges: Ranges,
  totals: [i128],
  leaders: [Leader],
  last: Int,
  from: Int,
) -> Bool {
  totals.size == ranges.values.size + 1
    and leaders.size > 0
    and leaders[0].first_end == 1
    and (every leader in leaders {
      0 <= leader.start <= last and leader.first_end <= ranges.values.size
    })
    and (every j in 0..leaders.size {
      every i in 0..j { leaders[i].first_end < leaders[j].first_end }
    })
    and every i, leader in leaders {
      every end in max(leader.first_end, from)..turn_end(ranges, leaders, i) {
        is_best_start(ranges, totals, leader.start, last, end)
      }
    }
}

// The textbook's recurrence, for the ends before `done`.
spec fn are_least(ranges: Ranges, halves: Int, totals: [i128], starts: [Int], done: Int) -> Bool {
  totals.size == ranges.values.size + 1
    and starts.size == totals.size
    and done <= totals.size
    and totals[0] == 0
    and every end in 1..done {
      ranges.is_range(starts[end], end)
        and totals[end] == total_from(ranges, totals, starts[end], end) + halves
        and is_best_start(ranges, totals, starts[end], end - 1, end)
    }
}

proof fn later_start_stays_ahead(
  ranges: Ranges,
  totals: [i128],
  later: Int,
  earlier: Int,
  end: Int,
  later_end: Int,
) {
  require 0 <= earlier < later < end <= later_end

  claim if is_no_worse(ranges, totals, later, earlier, end) {
    is_no_worse(ranges, totals, later, earlier, later_end)
  }

  if ranges.is_range(earlier, later_end) {
    quadrangle_inequality(ranges, earlier, later, end, later_end)
  }
}

spec fn cuts_before(starts: [Int], end: Int) -> [Int] {
  decreases max(end, 0)

  if starts.get(end) is some(start) and 0 <= start < end {
    cuts_before(starts, start) + [start]
  } else {
    []
  }
}

proof fn starts_give_the_total(
  ranges: Ranges,
  halves: Int,
  totals: [i128],
  starts: [Int],
  end: Int,
) {
  require are_least(ranges, halves, totals, starts, totals.size), 0 <= end < totals.size
  decreases end

  spec cuts = cuts_before(starts, end) + [end]
  claim divides(ranges, cuts, end) and total_of(ranges, cuts, halves) == totals[end]

  if end > 0 {
    starts_give_the_total(ranges, halves, totals, starts, starts[end])
  }
}

proof fn no_division_has_less(
  ranges: Ranges,
  halves: Int,
  totals: [i128],
  starts: [Int],
  cuts: [Int],
  end: Int,
) {
  require are_least(ranges, halves, totals, starts, totals.size),
    0 <= end < totals.size,
    divides(ranges, cuts, end)
  decreases cuts.size

  claim totals[end] <= total_of(ranges, cuts, halves)

  if cuts.size > 1 {
    spec start = cuts[cuts.size - 2]
    no_division_has_less(ranges, halves, totals, starts, cuts[..cuts.size - 1], start)
  }
}

proof fn least_totals_give_the_cheapest(
  ranges: Ranges,
  halves: Int,
  totals: [i128],
  starts: [Int],
) {
  require are_least(ranges, halves, totals, starts, totals.size)

  spec size = ranges.values.size
  claim is_cheapest(ranges, cuts_before(starts, size) + [size], halves)

  starts_give_the_total(ranges, halves, totals, starts, size)
  prove every rival: Rival {
    if is_division(ranges, rival.cuts) { totals[size] <= total_of(ranges, rival.cuts, halves) }
  } by {
    no_division_has_less(ranges, halves, totals, starts, rival.cuts, size)
  }
}
