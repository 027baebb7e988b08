part of histogram

proof fn adds_its_size(before: [Int], after: [Int], values: [u16]) {
  require has_added(before, after, values)
  decreases values.size

  claim after.sum() == before.sum() + values.size

  if values.last() is some(last) {
    adds_its_size(before, after.with_item_at(last, after[last] - 1), values[..values.size - 1])
  }
}

spec fn ones_before(words: [u64], end: Int) -> Int {
  require 0 <= end <= words.size

  words[..end].sum(word => word.count_ones())
}

proof fn ones_add_up(words: [u64], at: Int) {
  require 0 <= at < words.size

  claim ones_before(words, at + 1) == ones_before(words, at) + words[at].count_ones()
  claim ones_before(words, at + 1) <= ones_before(words, words.size)
}

proof fn clears_one_bit(mask: u64) {
  require mask != 0

  claim masks.clear_first_set_bit(mask).count_ones() + 1 == mask.count_ones() by bits
}

pub spec fn Tally.sum_before(self, end: Int, amount: fn(u16) -> Int) -> Int {
  require 0 <= end <= @values.size

  range_list(0, end).sum(i => @counts[i] * amount(@values[i]))
}

pub proof fn tally_has_the_sum(tally: Tally, sample: Histogram, amount: fn(u16) -> Int) {
  require tally.is_of(sample)

  claim tally.sum_before(tally.values.size, amount) == sample.sum(amount)

  tally_has_the_sum_below(tally, sample, tally.values.size, value_count, amount)
}

proof fn tally_has_the_sum_below(
  tally: Tally,
  sample: Histogram,
  at: Int,
  end: Int,
  amount: fn(u16) -> Int,
) {
  require tally.is_of(sample), 0 <= at <= tally.values.size, 0 <= end <= value_count
  require every i, value in tally.values { (value < end) == (i < at) }
  decreases end

  claim tally.sum_before(at, amount) == sample.sum_below(end, amount)

  if at > 0 and tally.values[at - 1] == end - 1 {
    tally_has_the_sum_below(tally, sample, at - 1, end - 1, amount)
  } else {
    if end > 0 {
      prove sample.count(u16(end - 1)) == 0
      tally_has_the_sum_below(tally, sample, at, end - 1, amount)
    }
  }
}

pub proof fn values_have_the_sum(values: [u16], sample: Histogram, amount: fn(u16) -> Int) {
  require every value: u16 { sample.count(value) == values.count_of(value) }

  claim values.sum(amount) == sample.sum(amount)

  values_have_the_sum_below(values, sample, value_count, amount)
}

proof fn values_have_the_sum_below(
  values: [u16],
  sample: Histogram,
  end: Int,
  amount: fn(u16) -> Int,
) {
  require 0 <= end <= value_count,
    every value: u16 { sample.count(value) == values.count_of(value) }

  claim values.sum(value => if value < end { amount(value) } else { 0 })
    == sample.sum_below(end, amount)

  if end > 0 {
    values_have_the_sum_below(values, sample, end - 1, amount)
    one_more_value(values, u16(end - 1), amount)
  }
}

proof fn one_more_value(values: [u16], last: u16, amount: fn(u16) -> Int) {
  claim values.sum(value => if value <= last { amount(value) } else { 0 })
    == values.sum(value => if value < last { amount(value) } else { 0 })
      + values.count_of(last) * amount(last)

  if values.size > 0 { one_more_value(values[..values.size - 1], last, amount) }
}

pub proof fn tally_has_the_total(tally: Tally, sample: Histogram) {
  require tally.is_of(sample)

  claim tally.counts.sum() == sample.total

  tally_has_the_sum(tally, sample, _ => 1)
  prove tally.counts.sum() == tally.sum_before(tally.values.size, _ => 1)
  if sample.counts.is_empty() { values_have_the_sum(sample.listed, sample, _ => 1) }
}

pub proof fn tally_has_the_different_values(tally: Tally, sample: Histogram) {
  require tally.is_of(sample), every count in tally.counts { count > 0 }

  claim tally.values.size == sample.different_values()

  tally_has_the_values_below(tally, sample, tally.values.size, value_count)
}

proof fn tally_has_the_values_below(tally: Tally, sample: Histogram, at: Int, end: Int) {
  require tally.is_of(sample), every count in tally.counts { count > 0 }
  require 0 <= at <= tally.values.size, 0 <= end <= value_count
  require every i, value in tally.values { (value < end) == (i < at) }
  decreases end

  claim at == range_list(0, end).count(value => sample.count(u16.wrap(value)) > 0)

  if at > 0 and tally.values[at - 1] == end - 1 {
    tally_has_the_values_below(tally, sample, at - 1, end - 1)
  } else {
    if end > 0 { tally_has_the_values_below(tally, sample, at, end - 1) }
  }
}

// A histogram has two forms, which nothing can tell apart.
pub proof fn counts_decide_the_rest(a: Histogram, b: Histogram) {
  require every value: u16 { a.count(value) == b.count(value) }

  claim a.total == b.total and identical(a.tally(), b.tally())
  claim a.different_values() == b.different_values()

  counts_decide_the_tally(a.tally(), a, b.tally(), b)
}

proof fn counts_decide_the_tally(a: Tally, first: Histogram, b: Tally, second: Histogram) {
  require a.is_of(first), every count in a.counts { count > 0 }
  require b.is_of(second), every count in b.counts { count > 0 }

  spec are_alike = every value: u16 { first.count(value) == second.count(value) }
  claim are_alike == (first.total == second.total and a == b)

  tally_has_the_total(a, first)
  tally_has_the_total(b, second)
  if are_alike { same_members_sorted(a.values, b.values, (x, y) => x < y) }
}
