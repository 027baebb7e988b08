part of histogram

proof fn adds_its_size(before: [Int], after: [Int], values: [u16]) {
  require has_added(before, after, values)
  decreases values.size

  claim after.sum() == before.sum() + values.size

  if values.last() is some(last) {
    adds_its_size(before, after.with_item_at(last, after[last] - 1), values[..values.size - 1])
  } else {
    prove every i in 0..value_count { after[u16(i)] == before[u16(i)] }
    prove after == before
  }
}

spec fn ones_before(words: [u64], end: Int) -> Int {
  require 0 <= end <= words.size

  words[..end].sum(word => word.count_ones())
}

proof fn ones_add_up(words: [u64], at: Int) {
  require 0 <= at < words.size

  claim ones_before(words, at + 1) == ones_before(words, at) + words[at].count_ones()
  claim ones_before(words, at + 1) <= ones_before(words, words.size)
}

proof fn clears_one_bit(mask: u64) {
  require mask != 0

  claim masks.clear_first_set_bit(mask).count_ones() + 1 == mask.count_ones() by bits
}
