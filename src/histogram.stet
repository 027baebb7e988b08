// Counts how often each sixteen-bit value occurs in a sample.

part proofs/histogram

import masks
import cpu/simd512
import ./codebook { rises, rising_values_are_few }

// How many different sixteen-bit values there are.
pub const value_count = 1 << 16

// About 70 trillion. Up to here, twice the sum of a sample's values fits in 64 bits, which the
// designer's running sums rely on.
pub const max_total = 1 << 46

pub type Count = Int where 0 <= it <= max_total

// A sample up to this size is just kept. That's smaller than a count for every value, and quicker
// both to make and to measure against a table.
const max_listed = 1 << 15

// A value occurs as often as it's in `listed`, until `counts` takes over from that.
pub type Histogram { listed: List<u16>, counts: List<Int>, pub readonly total: Count }
  where counts.size == value_count or counts.size == 0
  claim every count in @counts { 0 <= count <= @total }
  claim @counts.is_empty() or @counts.sum() == @total
  claim @listed.size <= max_listed and @listed.size == if @counts.is_empty() { @total } else { 0 }

pub Histogram is Equal {
  fn equals(self, other: Histogram) -> Bool {
    claim never panics
    claim result == every value: u16 { @count(value) == other.count(value) }

    proof counts_decide_the_tally(@tally(), self, other.tally(), other)
    if @counts.size > 0 and other.counts.size > 0 { return @counts == other.counts }
    @total == other.total and @tally() == other.tally()
  }
}

pub data HistogramFull {}

pub HistogramFull is Shown {
  fn text(self) -> Text {
    "a histogram can count at most {max_total.with_commas()} values"
  }
}

pub fn Histogram.new() -> Histogram {
  claim result.total == 0 and every value: u16 { result.count(value) == 0 }

  Histogram { listed: [], counts: [], total: 0 }
}

pub fn Histogram.of(values: [u16]) -> Histogram fails HistogramFull {
  claim never panics
  claim fails == (values.size > max_total)
  claim if succeeds {
    result.total == values.size
      and every value: u16 { result.count(value) == values.count_of(value) }
  }

  var histogram = Histogram.new()
  histogram.add(values)
  histogram
}

// Counts each of the values. A long sample can be added a piece at a time.
pub fn Histogram.add(edit self, values: [u16]) fails HistogramFull {
  claim never panics
  claim fails == (old @total + values.size > max_total)
  claim if fails {
    identical(self, old self)
  } else {
    @total == old @total + values.size and every value: u16 {
      @count(value) == (old self).count(value) + values.count_of(value)
    }
  }

  total = @total_with(values.size)
  if @counts.is_empty() and total <= max_listed {
    @listed.extend(values)
  } else {
    @start_counts()
    count_each(values, edit @counts)
  }

  @total = total
}

// Counts one value many times, for a caller whose data is a histogram already.
pub fn Histogram.add_count(edit self, value: u16, count: Size) fails HistogramFull {
  claim never panics

  // The limit is written out here, so that it doesn't move with the code's.
  claim fails == (old @total + count > 1 << 46)
  claim if fails {
    identical(self, old self)
  } else {
    @total == old @total + count and every each: u16 {
      @count(each) == (old self).count(each) + if each == value { count } else { 0 }
    }
  }

  total = @total_with(count)
  @start_counts()
  @total = total
  @counts[value] += count
}

// Adds all that another histogram has counted.
pub fn Histogram.merge(edit self, other: Histogram) fails HistogramFull {
  claim never panics
  claim fails == (old @total + other.total > max_total)
  claim if fails {
    identical(self, old self)
  } else {
    @total == old @total + other.total and every value: u16 {
      @count(value) == (old self).count(value) + other.count(value)
    }
  }

  if other.counts.is_empty() { return @add(other.listed) }
  total = @total_with(other.total)
  @start_counts()
  @total = total
  for value, count in other.counts { @counts[value] += count }
}

// In a sample of up to 32,768 values, this looks through them all.
pub fn Histogram.count(self, value: u16) -> Count {
  claim never panics
  claim result == if @counts.is_empty() { @listed.count_of(value) } else { @counts[value] }

  if @counts.is_empty() { occurrences(@listed, value) } else { @counts[value] }
}

internal fn Histogram.without(self, unwanted: u16) -> Histogram {
  claim never panics
  claim every value: u16 {
    result.count(value) == if value == unwanted { 0 } else { @count(value) }
  }

  @filter(value => value != unwanted)
}

// Returns a histogram of just the values that pass a test.
internal fn Histogram.filter(self, keeps: pure fn(u16) -> Bool) -> Histogram {
  claim never panics
  claim every value: u16 {
    result.count(value) == if keeps(value) { @count(value) } else { 0 }
  }

  listed = @listed.filter(value => keeps(value))
  var counts = List.filled(@counts.size, 0), total = listed.size
  for value, count in @counts {
    invariant total == listed.size + counts.sum() and 0 <= counts.sum() <= @counts[..value].sum()

    if count > 0 and keeps(u16(value)) {
      counts[value] = count
      total += count
    }
  }

  Histogram { listed, counts, total }
}

// How many different values there are.
pub spec fn Histogram.different_values(self) -> Int {
  range_list(0, value_count).count(value => @count(u16.wrap(value)) > 0)
}

// Adds up something about each value, as many times as that occurs.
pub spec fn Histogram.sum(self, amount: fn(u16) -> Int) -> Int { @sum_below(value_count, amount) }

spec fn Histogram.sum_below(self, end: Int, amount: fn(u16) -> Int) -> Int {
  range_list(0, end).sum(value => @count(u16.wrap(value)) * amount(u16.wrap(value)))
}

// Returns the whole sample, if it's small enough to have been kept.
internal fn Histogram.values(self) -> [u16]? {
  claim if result is some(values) {
    values.size == @total and every value: u16 { @count(value) == values.count_of(value) }
  }

  if @counts.is_empty() { @listed[..] } else { none }
}

// The different values of a sample in rising order, and how often each occurs.
pub data Tally { values: List<u16>, counts: List<Count> } where counts.size == values.size

// Whether this has each of the sample's values, with its count. It may have other values too.
pub spec fn Tally.is_of(self, sample: Histogram) -> Bool {
  rises(@values)
    and (every i, value in @values { @counts[i] == sample.count(value) })
    and every value: u16 {
      if sample.count(value) > 0 { @values.has(value) }
    }
}

internal simd fn Histogram.tally(self) -> Tally {
  claim never panics
  claim result.is_of(self) and every count in result.counts { count > 0 }
  claim result.values.size <= value_count by { rising_values_are_few(result.values) }

  simd512.enable()
  if not @counts.is_empty() { return Tally.of(@counts, count => count) }
  var counts = List.filled(value_count, u16(0))

  // No count can wrap, since the whole sample is smaller than that.
  for at, value in @listed {
    invariant every each: u16 { counts[each] == @listed[..at].count_of(each) }

    counts[value] +%= 1
  }

  Tally.of(counts, count => count)
}

inline fn Tally.of<T: Plain>(all: [T], count_in: fn(T) -> Int) -> Tally {
  require all.size == value_count

  proved require every item in all { 0 <= count_in(item) <= max_total }

  claim never panics
  claim rises(result.values)
  claim every i, value in result.values {
    result.counts[i] == count_in(all[value]) and result.counts[i] > 0
  }

  claim every value in 0..value_count {
    if count_in(all[value]) != 0 { result.values.has(u16(value)) }
  }

  // Each word has a bit for each of 64 values, which is set if that value occurs.
  var found = [u64(0); value_count / 64], size = 0
  for word in 0..found.size {
    invariant every value in 0..64 * word {
      has_bit(found[value / 64], value % 64) == (count_in(all[value]) != 0)
    }

    invariant size == ones_before(found, word) and 0 <= size <= 64 * word

    part = all.chunk(word, 64)
    found[word] = masks.bitmask_x64(k => count_in(part[k]) != 0)
    size += found[word].count_ones()
  }

  var values = List.filled(size, u16(0)), counts = List<Count>.filled(size, 0), at = 0
  for word in 0..found.size {
    invariant at == ones_before(found, word) and values.size == size and counts.size == size
    invariant 0 <= at <= size and rises(values[..at])

    invariant every value in 0..64 * word {
      if count_in(all[value]) != 0 { values[..at].has(u16(value)) }
    }

    proof ones_add_up(found, word)
    var mask = found[word]
    spec var from = 0
    while mask != 0 {
      invariant 0 <= at <= size and 0 <= from <= 64
      invariant at + mask.count_ones() == ones_before(found, word + 1)
      invariant rises(values[..at])
      invariant every i in 0..at {
        values[i] < 64 * word + from and counts[i] == count_in(all[values[i]]) and counts[i] > 0
      }

      invariant every k in 0..64 { has_bit(mask, k) == (k >= from and has_bit(found[word], k)) }
      invariant every value in 0..64 * word + from {
        if count_in(all[value]) != 0 { values[..at].has(u16(value)) }
      }

      value = 64 * word + masks.first_set_bit(mask)
      proof clears_one_bit(mask)
      spec from = masks.first_set_bit(mask) + 1
      (values[at], counts[at]) = (u16(value), count_in(all[value]))
      mask = masks.clear_first_set_bit(mask)
      at += 1
    }
  }

  Tally { values, counts }
}

fn Histogram.total_with(self, more: Size) -> Count fails HistogramFull {
  Count.of(@total + more) else fail HistogramFull {}
}

fn Histogram.start_counts(edit self) {
  claim not @counts.is_empty() and @total == old @total
  claim every value: u16 { @counts[value] == (old self).count(value) }

  if not @counts.is_empty() { return }
  var counts = List.filled(value_count, 0)
  count_each(@listed, edit counts)
  (@counts, @listed) = (counts, [])
}

simd fn occurrences(values: [u16], wanted: u16) -> Count {
  require values.size <= max_listed

  claim result == values.count_of(wanted)

  simd512.enable()
  var count: u16 = 0

  // The count can't wrap, since the whole sample is smaller than that.
  for value in values {
    count +%= if value == wanted { 1 } else { 0 }
  }

  count
}

// From this many values on, it pays to count them in scratch space first.
const long_slice = 1 << 19

const max_piece = 1 << 31

fn count_each(values: [u16], edit counts: [Int]) {
  require counts.size == value_count

  proved require every count in counts { 0 <= count <= max_total }

  claim never panics
  claim has_added(old counts, counts, values)
  claim counts.sum() == (old counts).sum() + values.size by {
    adds_its_size(old counts, counts, values)
  }

  if values.size < long_slice {
    for at, value in values {
      invariant has_added(old counts, counts, values[..at])

      counts[value] += 1
    }

    return
  }

  var done = 0
  while done < values.size {
    invariant 0 <= done <= values.size and has_added(old counts, counts, values[..done])

    piece = values[done..].first_items(max_piece)
    add_pairs(count_in_pairs(piece), edit counts)
    done += piece.size
  }
}

spec fn has_added(before: [Int], after: [Int], values: [u16]) -> Bool {
  before.size == value_count
    and after.size == value_count
    and every value: u16 { after[value] == before[value] + values.count_of(value) }
}

spec fn are_pairs_for(pairs: [u32], values: [u16]) -> Bool {
  pairs.size == 2 * value_count and every value: u16 {
    pairs[2 * value] + pairs[2 * value + 1] == values.count_of(value)
  }
}

// Each value has two counts, which take turns. Otherwise a common value would keep waiting for its
// own last addition.
fn count_in_pairs(values: [u16]) -> List<u32> {
  require values.size <= max_piece

  claim are_pairs_for(result, values)

  var pairs = List.filled(2 * value_count, u32(0))
  whole = values.size - values.size % 32

  // No count can wrap, since the whole piece is smaller than that.
  for line in 0..whole / 32 {
    values.prefetch(32 * line + 2048)
    for k in 0..32 {
      invariant are_pairs_for(pairs, values[..32 * line + k])

      pairs[2 * Int(values[32 * line + k]) + k % 2] +%= 1
    }
  }

  for at in whole..values.size {
    invariant are_pairs_for(pairs, values[..at])

    pairs[2 * Int(values[at])] += 1
  }

  pairs
}

simd fn add_pairs(pairs: [u32], edit counts: [Int]) {
  require counts.size == value_count, pairs.size == 2 * value_count

  claim every value in 0..value_count {
    counts[value] == (old counts)[value] + pairs[2 * value] + pairs[2 * value + 1]
  }

  for value in 0..value_count {
    counts[value] += Int(pairs[2 * value]) + pairs[2 * value + 1]
  }
}
