// Counts how often each sixteen-bit value occurs in a sample.

import masks
import cpu/simd512

// How many different sixteen-bit values there are.
pub const value_count = 1 << 16

// About 70 trillion. Up to here, twice the sum of a sample's values fits in 64 bits, which the
// designer's running sums rely on.
pub const max_total = 1 << 46

pub type Count = Int where 0 <= it <= max_total

// A sample up to this size is just kept. That's smaller than a count for every value, and quicker
// both to make and to measure against a table.
const max_listed = 1 << 15

// A value occurs as often as it's in `listed`, until `counts` takes over from that.
pub type Histogram { listed: List<u16>, counts: List<Int>, pub readonly total: Count }
  where counts.size == value_count or counts.size == 0
  claim every count in @counts { 0 <= count <= @total }
  claim @listed.size <= max_listed and @listed.size == if @counts.is_empty() { @total } else { 0 }

pub Histogram is Equal {
  fn equals(self, other: Histogram) -> Bool {
    if @counts.size > 0 and other.counts.size > 0 { return @counts == other.counts }
    @total == other.total and @tally() == other.tally()
  }
}

pub data HistogramFull {}

pub HistogramFull is Shown {
  fn text(self) -> Text {
    "a histogram can count at most {max_total.with_commas()} values"
  }
}

pub fn Histogram.new() -> Histogram { Histogram { listed: [], counts: [], total: 0 } }

pub fn Histogram.of(values: [u16]) -> Histogram fails HistogramFull {
  var histogram = Histogram.new()
  histogram.add(values)
  histogram
}

// Counts each of the values. A long sample can be added a piece at a time.
pub fn Histogram.add(edit self, values: [u16]) fails HistogramFull {
  total = @total_with(values.size)
  if @counts.is_empty() and total <= max_listed {
    @listed.extend(values)
  } else {
    @start_counts()
    count_each(values, edit @counts)
  }

  @total = total
}

// Counts one value many times, for a caller whose data is a histogram already.
pub fn Histogram.add_count(edit self, value: u16, count: Size) fails HistogramFull {
  total = @total_with(count)
  @start_counts()
  @total = total
  @counts[value] += count
}

// Adds all that another histogram has counted.
pub fn Histogram.merge(edit self, other: Histogram) fails HistogramFull {
  if other.counts.is_empty() { return @add(other.listed) }
  total = @total_with(other.total)
  @start_counts()
  @total = total
  for value, count in other.counts { @counts[value] += count }
}

// In a sample of up to 32,768 values, this looks through them all.
pub fn Histogram.count(self, value: u16) -> Count {
  claim never panics

  if @counts.is_empty() { occurrences(@listed, value) } else { @counts[value] }
}

// Returns the whole sample, if it's small enough to have been kept.
internal fn Histogram.values(self) -> [u16]? {
  if @counts.is_empty() { @listed[..] } else { none }
}

// The different values of a sample in rising order, and how often each occurs.
pub data Tally { values: List<u16>, counts: List<Count> } where counts.size == values.size

internal simd fn Histogram.tally(self) -> Tally {
  claim every value: u16 {
    if @count(value) > 0 { result.values.has(value) }
  }

  simd512.enable()
  if not @counts.is_empty() { return Tally.of(@counts, count => count) }
  var counts = List.filled(value_count, u16(0))

  // No count can wrap, since the whole sample is smaller than that.
  for at, value in @listed {
    invariant every count in counts { count <= at }
    invariant every i in 0..at { counts[@listed[i]] > 0 }

    counts[value] +%= 1
  }

  Tally.of(counts, count => count)
}

inline fn Tally.of<T: Plain>(all: [T], count_in: fn(T) -> Int) -> Tally {
  require all.size == value_count

  claim every value in 0..value_count {
    if count_in(all[value]) != 0 { result.values.has(u16(value)) }
  }

  var found = [u64(0); value_count / 64], size = 0
  for block in 0..found.size {
    invariant every value in 0..64 * block {
      has_bit(found[value / 64], value % 64) == (count_in(all[value]) != 0)
    }

    part = all.chunk(block, 64)
    found[block] = masks.bitmask_x64(k => count_in(part[k]) != 0)
    size += found[block].count_ones()
  }

  var values = List.filled(size, u16(0)), counts = List<Count>.filled(size, 0), at = 0
  for block in 0..found.size {
    var mask = found[block]
    spec var from = 0
    while mask != 0 {
      invariant 0 <= at <= size and 0 <= from <= 64
      invariant every k in 0..64 { has_bit(mask, k) == (k >= from and has_bit(found[block], k)) }
      invariant every value in 0..64 * block + from {
        if count_in(all[value]) != 0 { values[..at].has(u16(value)) }
      }

      value = 64 * block + masks.first_set_bit(mask)
      spec from = masks.first_set_bit(mask) + 1
      (values[at], counts[at]) = (u16(value), count_in(all[value]))
      mask = masks.clear_first_set_bit(mask)
      at += 1
    }
  }

  Tally { values, counts }
}

fn Histogram.total_with(self, more: Size) -> Count fails HistogramFull {
  Count.of(@total + more) else fail HistogramFull {}
}

fn Histogram.start_counts(edit self) {
  if not @counts.is_empty() { return }
  var counts = List.filled(value_count, 0)
  count_each(@listed, edit counts)
  (@counts, @listed) = (counts, [])
}

simd fn occurrences(values: [u16], wanted: u16) -> Count {
  require values.size <= max_listed

  claim if result > 0 { values.has(wanted) }

  simd512.enable()
  var count: u16 = 0

  // The count can't wrap, since the whole sample is smaller than that.
  for value in values {
    count +%= if value == wanted { 1 } else { 0 }
  }

  count
}

// From this many values on, it pays to count them in scratch space first.
const long_slice = 1 << 19

const max_piece = 1 << 31

fn count_each(values: [u16], edit counts: [Int]) {
  require counts.size == value_count

  claim grew_by_at_most(old counts, counts, values.size)

  if values.size < long_slice {
    for value in values { counts[value] += 1 }
    return
  }

  var done = 0
  while done < values.size {
    piece = values[done..].first_items(max_piece)
    add_pairs(count_in_pairs(piece), edit counts)
    done += piece.size
  }
}

spec fn grew_by_at_most(before: [Int], after: [Int], most: Int) -> Bool {
  after.size == before.size
    and every i in 0..before.size { before[i] <= after[i] <= before[i] + most }
}

spec fn pairs_are_at_most(pairs: [u32], most: Int) -> Bool {
  pairs.size == 2 * value_count
    and every value in 0..value_count { pairs[2 * value] + pairs[2 * value + 1] <= most }
}

// Each value has two counts, which take turns. Otherwise a common value would keep waiting for its
// own last addition.
fn count_in_pairs(values: [u16]) -> List<u32> {
  require values.size <= max_piece

  claim pairs_are_at_most(result, values.size)

  var pairs = List.filled(2 * value_count, u32(0))
  whole = values.size - values.size % 32

  // No count can wrap, since the whole piece is smaller than that.
  for line in 0..whole / 32 {
    invariant pairs_are_at_most(pairs, 32 * line)

    values.prefetch(32 * line + 2048)
    for k in 0..32 {
      invariant pairs_are_at_most(pairs, 32 * line + k)

      pairs[2 * Int(values[32 * line + k]) + k % 2] +%= 1
    }
  }

  for at in whole..values.size {
    invariant pairs_are_at_most(pairs, at)

    pairs[2 * Int(values[at])] += 1
  }

  pairs
}

simd fn add_pairs(pairs: [u32], edit counts: [Int]) {
  require counts.size == value_count, pairs.size == 2 * value_count

  claim every value in 0..value_count {
    counts[value] == (old counts)[value] + pairs[2 * value] + pairs[2 * value + 1]
  }

  for value in 0..value_count {
    counts[value] += Int(pairs[2 * value]) + pairs[2 * value + 1]
  }
}
