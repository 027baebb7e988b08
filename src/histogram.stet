// Counts how often each sixteen-bit value occurs in a sample.

// How many different sixteen-bit values there are.
pub const value_count = 1 << 16

// About 70 trillion. Up to here, twice the sum of a sample's values fits in 64 bits, which the
// designer's running sums rely on.
pub const max_total = 1 << 46

pub type Count = Int where 0 <= it <= max_total

pub type Histogram { counts: List<Int>, pub readonly total: Count } where counts.size == value_count
  claim every count in @counts { 0 <= count <= @total }

pub Histogram is Equal

pub data HistogramFull {}

pub HistogramFull is Shown {
  fn text(self) -> Text {
    "a histogram can count at most {max_total.with_commas()} values"
  }
}

pub fn Histogram.new() -> Histogram { Histogram { counts: List.filled(value_count, 0), total: 0 } }

pub fn Histogram.of(values: [u16]) -> Histogram fails HistogramFull {
  var histogram = Histogram.new()
  histogram.add(values)
  histogram
}

// Counts each of the values. A long sample can be added a piece at a time.
pub fn Histogram.add(edit self, values: [u16]) fails HistogramFull {
  @grow_total(values.size)
  tally(values, edit @counts)
}

// Counts one value many times, for a caller whose data is a histogram already.
pub fn Histogram.add_count(edit self, value: u16, count: Size) fails HistogramFull {
  @grow_total(count)
  @counts[value] += count
}

// Adds all that another histogram has counted.
pub fn Histogram.merge(edit self, other: Histogram) fails HistogramFull {
  @grow_total(other.total)
  for value, count in other.counts { @counts[value] += count }
}

pub fn Histogram.count(self, value: u16) -> Count {
  claim never panics

  @counts[value]
}

fn Histogram.grow_total(edit self, more: Size) fails HistogramFull {
  @total = Count.of(@total + more) else fail HistogramFull {}
}

fn tally(values: [u16], edit counts: [Int]) {
  require counts.size == value_count

  for value in values { counts[value] += 1 }
}
