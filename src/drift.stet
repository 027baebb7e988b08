// Decides whether a table does as well as it was designed to, and nearly as well as a new one.

import ./fits { Fit }
import ./histogram { Count, Tally }
import ./packing { Bits }

// `over_cap` has the fresh data's worst error, and `error_grew` its mean squared error.
// `could_be_better` has the mean squared error that a new design gives it.
// `too_many_outliers` has their number, and is only for data that's judged as a block.
pub type Drift =
  | suits
  | over_cap(u16)
  | error_grew(F64)
  | could_be_better(F64)
  | too_many_outliers(Count)

pub Drift is Shown {
  fn text(self) -> Text {
    match self {
      :suits => "the data still suits the table"
      :over_cap(worst) => "a value is off by {worst}, which is over the cap"
      :error_grew(mean) => "the mean squared error has grown to {shown(mean)}"
      :could_be_better(mean) => "a new table would cut the mean squared error to {shown(mean)}"
      :too_many_outliers(count) => "over 1% of the values are outliers: {count}"
    }
  }
}

// Two places could hide all of a small error.
fn shown(mean: F64) -> Text {
  if mean < 1.0 { mean.without_exponent() } else { mean.to_fixed(2) }
}

// Whether more than 1% of the values are outliers.
pub fn are_too_many(outlier_count: Count, total: Count) -> Bool { 100 * outlier_count > total }

pub fn judge(designed: Fit, fresh: Fit, max_error: u16?, tolerance_percent: u32) -> Drift {
  proved require designed.is_possible() and 0 <= fresh.squared_error <= 1 << 78

  claim (result is :over_cap(_)) == (max_error is some(cap) and fresh.worst_error > cap)

  if max_error is some(cap) and fresh.worst_error > cap { return :over_cap(fresh.worst_error) }
  if has_grown(designed, fresh, tolerance_percent) {
    return :error_grew(fresh.mean_squared_error())
  }

  :suits
}

// Compares the two mean squared errors exactly.
fn has_grown(designed: Fit, fresh: Fit, tolerance_percent: u32) -> Bool {
  require designed.count > 0

  proved require designed.is_possible() and 0 <= fresh.squared_error <= 1 << 78

  claim never panics
  claim result
    == (100 * fresh.squared_error * designed.count
      > (100 + tolerance_percent) * designed.squared_error * fresh.count)

  scale = i128(fresh.count) * (100 + Int(tolerance_percent))

  // The mean's whole part and its remainder are scaled separately, so that neither overflows.
  (mean, rest) = (designed.squared_error / designed.count, designed.squared_error % designed.count)
  prove 0 <= mean <= 1 << 32 and 0 <= scale <= 1 << 79
  allowed = mean * scale + rest * scale / designed.count
  100 * fresh.squared_error > allowed
}

// A design fits a small batch's accidents, so it would beat a table that's right for the source.
const min_batch_size = 1000
const min_values_per_level = 30

// Whether there's enough data to judge by, and enough error to be worth cutting.
pub fn is_worth_comparing(fresh: Fit) -> Bool {
  fresh.count >= min_batch_size and fresh.squared_error > fresh.count
}

// Whether there's enough data for each level that a new design could give it.
pub fn fills_the_levels(fresh: Tally, count: Count, bits: Bits) -> Bool {
  count >= min_values_per_level * min(1 << bits, fresh.values.size)
}

// This is about what two bits are worth.
const max_error_ratio = 16

pub fn compare(current: Fit, redesigned: Fit) -> Drift {
  if current.squared_error <= max_error_ratio * redesigned.squared_error { return :suits }
  :could_be_better(redesigned.mean_squared_error())
}
