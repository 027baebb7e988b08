// A value that's further than a limit from its nearest level is an outlier. A block keeps those
// exactly, and rounds the rest.

import ./codebook { Codebook }
import ./histogram { Count, Histogram }
import ./tables { Fit, find_errors }

pub spec fn is_outlier(codebook: Codebook, limit: u16, value: u16) -> Bool {
  codebook.error(value) > limit
}

pub spec fn count_in(codebook: Codebook, limit: u16, sample: Histogram) -> Int {
  sample.sum(value => Int(is_outlier(codebook, limit, value)))
}

// The squared error from keeping the whole sample in a block.
pub spec fn total_error(codebook: Codebook, limit: u16, sample: Histogram) -> Int {
  sample.sum(value => squared_error(codebook, limit, value))
}

spec fn squared_error(codebook: Codebook, limit: u16, value: u16) -> Int {
  if is_outlier(codebook, limit, value) { 0 } else { codebook.squared_error(value) }
}

// Returns the errors from keeping a sample in a block, and how many outliers it has.
pub fn measure(codebook: Codebook, limit: u16, sample: Histogram) -> (Fit, Count) {
  tally = sample.tally()
  var errors = List.filled(tally.values.size, u16(0))
  _ = find_errors(codebook, tally.values, edit errors)
  var outlier_count = 0, total = i128(0), worst_error: u16 = 0
  for i, error in errors {
    if error > limit {
      outlier_count += tally.counts[i]
    } else {
      total += i128(tally.counts[i]) * (Int(error) * error)
      worst_error = max(worst_error, error)
    }
  }

  (Fit { count: sample.total, squared_error: total, worst_error }, outlier_count)
}
