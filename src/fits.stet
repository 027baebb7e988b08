// Measures how well a codebook fits a sample.

import ./codebook { Codebook, rising_values_are_few }
import ./histogram {
  Count, Histogram, Tally, tally_has_the_sum, tally_has_the_total, value_count, values_have_the_sum,
}
import ./packing { batch_size }

// The errors from rounding `count` values.
pub data Fit { count: Count, squared_error: i128, worst_error: u16 }

// Returns 0 if there were no values.
pub fn Fit.mean_squared_error(self) -> F64 {
  if @count == 0 { 0.0 } else { F64(@squared_error) / F64(@count) }
}

// Whether these are the errors from rounding the sample.
internal spec fn Fit.is_of(self, codebook: Codebook, sample: Histogram) -> Bool {
  @count == sample.total
    and @squared_error == codebook.total_error(sample)
    and (every value: u16 {
      sample.count(value) == 0 or codebook.error(value) <= @worst_error
    })
    and (@worst_error == 0 or any value: u16 {
      sample.count(value) > 0 and codebook.error(value) == @worst_error
    })
}

// One value has the worst error, and the others have no more than that.
internal spec fn Fit.is_possible(self) -> Bool {
  @worst_error * @worst_error <= @squared_error <= @worst_error * @worst_error * @count
}

// A sample that has kept its values is measured from those, which is quicker than tallying them.
pub fn measure(codebook: Codebook, sample: Histogram) -> Fit {
  claim never panics
  claim terminates
  claim result.is_of(codebook, sample) and 0 <= result.squared_error <= 1 << 78

  values = sample.values() else return measure_tally(codebook, sample.tally(), proof_only(sample))
  var squared_error = i128(0), worst_error: u16 = 0, batch = [u16(0); batch_size], at = 0
  while at < values.size {
    invariant 0 <= at <= values.size and is_worst(codebook, values[..at], worst_error)
    invariant squared_error == values[..at].sum(value => codebook.squared_error(value))
    invariant 0 <= squared_error <= at << 32

    some_values = values[at..].first_items(batch_size)
    edit errors = batch[..some_values.size]
    worst_error = max(worst_error, find_errors(codebook, some_values, edit errors))
    prove errors.sum(error => error * error)
      == some_values.sum(value => codebook.squared_error(value))
    prove values[..at + some_values.size] == values[..at] + some_values
    squared_error += sum_of_squares(errors)
    at += some_values.size
  }

  proof values_have_the_sum(values, sample, value => codebook.squared_error(value))
  Fit { count: sample.total, squared_error, worst_error }
}

pub fn measure_tally(codebook: Codebook, tally: Tally, sample: ProofOnly<Histogram>) -> Fit {
  proved require tally.is_of(sample) and every count in tally.counts { count > 0 }

  claim never panics
  claim result.is_of(codebook, sample) and result.is_possible()

  proof rising_values_are_few(tally.values)
  measure_within(codebook, u16.max_value(), tally, sample).fit
}

// The errors from rounding only the values that are within a limit of their nearest level. The fit
// counts the others too, as values with no error.
pub data LimitedFit { fit: Fit, beyond_limit: Count }

spec fn is_beyond(codebook: Codebook, limit: u16, value: u16) -> Bool {
  codebook.error(value) > limit
}

pub spec fn count_beyond_limit(codebook: Codebook, limit: u16, sample: Histogram) -> Int {
  sample.sum(value => Int(is_beyond(codebook, limit, value)))
}

// The squared error of the sample's values that are within the limit.
pub spec fn error_within_limit(codebook: Codebook, limit: u16, sample: Histogram) -> Int {
  sample.sum(value => limited_error(codebook, limit, value))
}

spec fn limited_error(codebook: Codebook, limit: u16, value: u16) -> Int {
  if is_beyond(codebook, limit, value) { 0 } else { codebook.squared_error(value) }
}

// It's inline so that `measure_tally`, whose limit no value is beyond, doesn't pay for the test.
pub inline fn measure_within(
  codebook: Codebook,
  limit: u16,
  tally: Tally,
  sample: ProofOnly<Histogram>,
) -> LimitedFit {
  require tally.values.size <= value_count

  proved require tally.is_of(sample) and every count in tally.counts { count > 0 }

  claim never panics
  claim result.beyond_limit == count_beyond_limit(codebook, limit, sample)
  claim result.fit.count == sample.total and result.fit.worst_error <= limit
  claim result.fit.squared_error == error_within_limit(codebook, limit, sample)
  claim result.fit.is_possible() and 0 <= result.fit.squared_error <= 1 << 78
  claim if limit == 65_535 { result.fit.is_of(codebook, sample) }

  proof tally_has_the_total(tally, sample)
  proof tally_has_the_sum(tally, sample, value => Int(is_beyond(codebook, limit, value)))
  proof tally_has_the_sum(tally, sample, value => limited_error(codebook, limit, value))
  var errors = List.filled(tally.values.size, u16(0))
  worst_of_all = find_errors(codebook, tally.values, edit errors)

  // Vectors find this more quickly than the loop below could.
  worst_error = if worst_of_all <= limit { worst_of_all } else { worst_within(errors, limit) }
  var total = 0, beyond_limit = 0, squared_error = i128(0)
  for i, count in tally.counts {
    // With this bound, the counts need no tests for overflow.
    invariant 0 <= beyond_limit <= total <= i << 46
    invariant total == tally.counts[..i].sum()
    invariant beyond_limit == tally.sum_before(i, value => Int(is_beyond(codebook, limit, value)))
    invariant squared_error == tally.sum_before(i, value => limited_error(codebook, limit, value))
    invariant 0 <= squared_error <= worst_error * worst_error * total
    invariant if errors[..i].has(worst_error) { worst_error * worst_error <= squared_error }

    total += count
    if errors[i] > limit {
      beyond_limit += count
    } else {
      prove errors[i] * errors[i] <= worst_error * worst_error
      squared_error += i128(count) * (Int(errors[i]) * errors[i])
    }
  }

  LimitedFit { fit: Fit { count: total, squared_error, worst_error }, beyond_limit }
}

spec fn is_worst(codebook: Codebook, values: [u16], worst: u16) -> Bool {
  (every value in values { codebook.error(value) <= worst })
    and (worst == 0 or any value in values { codebook.error(value) == worst })
}

// Sets each error to the distance from its value to the nearest level, and returns the worst.
simd fn find_errors(codebook: Codebook, values: [u16], edit errors: [u16]) -> u16 {
  require errors.size == values.size

  claim never panics
  claim is_worst(codebook, values, result)
  claim every i, value in values { errors[i] == codebook.error(value) }

  codebook.encode_all(values, edit errors)
  codebook.decode_all(edit errors)
  var worst: u16 = 0
  for i, value in values {
    errors[i] = max(value, errors[i]) - min(value, errors[i])
    worst = max(worst, errors[i])
  }

  worst
}

simd fn worst_within(errors: [u16], limit: u16) -> u16 {
  claim never panics
  claim result <= limit and (result == 0 or errors.has(result))
  claim every error in errors { error > limit or error <= result }

  var worst: u16 = 0
  for error in errors {
    worst = max(worst, if error > limit { 0 } else { error })
  }

  worst
}

simd fn sum_of_squares(errors: [u16]) -> Int {
  require errors.size <= batch_size

  claim never panics
  claim result == errors.sum(error => error * error) and 0 <= result <= errors.size << 32

  var sum = 0
  for error in errors { sum += u32(error) * u32(error) }
  sum
}
