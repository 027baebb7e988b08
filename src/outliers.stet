// A value that's further than a limit from its nearest level is an outlier, and so is one that
// rounding would move onto a marker, off it or across it. A block keeps those exactly, and rounds
// the rest.

import cpu/simd512
import ./codebook { Codebook }
import ./fits { Fit, find_errors }
import ./histogram { Count, Histogram, tally_has_the_sum, tally_has_the_total }
import ./packing { batch_size }

// How far a block may move a value by rounding it.
pub data Leeway { limit: u16, marker: u16? }

// A marker only bears on rounding if the block could give it back: as a level, or as a value.
pub spec fn leeway_for(codebook: Codebook, limit: u16, marker: u16?, values: [u16]) -> Leeway {
  matters = marker is some(value) and (codebook.round(value) == value or values.has(value))
  Leeway { limit, marker: if matters { marker } else { none } }
}

pub fn Leeway.of(codebook: Codebook, limit: u16, marker: u16?, has: fn(u16) -> Bool) -> Leeway {
  if marker is some(value) and (codebook.round(value) == value or has(value)) {
    Leeway { limit, marker }
  } else {
    Leeway { limit, marker: none }
  }
}

// The marker stays where it is, so a value that was rounded across it would be out of order.
pub inline fn Leeway.forbids(self, value: u16, level: u16) -> Bool {
  (low, high) = (min(value, level), max(value, level))
  high - low > @limit or (@marker is some(marker) and low < high and low <= marker <= high)
}

pub spec fn is_outlier(codebook: Codebook, leeway: Leeway, value: u16) -> Bool {
  level = codebook.round(value)
  is_far(codebook, leeway.limit, value)
    or (leeway.marker is some(marker)
      and ((value == marker) != (level == marker) or (value < marker) != (level < marker)))
}

spec fn is_far(codebook: Codebook, limit: u16, value: u16) -> Bool { codebook.error(value) > limit }

// What a value comes back from a block as.
pub spec fn kept_as(codebook: Codebook, leeway: Leeway, value: u16) -> u16 {
  if is_outlier(codebook, leeway, value) { value } else { codebook.round(value) }
}

pub spec fn all_kept_as(codebook: Codebook, leeway: Leeway, values: [u16]) -> [u16] {
  values.map(value => kept_as(codebook, leeway, value))
}

pub spec fn count_among(codebook: Codebook, leeway: Leeway, values: [u16]) -> Int {
  claim 0 <= result <= values.size

  values.count(value => is_outlier(codebook, leeway, value))
}

// Sets each of `kept` to what its value comes back as, and returns how many are outliers.
pub simd fn keep_all(codebook: Codebook, leeway: Leeway, values: [u16], edit kept: [u16]) -> u16 {
  require kept.size == values.size, values.size <= batch_size

  claim never panics
  claim result == count_among(codebook, leeway, values)
  claim every i, value in values { kept[i] == kept_as(codebook, leeway, value) }

  simd512.enable()
  codebook.encode_all(values, edit kept)
  codebook.decode_all(edit kept)

  // Each side gets its own copy of the loop, with no test for a marker to stop it using vectors.
  if leeway.marker is some(marker) {
    restore_outliers(Leeway { ..leeway, marker }, values, edit kept, proof_only(codebook))
  } else {
    restore_outliers(Leeway { ..leeway, marker: none }, values, edit kept, proof_only(codebook))
  }
}

// `kept` starts with each value's nearest level.
inline fn restore_outliers(
  leeway: Leeway,
  values: [u16],
  edit kept: [u16],
  codebook: ProofOnly<Codebook>,
) -> u16 {
  require kept.size == values.size, values.size <= batch_size

  proved require every i, value in values { kept[i] == codebook.round(value) }

  claim never panics
  claim result == count_among(codebook, leeway, values)
  claim every i, value in values { kept[i] == kept_as(codebook, leeway, value) }

  var outlier_count: u16 = 0

  // The count can't wrap, since a batch is smaller than that.
  for i, value in values {
    is_exact = leeway.forbids(value, kept[i])
    outlier_count +%= if is_exact { 1 } else { 0 }
    kept[i] = if is_exact { value } else { kept[i] }
  }

  outlier_count
}

pub spec fn count_in(codebook: Codebook, limit: u16, sample: Histogram) -> Int {
  sample.sum(value => Int(is_far(codebook, limit, value)))
}

// The squared error from keeping the whole sample in a block.
pub spec fn total_error(codebook: Codebook, limit: u16, sample: Histogram) -> Int {
  sample.sum(value => squared_error(codebook, limit, value))
}

spec fn squared_error(codebook: Codebook, limit: u16, value: u16) -> Int {
  if is_far(codebook, limit, value) { 0 } else { codebook.squared_error(value) }
}

// Returns the errors from keeping a sample in a block, and how many outliers it has.
pub fn measure(codebook: Codebook, limit: u16, sample: Histogram) -> (Fit, Count) {
  claim never panics
  claim result.1 == count_in(codebook, limit, sample)
  claim result.0.count == sample.total and result.0.worst_error <= limit
  claim result.0.squared_error == total_error(codebook, limit, sample)
  claim 0 <= result.0.squared_error <= 1 << 78

  tally = sample.tally()
  proof tally_has_the_total(tally, sample)
  proof tally_has_the_sum(tally, sample, value => Int(is_far(codebook, limit, value)))
  proof tally_has_the_sum(tally, sample, value => squared_error(codebook, limit, value))
  var errors = List.filled(tally.values.size, u16(0))
  _ = find_errors(codebook, tally.values, edit errors)
  var outlier_count = 0, total = i128(0), worst_error: u16 = 0
  for i, error in errors {
    invariant outlier_count == tally.sum_before(i, value => Int(is_far(codebook, limit, value)))
    invariant total == tally.sum_before(i, value => squared_error(codebook, limit, value))
    invariant 0 <= outlier_count <= tally.counts[..i].sum() and worst_error <= limit
    invariant 0 <= total <= tally.counts[..i].sum() << 32

    if error > limit {
      outlier_count += tally.counts[i]
    } else {
      total += i128(tally.counts[i]) * (Int(error) * error)
      worst_error = max(worst_error, error)
    }
  }

  (Fit { count: sample.total, squared_error: total, worst_error }, outlier_count)
}

// A value that has come back from a block is stored just as it was the first time.
pub proof fn keeping_again_changes_nothing(codebook: Codebook, leeway: Leeway, values: [u16]) {
  spec kept = all_kept_as(codebook, leeway, values)
  claim every i, value in values {
    codebook.encode(kept[i]) == codebook.encode(value)
      and is_outlier(codebook, leeway, kept[i]) == is_outlier(codebook, leeway, value)
      and kept_as(codebook, leeway, kept[i]) == kept[i]
  }

  claim count_among(codebook, leeway, kept) == count_among(codebook, leeway, values)
}
