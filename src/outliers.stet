// A value that's further than a limit from its nearest level is an outlier, and so is one that
// rounding would move onto a marker, off it or across it. A block keeps those exactly, and rounds
// the rest.

import cpu/simd512
import ./codebook { Codebook }
import ./packing { batch_size }

// How far a block may move a value by rounding it.
pub data Leeway {
  limit: u16,

  // The block's marker, but only if the block could give it back: as a level, or as one of its
  // values. Any other marker can't be mistaken for a reading or be out of order with one, so it
  // has no bearing on rounding, and this is none.
  active_marker: u16?,
}

pub spec fn leeway_for(codebook: Codebook, limit: u16, marker: u16?, values: [u16]) -> Leeway {
  is_active = marker is some(value) and (codebook.round(value) == value or values.has(value))
  Leeway { limit, active_marker: if is_active { marker } else { none } }
}

// `has` says whether a value is among the block's. That takes a search, so it's asked last.
pub fn Leeway.of(codebook: Codebook, limit: u16, marker: u16?, has: fn(u16) -> Bool) -> Leeway {
  if marker is some(value) and (codebook.round(value) == value or has(value)) {
    Leeway { limit, active_marker: marker }
  } else {
    Leeway { limit, active_marker: none }
  }
}

// The marker stays where it is, so a value that was rounded across it would be out of order.
pub inline fn Leeway.forbids(self, value: u16, level: u16) -> Bool {
  (low, high) = (min(value, level), max(value, level))
  high - low > @limit or (@active_marker is some(marker) and low < high and low <= marker <= high)
}

pub spec fn is_outlier(codebook: Codebook, leeway: Leeway, value: u16) -> Bool {
  level = codebook.round(value)
  codebook.error(value) > leeway.limit
    or (leeway.active_marker is some(marker)
      and ((value == marker) != (level == marker) or (value < marker) != (level < marker)))
}

// What a value comes back from a block as.
pub spec fn kept_as(codebook: Codebook, leeway: Leeway, value: u16) -> u16 {
  if is_outlier(codebook, leeway, value) { value } else { codebook.round(value) }
}

pub spec fn all_kept_as(codebook: Codebook, leeway: Leeway, values: [u16]) -> [u16] {
  values.map(value => kept_as(codebook, leeway, value))
}

// How many of the values are outliers, for either reason.
pub spec fn outliers_among(codebook: Codebook, leeway: Leeway, values: [u16]) -> Int {
  claim 0 <= result <= values.size

  values.count(value => is_outlier(codebook, leeway, value))
}

// Sets each of `kept` to what its value comes back as, and returns how many are outliers.
pub simd fn keep_all(codebook: Codebook, leeway: Leeway, values: [u16], edit kept: [u16]) -> u16 {
  require kept.size == values.size, values.size <= batch_size

  claim never panics
  claim result == outliers_among(codebook, leeway, values)
  claim every i, value in values { kept[i] == kept_as(codebook, leeway, value) }

  simd512.enable()
  codebook.encode_all(values, edit kept)
  codebook.decode_all(edit kept)

  // Each side gets its own copy of the loop, with no test for a marker to stop it using vectors.
  if leeway.active_marker is some(marker) {
    restore_outliers(
      Leeway { ..leeway, active_marker: marker },
      values,
      edit kept,
      proof_only(codebook),
    )
  } else {
    restore_outliers(
      Leeway { ..leeway, active_marker: none },
      values,
      edit kept,
      proof_only(codebook),
    )
  }
}

// `kept` starts with each value's nearest level.
inline fn restore_outliers(
  leeway: Leeway,
  values: [u16],
  edit kept: [u16],
  codebook: ProofOnly<Codebook>,
) -> u16 {
  require kept.size == values.size, values.size <= batch_size

  proved require every i, value in values { kept[i] == codebook.round(value) }

  claim never panics
  claim result == outliers_among(codebook, leeway, values)
  claim every i, value in values { kept[i] == kept_as(codebook, leeway, value) }

  var outlier_count: u16 = 0

  // The count can't wrap, since a batch is smaller than that.
  for i, value in values {
    is_exact = leeway.forbids(value, kept[i])
    outlier_count +%= if is_exact { 1 } else { 0 }
    kept[i] = if is_exact { value } else { kept[i] }
  }

  outlier_count
}

// A value that has come back from a block is stored just as it was the first time.
pub proof fn keeping_again_changes_nothing(codebook: Codebook, leeway: Leeway, values: [u16]) {
  spec kept = all_kept_as(codebook, leeway, values)
  claim every i, value in values {
    codebook.encode(kept[i]) == codebook.encode(value)
      and is_outlier(codebook, leeway, kept[i]) == is_outlier(codebook, leeway, value)
      and kept_as(codebook, leeway, kept[i]) == kept[i]
  }

  claim outliers_among(codebook, leeway, kept) == outliers_among(codebook, leeway, values)
}
