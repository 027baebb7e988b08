// The body of a block whose codes and outliers would save no space. It has what each value comes
// back as, so one that isn't an outlier is still rounded.

import ./codebook { Codebook }
import ./outliers { Leeway, all_kept_as, outliers_among, kept_as }
import ./packing { batch_size }

pub fn size(count: Size) -> Int { 2 * count }

pub spec fn values_in(body: [u8]) -> [u16] {
  claim result.size == body.size / 2
  claim every i, value in result { value == body.load_le16(2 * i) }

  range_list(0, body.size / 2).map(i => body.load_le16(2 * i))
}

// The layout in README.md.
pub spec fn holds(codebook: Codebook, leeway: Leeway, values: [u16], body: [u8]) -> Bool {
  body.size == 2 * values.size
    and every i, value in values { body.load_le16(2 * i) == kept_as(codebook, leeway, value) }
}

// Returns how many of the values are outliers.
pub simd fn store(codebook: Codebook, leeway: Leeway, values: [u16], edit body: [u8]) -> Int {
  require body.size == size(values.size)

  claim never panics
  claim holds(codebook, leeway, values, body) and result == outliers_among(codebook, leeway, values)

  var batch = [u16(0); batch_size], outlier_count = 0, at = 0
  while at < values.size {
    invariant 0 <= at <= values.size
      and outlier_count == outliers_among(codebook, leeway, values[..at])

    edit kept = batch[..min(batch_size, values.size - at)]
    outlier_count += outliers.keep_all(codebook, leeway, values[at..at + kept.size], edit kept)
    for i, value in kept {
      invariant every j in 0..at + i {
        body.load_le16(2 * j) == kept_as(codebook, leeway, values[j])
      }

      body.store_le16(2 * (at + i), value)
    }

    at += kept.size
  }

  outlier_count
}

// Returns none if a value is neither a level nor an outlier, since `store` would have rounded it.
pub fn count_outliers(codebook: Codebook, leeway: Leeway, body: [u8]) -> Int? {
  require body.size % 2 == 0

  spec values = values_in(body)
  claim never panics
  claim (result is not none) == holds(codebook, leeway, values, body)
  claim if result is some(found) { found == outliers_among(codebook, leeway, values) }

  count = body.size / 2
  var stored = [u16(0); batch_size], kept = [u16(0); batch_size], outlier_count = 0, at = 0
  while at < count {
    invariant 0 <= at <= count and outlier_count == outliers_among(codebook, leeway, values[..at])
    invariant every j in 0..at { values[j] == kept_as(codebook, leeway, values[j]) }

    length = min(batch_size, count - at)
    load(body, at, edit stored[..length])
    prove values[..at + length] == values[..at] + stored[..length]
    outlier_count += outliers.keep_all(codebook, leeway, stored[..length], edit kept[..length])
    if kept[..length] != stored[..length] { return none }
    at += length
  }

  outlier_count
}

pub simd fn has(body: [u8], value: u16) -> Bool {
  claim never panics
  claim result == values_in(body).has(value)

  count = body.size / 2
  var batch = [u16(0); batch_size]
  for at in 0..count by batch_size {
    edit stored = batch[..min(batch_size, count - at)]
    load(body, at, edit stored)
    prove every j in at..at + stored.size { values_in(body)[j] == stored[j - at] }
    if stored.has(value) { return true }
  }

  false
}

// Fills `values` with those from `start` on.
pub simd fn load(body: [u8], start: Size, edit values: [u16]) {
  require 2 * (start + values.size) <= body.size

  claim never panics
  claim every i, value in values { value == values_in(body)[start + i] }

  for i in 0..values.size { values[i] = body.load_le16(2 * (start + i)) }
}

pub proof fn values_decide_the_bytes(
  codebook: Codebook,
  leeway: Leeway,
  values: [u16],
  a: [u8],
  b: [u8],
) {
  require holds(codebook, leeway, values, a), holds(codebook, leeway, values, b)

  claim a == b
}
