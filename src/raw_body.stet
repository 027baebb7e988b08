// The body of a block whose codes and outliers would save no space. It has what each value comes
// back as, so one that isn't an outlier is still rounded.

import ./codebook { Codebook }
import ./outliers
import ./packing { batch_size }

pub fn size(count: Size) -> Int { 2 * count }

// Returns how many of the values are outliers.
pub simd fn store(codebook: Codebook, limit: u16, values: [u16], edit body: [u8]) -> Int {
  require body.size == size(values.size)

  var batch = [u16(0); batch_size], outlier_count = 0, at = 0
  while at < values.size {
    edit kept = batch[..min(batch_size, values.size - at)]
    outlier_count += outliers.keep_all(codebook, limit, values[at..at + kept.size], edit kept)
    for i, value in kept { body.store_le16(2 * (at + i), value) }
    at += kept.size
  }

  outlier_count
}

// Returns none if a value is neither a level nor an outlier, since `store` would have rounded it.
pub fn count_outliers(codebook: Codebook, limit: u16, body: [u8]) -> Int? {
  count = body.size / 2
  var stored = [u16(0); batch_size], kept = [u16(0); batch_size], outlier_count = 0, at = 0
  while at < count {
    length = min(batch_size, count - at)
    load(body, at, edit stored[..length])
    outlier_count += outliers.keep_all(codebook, limit, stored[..length], edit kept[..length])
    if kept[..length] != stored[..length] { return none }
    at += length
  }

  outlier_count
}

// Fills `values` with those from `start` on.
pub simd fn load(body: [u8], start: Size, edit values: [u16]) {
  require 2 * (start + values.size) <= body.size

  for i in 0..values.size { values[i] = body.load_le16(2 * (start + i)) }
}
