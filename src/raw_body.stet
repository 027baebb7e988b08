// The body of a block whose codes and outliers would save no space. It has what each value comes
// back as, so one that isn't an outlier is still rounded.

import ./codebook { Codebook }
import ./outliers
import ./packing { batch_size }

pub fn size(count: Size) -> Int { 2 * count }

// Returns how many of the values are outliers.
pub simd fn store(codebook: Codebook, limit: u16, values: [u16], edit body: [u8]) -> Int {
  require body.size == size(values.size)

  var batch = [u16(0); batch_size], outlier_count = 0, at = 0
  while at < values.size {
    edit kept = batch[..min(batch_size, values.size - at)]
    outlier_count += outliers.keep_all(codebook, limit, values[at..at + kept.size], edit kept)
    for i, value in kept { body.store_le16(2 * (at + i), value) }
    at += kept.size
  }

  outlier_count
}
