// The body of a block with few outliers. It has every value's code, then the outliers' indexes in
// rising order, and then their values.

import masks
import cpu/simd512
import ./outliers { distance }
import ./packing { Bits, batch_size }
import ./raw_body
import ./tables { Table }

// An index and a value.
pub const outlier_size = 6

pub fn size(count: u32, bits: Bits, outlier_count: Size) -> Int {
  packing.packed_size(count, bits) + outlier_size * outlier_count
}

pub fn is_smaller(count: u32, bits: Bits, outlier_count: Size) -> Bool {
  size(count, bits, outlier_count) < raw_body.size(count)
}

// Returns the outliers' indexes, or none as soon as a raw body would be no larger. Unpacking the
// values' codes is quicker than rounding them again.
pub fn find_outliers(table: Table, limit: u16, values: [u16], packed: [u8]) -> List<u32>? {
  require values.size < 1 << 32

  var indexes = List<u32>(), batch = [u16(0); batch_size], at = 0
  while is_smaller(u32(values.size), table.bits, indexes.size) {
    if at == values.size { return indexes }
    edit levels = batch[..min(batch_size, values.size - at)]
    _ = packing.unpack_run(table.codebook, table.bits, packed, at, edit levels)
    add_outliers(values, at, levels, limit, edit indexes)
    at += levels.size
  }

  none
}

// `levels` has the nearest level to each of some values from `start` on.
simd fn add_outliers(
  values: [u16],
  start: Size,
  levels: [u16],
  limit: u16,
  edit indexes: List<u32>,
) {
  require start + levels.size <= values.size < 1 << 32

  simd512.enable()
  for row in 0..levels.size / 64 {
    first = start + 64 * row
    (exact, rounded) = (values[first..][..64], levels.chunk(row, 64))
    var mask = masks.bitmask_x64(k => distance(exact[k], rounded[k]) > limit)
    while mask != 0 {
      indexes.push(u32(first + masks.first_set_bit(mask)))
      mask = masks.clear_first_set_bit(mask)
    }
  }

  for i in levels.size / 64 * 64..levels.size {
    if distance(values[start + i], levels[i]) > limit { indexes.push(u32(start + i)) }
  }
}
