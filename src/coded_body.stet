// The body of a block with few outliers. It has every value's code, then the outliers' indexes in
// rising order, and then their values.

part proofs/coded_body

import masks
import cpu/simd512
import ./codebook { Codebook }
import ./outliers { Leeway, all_kept_as, outliers_among, is_outlier }
import ./packing { Bits, batch_size }
import ./raw_body
import ./tables { Table }

// An index and a value.
pub const outlier_size = 6

pub fn size(count: u32, bits: Bits, outlier_count: Size) -> Int {
  packing.packed_size(count, bits) + outlier_size * outlier_count
}

pub fn is_smaller(count: u32, bits: Bits, outlier_count: Size) -> Bool {
  size(count, bits, outlier_count) < raw_body.size(count)
}

// The layout in README.md.
pub spec fn holds(table: Table, leeway: Leeway, values: [u16], body: [u8]) -> Bool {
  outlier_count = outliers_among(table.codebook, leeway, values)
  codes_end = (values.size * table.bits).ceil_div(8)
  indexes_end = codes_end + 4 * outlier_count
  body.size == indexes_end + 2 * outlier_count
    and parts_hold(
      table,
      leeway,
      values,
      body[..codes_end],
      body[codes_end..indexes_end],
      body[indexes_end..],
    )
}

spec fn parts_hold(
  table: Table,
  leeway: Leeway,
  values: [u16],
  codes: [u8],
  indexes: [u8],
  exact: [u8],
) -> Bool {
  listed = indexes_in(indexes)
  table.packs_as(values, codes)
    and indexes.size == 4 * listed.size
    and exact.size == 2 * listed.size
    and are_listed(table.codebook, leeway, values, listed, values.size)
    and every outlier, index in listed { exact.load_le16(2 * outlier) == values[index] }
}

spec fn indexes_in(bytes: [u8]) -> [u32] {
  claim result.size == bytes.size / 4
  claim every outlier, index in result { index == bytes.load_le32(4 * outlier) }

  range_list(0, bytes.size / 4).map(outlier => bytes.load_le32(4 * outlier))
}

// Whether these are just the indexes of the outliers before `end`, in rising order.
pub spec fn are_listed(
  codebook: Codebook,
  leeway: Leeway,
  values: [u16],
  indexes: [u32],
  end: Int,
) -> Bool {
  0 <= end <= values.size < 1 << 32
    and rises(indexes)
    and (every index in indexes { index < end and is_outlier(codebook, leeway, values[index]) })
    and every index in 0..end {
      if is_outlier(codebook, leeway, values[index]) { indexes.has(u32(index)) }
    }
}

spec fn rises(indexes: [u32]) -> Bool {
  every j in 0..indexes.size {
    every i in 0..j { indexes[i] < indexes[j] }
  }
}

// Returns the outliers' indexes, or none as soon as a raw body would be no larger. Unpacking the
// values' codes is quicker than rounding them again.
pub simd fn find_outliers(table: Table, leeway: Leeway, values: [u16], packed: [u8]) -> List<u32>? {
  require values.size < 1 << 32

  proved require table.packs_as(values, packed)

  spec outlier_count = outliers_among(table.codebook, leeway, values)
  claim never panics
  claim (result is not none) == is_smaller(u32(values.size), table.bits, outlier_count)
  claim if result is some(found) {
    found.size == outlier_count and are_listed(table.codebook, leeway, values, found, values.size)
  }

  simd512.enable()
  proof codes_read_back(table, values, packed, values.size)
  var indexes = List<u32>(), batch = [u16(0); batch_size], at = 0
  while is_smaller(u32(values.size), table.bits, indexes.size) {
    invariant are_listed(table.codebook, leeway, values, indexes, at)

    proof list_has_the_count(table.codebook, leeway, values, indexes, at)
    if at == values.size { return indexes }
    edit levels = batch[..min(batch_size, values.size - at)]
    _ = packing.unpack_run(table.codebook, table.bits, packed, at, edit levels)

    // As in `keep_all`, each side gets its own copy of the loop.
    if leeway.active_marker is some(marker) {
      add_outliers(
        values,
        at,
        levels,
        Leeway { ..leeway, active_marker: marker },
        edit indexes,
        proof_only(table.codebook),
      )
    } else {
      add_outliers(
        values,
        at,
        levels,
        Leeway { ..leeway, active_marker: none },
        edit indexes,
        proof_only(table.codebook),
      )
    }

    at += levels.size
  }

  proof list_has_the_count(table.codebook, leeway, values, indexes, at)
  none
}

// `levels` has the nearest level to each of some values from `start` on.
inline fn add_outliers(
  values: [u16],
  start: Size,
  levels: [u16],
  leeway: Leeway,
  edit indexes: List<u32>,
  codebook: ProofOnly<Codebook>,
) {
  require start + levels.size <= values.size < 1 << 32

  proved require are_listed(codebook, leeway, values, indexes, start)
  proved require every i, level in levels { level == codebook.round(values[start + i]) }

  claim never panics
  claim are_listed(codebook, leeway, values, indexes, start + levels.size)

  for row in 0..levels.size / 64 {
    invariant are_listed(codebook, leeway, values, indexes, start + 64 * row)

    first = start + 64 * row
    (exact, rounded) = (values[first..][..64], levels.chunk(row, 64))
    var mask = masks.bitmask_x64(k => leeway.forbids(exact[k], rounded[k]))
    spec var done = 0
    while mask != 0 {
      invariant 0 <= done <= 64 and are_listed(codebook, leeway, values, indexes, first + done)
      invariant every k in 0..64 {
        has_bit(mask, k) == (k >= done and is_outlier(codebook, leeway, values[first + k]))
      }

      spec done = masks.first_set_bit(mask) + 1
      indexes.push(u32(first + masks.first_set_bit(mask)))
      mask = masks.clear_first_set_bit(mask)
    }
  }

  for i in levels.size / 64 * 64..levels.size {
    invariant are_listed(codebook, leeway, values, indexes, start + i)

    if leeway.forbids(values[start + i], levels[i]) { indexes.push(u32(start + i)) }
  }
}

// Adds what follows the codes.
pub fn append_outliers(values: [u16], indexes: [u32], edit bytes: List<u8>) {
  proved require every index in indexes { index < values.size }

  claim never panics
  claim has_appended(values, indexes, old bytes, bytes)

  bytes.put_le32s(indexes, index => index)
  bytes.put_le16s(indexes, index => values[index])
}

pub type CodedBody { codes: [u8], indexes: [u8], values: [u8], outlier_count: Size }
  where indexes.size == 4 * outlier_count and values.size == 2 * outlier_count

pub spec fn CodedBody.is_of(self, bytes: [u8], outlier_count: Int) -> Bool {
  codes_end = bytes.size - 6 * outlier_count
  indexes_end = codes_end + 4 * outlier_count
  @outlier_count == outlier_count
    and codes_end >= 0
    and @codes == bytes[..codes_end]
    and @indexes == bytes[codes_end..indexes_end]
    and @values == bytes[indexes_end..]
}

pub fn CodedBody.of(bytes: [u8], outlier_count: Size) -> CodedBody {
  require outlier_size * outlier_count <= bytes.size

  claim result.is_of(bytes, outlier_count)

  codes_end = bytes.size - outlier_size * outlier_count
  indexes_end = codes_end + 4 * outlier_count
  CodedBody {
    codes: bytes[..codes_end],
    indexes: bytes[codes_end..indexes_end],
    values: bytes[indexes_end..],
    outlier_count,
  }
}

fn CodedBody.index(self, outlier: Int) -> u32 {
  require 0 <= outlier < @outlier_count

  @indexes.load_le32(4 * outlier)
}

fn CodedBody.value(self, outlier: Int) -> u16 {
  require 0 <= outlier < @outlier_count

  @values.load_le16(2 * outlier)
}

// The outliers' values are laid out as a raw body's are, so the same search will do.
pub fn CodedBody.has_outlier(self, value: u16) -> Bool { raw_body.has(@values, value) }

pub spec fn CodedBody.decoded(self, table: Table, count: Size) -> [u16] {
  claim result.size == count
  claim every index, value in result { value == @decoded_at(table, index) }

  range_list(0, count).map(index => @decoded_at(table, index))
}

spec fn CodedBody.decoded_at(self, table: Table, index: Int) -> u16 {
  require index >= 0

  if indexes_in(@indexes).find_where(listed => listed == index) is some(outlier) {
    @value(outlier)
  } else {
    table.level_at(@codes, index) else 0
  }
}

pub spec fn CodedBody.is_sound(self, table: Table, leeway: Leeway, count: Size) -> Bool {
  @codes.size == table.packed_size(count)
    and packing.has_zero_padding(@codes, table.bits, count)
    and packing.have_levels(table.codebook, table.bits, @codes, 0, count)
    and rises(indexes_in(@indexes))
    and every outlier, index in indexes_in(@indexes) {
      index < count
        and packing.code_in(@codes, table.bits, index) == table.encode(@value(outlier))
        and is_outlier(table.codebook, leeway, @value(outlier))
    }
}

// Whether packing `count` values could have written this.
pub fn CodedBody.is_valid(self, table: Table, leeway: Leeway, count: u32) -> Bool {
  require @codes.size == table.packed_size(count)

  claim never panics
  claim result == @is_sound(table, leeway, count)

  spec listed = indexes_in(@indexes)
  if not packing.is_valid(table.codebook, table.bits, @codes, count) { return false }
  for outlier in 0..@outlier_count {
    invariant rises(listed[..outlier])
    invariant every done in 0..outlier {
      listed[done] < count
        and packing.code_in(@codes, table.bits, listed[done]) == table.encode(@value(done))
        and is_outlier(table.codebook, leeway, @value(done))
    }

    (index, value) = (@index(outlier), @value(outlier))
    if index >= count or (outlier > 0 and index <= @index(outlier - 1)) { return false }
    if packing.code_at(@codes, table.bits, index) != table.encode(value) { return false }
    if not leeway.forbids(value, table.round(value)) { return false }
  }

  true
}

pub spec fn CodedBody.can_load(self, table: Table, end: Int) -> Bool {
  end * table.bits <= 8 * @codes.size
    and packing.have_levels(table.codebook, table.bits, @codes, 0, end)
    and rises(indexes_in(@indexes))
}

// Fills `values` with those from `start` on.
pub fn CodedBody.load(self, table: Table, start: Size, edit values: [u16]) {
  proved require @can_load(table, start + values.size)

  claim never panics
  claim every i, value in values { value == @decoded_at(table, start + i) }

  spec listed = indexes_in(@indexes)
  if not packing.unpack_run(table.codebook, table.bits, @codes, start, edit values) {
    panic("each code was checked when the block was opened")
  }

  for outlier in @outliers_before(start)..@outlier_count {
    invariant every i, value in values {
      if outlier < listed.size and listed[outlier] <= start + i {
        table.level_at(@codes, start + i) == value
      } else {
        value == @decoded_at(table, start + i)
      }
    }

    at = @index(outlier) - start
    if at >= values.size { return }
    values[at] = @value(outlier)
  }
}

// A binary search keeps a short read quick, however many outliers there are.
fn CodedBody.outliers_before(self, index: Size) -> Int {
  proved require rises(indexes_in(@indexes))

  claim never panics
  claim 0 <= result <= @outlier_count
  claim every outlier, listed in indexes_in(@indexes) { (outlier < result) == (listed < index) }

  var low = 0, high: Int = @outlier_count
  while low < high {
    middle = (low + high) / 2
    if @index(middle) < index { low = middle + 1 } else { high = middle }
  }

  low
}
