// Packs codes of any width into bytes, and back, looking each one up in a codebook on the way.
//
// Code i takes the bits from i * bits on, lowest bit first. The last byte is padded with zeros.

part proofs/packing

import cpu/simd512
import ./codebook { Codebook }

pub type Bits = Int where 1 <= it <= 16

// Codes are moved a group at a time, which always fills a whole number of bytes.
const group_size = 32

// Values go through each stage a batch at a time, so that they stay in the fastest cache.
pub const batch_size = 1024

pub fn packed_size(count: Size, bits: Bits) -> Int { (count * bits + 7) / 8 }

// Past the end, every byte counts as 0.
spec fn byte_at(packed: [u8], at: Int) -> u8 { packed.get(at) else 0 }

spec fn field_of(low: u8, middle: u8, high: u8, shift: Int, bits: Bits) -> u16 {
  require 0 <= shift < 8

  word = u32(low) | (u32(middle) <<% 8) | (u32(high) <<% 16)
  u16.wrap((word >> shift) & ((u32(1) <<% bits) -% 1))
}

// The layout: the code at an index, which is within the three bytes from its first bit's on.
pub spec fn code_in(packed: [u8], bits: Bits, index: Int) -> u16 {
  require index >= 0

  at = index * bits / 8
  field_of(
    byte_at(packed, at),
    byte_at(packed, at + 1),
    byte_at(packed, at + 2),
    index * bits % 8,
    bits,
  )
}

spec fn bit_at(packed: [u8], place: Int) -> Bool { has_bit(byte_at(packed, place / 8), place % 8) }

spec fn bit_of_codes(codes: [u16], bits: Bits, place: Int) -> Bool {
  codes.get(place / bits) is some(code) and has_bit(code, place % bits)
}

// Whether the bits before `end` are those of the codes, and then zeros.
pub spec fn is_packed(codes: [u16], bits: Bits, packed: [u8], end: Int) -> Bool {
  every place in 0..end { bit_at(packed, place) == bit_of_codes(codes, bits, place) }
}

// Whether each code from `start` up to `end` has a level.
pub spec fn have_levels(
  codebook: Codebook,
  bits: Bits,
  packed: [u8],
  start: Size,
  end: Int,
) -> Bool {
  every index in start..end { code_in(packed, bits, index) < codebook.levels.size }
}

pub spec fn has_zero_padding(packed: [u8], bits: Bits, count: Size) -> Bool {
  every place in count * bits..8 * packed.size { not bit_at(packed, place) }
}

// Packs each value's code.
pub fn pack(codebook: Codebook, bits: Bits, values: [u16], edit packed: [u8]) {
  require packed.size == packed_size(values.size, bits)

  proved require codebook.levels.size <= 1 << bits

  spec all = values.map(value => codebook.encode(value))
  claim never panics
  claim is_packed(all, bits, packed, 8 * packed.size)

  grouped = values.size - values.size % group_size
  if grouped > 0 {
    var batch = [u16(0); batch_size]
    var at = 0
    while at < grouped {
      invariant 0 <= at <= grouped
        and at % group_size == 0
        and is_packed(all, bits, packed, at * bits)

      spec before = packed
      edit codes = batch[..min(batch_size, grouped - at)]
      codebook.encode_all(values[at..][..codes.size], edit codes)
      put_groups(codes, bits, edit packed[at / 8 * bits..])
      proof pieces_join(all, bits, before, packed, at, at + codes.size, packed.size)
      at += codes.size
    }
  }

  packed[grouped / 8 * bits..].fill(0)
  for index in grouped..values.size {
    invariant every place in 0..8 * packed.size {
      bit_at(packed, place) == (place < index * bits and bit_of_codes(all, bits, place))
    }

    put_code(edit packed, bits, index, codebook.encode(values[index]))
  }
}

// Fills `values` with each code's level. Stops at a code that has no level, and returns its index.
pub fn unpack(codebook: Codebook, bits: Bits, packed: [u8], edit values: [u16]) -> Int? {
  require packed.size == packed_size(values.size, bits)

  claim never panics
  claim if result is some(index) {
    0 <= index < values.size and code_in(packed, bits, index) >= codebook.levels.size
  }

  claim every i in 0..(result else values.size) {
    codebook.decode(code_in(packed, bits, i)) == values[i]
  }

  level_count = codebook.levels.size
  grouped = values.size - values.size % group_size
  for at in 0..grouped by batch_size {
    invariant every i in 0..at { codebook.decode(code_in(packed, bits, i)) == values[i] }

    edit codes = values[at..min(at + batch_size, grouped)]
    get_groups(packed[at / 8 * bits..], bits, edit codes)
    prove every i, code in codes { code == code_in(packed, bits, at + i) } by {
      slice_has_the_code(packed, bits, at, packed.size, i)
    }

    unused = if level_count < 1 << bits { find_unused(codes, level_count) } else { none }
    codebook.decode_all(edit codes[..unused else codes.size])
    if unused is some(index) { return at + index }
  }

  for index in grouped..values.size {
    values[index] = codebook.decode(code_at(packed, bits, index)) else return index
  }

  none
}

// Fills `values` with the levels of the codes from `start` on. Returns false if one has no level.
pub fn unpack_run(
  codebook: Codebook,
  bits: Bits,
  packed: [u8],
  start: Size,
  edit values: [u16],
) -> Bool {
  require (start + values.size) * bits <= 8 * packed.size

  claim never panics
  claim result == have_levels(codebook, bits, packed, start, start + values.size)
  claim if result {
    every i, value in values { codebook.decode(code_in(packed, bits, start + i)) == value }
  }

  // Every eighth code starts on a byte, and the rest can go in bulk from there.
  aligned = start.round_up(8)
  for i in 0..min(aligned - start, values.size) {
    values[i] = codebook.decode(code_at(packed, bits, start + i)) else return false
  }

  if values.size <= aligned - start { return true }
  edit rest = values[aligned - start..]
  first_byte = aligned / 8 * bits
  end_byte = first_byte + packed_size(rest.size, bits)
  prove every index in aligned..aligned + rest.size {
    code_in(packed, bits, index) == code_in(packed[first_byte..end_byte], bits, index - aligned)
  } by {
    slice_has_the_code(packed, bits, aligned, end_byte, index - aligned)
  }

  unpack(codebook, bits, packed[first_byte..end_byte], edit rest) is none
}

// Whether `pack` could have written this, so that each code has a level and the padding is zeros.
pub fn is_valid(codebook: Codebook, bits: Bits, packed: [u8], count: Size) -> Bool {
  require packed.size == packed_size(count, bits)

  claim never panics
  claim result
    == (has_zero_padding(packed, bits, count) and have_levels(codebook, bits, packed, 0, count))

  proof padding_is_in_the_last_byte(packed, bits, count)
  used = count * bits % 8
  if used > 0 and packed[packed.size - 1] >> used != 0 { return false }
  if codebook.levels.size == 1 << bits { return true }
  var batch = [u16(0); batch_size]
  for at in 0..count by batch_size {
    invariant have_levels(codebook, bits, packed, 0, at)

    edit levels = batch[..min(batch_size, count - at)]
    if not unpack_run(codebook, bits, packed, at, edit levels) { return false }
  }

  true
}

simd fn find_unused(codes: [u16], level_count: Int) -> Int? {
  claim result == codes.find_where(code => code >= level_count)

  var highest: u16 = 0
  for code in codes { highest = max(highest, code) }
  if highest < level_count { none } else { codes.find_where(code => code >= level_count) }
}

pub fn code_at(packed: [u8], bits: Bits, index: Size) -> u16 {
  require (index + 1) * bits <= packed.size * 8

  claim never panics
  claim result == code_in(packed, bits, index)

  first_bit = index * bits
  word = packed[first_bit / 8..].load_le64_padded()
  u16((word >> (first_bit % 8)) & mask(bits))
}

// The code's bits have to be zero beforehand.
fn put_code(edit packed: [u8], bits: Bits, index: Size, code: u16) {
  proved require code < 1 << bits and (index + 1) * bits <= 8 * packed.size

  claim never panics
  claim every place in 0..8 * packed.size {
    bit_at(packed, place)
      == (bit_at(old packed, place)
        or (place < (index + 1) * bits and has_bit(code, place - index * bits)))
  } by {
    bit_of_shifted_code(
      byte_at(old packed, place / 8),
      code,
      bits,
      index * bits % 8,
      place / 8 - index * bits / 8,
      place % 8,
    )
  }

  first_bit = index * bits
  shifted = u32(code) << (first_bit % 8)
  for byte in 0..(first_bit % 8 + bits).ceil_div(8) {
    invariant every at, was in old packed {
      packed[at]
        == if 0 <= at - first_bit / 8 < byte {
          was | u8.wrap(shifted >> (8 * (at - first_bit / 8)))
        } else {
          was
        }
    }

    packed[first_bit / 8 + byte] |= u8.wrap(shifted >> (8 * byte))
  }
}

simd fn put_groups(codes: [u16], bits: Bits, edit packed: [u8]) {
  proved require groups_fit(codes, bits, packed) and every code in codes { code < 1 << bits }

  claim never panics
  claim is_packed(codes, bits, packed, codes.size * bits)

  simd512.enable()
  with_constant(bits, width => put_groups_of(codes, width, edit packed))
}

inline fn put_groups_of(codes: [u16], width: Bits, edit packed: [u8]) {
  proved require groups_fit(codes, width, packed) and every code in codes { code < 1 << width }

  claim never panics
  claim is_packed(codes, width, packed, codes.size * width)

  for group in 0..codes.size / group_size {
    spec before = packed
    put_group(codes.chunk(group, group_size), width, edit packed.chunk(group, 4 * width))
    proof pieces_join(
      codes,
      width,
      before,
      packed,
      group * group_size,
      (group + 1) * group_size,
      (group + 1) * 4 * width,
    )
  }
}

spec fn groups_fit(codes: [u16], bits: Bits, packed: [u8]) -> Bool {
  codes.size % group_size == 0 and codes.size * bits <= 8 * packed.size
}

simd fn get_groups(packed: [u8], bits: Bits, edit codes: [u16]) {
  proved require groups_fit(codes, bits, packed)

  claim never panics
  claim every i, code in codes { code == code_in(packed, bits, i) }

  simd512.enable()
  with_constant(bits, width => get_groups_of(packed, width, edit codes))
}

inline fn get_groups_of(packed: [u8], width: Bits, edit codes: [u16]) {
  proved require groups_fit(codes, width, packed)

  claim never panics
  claim every i, code in codes { code == code_in(packed, width, i) }

  for group in 0..codes.size / group_size {
    packed.prefetch(4 * width * group + 2048)
    get_group(packed.chunk(group, 4 * width), width, edit codes.chunk(group, group_size))
    prove every i in group * group_size..(group + 1) * group_size {
      codes[i] == code_in(packed, width, i)
    } by {
      slice_has_the_code(
        packed,
        width,
        group * group_size,
        (group + 1) * 4 * width,
        i - group * group_size,
      )
    }
  }
}

// Joins the codes in pairs, and then in fours. A four starts on a byte or halfway through one, so
// each half of a packed byte comes from a single four.
inline fn put_group(codes: [u16], bits: Bits, edit packed: [u8]) {
  require codes.size == group_size, packed.size == 4 * bits

  proved require every code in codes { code < 1 << bits }

  claim never panics
  claim is_packed(codes, bits, packed, group_size * bits)

  var pairs = [u32(0); 16], fours = [u64(0); 8], bytes = [u8(0); 64], joined = [u8(0); 64]
  for k in 0..16 {
    pairs[k] = u32(codes[2 * k]) | (u32(codes[2 * k + 1]) <<% bits)
  }

  for k in 0..8 {
    invariant every done in 0..k { fours[done] == four_at(codes, bits, done) }

    four = u64(pairs[2 * k]) | (u64(pairs[2 * k + 1]) <<% (2 * bits))
    fours[k] = four <<% (4 * k * bits % 8)
  }

  for k in 0..64 { bytes[k] = u8.wrap(fours[k / 8] >> (k % 8 * 8)) }
  for k in 0..64 {
    joined[k] = bytes[source_of(2 * k, bits)] | bytes[source_of(2 * k + 1, bits)]
  }

  for k in 0..4 * bits { packed[k] = joined[k] }
  prove every place in 0..group_size * bits {
    bit_at(packed, place) == bit_of_codes(codes, bits, place)
  } by {
    source_has_the_bit(codes, bits, place / 8 * 2, place)
    source_has_the_bit(codes, bits, place / 8 * 2 + 1, place)
  }
}

// Returns which byte of the fours has the given half of a packed byte.
inline fn source_of(half: Int, bits: Bits) -> Int {
  claim if 0 <= half < 128 { 0 <= result < 64 }

  four = min(half / bits, 7)
  min(8 * four + half / 2 - four * bits / 2, 63)
}

inline fn get_group(packed: [u8], bits: Bits, edit codes: [u16]) {
  require codes.size == group_size, packed.size == 4 * bits

  claim never panics
  claim every i, code in codes { code == code_in(packed, bits, i) }

  var bytes = [u8(0); 64], row = [u16(0); group_size]
  for k in 0..4 * bits { bytes[k] = packed[k] }
  for k in 0..group_size {
    invariant every i in 0..k { row[i] == code_in(packed, bits, i) }

    (at, shift) = (k * bits / 8, k * bits % 8)
    low = (u16(bytes[at]) | (u16(bytes[at + 1]) << 8)) >> shift

    // Only at these widths does a code ever reach a third byte.
    high = if bits == 11 or 13 <= bits <= 15 {
      (u16(bytes[at + 2]) << 8) <<% (8 - shift)
    } else {
      0
    }

    row[k] = (low | high) & u16(mask(bits))
    prove row[k] == field_of(bytes[at], bytes[at + 1], byte_at(bytes, at + 2), shift, bits) by bits
  }

  for k in 0..group_size { codes[k] = row[k] }
}

inline fn mask(bits: Bits) -> u64 { (u64(1) << bits) - 1 }

// Compiles a copy of `run` for each width, in which the shifts and masks are constants.
inline fn with_constant(bits: Bits, run: fn(Bits)) {
  match bits {
    1 => run(1)
    2 => run(2)
    3 => run(3)
    4 => run(4)
    5 => run(5)
    6 => run(6)
    7 => run(7)
    8 => run(8)
    9 => run(9)
    10 => run(10)
    11 => run(11)
    12 => run(12)
    13 => run(13)
    14 => run(14)
    15 => run(15)
    else => run(16)
  }
}
