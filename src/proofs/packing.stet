part of packing

proof fn bits_of_code(packed: [u8], bits: Bits, index: Int) {
  require index >= 0

  claim every bit in 0..16 {
    has_bit(code_in(packed, bits, index), bit)
      == (bit < bits and bit_at(packed, index * bits + bit))
  }
}

// Every eighth code starts on a byte, so packed data can be cut there.
proof fn slice_has_the_code(packed: [u8], bits: Bits, skipped: Int, end: Int, index: Int) {
  require skipped >= 0, skipped % 8 == 0, index >= 0
  require (skipped + index + 1) * bits <= 8 * end, end <= packed.size

  spec slice = packed[skipped / 8 * bits..end]
  claim code_in(slice, bits, index) == code_in(packed, bits, skipped + index)

  bits_of_code(slice, bits, index)
}

proof fn place_is_in_code(bits: Bits, index: Int, place: Int) {
  require index >= 0, index * bits <= place < (index + 1) * bits

  claim place / bits == index and place % bits == place - index * bits
}

// Packing some more codes, from a byte's start on, extends what has been packed.
proof fn pieces_join(
  codes: [u16],
  bits: Bits,
  before: [u8],
  after: [u8],
  start: Int,
  end: Int,
  end_byte: Int,
) {
  spec start_byte = start / 8 * bits

  require 0 <= start <= end <= codes.size, start % 8 == 0
  require start_byte <= end_byte <= after.size,
    end * bits <= 8 * end_byte,
    before.size == after.size
  require is_packed(codes, bits, before, start * bits), after[..start_byte] == before[..start_byte]
  require is_packed(codes[start..end], bits, after[start_byte..end_byte], (end - start) * bits)

  claim is_packed(codes, bits, after, end * bits)

  prove every place in start * bits..end * bits {
    bit_at(after, place) == bit_of_codes(codes, bits, place)
  } by {
    spec inner = place - start * bits
    place_is_in_code(bits, start + inner / bits, place)
  }
}

spec fn joined_four(a: u16, b: u16, c: u16, d: u16, bits: Bits) -> u64 {
  u64(u32(a) | (u32(b) <<% bits)) | (u64(u32(c) | (u32(d) <<% bits)) <<% (2 * bits))
}

proof fn bit_of_joined_four(a: u16, b: u16, c: u16, d: u16, bits: Bits, shift: Int, bit: Int) {
  require a < 1 << bits, b < 1 << bits, c < 1 << bits, d < 1 << bits
  require shift == 0 or shift == 4, 0 <= bit < 64

  spec at = bit - shift
  claim has_bit(joined_four(a, b, c, d, bits) <<% shift, bit)
    == if at < bits {
      has_bit(a, at)
    } else if at < 2 * bits {
      has_bit(b, at - bits)
    } else if at < 3 * bits {
      has_bit(c, at - 2 * bits)
    } else {
      at < 4 * bits and has_bit(d, at - 3 * bits)
    } by bits
}

spec fn four_at(codes: [u16], bits: Bits, k: Int) -> u64 {
  require codes.size == group_size, 0 <= k < 8

  joined_four(codes[4 * k], codes[4 * k + 1], codes[4 * k + 2], codes[4 * k + 3], bits)
    <<% (4 * k * bits % 8)
}

// The source for half of a packed byte has all of that half's bits, and no wrong ones.
proof fn source_has_the_bit(codes: [u16], bits: Bits, half: Int, place: Int) {
  require codes.size == group_size, every code in codes { code < 1 << bits }
  require 0 <= half < 8 * bits, place >= 0, place / 8 == half / 2

  spec source = source_of(half, bits)
  spec is_set = has_bit(u8.wrap(four_at(codes, bits, source / 8) >> (source % 8 * 8)), place % 8)
  claim if is_set or place / 4 == half { is_set == bit_of_codes(codes, bits, place) }

  spec k = half / bits
  spec byte = half / 2 - k * bits / 2
  prove 0 <= k < 8 and 0 <= byte < 8 and source == 8 * k + byte
  bit_of_byte(four_at(codes, bits, k), byte, place % 8)
  bit_of_four(codes, bits, k, 8 * byte + place % 8, place)
}

proof fn bit_of_byte(word: u64, byte: Int, bit: Int) {
  require 0 <= byte < 8, 0 <= bit < 8

  claim has_bit(u8.wrap(word >> (byte * 8)), bit) == has_bit(word, 8 * byte + bit) by bits
}

proof fn bit_of_four(codes: [u16], bits: Bits, k: Int, bit: Int, place: Int) {
  require codes.size == group_size, every code in codes { code < 1 << bits }
  require 0 <= k < 8, 0 <= bit < 64, bit - 4 * k * bits % 8 == place - 4 * k * bits

  spec is_inside = 4 * k * bits <= place < 4 * (k + 1) * bits
  claim has_bit(four_at(codes, bits, k), bit) == (is_inside and bit_of_codes(codes, bits, place))

  spec (a, b, c, d) = (codes[4 * k], codes[4 * k + 1], codes[4 * k + 2], codes[4 * k + 3])
  bit_of_joined_four(a, b, c, d, bits, 4 * k * bits % 8, bit)
}

pub proof fn packed_code_reads_back(codes: [u16], bits: Bits, packed: [u8], index: Int) {
  require is_packed(codes, bits, packed, 8 * packed.size), codes.size * bits <= 8 * packed.size
  require 0 <= index < codes.size, codes[index] < 1 << bits

  claim code_in(packed, bits, index) == codes[index]

  bits_of_code(packed, bits, index)
  prove every bit in 0..bits {
    bit_at(packed, index * bits + bit) == has_bit(codes[index], bit)
  }
}

pub proof fn codes_decide_the_bytes(codes: [u16], bits: Bits, a: [u8], b: [u8]) {
  require a.size == b.size,
    is_packed(codes, bits, a, 8 * a.size),
    is_packed(codes, bits, b, 8 * b.size)

  claim a == b

  prove every at in 0..a.size { a[at] == b[at] } by {
    prove every bit in 0..8 { has_bit(a[at], bit) == has_bit(b[at], bit) } by {
      prove bit_at(a, 8 * at + bit) == bit_at(b, 8 * at + bit)
    }
  }
}

proof fn bit_of_shifted_code(was: u8, code: u16, bits: Bits, shift: Int, byte: Int, bit: Int) {
  require code < 1 << bits, 0 <= shift < 8, 0 <= bit < 8

  spec at = 8 * byte + bit - shift
  claim if 0 <= byte < 3 {
    has_bit(was | u8.wrap((u32(code) << shift) >> (8 * byte)), bit)
      == (has_bit(was, bit) or (at < bits and has_bit(code, at)))
  } by bits
}

proof fn padding_is_in_the_last_byte(packed: [u8], bits: Bits, count: Size) {
  require packed.size == packed_size(count, bits)

  spec used = count * bits % 8
  claim has_zero_padding(packed, bits, count) == (used == 0 or packed[packed.size - 1] >> used == 0)

  if used > 0 {
    spec last = packed.size - 1
    prove every bit in used..8 { has_bit(packed[last], bit) == bit_at(packed, 8 * last + bit) }
  }
}

// Data is what some codes pack as just when they read back from it, and its padding is zeros.
pub proof fn reading_back_shows_the_packing(codes: [u16], bits: Bits, packed: [u8], count: Size) {
  require codes.size == count, packed.size == packed_size(count, bits)
  require every code in codes { code < 1 << bits }

  spec reads_back = has_zero_padding(packed, bits, count)
    and every i, code in codes { code_in(packed, bits, i) == code }
  claim is_packed(codes, bits, packed, 8 * packed.size) == reads_back

  if is_packed(codes, bits, packed, 8 * packed.size) {
    prove every i, code in codes { code_in(packed, bits, i) == code } by {
      packed_code_reads_back(codes, bits, packed, i)
    }
  }
}
