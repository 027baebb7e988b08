part of packing

spec fn bit_at(packed: [u8], place: Int) -> Bool { has_bit(byte_at(packed, place / 8), place % 8) }

proof fn bits_of_field(low: u8, middle: u8, high: u8, shift: Int, bits: Bits, bit: Int) {
  require 0 <= shift < 8, 0 <= bit < 16

  spec byte = if shift + bit < 8 { low } else if shift + bit < 16 { middle } else { high }
  claim has_bit(field_of(low, middle, high, shift, bits), bit)
    == (bit < bits and has_bit(byte, (shift + bit) % 8)) by bits
}

proof fn bits_of_code(packed: [u8], bits: Bits, index: Int) {
  require index >= 0

  spec at = index * bits / 8
  claim every bit in 0..16 {
    has_bit(code_in(packed, bits, index), bit)
      == (bit < bits and bit_at(packed, index * bits + bit))
  } by {
    bits_of_field(
      byte_at(packed, at),
      byte_at(packed, at + 1),
      byte_at(packed, at + 2),
      index * bits % 8,
      bits,
      bit,
    )
  }
}

proof fn same_bits_are_equal(a: u16, b: u16) {
  require every bit in 0..16 { has_bit(a, bit) == has_bit(b, bit) }

  claim a == b by bits
}

// Every eighth code starts on a byte, so packed data can be cut there.
proof fn slice_has_the_code(packed: [u8], bits: Bits, skipped: Int, end: Int, index: Int) {
  require skipped >= 0, skipped % 8 == 0, index >= 0
  require (skipped + index + 1) * bits <= 8 * end, end <= packed.size

  spec slice = packed[skipped / 8 * bits..end]
  claim code_in(slice, bits, index) == code_in(packed, bits, skipped + index)

  bits_of_code(slice, bits, index)
  bits_of_code(packed, bits, skipped + index)
  prove (skipped + index) * bits == 8 * (skipped / 8 * bits) + index * bits
  prove every bit in 0..bits {
    bit_at(slice, index * bits + bit) == bit_at(packed, (skipped + index) * bits + bit)
  }

  same_bits_are_equal(code_in(slice, bits, index), code_in(packed, bits, skipped + index))
}
