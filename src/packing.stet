// Packs codes of any width into bytes, and back, looking each one up in a table on the way.
//
// Code i takes the bits from i * bits on, lowest bit first. The last byte is padded with zeros.

import ./histogram { value_count }

pub type Bits = Int where 1 <= it <= 16

// Eight codes always fill a whole number of bytes, which is their width in bits.
const group_size = 8

// A group is loaded or stored as two 64-bit words, however narrow it is.
const group_reach = 16

pub fn packed_size(count: Size, bits: Bits) -> Int { (count * bits + 7) / 8 }

// Packs `codes[value]` for each value. Those have to fit the width.
pub fn pack(codes: [u16], bits: Bits, values: [u16], edit packed: [u8]) {
  require codes.size == value_count, packed.size == packed_size(values.size, bits)

  groups = quick_groups(values.size, bits)
  with_constant(bits, width => pack_groups(codes, width, groups, values, edit packed))

  packed[groups * bits..].fill(0)
  for index in groups * group_size..values.size {
    put_code(edit packed, bits, index, codes[values[index]])
  }
}

// Fills `values` with `levels[code]` for each code. Stops at a code that has no level, and returns
// its index.
pub fn unpack(levels: [u16], bits: Bits, packed: [u8], edit values: [u16]) -> Int? {
  require packed.size == packed_size(values.size, bits)

  groups = quick_groups(values.size, bits)
  var done = 0
  with_constant(bits, width => {
    done = unpack_groups(levels, width, groups, packed, edit values)
  })

  for index in done * group_size..values.size {
    values[index] = levels.get(code_at(packed, bits, index)) else return index
  }

  none
}

pub fn code_at(packed: [u8], bits: Bits, index: Size) -> u16 {
  require (index + 1) * bits <= packed.size * 8

  first_bit = index * bits
  word = packed[first_bit / 8..].load_le64_padded()
  u16((word >> (first_bit % 8)) & mask(bits))
}

// The code's bits have to be zero beforehand.
fn put_code(edit packed: [u8], bits: Bits, index: Size, code: u16) {
  first_bit = index * bits
  shifted = u32(code) << (first_bit % 8)
  for byte in 0..(first_bit % 8 + bits).ceil_div(8) {
    packed[first_bit / 8 + byte] |= u8.wrap(shifted >> (8 * byte))
  }
}

// How many groups are far enough from the end to be loaded or stored whole.
fn quick_groups(count: Size, bits: Bits) -> Size { max(count * bits / 8 - group_reach, 0) / bits }

inline fn pack_groups(codes: [u16], bits: Bits, groups: Size, values: [u16], edit packed: [u8]) {
  require codes.size == value_count

  half = 4 * bits
  for group in 0..groups {
    from = values[group * group_size..][..group_size]
    var low = u64(0), high = u64(0)
    for k in 0..4 {
      low |= u64(codes[from[k]]) << (k * bits)
      high |= u64(codes[from[k + 4]]) << (k * bits)
    }

    // What's stored beyond the group's own bytes is overwritten by the next.
    edit to = packed[group * bits..][..group_reach]
    to.store_le64(0, if half < 64 { low | (high <<% half) } else { low })
    if bits > 8 { to.store_le64(8, high >> (64 - half)) }
  }
}

// Returns how many groups it finished before any that has a code with no level.
inline fn unpack_groups(
  levels: [u16],
  bits: Bits,
  groups: Size,
  packed: [u8],
  edit values: [u16],
) -> Size {
  half = 4 * bits
  for group in 0..groups {
    from = packed[group * bits..][..group_reach]
    low = from.load_le64(0)
    high = from.load_le64(half / 8) >> (half % 8)

    edit to = values[group * group_size..][..group_size]
    for k in 0..4 {
      to[k] = levels.get(Int((low >> (k * bits)) & mask(bits))) else return group
      to[k + 4] = levels.get(Int((high >> (k * bits)) & mask(bits))) else return group
    }
  }

  groups
}

inline fn mask(bits: Bits) -> u64 { (u64(1) << bits) - 1 }

// Compiles a copy of `run` for each width, in which the shifts and masks are constants.
inline fn with_constant(bits: Bits, run: fn(Bits)) {
  match bits {
    1 => run(1)
    2 => run(2)
    3 => run(3)
    4 => run(4)
    5 => run(5)
    6 => run(6)
    7 => run(7)
    8 => run(8)
    9 => run(9)
    10 => run(10)
    11 => run(11)
    12 => run(12)
    13 => run(13)
    14 => run(14)
    15 => run(15)
    else => run(16)
  }
}
