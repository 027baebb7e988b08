// Packs values as bare data, which is just their codes, and reads them back.
part of tables

// `unused_code` has the index of the first value whose code isn't in the table.
pub type UnpackError = wrong_size | unused_code(Int)

pub UnpackError is Shown {
  fn text(self) -> Text {
    match self {
      :wrong_size => "the packed data is the wrong size for the values that were asked for"
      :unused_code(index) => "value {index} has a code that isn't in the table"
    }
  }
}

// Returns how many bytes `count` values take when they're packed.
pub fn Table.packed_size(self, count: Size) -> Int { packing.packed_size(count, @bits) }

// Whether `packed` is just the values' codes, laid out as README.md says.
pub spec fn Table.packs_as(self, values: [u16], packed: [u8]) -> Bool {
  packed.size == (values.size * @bits).ceil_div(8)
    and packing.is_packed(values.map(value => @encode(value)), @bits, packed, 8 * packed.size)
}

pub fn Table.pack(self, values: [u16]) -> List<u8> {
  claim never panics
  claim @packs_as(values, result)

  var packed = List.filled(@packed_size(values.size), u8(0))
  @pack_into(values, edit packed)
  packed
}

// Like `pack`, but overwrites a buffer of the caller's.
pub fn Table.pack_into(self, values: [u16], edit packed: [u8]) {
  require packed.size == @packed_size(values.size)

  claim never panics
  claim @packs_as(values, packed)

  packing.pack(@codebook, @bits, values, edit packed)
}

// The level of the code at an index of packed data, or none if the table doesn't use that code.
pub spec fn Table.level_at(self, packed: [u8], index: Int) -> u16? {
  require index >= 0

  @decode(packing.code_in(packed, @bits, index))
}

// Whether this is the first thing that's wrong with data that should hold `count` values.
pub spec fn Table.is_first_fault(self, problem: UnpackError, packed: [u8], count: Size) -> Bool {
  match problem {
    :wrong_size => packed.size != @packed_size(count)
    :unused_code(index) => packed.size == @packed_size(count)
      and 0 <= index < count
      and @level_at(packed, index) is none
      and every i in 0..index { @level_at(packed, i) is not none }
  }
}

// Packed data doesn't say how many values it holds, so the caller has to.
pub fn Table.unpack(self, packed: [u8], count: Size) -> List<u16> fails UnpackError {
  claim never panics
  claim if succeeds {
    packed.size == @packed_size(count)
      and result.size == count
      and every i, value in result { @level_at(packed, i) == value }
  }

  claim if fails problem { @is_first_fault(problem, packed, count) }

  // This comes first, so that a wrong count can't fill the caller's memory.
  if packed.size != @packed_size(count) { fail :wrong_size }
  var values = List.filled(count, u16(0))
  @unpack_into(packed, edit values)
  values
}

// Like `unpack`, but overwrites a buffer of the caller's. After `unused_code`, it's partly written.
pub fn Table.unpack_into(self, packed: [u8], edit values: [u16]) fails UnpackError {
  claim never panics
  claim if succeeds {
    packed.size == @packed_size(values.size)
      and every i, value in values { @level_at(packed, i) == value }
  }

  claim if fails problem { @is_first_fault(problem, packed, values.size) }

  if packed.size != @packed_size(values.size) { fail :wrong_size }
  if packing.unpack(@codebook, @bits, packed, edit values) is some(index) {
    fail :unused_code(index)
  }
}

// Decodes one value, without unpacking the rest.
pub fn Table.value_at(self, packed: [u8], index: Size) -> u16 fails UnpackError {
  claim never panics
  claim succeeds
    == ((index + 1) * @bits <= packed.size * 8 and @level_at(packed, index) is not none)
  claim if succeeds { @level_at(packed, index) == result }
  claim (fails :wrong_size) == ((index + 1) * @bits > packed.size * 8)
  claim if fails :unused_code(at) { at == index }

  if (index + 1) * @bits > packed.size * 8 { fail :wrong_size }
  @decode(packing.code_at(packed, @bits, index)) else fail :unused_code(index)
}
