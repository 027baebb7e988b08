import compand { Bits, Histogram, Table, design }
import random
import ./helpers { two_clusters }

// Follows the layout one bit at a time.
fn plain_pack(codes: [u16], bits: Bits) -> List<u8> {
  var packed = List<u8>()
  for bit in 0..codes.size * bits {
    if bit % 8 == 0 { packed.push(0) }
    if (codes[bit / bits] >> (bit % bits)) & 1 == 1 { packed[bit / 8] |= u8(1) << (bit % 8) }
  }

  packed
}

fn even_table(bits: Bits, level_count: Int) -> Table {
  design(Histogram.of(List.filled_by(level_count, code => u16(code << (16 - bits)))), bits)
}

test "the layout, worked by hand" {
  table = design(Histogram.of([0, 10, 20, 30, 40, 50, 60]), 3)
  expect table.pack([61, 9, 40]) == [0b00_001_110, 0b1]
  expect table.unpack([0b00_001_110, 0b1], 3) == [60, 10, 40]
}

// The lengths cover whole and partial groups, rows and batches.
test "every width and length matches the plain packer, and packs again to the same bytes" {
  bits = each(1..=16)
  table = even_table(bits, 1 << bits)
  var rng = random.new(bits)
  for count in List.filled_by(171, i => i) + [1023, 1024, 1025, 2048 + 96 + 7] {
    values = List.filled_by(count, _ => u16.wrap(rng.next()))
    packed = table.pack(values)
    expect packed == plain_pack(values.map(value => table.encode(value)), bits)

    decoded = table.unpack(packed, count)
    expect decoded == values.map(value => table.round(value))
    expect List.filled_by(count, index => table.value_at(packed, index)) == decoded

    var reused = List.filled(packed.size, u8(0xff))
    table.pack_into(decoded, edit reused)
    expect reused == packed
  }
}

test "packed data keeps its order and its reserved values" (
  sample: List<u16>,
  fresh: List<u16>,
  reserved: [u16; 2],
  bits: Bits,
) {
  table = design(Histogram.of(sample + [1000]), bits, reserved)
  values = (sample + fresh + reserved).sorted()
  packed = table.pack(values)
  decoded = table.unpack(packed, values.size)
  expect decoded.is_sorted() and table.pack(decoded) == packed
  for i, value in values {
    if reserved.has(value) { expect decoded[i] == value }
  }
}

test "the first unused code is reported, wherever it is" {
  bits = each(1..=16)
  unused = u16((1 << bits) - 1)
  table = even_table(bits, unused)
  for index in 0..170 {
    var codes = List.filled(170, unused - 1)
    codes[index] = unused
    codes[min(index + 3, 169)] = unused
    packed = plain_pack(codes, bits)
    expect table.unpack(packed, 170) fails :unused_code(found) and found == index
    expect table.value_at(packed, index) fails :unused_code(at) and at == index
  }
}

test "an unused code in a later batch is reported, after the values before it" {
  bits = each(3, 8, 12)
  index = each(1024, 2047, 2099)
  unused = u16((1 << bits) - 1)
  table = even_table(bits, unused)
  var codes = List.filled(2100, unused - 1), values = List.filled(2100, u16(0))
  codes[index] = unused
  expect table.unpack_into(plain_pack(codes, bits), edit values) fails :unused_code(found)
    and found == index
  expect values[..index].all(value => table.decode(unused - 1) == value)
}

test "packed data of the wrong size is refused" {
  table = even_table(4, 16)
  var values = [u16(0); 3]
  expect table.unpack([1], 3) fails :wrong_size
  expect table.unpack([1, 2, 3], 3) fails :wrong_size
  expect table.unpack([1], 1 << 56) fails :wrong_size
  expect table.unpack_into([1], edit values) fails :wrong_size
  expect table.value_at([1], 2) fails :wrong_size
  expect two_clusters().unpack([0], 9) fails problem
    and "{problem}" == "the packed data is the wrong size for the values that were asked for"
}

test "signed audio keeps its silence and its peaks" {
  audio: List<i16> = [-32_768, -3, 0, 1, 900, 902, 32_767]
  values = audio.map(compand.from_signed)
  table = design(Histogram.of(values), 2, reserved: [compand.from_signed(0)])
  decoded = table.unpack(table.pack(values), values.size).map(compand.to_signed)
  expect decoded == [-32_768, 0, 0, 0, 901, 901, 32_767]
}
