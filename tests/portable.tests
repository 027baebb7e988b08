import codec
import compand { Bits, Cap, Histogram, Table, design }
import crc

fn example() -> List<u8> {
  design(Histogram.of([0, 1, 2, 2, 100, 104]), 1, cap: Cap { max_error: 300 }).to_bytes()
}

// These bytes were made from the documented layout, by Python's struct and zlib.
test "the format doesn't change" {
  fields = [
    "434d5044", "01", "01", "0200", "02000000", "2c010000", "0600000000000000",
    "0b000000000000000000000000000000", "01006600", "1cefee54",
  ]
  expect codec.hex(example()) == fields.join("")
  expect Table.from_bytes(example()).levels() == [1, 102]
}

test "a saved table loads as the same table" (values: List<u16>, bits: Bits, max_error: u16?) {
  sample = Histogram.of(values + [7])
  cap = max_error.map(limit => Cap { max_error: limit })
  table = design(sample, bits, cap: cap) catch :too_few_bits(_) { design(sample, 16, cap: cap) }
  expect Table.from_bytes(table.to_bytes()) == table
}

test "an error of more than 64 bits is saved whole" {
  var sample = Histogram.new()
  sample.add_count(65_535, 1 << 46)
  table = design(sample, 1, reserved: [0, 1])
  expect table.sample_fit.squared_error == (i128(65_534) * 65_534) << 46
  expect Table.from_bytes(table.to_bytes()) == table
}

test "a flipped bit, a missing byte or an extra one is refused" {
  saved = example()
  for bit in 0..saved.size * 8 {
    var bytes = copy saved
    bytes[bit / 8] ^= u8(1) << (bit % 8)
    match bit / 8 {
      0..=3 => expect Table.from_bytes(bytes) fails :not_a_table
      4 => expect Table.from_bytes(bytes) fails :unknown_version(_)
      else => expect Table.from_bytes(bytes) fails :damaged
    }
  }

  for size in 4..saved.size { expect Table.from_bytes(saved[..size]) fails :damaged }
  expect Table.from_bytes(saved + [0]) fails :damaged
  expect Table.from_bytes([]) fails :not_a_table
}

test "an impossible table is refused, even with the right checksum" {
  (offset, byte) = each(
    (5, 0),     // no bits
    (5, 17),    // too many bits
    (5, 1),     // too few bits for the levels
    (6, 2),     // a worst error that's more than the whole error
    (12, 0),    // a cap that the sample missed
    (14, 1),    // a cap that isn't sixteen bits
    (16, 0),    // an empty sample
    (23, 1),    // a sample that's too large
    (24, 6),    // more error than the worst allows
    (39, 128),  // an error that would look negative
    (42, 1),    // a level that doesn't rise
  )

  var bytes = design(Histogram.of([0, 1, 50, 100, 150]), 2, cap: Cap { max_error: 9 }).to_bytes()
  bytes.truncate(bytes.size - 4)
  bytes[offset] = u8(byte)
  bytes.put_le32(crc.crc32(0, bytes))
  expect Table.from_bytes(bytes) fails :damaged
}
