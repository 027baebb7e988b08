import compand { Bits, Cap, Histogram, Span, Table, design }
import ./helpers { as_version_1, bytes_of, cluster_sample, forged }

fn example() -> Table {
  design(Histogram.of([0, 1, 2, 2, 100, 104]), 1, cap: Cap { max_error: 300 })
}

fn constrained_example() -> Table {
  cap = Cap { max_error: 300, covering: Span { low: 3, high: 260 } }
  design(Histogram.of([0, 1, 2, 2, 100, 104]), 1, [100, 0], cap)
}

// These bytes were made from the documented layout, by Python's struct and zlib.
test "the format doesn't change" {
  plain = bytes_of([
    "434d5044", "02", "01", "0200", "02000000", "2c010000", "0600000000000000",
    "0b000000000000000000000000000000", "01006600", "00000000", "ffff0000", "72394c7c",
  ])
  constrained = bytes_of([
    "434d5044", "02", "01", "0400", "02000000", "2c010000", "0600000000000000",
    "19000000000000000000000000000000", "00006400", "02000000", "03000401", "00006400", "c12ac07b",
  ])
  expect example().to_bytes() == plain and Table.from_bytes(plain).levels() == [1, 102]
  expect constrained_example().to_bytes() == constrained
  expect Table.from_bytes(constrained) == constrained_example()
}

test "a version 1 table still loads, and saves as the same bytes" {
  saved = bytes_of([
    "434d5044", "01", "01", "0200", "02000000", "2c010000", "0600000000000000",
    "0b000000000000000000000000000000", "01006600", "1cefee54",
  ])
  table = Table.from_bytes(saved)
  expect table.levels() == [1, 102] and table.max_error == 300
  expect table.sample_fit == example().sample_fit
  expect table.to_bytes() == saved and as_version_1(example()) == saved
}

test "a table tells its constraints, unless it was saved as version 1" {
  sample = Histogram.of([u16(99), 101, 999, 1001].repeat(1000))
  cap = Cap { max_error: 10, covering: Span { low: 995, high: 1005 } }
  table = Table.from_bytes(design(sample, 1, [1000, 100, 1000], cap).to_bytes())
  known: compand.Constraints = try table.constraints
  expect known.reserved == [100, 1000] and known.cap == cap
  expect design(sample, table.bits, known.reserved, known.cap) == table

  free = try design(sample, 1).constraints
  expect free.reserved.is_empty() and free.cap is none
  expect Table.from_bytes(as_version_1(table)).constraints is none
}

test "a saved table loads as the same table" (
  values: List<u16>,
  bits: Bits,
  reserved: List<u16>,
  cap: Cap?,
) {
  sample = Histogram.of(values + [7])
  table = design(sample, bits, reserved, cap) catch :too_few_bits(_) {
    design(sample, 16, reserved, cap)
  }

  expect Table.from_bytes(table.to_bytes()) == table
  expect Table.from_bytes(as_version_1(table)).to_bytes() == as_version_1(table)
}

test "tables with the same levels are equal just when their constraints are" {
  sample = Histogram.of(cluster_sample())
  table = design(sample, 1, reserved: [100, 1000])
  repeated = design(sample, 1, reserved: [1000, 100, 1000])
  expect repeated == table and repeated.to_bytes() == table.to_bytes()
  expect design(sample, 1, reserved: [1000]) != table

  spanned = design(sample, 1, cap: Cap { max_error: 10, covering: Span { low: 990, high: 1010 } })
  expect design(sample, 1, cap: Cap { max_error: 10 }) != spanned
  expect Table.from_bytes(as_version_1(table)) != table
}

test "an error of more than 64 bits is saved whole" {
  var sample = Histogram.new()
  sample.add_count(65_535, 1 << 46)
  table = design(sample, 1, reserved: [0, 1])
  expect table.sample_fit.squared_error == (i128(65_534) * 65_534) << 46
  expect Table.from_bytes(table.to_bytes()) == table
}

test "a flipped bit, a missing byte or an extra one is refused" {
  saved = each(example().to_bytes(), constrained_example().to_bytes(), as_version_1(example()))
  for bit in 0..saved.size * 8 {
    var bytes = copy saved
    bytes[bit / 8] ^= u8(1) << (bit % 8)
    match bit / 8 {
      0..=3 => expect Table.from_bytes(bytes) fails :not_a_table
      4 => expect Table.from_bytes(bytes) fails :unknown_version(_)
      else => expect Table.from_bytes(bytes) fails :damaged
    }
  }

  for size in 4..saved.size { expect Table.from_bytes(saved[..size]) fails :damaged }
  expect Table.from_bytes(saved + [0]) fails :damaged
  expect Table.from_bytes([]) fails :not_a_table
}

test "an impossible table is refused, even with the right checksum" {
  (offset, byte) = each(
    (5, 0),     // no bits
    (5, 17),    // too many bits
    (5, 1),     // too few bits for the levels
    (6, 2),     // a worst error that's more than the whole error
    (12, 0),    // a cap that the sample missed
    (14, 1),    // a cap that isn't sixteen bits
    (16, 0),    // an empty sample
    (23, 1),    // a sample that's too large
    (24, 6),    // more error than the worst allows
    (39, 128),  // an error that would look negative
    (42, 1),    // a level that doesn't rise
  )

  table = design(Histogram.of([0, 1, 50, 100, 150]), 2, cap: Cap { max_error: 9 })
  saved = each(table.to_bytes(), as_version_1(table))
  expect Table.from_bytes(forged(saved, offset, [u8(byte)])) fails :damaged
}

test "impossible constraints are refused, even with the right checksum" {
  saved = constrained_example().to_bytes()
  (offset, hex) = each(
    (4, "01"),         // constraints in version 1
    (12, "ffffffff"),  // a span with no cap
    (12, "9f00"),      // a cap that the end of the span misses
    (42, "6500"),      // a level that has moved off a reserved value
    (44, "01"),        // fewer reserved values than there are
    (44, "03"),        // more reserved values than there are
    (48, "0501"),      // a span that ends before it starts
    (50, "9101"),      // a span that's too long for the cap
    (52, "0100"),      // a reserved value that isn't a level
    (52, "6400"),      // a reserved value that's repeated
    (52, "64000000"),  // reserved values that fall
  )

  expect Table.from_bytes(forged(saved, offset, bytes_of([hex]))) fails :damaged

  // These are the least cap and the longest span that the levels meet.
  expect Table.from_bytes(forged(saved, 12, bytes_of(["a000"]))).max_error == 160
  expect Table.from_bytes(forged(saved, 50, bytes_of(["9001"]))).levels() == [0, 100]
}

test "version 2 needs its constraints, and a later version isn't called damaged" {
  saved = as_version_1(example())
  expect Table.from_bytes(forged(saved, 4, [2])) fails :damaged
  expect Table.from_bytes(forged(saved, 4, [3])) fails problem
    and "{problem}" == "the table's format is version 3, and not 1 or 2"
}
