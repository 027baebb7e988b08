import compand { Bits, Histogram, OutOfRange, Table, design }
import random
import ./helpers {
  as_version_1, capped_clusters, round_trip, scattered, two_clusters, version_1_clusters,
  with_checksum,
}
import ./plain_blocks { BlockCase }

const within_ten: List<u16> = [100, 100, 111, 89, 550, 989, 1000, 1000, 1011, 0, 65_535]

test "outliers come back exactly, and the rest are rounded" {
  expect round_trip(capped_clusters(), scattered) == (within_ten, 7)
  expect capped_clusters().pack_block(within_ten) == capped_clusters().pack_block(scattered)
  expect round_trip(capped_clusters(), []) == ([], 0)
}

test "a value just at the limit isn't an outlier" {
  var expected: List<u16> = [100, 100, 100, 100, 100, 1000, 1000, 1000, 1000, 100, 1000]
  expect round_trip(two_clusters(), scattered) == (expected, 0)
  expected[10] = 65_535
  expect round_trip(capped_clusters(), scattered, 450) == (expected, 1)
  expected[4] = 550
  expect round_trip(capped_clusters(), scattered, 449) == (expected, 2)
  expect round_trip(capped_clusters(), scattered, 0) == (scattered, 11)
}

test "among many outliers, a value is still rounded" {
  expect round_trip(capped_clusters(), [u16(90), 5000].repeat(50_000))
    == ([u16(100), 5000].repeat(50_000), 50_000)
}

test "any table with the same width and levels reads a block" {
  bytes = capped_clusters().pack_block(scattered)
  for table in [Table.from_bytes(version_1_clusters()), two_clusters()] {
    block = table.open_block(bytes)
    expect block.read_all() == within_ten and block.limit == 10
  }
}

test "a version 1 table's cap is a block's default limit" {
  table = Table.from_bytes(as_version_1(capped_clusters()))
  block = table.open_block(table.pack_block([90, 111]))
  expect block.limit == 10 and block.read_all() == [100, 111] and block.outlier_count == 1
}

test "a read is refused just if it goes outside the block" {
  table = capped_clusters()
  block = table.open_block(table.pack_block(scattered))
  expect block.value_at(4) == 550
  expect block.read_run(5, 3) == [989, 1000, 1000] and block.read_run(11, 0).is_empty()
  for index in [11, -1, Int.max_value()] { expect block.value_at(index) fails OutOfRange {} }
  for (start, count) in [
    (10, 2),
    (12, 0),
    (-1, 1),
    (1, -1),
    (1, Int.max_value()),
    (Int.min_value(), 0),
  ] {
    expect block.read_run(start, count) fails OutOfRange {}
  }

  var buffer = [u16(7), 7]
  expect block.read_into(10, edit buffer) fails OutOfRange {}
  expect buffer == [7, 7]
}

test "any part of a block reads as the plain version says" {
  (bits, is_marked) = (each(1..=16), each(false, true))
  var rng = random.new(bits)
  for count in [1, 9, 40, 64, 200, 1025, 2151].repeat(2) {
    case = BlockCase.draw(edit rng, bits, count, is_marked)
    block = case.table.open_block(case.plain_block())
    expected = case.decoded()
    expect block.read_all() == expected
    for _ in 0..20 {
      start = rng.below(count)
      var run = List.filled(min(rng.below(2 << rng.below(11)), count - start), u16(7))
      block.read_into(start, edit run)
      expect run == expected[start..start + run.size] and block.read_run(start, run.size) == run
      expect block.value_at(start) == expected[start]
    }
  }
}

test "a block keeps its limit, its order, its marker and its reserved values" (
  sample: List<u16>,
  fresh: List<u16>,
  reserved: [u16; 2],
  bits: Bits,
  limit: u16,
  marker: u16,
) {
  table = design(Histogram.of(sample + [1000]), bits, reserved)
  values = (sample + fresh + reserved + List.filled(each(0, 1), marker)).sorted()
  chosen: u16? = each(none, marker, table.round(marker), reserved[0])
  bytes = table.pack_block(values, limit, chosen)
  decoded = table.open_block(bytes).read_all()
  expect decoded.is_sorted() and table.pack_block(decoded, limit, chosen) == bytes
  for i, value in values {
    expect (Int(decoded[i]) - value).abs() <= if reserved.has(value) { 0 } else { limit }
    expect (decoded[i] == chosen) == (value == chosen)
  }
}

test "a forgery that opens is just what its values pack as" {
  (bits, is_marked) = (each(1, 3, 8, 13, 16), each(false, true))
  var rng = random.new(bits), opened = 0
  for _ in 0..6 {
    case = BlockCase.draw(edit rng, bits, rng.between(1, 30), is_marked)
    saved = case.plain_block()
    for bit in 0..8 * (saved.size - 4) {
      var changed = copy saved[..saved.size - 4]
      changed[bit / 8] ^= u8(1) << (bit % 8)
      bytes = with_checksum(changed)
      block = case.table.open_block(bytes) catch _ { continue }
      expect case.table.pack_block(block.read_all(), block.limit, block.marker) == bytes
      opened += 1
    }
  }

  expect opened > 0
}
