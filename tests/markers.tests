import codec
import compand { Histogram, design }
import random
import ./helpers { capped_clusters, cluster_sample, round_trip, two_clusters, with_checksum }
import ./plain_blocks { BlockCase }

test "the marker comes back exactly, and its neighbors are still rounded" {
  values: List<u16> = [90, 65_535, 1010, 65_534, 65_535, 0]
  expect round_trip(two_clusters(), values, marker: 65_535)
    == ([100, 65_535, 1000, 1000, 65_535, 100], 2)
  expect round_trip(two_clusters(), values) == ([100, 1000, 1000, 1000, 1000, 100], 0)
}

test "every way of reading gives the marker" {
  bytes = capped_clusters().pack_block([0, 1, 90, 550, 1451, 0], 450, marker: 0)
  for table in [capped_clusters(), two_clusters()] {
    block = table.open_block(bytes)
    expect block.read_all() == [0, 100, 100, 100, 1451, 0] and block.outlier_count == 3
    expect block.value_at(0) == 0 and block.read_run(3, 3) == [100, 1451, 0]
    var buffer = [u16(7), 7]
    block.read_into(4, edit buffer)
    expect buffer == [1451, 0]
  }
}

test "a marker that's beyond the limit counts once" {
  expect round_trip(capped_clusters(), [9999, 90, 9998], marker: 9999) == ([9999, 100, 9998], 2)
}

test "a reading doesn't turn into a marker that the design made a level" {
  sample = List.filled_by(1000, i => u16(100 + i)) + List.filled(20, u16(9999))
  table = design(Histogram.of(sample), 4)
  expect round_trip(table, [9999, 6000]) == ([9999, 9999], 0)
  expect round_trip(table, [9999, 6000], marker: 9999) == ([9999, 6000], 1)
  expect round_trip(table, [6000], marker: 9999) == ([6000], 1)
}

test "a marker that's a level isn't an outlier, but its neighbors are" {
  expect round_trip(capped_clusters(), [100, 90, 110, 990], marker: 100)
    == ([100, 90, 110, 1000], 2)
  expect round_trip(two_clusters(), [550, 551], marker: 100) == ([550, 1000], 1)
}

test "a reading turns into a reserved marker only in bare data" {
  table = design(Histogram.of([u16(0), 990, 1010].repeat(1000)), 1, reserved: [0])
  low = List.filled(10_000, u16(0)) + List.filled(20, u16(55))
  values = low + List.filled(89_980, u16(990))
  expect table.unpack(table.pack([55]), 1) == [0]
  expect table.pack_block(values, marker: 0).size == 12_650
  expect round_trip(table, values, marker: 0) == (low + List.filled(89_980, u16(1000)), 20)
}

// Users may have stored blocks whose packer rounded readings to a marker that's a level, which
// `pack_block` doesn't do. This one was packed from [100, 90, 110], with the marker 100.
test "a stored block whose readings were rounded to its marker reads them as the marker" {
  hex = "434d504202010a000300000000000000a209e29dd6108dbf640000ec4009ae"
  (table, stored) = (capped_clusters(), try codec.from_hex(hex))
  block = table.open_block(stored)
  expect block.marker == 100 and block.outlier_count == 0 and block.read_all() == [100, 100, 100]
}

// A block whose readings were rounded to its marker has the same body as one with no marker. So
// this makes one by giving an unmarked block version 2, and a level as the marker in its header.
test "a stored block with readings rounded to its marker reads at every width, with either body" {
  bits = each(1..=16)
  var rng = random.new(bits)
  for count in [1, 9, 200, 1025].repeat(2) {
    case = BlockCase.draw(edit rng, bits, count, is_marked: false)
    (plain, marker) = (case.plain_block(), case.table.round(case.values[0]))
    stored =
      with_checksum(plain[..4] + [2] + plain[5..24] + marker.le_bytes() + plain[24..plain.size - 4])
    block = case.table.open_block(stored)
    expect block.marker == marker and block.outlier_count == case.outlier_count()
    expect block.read_all() == case.decoded()
  }
}

test "a block tells of a marker that it doesn't hold" {
  expect round_trip(two_clusters(), [90, 1010], marker: 0) == ([100, 1000], 0)
  expect round_trip(two_clusters(), [], marker: 0) == ([], 0)
  expect two_clusters().pack_block([], marker: 0).size <= 32
}

test "a reading isn't rounded across a marker that the block holds" {
  table = two_clusters()
  expect round_trip(table, [9998, 9999, 10_000], marker: 9999) == ([1000, 9999, 10_000], 2)
  expect round_trip(table, [550, 551, 600, 601], marker: 600) == ([100, 551, 600, 1000], 2)
  expect round_trip(table, [9998, 10_000], marker: 9999) == ([1000, 1000], 0)
}

test "a few markers take 6 bytes each, and many take no more than the values would" {
  table = two_clusters()
  few = List.filled_by(100_000, i => if i % 5000 == 0 { u16(65_535) } else { 90 })
  many = [u16(90), 65_535].repeat(50_000)
  expect table.pack_block(few, marker: 65_535).size <= 12_652
  expect table.pack_block(many, marker: 65_535).size <= 200_032
  expect round_trip(table, many, marker: 65_535) == ([u16(100), 65_535].repeat(50_000), 50_000)
}

test "one marker among the readings can make a block as large as its values" {
  table = two_clusters()
  var values = List.filled(100_000, u16(10_000))
  expect table.pack_block(values, marker: 9999).size == 12_530
  expect round_trip(table, values, marker: 9999) == (List.filled(100_000, u16(1000)), 0)

  values[0] = 9999
  expect table.pack_block(values, marker: 9999).size == 200_030
  expect round_trip(table, values, marker: 9999) == (values, 100_000)
}

test "a marker on a busy level can make a block as large as its values, while they suit" {
  (table, values) = (two_clusters(), cluster_sample())
  expect table.pack_block(values).size == 528
  expect table.pack_block(values, marker: 100).size == 8030
  expect round_trip(table, values, marker: 100).1 == 2000
  expect table.check_drift(Histogram.of(values), marker: 100) is :suits
}

test "a block with no marker is version 1, and has no room for one in its header" {
  hex = "434d504201010a000500000001000000a209e29dd6108dbf1c04000000ffffbe88575e"
  (table, stored) = (capped_clusters(), try codec.from_hex(hex))
  expect table.pack_block([90, 110, 990, 1010, 65_535]) == stored
  block = table.open_block(stored)
  expect block.marker is none and block.read_all() == [100, 100, 1000, 1000, 65_535]
}

// These bytes were made from the documented layout, by Python's struct and zlib.
test "the format with a marker doesn't change" {
  coded = "434d5042 02 01 ffff 05000000 01000000 a209e29dd6108dbf 0f27 0e 02000000 0f27 fd910f2f"
  raw = "434d5042 02 01 ffff 02000000 01000000 a209e29dd6108dbf 0f27 64000f27 691f50d0"
  table = two_clusters()
  expect codec.hex(table.pack_block([90, 990, 9999, 1010, 110], marker: 9999))
    == coded.replace(" ", "")
  expect codec.hex(table.pack_block([90, 9999], marker: 9999)) == raw.replace(" ", "")
}
