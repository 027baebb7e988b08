import compand { Histogram, Table, design }
import random
import ./helpers { capped_clusters, forged, many_clusters, scattered, two_clusters, with_checksum }
import ./plain_blocks { BlockCase }

fn other_levels() -> Table { design(Histogram.of([100, 1001]), 1) }
fn other_width() -> Table { design(Histogram.of([100, 1000]), 2) }

// Under these limits, `scattered` has a raw body and a coded one.
const limits: List<u16> = [10, 449]

const markers: List<u16?> = [none, 65_535]

test "a block opens with its count, limit, marker and number of outliers" {
  (bits, is_marked) = (each(1..=16), each(false, true))
  var rng = random.new(bits)
  for count in [0, 1, 9, 64, 200, 1024, 2151] {
    case = BlockCase.draw(edit rng, bits, count, is_marked)
    bytes = case.table.pack_block(case.values, case.limit, case.marker)
    block = case.table.open_block(bytes)
    expect block.count == count and block.limit == case.limit and block.marker == case.marker
    expect block.outlier_count == case.outlier_count()
  }
}

test "a table with other levels or another width is the wrong one" {
  bytes = capped_clusters().pack_block(each(scattered, []), each(limits), each(markers))
  expect other_levels().open_block(bytes) fails :wrong_table
  expect other_width().open_block(bytes) fails :wrong_table
  expect design(Histogram.of([100]), 1).open_block(bytes) fails :wrong_table
}

test "a refusal says that the table is the wrong one" {
  expect two_clusters().open_block(many_clusters().pack_block(scattered)) fails problem
    and "{problem}" == "the block was packed with a different table"
}

test "a block of the wrong length is damaged, whatever the table or the checksum" {
  bytes = capped_clusters().pack_block(scattered, each(limits), each(markers))
  for table in [capped_clusters(), other_levels(), other_width()] {
    expect table.open_block(bytes + [0]) fails :damaged
    expect table.open_block(with_checksum(bytes)) fails :damaged
    for size in 0..4 { expect table.open_block(bytes[..size]) fails :not_a_block }
    for size in 4..bytes.size { expect table.open_block(bytes[..size]) fails :damaged }
    for size in 5..bytes.size - 4 {
      expect table.open_block(with_checksum(bytes[..size])) fails :damaged
    }
  }
}

test "a block with any one byte changed is refused, for the first reason that applies" {
  bytes = each(
    capped_clusters().pack_block(scattered, limits[0]),
    capped_clusters().pack_block(scattered, limits[1]),
    capped_clusters().pack_block([0, 1, 90, 550, 1451, 0], 450, marker: 0),
    capped_clusters().pack_block(scattered, 450, marker: 0),
  )
  for table in [capped_clusters(), other_levels()] {
    for at in 0..bytes.size {
      for change in 1..256 {
        var changed = copy bytes
        changed[at] ^= u8(change)
        match at {
          0..=3 => { expect table.open_block(changed) fails :not_a_block }
          4 if changed[4] is not 1..=2 => {
            expect table.open_block(changed) fails :unknown_version(found) and found == changed[4]
          }
          else => { expect table.open_block(changed) fails :damaged }
        }
      }
    }
  }
}

test "a table isn't a block, and a block isn't a table" {
  expect capped_clusters().open_block(capped_clusters().to_bytes()) fails :not_a_block
  expect Table.from_bytes(capped_clusters().pack_block(scattered)) fails :not_a_table
}

test "what packing wouldn't write is damaged, unless the table is wrong too" {
  table = other_width()

  // The codes are at 24, the indexes at 29 and the outliers at 37.
  coded = table.pack_block([u16(5000), 6000] + List.filled(17, u16(90)), 10)
  raw = table.pack_block([90, 5000], 10)
  forgeries = [
    forged(coded, 25, [2]),                              // an unused code
    forged(coded, 28, [0x40]),                           // padding
    forged(coded, 24, [0b01_00]),                        // an outlier with another level's code
    forged(coded, 29, [1]),                              // an index twice
    forged(coded, 29, [1, 0, 0, 0, 0]),                  // indexes that fall
    forged(coded, 33, [19, 0, 0, 0, 0x88, 0x13, 0, 0]),  // an index in the padding
    forged(coded, 33, [0xff, 0xff, 0xff, 0xff]),
    forged(coded, 37, u16(1010).le_bytes()),  // an outlier within the limit
    forged(raw, 24, [90]),                    // a value that wasn't rounded
    forged(raw, 12, [2]),                     // the wrong number of outliers
    forged(raw, 12, [0xff, 0xff, 0xff, 0xff]),
  ]
  for bytes in forgeries {
    expect table.open_block(bytes) fails :damaged
    expect capped_clusters().open_block(bytes) fails :wrong_table
  }
}

test "a marker that doesn't account for the outliers is damage" {
  table = two_clusters()
  filler = List.filled(each(0, 20), u16(90))
  marked = table.pack_block([u16(9999), 10_000] + filler, marker: 9999)
  for marker in [u16(0), 100, 9998, 10_000] {
    expect table.open_block(forged(marked, 24, marker.le_bytes())) fails :damaged
  }

  // This one does, since both would round to it.
  expect forged(marked, 24, u16(1000).le_bytes())
    == table.pack_block([u16(9999), 10_000] + filler, marker: 1000)
}

test "a width or a count that doesn't give the length is damage" {
  bytes = capped_clusters().pack_block(scattered, each(limits), each(markers))
  expect other_levels().open_block(forged(bytes, 5, [each(0, 17, 255)])) fails :damaged
  expect other_levels().open_block(forged(bytes, 8, [0xff, 0xff, 0xff, 0xff])) fails :damaged
}

test "damage under a good checksum is found however far in it is" {
  table = other_width()
  index = each(1023, 1024, 2099)
  coded = table.pack_block(List.filled(2100, u16(90)), 10)
  raw = table.pack_block(List.filled(2100, u16(0)), 10)
  expect table.open_block(forged(coded, 24 + index / 4, [u8(3) << (index % 4 * 2)])) fails :damaged
  expect table.open_block(forged(raw, 24 + 2 * index, [100])) fails :damaged

  one_fewer = forged(raw, 12, u32(2099).le_bytes())
  expect table.open_block(forged(one_fewer, 24 + 2 * index, [100])).outlier_count == 2099
  expect table.open_block(forged(one_fewer, 24 + 2 * index, [101])) fails :damaged
}
