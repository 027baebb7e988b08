import codec
import compand { Histogram, design }
import random
import ./helpers { capped_clusters, scattered, two_clusters }
import ./plain_blocks { BlockCase }

// These bytes were made from the documented layout, by Python's struct, zlib and lzma.
test "the format doesn't change" {
  coded = "434d5042 01 01 0a00 05000000 01000000 a209e29dd6108dbf 0e 02000000 8813 26a78db1"
  raw = "434d5042 01 01 0a00 02000000 01000000 a209e29dd6108dbf 64008813 fc18e59f"
  expect codec.hex(capped_clusters().pack_block([90, 990, 5000, 1010, 110]))
    == coded.replace(" ", "")
  expect codec.hex(capped_clusters().pack_block([90, 5000])) == raw.replace(" ", "")
}

test "the limit defaults to the cap, or to 65,535" {
  expect capped_clusters().pack_block(scattered) == two_clusters().pack_block(scattered, 10)
  expect two_clusters().pack_block(scattered) == capped_clusters().pack_block(scattered, 65_535)
}

// The lengths cover whole and partial groups, rows and batches.
test "every width and length matches the plain version" {
  (bits, is_marked) = (each(1..=16), each(false, true))
  var rng = random.new(bits)
  for count in [0, 1, 2, 7, 8, 9, 33, 63, 64, 65, 200, 1023, 1024, 1025, 2048 + 96 + 7].repeat(2) {
    case = BlockCase.draw(edit rng, bits, count, is_marked)
    bytes = case.table.pack_block(case.values, case.limit, case.marker)
    expect bytes == case.plain_block()
    expect bytes.size
      <= 32 + min(case.table.packed_size(count) + 6 * case.outlier_count(), 2 * count)
    expect case.table.pack_block(case.decoded(), case.limit, case.marker) == bytes
  }
}

// With 10 outliers, the two kinds of body are the same size.
test "any number of outliers matches the plain version" {
  table = design(Histogram.of([100]), 8)
  for outlier_count in 0..=60 {
    values = List.filled(60 - outlier_count, u16(90)) + List.filled(outlier_count, u16(5000))
    expect table.pack_block(values, 10) == BlockCase { table, limit: 10, values }.plain_block()
    expect table.pack_block(values, marker: 5000)
      == BlockCase { table, limit: 65_535, values, marker: 5000 }.plain_block()
  }
}

test "a few outliers take 6 bytes each, and many take no more than the values would" {
  few = List.filled_by(100_000, i => if i % 5000 == 0 { u16(5000) } else { 90 })
  expect capped_clusters().pack_block(few).size <= 12_652
  expect capped_clusters().pack_block([u16(90), 5000].repeat(50_000)).size <= 200_032
}
