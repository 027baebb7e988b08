// The tables and helpers that several files of tests share.
import codec
import compand { Cap, Histogram, Table, design }
import crc

pub fn cluster_sample() -> List<u16> { [u16(90), 110, 990, 1010].repeat(1000) }

// Its levels are 100 and 1,000, and its mean squared error is 100.
pub fn two_clusters(reserved: [u16] = [], cap: Cap? = none) -> Table {
  design(Histogram.of(cluster_sample()), 1, reserved, cap)
}

// It has the same levels, and the tightest cap that they meet.
pub fn capped_clusters() -> Table { two_clusters(cap: Cap { max_error: 10 }) }

// The bytes of `two_clusters()`, saved in version 1 of the format.
pub fn version_1_clusters() -> List<u8> {
  bytes_of([
    "434d5044", "01", "01", "0a00", "02000000", "ffffffff", "a00f000000000000",
    "801a0600000000000000000000000000", "6400e803", "26b34253",
  ])
}

// It has 6 bits, and its levels are 100, 1,100 and so on to 63,100. Each value was 50 from one.
pub fn many_clusters() -> Table {
  design(Histogram.of(List.filled_by(128, i => u16(1000 * (i / 2) + 50 + 100 * (i % 2)))), 6)
}

// Seven of these are more than 10 from both 100 and 1,000.
pub const scattered: List<u16> = [90, 110, 111, 89, 550, 989, 990, 1010, 1011, 0, 65_535]

pub fn bytes_of(fields: [Str]) -> List<u8> {
  codec.from_hex(fields.join("")) else panic("it's hex")
}

pub fn with_checksum(take bytes: List<u8>) -> List<u8> {
  bytes.put_le32(crc.crc32(0, bytes))
  bytes
}

// Overwrites some of a saved table or a block, and mends its checksum.
pub fn forged(bytes: [u8], offset: Size, patch: [u8]) -> List<u8> {
  with_checksum(bytes[..offset] + patch + bytes[offset + patch.size..bytes.size - 4])
}

// Version 1 ends at the levels.
pub fn as_version_1(table: Table) -> List<u8> {
  var bytes = copy table.to_bytes()[..40 + 2 * table.levels().size]
  bytes[4] = 1
  with_checksum(bytes)
}

// Packs a block, and returns what the values come back as and its number of outliers.
pub fn round_trip(
  table: Table,
  values: [u16],
  limit: u16? = none,
  marker: u16? = none,
) -> (List<u16>, Int) {
  block = table.open_block(table.pack_block(values, limit, marker))
  expect block.count == values.size and block.marker == marker
  expect block.limit == (limit else table.max_error else 65_535)
  (block.read_all(), block.outlier_count)
}
