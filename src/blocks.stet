// A block holds any values within an error limit, with their count and a checksum. Its body is
// coded or raw, whichever is smaller. README.md has the layout.

import crc
import ./coded_body
import ./packing { Bits }
import ./raw_body
import ./tables { Table }

const magic = "CMPB"
const version: u8 = 1
const header_size = 24
const checksum_size = 4

data Header { bits: Bits, limit: u16, count: u32, outlier_count: u32, fingerprint: u64 }

fn Header.store(self, edit bytes: [u8]) {
  require bytes.size == header_size

  bytes[..4].copy_from(magic)
  bytes[4] = version
  bytes[5] = u8(@bits)
  bytes.store_le16(6, @limit)
  bytes.store_le32(8, @count)
  bytes.store_le32(12, @outlier_count)
  bytes.store_le64(16, @fingerprint)
}

// Tables are told apart by just their levels, so that their caps and versions don't matter.
fn fingerprint_of(levels: [u16]) -> u64 {
  var bytes = List<u8>()
  bytes.put_le16s(levels, level => level)
  crc.crc64(0, bytes)
}

pub data BlockFull {}

pub BlockFull is Shown {
  fn text(self) -> Text {
    "a block can hold at most {Int(u32.max_value()).with_commas()} values"
  }
}

pub fn pack(table: Table, limit: u16, values: [u16]) -> List<u8> fails BlockFull {
  count = u32.of(values.size) else fail BlockFull {}
  var bytes = List.filled(header_size + table.packed_size(count), u8(0))
  table.pack_into(values, edit bytes[header_size..])
  outlier_count = if coded_body.find_outliers(table, limit, values, bytes[header_size..])
      is some(indexes) {
    bytes.reserve_exact(coded_body.outlier_size * indexes.size + checksum_size)
    bytes.put_le32s(indexes, index => index)
    bytes.put_le16s(indexes, index => values[index])
    indexes.size
  } else {
    bytes.reserve_exact(header_size + raw_body.size(count) + checksum_size - bytes.size)
    bytes.grow_to(header_size + raw_body.size(count), 0)
    raw_body.store(table.codebook, limit, values, edit bytes[header_size..])
  }

  fingerprint = fingerprint_of(table.levels())
  header = Header { bits: table.bits, limit, count, outlier_count: u32(outlier_count), fingerprint }
  header.store(edit bytes[..header_size])
  bytes.put_le32(crc.crc32(0, bytes))
  bytes
}
