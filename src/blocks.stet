// A block holds any values within an error limit, with their count and a checksum. Its body is
// coded or raw, whichever is smaller. README.md has the layout.

import crc
import ./coded_body { CodedBody }
import ./packing { Bits }
import ./raw_body
import ./tables { Table }

const magic = "CMPB"
const version: u8 = 1
const header_size = 24
const checksum_size = 4

data Header { bits: Bits, limit: u16, count: u32, outlier_count: u32, fingerprint: u64 }

fn Header.store(self, edit bytes: [u8]) {
  require bytes.size == header_size

  bytes[..4].copy_from(magic)
  bytes[4] = version
  bytes[5] = u8(@bits)
  bytes.store_le16(6, @limit)
  bytes.store_le32(8, @count)
  bytes.store_le32(12, @outlier_count)
  bytes.store_le64(16, @fingerprint)
}

fn Header.load(bytes: [u8]) -> Header? {
  if bytes.size < header_size { return none }
  Header {
    bits: try Bits.of(bytes[5]),
    limit: bytes.load_le16(6),
    count: bytes.load_le32(8),
    outlier_count: bytes.load_le32(12),
    fingerprint: bytes.load_le64(16),
  }
}

fn Header.body_size(self) -> Int {
  min(coded_body.size(@count, @bits, @outlier_count), raw_body.size(@count))
}

// Tables are told apart by just their levels, so that their caps and versions don't matter.
fn fingerprint_of(levels: [u16]) -> u64 {
  var bytes = List<u8>()
  bytes.put_le16s(levels, level => level)
  crc.crc64(0, bytes)
}

pub data BlockFull {}

pub BlockFull is Shown {
  fn text(self) -> Text {
    "a block can hold at most {Int(u32.max_value()).with_commas()} values"
  }
}

pub fn pack(table: Table, limit: u16, values: [u16]) -> List<u8> fails BlockFull {
  count = u32.of(values.size) else fail BlockFull {}
  var bytes = List.filled(header_size + table.packed_size(count), u8(0))
  table.pack_into(values, edit bytes[header_size..])
  outlier_count = if coded_body.find_outliers(table, limit, values, bytes[header_size..])
      is some(indexes) {
    bytes.reserve_exact(coded_body.outlier_size * indexes.size + checksum_size)
    bytes.put_le32s(indexes, index => index)
    bytes.put_le16s(indexes, index => values[index])
    indexes.size
  } else {
    bytes.reserve_exact(header_size + raw_body.size(count) + checksum_size - bytes.size)
    bytes.grow_to(header_size + raw_body.size(count), 0)
    raw_body.store(table.codebook, limit, values, edit bytes[header_size..])
  }

  fingerprint = fingerprint_of(table.levels())
  header = Header { bits: table.bits, limit, count, outlier_count: u32(outlier_count), fingerprint }
  header.store(edit bytes[..header_size])
  bytes.put_le32(crc.crc32(0, bytes))
  bytes
}

pub type OpenError = not_a_block | unknown_version(u8) | damaged | wrong_table

pub OpenError is Shown {
  fn text(self) -> Text {
    match self {
      :not_a_block => "this isn't a companded block"
      :unknown_version(found) => "the block's format is version {found}, and not {version}"
      :damaged => "the block is damaged or incomplete"
      :wrong_table => "the block was packed with a different table"
    }
  }
}

// A block that has been checked. It borrows its bytes and its table.
pub type Block {
  pub readonly count: Size,
  pub readonly limit: u16,
  pub readonly outlier_count: Size,
  table: read Table,
  body: Body,
}

type Body = coded(CodedBody) | raw([u8])

pub fn open(table: Table, bytes: [u8]) -> Block fails OpenError {
  if not bytes.starts_with(magic) { fail :not_a_block }
  if bytes.get(4) is some(found) and found != version { fail :unknown_version(found) }
  header = Header.load(bytes) else fail :damaged
  end = bytes.size - checksum_size
  if end != header_size + header.body_size() { fail :damaged }
  if bytes.load_le32(end) != crc.crc32(0, bytes[..end]) { fail :damaged }
  if header.bits != table.bits or header.fingerprint != fingerprint_of(table.levels()) {
    fail :wrong_table
  }

  // A checksum doesn't show that the writer was right.
  body = open_body(table, header, bytes[header_size..end]) else fail :damaged
  Block {
    count: header.count,
    limit: header.limit,
    outlier_count: header.outlier_count,
    table,
    body,
  }
}

// Returns none unless packing could have written these bytes after this header.
fn open_body(table: Table, header: Header, bytes: [u8]) -> Body? {
  from bytes
  require header.bits == table.bits, bytes.size == header.body_size()

  Header { bits, limit, count, outlier_count, .. } = header
  if coded_body.is_smaller(count, bits, outlier_count) {
    body = CodedBody.of(bytes, outlier_count)
    if body.is_valid(table, limit, count) { :coded(body) } else { none }
  } else {
    found = raw_body.count_outliers(table.codebook, limit, bytes)
    if found == Int(outlier_count) { :raw(bytes) } else { none }
  }
}

pub data OutOfRange {}

pub OutOfRange is Shown {
  fn text(self) -> Text { "the block doesn't have all the values that were asked for" }
}

pub fn Block.read_all(self) -> List<u16> {
  var values = List.filled(@count, u16(0))
  @load(0, edit values)
  values
}

// Returns `count` values, from index `start` on.
pub fn Block.read_run(self, start: Int, count: Int) -> List<u16> fails OutOfRange {
  if not @has_run(start, count) { fail OutOfRange {} }
  var values = List.filled(count, u16(0))
  @load(start, edit values)
  values
}

// Like `read_run`, but fills a buffer of the caller's. A refusal leaves that as it was.
pub fn Block.read_into(self, start: Int, edit values: [u16]) fails OutOfRange {
  if not @has_run(start, values.size) { fail OutOfRange {} }
  @load(start, edit values)
}

pub fn Block.value_at(self, index: Int) -> u16 fails OutOfRange {
  var values = [u16(0)]
  @read_into(index, edit values)
  values[0]
}

fn Block.has_run(self, start: Int, count: Int) -> Bool {
  0 <= start <= @count and 0 <= count <= @count - start
}

fn Block.load(self, start: Size, edit values: [u16]) {
  require start + values.size <= @count

  match @body {
    :coded(body) => body.load(@table, start, edit values)
    :raw(body) => raw_body.load(body, start, edit values)
  }
}
