// A block holds any values within an error limit, with their count and a checksum. Its body is
// coded or raw, whichever is smaller. README.md has the layout.

part proofs/blocks

import crc
import ./coded_body { CodedBody }
import ./outliers { Leeway, all_kept_as, outliers_among, leeway_for }
import ./packing { Bits }
import ./raw_body
import ./tables { Table }

const magic = "CMPB"
const checksum_size = 4

// A block is only version 2 if it has a marker, which is added to the end of the header.
const plain_version: u8 = 1
const marked_version: u8 = 2

fn header_size(marker: u16?) -> Int {
  if marker is none { 24 } else { 26 }
}

// Whether these bytes are the block of these values, laid out as README.md says.
pub spec fn is_block_of(
  table: Table,
  limit: u16,
  marker: u16?,
  values: [u16],
  bytes: [u8],
) -> Bool {
  leeway = leeway_for(table.codebook, limit, marker, values)
  is_intact(bytes)
    and is_for(table, bytes)
    and bytes.load_le16(6) == limit
    and bytes.load_le32(8) == values.size
    and bytes.load_le32(12) == outliers_among(table.codebook, leeway, values)
    and marker_in(bytes) == marker
    and is_body_of(table, leeway, values, bytes[body_start(bytes)..bytes.size - 4])
}

pub spec fn marker_in(bytes: [u8]) -> u16? {
  if bytes.get(4) == 2 { bytes.le16(24) } else { none }
}

spec fn body_start(bytes: [u8]) -> Int {
  if bytes.get(4) == 2 { 26 } else { 24 }
}

// All that can be checked without a table: the version, the length and the checksum.
pub spec fn is_intact(bytes: [u8]) -> Bool {
  if bytes.size < 28 { return false }
  (bits, count, outlier_count) = (bytes[5], bytes.load_le32(8), bytes.load_le32(12))
  body_size = min((Int(count) * bits).ceil_div(8) + 6 * outlier_count, 2 * count)
  bytes[..4] == "CMPB"
    and 1 <= bytes[4] <= 2
    and 1 <= bits <= 16
    and bytes.size == body_start(bytes) + body_size + 4
    and bytes.load_le32(bytes.size - 4) == crc.crc32_of(0, bytes[..bytes.size - 4])
}

pub spec fn is_for(table: Table, bytes: [u8]) -> Bool {
  bytes.size >= 24
    and bytes[5] == table.bits
    and bytes.load_le64(16) == crc.crc64_of(0, bytes_of(table.levels()))
}

spec fn bytes_of(levels: [u16]) -> [u8] {
  range_list(0, 2 * levels.size)
    .map(at => u8.wrap(if at % 2 == 0 { levels[at / 2] } else { levels[at / 2] >> 8 }))
}

spec fn is_body_of(table: Table, leeway: Leeway, values: [u16], body: [u8]) -> Bool {
  outlier_count = outliers_among(table.codebook, leeway, values)
  if (values.size * table.bits).ceil_div(8) + 6 * outlier_count < 2 * values.size {
    coded_body.holds(table, leeway, values, body)
  } else {
    raw_body.holds(table.codebook, leeway, values, body)
  }
}

data Header {
  bits: Bits,
  limit: u16,
  count: u32,
  outlier_count: u32,
  fingerprint: u64,
  marker: u16?,
}

fn Header.store(self, edit bytes: [u8]) {
  require bytes.size == header_size(@marker)

  bytes[..4].copy_from(magic)
  bytes[4] = if @marker is none { plain_version } else { marked_version }
  bytes[5] = u8(@bits)
  bytes.store_le16(6, @limit)
  bytes.store_le32(8, @count)
  bytes.store_le32(12, @outlier_count)
  bytes.store_le64(16, @fingerprint)
  if @marker is some(marker) { bytes.store_le16(24, marker) }
}

fn Header.load(bytes: [u8]) -> Header? {
  if bytes.size < header_size(none) { return none }
  Header {
    bits: try Bits.of(bytes[5]),
    limit: bytes.load_le16(6),
    count: bytes.load_le32(8),
    outlier_count: bytes.load_le32(12),
    fingerprint: bytes.load_le64(16),
    marker: if bytes[4] == marked_version { try bytes.le16(24) } else { none },
  }
}

fn Header.body_size(self) -> Int {
  min(coded_body.size(@count, @bits, @outlier_count), raw_body.size(@count))
}

// Tables are told apart by just their levels, so that their caps and versions don't matter.
fn fingerprint_of(levels: [u16]) -> u64 {
  claim never panics
  claim result == crc.crc64_of(0, bytes_of(levels))

  var bytes = List<u8>()
  bytes.put_le16s(levels, level => level)
  prove bytes == bytes_of(levels)
  crc.crc64(0, bytes)
}

pub data BlockFull {}

pub BlockFull is Shown {
  fn text(self) -> Text {
    "a block can hold at most {Int(u32.max_value()).with_commas()} values"
  }
}

pub fn pack(table: Table, limit: u16, marker: u16?, values: [u16]) -> List<u8> fails BlockFull {
  claim never panics
  claim fails == (values.size >= 1 << 32)
  claim if succeeds { is_block_of(table, limit, marker, values, result) }

  count = u32.of(values.size) else fail BlockFull {}
  leeway = Leeway.of(table.codebook, limit, marker, value => values.has(value))
  start = header_size(marker)
  var bytes = List.filled(start + table.packed_size(count), u8(0))
  table.pack_into(values, edit bytes[start..])
  outlier_count = if coded_body.find_outliers(table, leeway, values, bytes[start..])
      is some(indexes) {
    bytes.reserve_exact(coded_body.outlier_size * indexes.size + checksum_size)
    spec before = bytes
    coded_body.append_outliers(values, indexes, edit bytes)
    proof coded_body.appending_completes_the_body(
      table, leeway, values, indexes, before, bytes, start,
    )
    indexes.size
  } else {
    bytes.reserve_exact(start + raw_body.size(count) + checksum_size - bytes.size)
    bytes.grow_to(start + raw_body.size(count), 0)
    raw_body.store(table.codebook, leeway, values, edit bytes[start..])
  }

  spec body = bytes[start..]
  prove is_body_of(table, leeway, values, body)
  fingerprint = fingerprint_of(table.levels())
  header = Header {
    bits: table.bits,
    limit,
    count,
    outlier_count: u32(outlier_count),
    fingerprint,
    marker,
  }

  header.store(edit bytes[..start])
  bytes.put_le32(crc.crc32(0, bytes))
  bytes
}

pub type OpenError = not_a_block | unknown_version(u8) | damaged | wrong_table

pub OpenError is Shown {
  fn text(self) -> Text {
    match self {
      :not_a_block => "this isn't a companded block"
      :unknown_version(found) => "the block's format is version {found}, and not 1 or 2"
      :damaged => "the block is damaged or incomplete"
      :wrong_table => "the block was packed with a different table"
    }
  }
}

// A block that has been checked. It borrows its bytes and its table.
pub type Block {
  pub readonly count: Size,
  pub readonly limit: u16,
  pub readonly marker: u16?,
  pub readonly outlier_count: Size,
  table: read Table,
  body: Body,
}
  claim @body.can_load(@table, @count)

// All that the block holds, which each read gives a part of.
pub spec fn Block.values(self) -> [u16] {
  claim result.size == @count

  @body.values(@table, @count)
}

type Body = coded(CodedBody) | raw([u8])

spec fn Body.is_of(self, header: Header, bytes: [u8]) -> Bool {
  is_coded = coded_body.is_smaller(header.count, header.bits, header.outlier_count)
  bytes.size == header.body_size() and match self {
    :coded(body) => is_coded and body.is_of(bytes, header.outlier_count)
    :raw(body) => not is_coded and body == bytes
  }
}

// This only finds the body's parts. `is_valid` checks them.
fn Body.of(header: Header, bytes: [u8]) -> Body {
  from bytes
  require bytes.size == header.body_size()

  claim never panics
  claim result.is_of(header, bytes)

  if coded_body.is_smaller(header.count, header.bits, header.outlier_count) {
    :coded(CodedBody.of(bytes, header.outlier_count))
  } else {
    :raw(bytes)
  }
}

// Whether this is one of the values that the body stores in full, as it does every outlier.
fn Body.stores_in_full(self, value: u16) -> Bool {
  match self {
    :coded(body) => body.has_outlier(value)
    :raw(body) => raw_body.has(body, value)
  }
}

spec fn Body.can_load(self, table: Table, count: Size) -> Bool {
  match self {
    :coded(body) => body.can_load(table, count)
    :raw(body) => body.size == 2 * count
  }
}

spec fn Body.values(self, table: Table, count: Size) -> [u16] {
  match self {
    :coded(body) => body.decoded(table, count)
    :raw(body) => raw_body.values_in(body)
  }
}

pub fn open(table: Table, bytes: [u8]) -> Block fails OpenError {
  claim never panics
  claim if succeeds {
    is_block_of(table, result.limit, result.marker, result.values(), bytes)
      and result.outlier_count == bytes.load_le32(12)
  }

  claim every values: List<u16> {
    if is_block_of(table, bytes.le16(6) else 0, marker_in(bytes), values, bytes) {
      succeeds
        and result.values() == all_kept_as(
          table.codebook,
          leeway_for(table.codebook, result.limit, result.marker, values),
          values,
        )
    }
  }

  if not bytes.starts_with(magic) { fail :not_a_block }
  if bytes.get(4) is some(found) and found != plain_version and found != marked_version {
    fail :unknown_version(found)
  }

  header = Header.load(bytes) else fail :damaged
  (start, end) = (header_size(header.marker), bytes.size - checksum_size)
  if end != start + header.body_size() { fail :damaged }
  if bytes.load_le32(end) != crc.crc32(0, bytes[..end]) { fail :damaged }
  if header.bits != table.bits or header.fingerprint != fingerprint_of(table.levels()) {
    fail :wrong_table
  }

  // The header doesn't say whether any value was the marker. That only matters for a marker that
  // isn't a level, and such a value would be an outlier, so the body would have it in full.
  body = Body.of(header, bytes[start..end])
  leeway =
    Leeway.of(table.codebook, header.limit, header.marker, value => body.stores_in_full(value))

  prove every values: List<u16> {
    if is_block_of(table, header.limit, header.marker, values, bytes) {
      leeway == leeway_for(table.codebook, header.limit, header.marker, values)
        and fits(table, header, leeway, values, bytes[start..end])
    }
  } by {
    spec packed_with = leeway_for(table.codebook, header.limit, header.marker, values)
    body_shows_the_marker(body, table, header, packed_with, values, bytes[start..end])
  }

  // A checksum doesn't show that the writer was right.
  if not body.is_valid(table, header, leeway, proof_only(bytes[start..end])) { fail :damaged }
  spec decoded = body.values(table, header.count)
  prove leeway == leeway_for(table.codebook, header.limit, header.marker, decoded) by {
    body_shows_the_marker(body, table, header, leeway, decoded, bytes[start..end])
    prove decoded == all_kept_as(table.codebook, leeway, decoded)
  }

  Block {
    count: header.count,
    limit: header.limit,
    marker: header.marker,
    outlier_count: header.outlier_count,
    table,
    body,
  }
}

// Whether these values pack as this header and body.
spec fn fits(table: Table, header: Header, leeway: Leeway, values: [u16], body: [u8]) -> Bool {
  values.size == header.count
    and outliers_among(table.codebook, leeway, values) == header.outlier_count
    and is_body_of(table, leeway, values, body)
}

// Whether packing could have written this body after this header.
fn Body.is_valid(
  self,
  table: Table,
  header: Header,
  leeway: Leeway,
  bytes: ProofOnly<[u8]>,
) -> Bool {
  require header.bits == table.bits

  proved require @is_of(header, bytes)

  claim never panics
  claim if result {
    @can_load(table, header.count)
      and fits(table, header, leeway, @values(table, header.count), bytes)
  }

  claim every values: List<u16> {
    if fits(table, header, leeway, values, bytes) {
      result and @values(table, header.count) == all_kept_as(table.codebook, leeway, values)
    }
  }

  Header { count, outlier_count, .. } = header
  match self {
    :coded(body) => {
      prove every values: List<u16> {
        if fits(table, header, leeway, values, bytes) {
          body.is_sound(table, leeway, count)
            and body.decoded(table, count) == all_kept_as(table.codebook, leeway, values)
        }
      } by {
        coded_body.packed_body_is_sound(body, table, leeway, values, count, bytes)
      }

      if not body.is_valid(table, leeway, count) { return false }
      proof coded_body.sound_body_holds_its_values(body, table, leeway, count, bytes, outlier_count)
      true
    }
    :raw(body) => {
      prove every values: List<u16> {
        if fits(table, header, leeway, values, bytes) {
          fits(table, header, leeway, raw_body.values_in(body), bytes)
            and raw_body.values_in(body) == all_kept_as(table.codebook, leeway, values)
        }
      } by {
        outliers.keeping_again_changes_nothing(table.codebook, leeway, values)
      }

      raw_body.count_outliers(table.codebook, leeway, body) == Int(outlier_count)
    }
  }
}

pub data OutOfRange {}

pub OutOfRange is Shown {
  fn text(self) -> Text { "the block doesn't have all the values that were asked for" }
}

pub fn Block.read_all(self) -> List<u16> {
  claim never panics
  claim terminates
  claim result == @values()

  var values = List.filled(@count, u16(0))
  @load(0, edit values)
  values
}

// Returns `count` values, from index `start` on.
pub fn Block.read_run(self, start: Int, count: Int) -> List<u16> fails OutOfRange {
  claim never panics
  claim terminates
  claim succeeds == (0 <= start <= start + count <= @count)
  claim if succeeds { result == @values()[start..start + count] }

  if not @has_run(start, count) { fail OutOfRange {} }
  var values = List.filled(count, u16(0))
  @load(start, edit values)
  values
}

// Like `read_run`, but fills a buffer of the caller's. A refusal leaves that as it was.
pub fn Block.read_into(self, start: Int, edit values: [u16]) fails OutOfRange {
  claim never panics
  claim terminates
  claim succeeds == (0 <= start and start + values.size <= @count)
  claim if succeeds {
    values == @values()[start..start + values.size]
  } else {
    values == old values
  }

  if not @has_run(start, values.size) { fail OutOfRange {} }
  @load(start, edit values)
}

pub fn Block.value_at(self, index: Int) -> u16 fails OutOfRange {
  claim never panics
  claim terminates
  claim succeeds == (0 <= index < @count)
  claim if succeeds { result == @values()[index] }

  var values = [u16(0)]
  @read_into(index, edit values)
  values[0]
}

fn Block.has_run(self, start: Int, count: Int) -> Bool {
  0 <= start <= @count and 0 <= count <= @count - start
}

fn Block.load(self, start: Size, edit values: [u16]) {
  require start + values.size <= @count

  claim never panics
  claim values == @values()[start..start + values.size]

  match @body {
    :coded(body) => body.load(@table, start, edit values)
    :raw(body) => raw_body.load(body, start, edit values)
  }
}
