// Writes a table as bytes that any program can read, and reads it back. README.md has the layout.

import crc
import ./codebook { Codebook }
import ./histogram { max_total }
import ./packing { Bits }
import ./tables { Fit, Table }

const magic = "CMPD"
const version = 1
const header_size = 40
const checksum_size = 4
const no_cap: u32 = 0xffff_ffff

pub type LoadError = not_a_table | unknown_version(u8) | damaged

pub LoadError is Shown {
  fn text(self) -> Text {
    match self {
      :not_a_table => "this isn't a companding table"
      :unknown_version(found) => "the table's format is version {found}, and not {version}"
      :damaged => "the table is damaged or incomplete"
    }
  }
}

pub fn save(table: Table) -> List<u8> {
  fit = table.sample_fit
  var bytes = copy magic.bytes
  bytes.extend([version, u8(table.bits)])
  bytes.put_le16(fit.worst_error)
  bytes.put_le32(u32(table.levels().size))
  bytes.put_le32(if table.max_error is some(cap) { cap } else { no_cap })
  bytes.put_le64(u64(fit.count))
  bytes.put_le64(u64.wrap(fit.squared_error))
  bytes.put_le64(u64(fit.squared_error >> 64))
  bytes.put_le16s(table.levels(), level => level)
  bytes.put_le32(crc.crc32(0, bytes))
  bytes
}

pub fn load(bytes: [u8]) -> Table fails LoadError {
  claim never panics

  if not bytes.starts_with(magic) { fail :not_a_table }
  if bytes.get(4) is some(found) and found != version { fail :unknown_version(found) }
  if bytes.size < header_size { fail :damaged }
  end = header_size + 2 * Int(bytes.load_le32(8))
  if bytes.size != end + checksum_size { fail :damaged }
  if bytes.load_le32(end) != crc.crc32(0, bytes[..end]) { fail :damaged }

  // A checksum doesn't show that the writer was right.
  bits = Bits.of(bytes[5]) else fail :damaged
  codebook = Codebook.of(bytes[header_size..end].load_le16s(level => level)) else fail :damaged
  fit = load_fit(bytes) else fail :damaged
  if codebook.levels.size > 1 << bits { fail :damaged }
  cap = bytes.load_le32(12)
  if cap != no_cap and not (fit.worst_error <= cap <= u16.max_value()) { fail :damaged }
  Table.new(bits, codebook, u16.of(cap), fit)
}

// Returns none if no sample could have had these errors.
fn load_fit(header: [u8]) -> Fit? {
  require header.size >= header_size

  worst_error = header.load_le16(6)
  count = header.load_le64(16)
  squared_error = (i128(header.load_le64(32)) <<% 64) | header.load_le64(24)
  if not (1 <= count <= max_total) { return none }
  worst_square = i128(worst_error) * worst_error
  if not (worst_square <= squared_error <= worst_square * count) { return none }
  Fit { count: Int(count), squared_error, worst_error }
}
