// Writes a table as bytes that any program can read, and reads it back. README.md has the layout.

import crc
import ./codebook { Codebook, rising_values_are_few }
import ./constraints { Cap, Constraints, Span }
import ./fits { Fit }
import ./histogram { max_total }
import ./packing { Bits }
import ./tables { Table }

const magic = "CMPD"
const header_size = 40
const checksum_size = 4
const no_cap: u32 = 0xffff_ffff

// The ends of a span that's absent. No real span has them, since they're the wrong way round.
const no_span: (u16, u16) = (0xffff, 0)

pub type LoadError = not_a_table | unknown_version(u8) | damaged

pub LoadError is Shown {
  fn text(self) -> Text {
    match self {
      :not_a_table => "this isn't a companding table"
      :unknown_version(found) => "the table's format is version {found}, and not 1 or 2"
      :damaged => "the table is damaged or incomplete"
    }
  }
}

// The layout in README.md.
pub spec fn is_saved_as(table: Table, bytes: [u8]) -> Bool {
  levels_end = 40 + 2 * table.levels().size
  end = bytes.size - 4
  levels_end <= end
    and has_header(table, bytes)
    and (every i, level in table.levels() { bytes.load_le16(40 + 2 * i) == level })
    and has_constraints(table.constraints, bytes[levels_end..end])
    and bytes.load_le32(end) == crc.crc32_of(0, bytes[..end])
}

spec fn has_header(table: Table, bytes: [u8]) -> Bool {
  bytes.size >= 40
    and bytes[..4] == "CMPD"
    and bytes[4] == (if table.constraints is none { 1 } else { 2 })
    and bytes[5] == table.bits
    and bytes.load_le16(6) == table.sample_fit.worst_error
    and bytes.load_le32(8) == table.levels().size
    and bytes.load_le32(12) == (if table.max_error is some(cap) { Int(cap) } else { 0xffff_ffff })
    and bytes.load_le64(16) == table.sample_fit.count
    and bytes.load_le64(24) + (bytes.load_le64(32) << 64) == table.sample_fit.squared_error
}

// What follows the levels, which in version 1 is nothing.
spec fn has_constraints(constraints: Constraints?, section: [u8]) -> Bool {
  known = constraints else return section.is_empty()
  section.size == 8 + 2 * known.reserved.size
    and section.load_le32(0) == known.reserved.size
    and section.load_le16(4) == (known.cap?.covering?.low else 0xffff)
    and section.load_le16(6) == (known.cap?.covering?.high else 0)
    and every i, value in known.reserved { section.load_le16(8 + 2 * i) == value }
}

pub fn save(table: Table) -> List<u8> {
  claim never panics
  claim is_saved_as(table, result)

  fit = table.sample_fit
  version: u8 = if table.constraints is none { 1 } else { 2 }
  var bytes = copy magic.bytes
  bytes.extend([version, u8(table.bits)])
  bytes.put_le16(fit.worst_error)
  bytes.put_le32(u32(table.levels().size))
  bytes.put_le32(if table.max_error is some(cap) { cap } else { no_cap })
  bytes.put_le64(u64(fit.count))
  bytes.put_le64(u64.wrap(fit.squared_error))
  bytes.put_le64(u64(fit.squared_error >> 64))
  prove bytes.size == header_size and has_header(table, bytes)
  bytes.put_le16s(table.levels(), level => level)
  prove has_header(table, bytes)
  prove every i, level in table.levels() { bytes.load_le16(40 + 2 * i) == level }
  if table.constraints is some(known) { bytes.extend(save_constraints(known)) }
  bytes.put_le32(crc.crc32(0, bytes))
  bytes
}

fn save_constraints(constraints: Constraints) -> List<u8> {
  claim never panics
  claim has_constraints(constraints, result)

  proof rising_values_are_few(constraints.reserved)
  (low, high) = constraints.cap?.covering.map(span => (span.low, span.high)) else no_span
  var section = List<u8>()
  section.put_le32(u32(constraints.reserved.size))
  section.put_le16(low)
  section.put_le16(high)
  section.put_le16s(constraints.reserved, value => value)
  section
}

pub fn load(bytes: [u8]) -> Table fails LoadError {
  claim never panics
  claim if succeeds { is_saved_as(result, bytes) }
  claim every table: Table {
    if is_saved_as(table, bytes) { succeeds and result == table }
  }

  if not bytes.starts_with(magic) { fail :not_a_table }
  if bytes.get(4) is some(found) and found is not 1 | 2 { fail :unknown_version(found) }
  if bytes.size < header_size { fail :damaged }
  levels_end = header_size + 2 * Int(bytes.load_le32(8))
  end = bytes.size - checksum_size
  if levels_end > end { fail :damaged }
  if bytes.load_le32(end) != crc.crc32(0, bytes[..end]) { fail :damaged }

  // A checksum doesn't show that the writer was right.
  bits = Bits.of(bytes[5]) else fail :damaged
  levels = bytes[header_size..levels_end].load_le16s(level => level)
  codebook = Codebook.of(levels) else fail :damaged
  fit = load_fit(bytes) else fail :damaged
  if codebook.levels.size > 1 << bits { fail :damaged }
  cap = bytes.load_le32(12)
  if cap != no_cap and not (fit.worst_error <= cap <= u16.max_value()) { fail :damaged }
  max_error = u16.of(cap)
  if bytes[4] == 1 {
    if levels_end != end { fail :damaged }
    return Table.new(bits, codebook, max_error, fit, none)
  }

  constraints = load_constraints(bytes[levels_end..end], max_error) else fail :damaged
  prove every table: Table {
    if is_saved_as(table, bytes) { constraints.hold_for(codebook) }
  } by {
    if is_saved_as(table, bytes) { prove table.codebook.levels == codebook.levels }
  }

  if not constraints.are_met_by(codebook) { fail :damaged }
  Table.new(bits, codebook, max_error, fit, constraints)
}

// Returns none unless these are just the bytes that some constraints with this cap are saved as.
fn load_constraints(section: [u8], max_error: u16?) -> Constraints? {
  claim never panics
  claim every known: Constraints {
    (result == known) == (has_constraints(known, section) and known.cap?.max_error == max_error)
  }

  if section.size < 8 or section.size != 8 + 2 * Int(section.load_le32(0)) { return none }
  (low, high) = (section.load_le16(4), section.load_le16(6))
  covering = if low <= high and max_error is not none { Span { low, high } } else { none }
  if covering is none and (low, high) != no_span { return none }
  reserved = section[8..].load_le16s(value => value)
  constraints =
    Constraints.new(reserved, max_error.map(limit => Cap { max_error: limit, covering }))
  if constraints.reserved == reserved { constraints } else { none }
}

// Returns none if no sample could have had these errors.
fn load_fit(header: [u8]) -> Fit? {
  require header.size >= header_size

  spec squared = header.load_le64(24) + (header.load_le64(32) << 64)
  claim every fit: Fit {
    (result == fit)
      == (fit.count > 0
        and fit.is_possible()
        and fit.count == header.load_le64(16)
        and fit.worst_error == header.load_le16(6)
        and fit.squared_error == squared)
  }

  worst_error = header.load_le16(6)
  count = header.load_le64(16)
  squared_error = (i128(header.load_le64(32)) <<% 64) | header.load_le64(24)
  proof halves_join(header.load_le64(32), header.load_le64(24))
  if not (1 <= count <= max_total) { return none }
  worst_square = i128(worst_error) * worst_error
  if not (worst_square <= squared_error <= worst_square * count) { return none }
  Fit { count: Int(count), squared_error, worst_error }
}

pub proof fn changed_byte_is_no_table(table: Table, bytes: [u8], at: Int, byte: u8) {
  require is_saved_as(table, bytes), 0 <= at < bytes.size, byte != bytes[at]

  spec changed = bytes.with_item_at(at, byte)
  claim every other: Table { not is_saved_as(other, changed) }

  spec end = bytes.size - checksum_size
  if at < end { crc.crc32_shows_change(0, bytes[..end], at, byte) }
}

proof fn halves_join(high: u64, low: u64) {
  spec joined = (i128(high) <<% 64) | low
  claim if high < 1 << 63 { joined == low + (high << 64) } else { joined < 0 } by bits
}
