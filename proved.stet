// Laws that hold of every table. This file is only here for its proofs.
import ./compand { Bits, Cap, Drift, Histogram, Table, design }
import ./src/blocks
import ./src/constraints
import ./src/designer { meets_constraints }
import ./src/packing
import ./src/portable
import ./src/tables

pub proof fn larger_input_never_decodes_smaller(table: Table, smaller: u16, larger: u16) {
  require smaller <= larger

  claim table.decode(table.encode(smaller)) is some(low)
    and table.decode(table.encode(larger)) is some(high)
    and low <= high
}

pub proof fn decoded_value_gets_the_same_code(table: Table, code: u16) {
  claim if table.decode(code) is some(value) { table.encode(value) == code }
}

pub proof fn every_code_fits_the_width(table: Table, value: u16) {
  claim table.encode(value) < 1 << table.bits
}

pub proof fn value_comes_back_as_its_nearest_level(table: Table, value: u16) {
  claim table.decode(table.encode(value)) == table.round(value)
  claim table.levels().has(table.round(value))
  claim every level in table.levels() {
    (Int(table.round(value)) - value).abs() <= (Int(level) - value).abs()
  }
}

pub proof fn code_is_the_position_of_the_first_nearest_level(table: Table, value: u16) {
  claim table.levels()[table.encode(value)] == table.round(value)
  claim every level in table.levels() {
    if level < table.round(value) {
      (Int(table.round(value)) - value).abs() < (Int(level) - value).abs()
    }
  }
}

// This carries the laws above, and the claims of `design`, over to packed data.
pub proof fn packed_values_come_back_rounded(table: Table, values: [u16]) {
  spec packed = table.pack(values)
  claim table.unpack(packed, values.size) == values.map(value => table.round(value))
  claim every i, value in values { table.value_at(packed, i) == table.round(value) }

  prove every i, value in values { table.level_at(packed, i) == table.round(value) } by {
    packing.packed_code_reads_back(values.map(each => table.encode(each)), table.bits, packed, i)
  }
}

pub proof fn larger_input_never_unpacks_smaller(table: Table, values: [u16], i: Size, j: Size) {
  require i < values.size, j < values.size, values[i] <= values[j]

  spec decoded = table.unpack(table.pack(values), values.size)
  claim decoded[i] <= decoded[j]

  packed_values_come_back_rounded(table, values)
  larger_input_never_decodes_smaller(table, values[i], values[j])
}

pub proof fn decoded_values_pack_to_the_same_bytes(table: Table, values: [u16]) {
  spec decoded = table.unpack(table.pack(values), values.size)
  claim table.pack(decoded) == table.pack(values)

  spec codes = values.map(value => table.encode(value))
  packed_values_come_back_rounded(table, values)
  prove every i, code in codes { table.encode(decoded[i]) == code }

  packing.codes_decide_the_bytes(codes, table.bits, table.pack(decoded), table.pack(values))
}

// Another program may have packed this, and left anything in the padding.
pub proof fn any_decoded_data_packs_to_the_same_codes(table: Table, packed: [u8], decoded: [u16]) {
  require table.unpack(packed, decoded.size) returns values and values == decoded

  spec again = table.pack(decoded)
  claim every i in 0..decoded.size {
    packing.code_in(again, table.bits, i) == packing.code_in(packed, table.bits, i)
  } by {
    packing.packed_code_reads_back(decoded.map(value => table.encode(value)), table.bits, again, i)
  }
}

pub proof fn packed_reserved_value_comes_back_exactly(
  table: Table,
  sample: Histogram,
  reserved: [u16],
  cap: Cap?,
  values: [u16],
) {
  require meets_constraints(table, sample, reserved, cap)

  spec decoded = table.unpack(table.pack(values), values.size)
  claim every i, value in values {
    if reserved.has(value) { decoded[i] == value }
  }

  packed_values_come_back_rounded(table, values)
}

pub proof fn reserving_its_neighbors_keeps_a_value_apart(
  table: Table,
  sample: Histogram,
  reserved: [u16],
  cap: Cap?,
  special: u16,
  values: [u16],
) {
  require meets_constraints(table, sample, reserved, cap), reserved.has(special)
  require special == 0 or reserved.has(special - 1)
  require special == 65_535 or reserved.has(special + 1)

  spec decoded = table.unpack(table.pack(values), values.size)
  claim every i, value in values { (decoded[i] == special) == (value == special) }

  packed_values_come_back_rounded(table, values)
}

pub proof fn error_may_double_by_default(table: Table, fresh: Histogram) {
  spec designed = table.sample_fit
  spec is_within =
    table.total_error(fresh) * designed.count <= 2 * designed.squared_error * fresh.total
  claim if table.check_drift(fresh, compare: false) returns drift {
    drift is :over_cap(_) or (drift is :suits) == is_within
  }

  claim if table.check_drift(fresh) returns drift {
    drift is :over_cap(_) or (drift is :error_grew(_)) == not is_within
  }
}

pub fn check_without_comparing(
  table: Table,
  fresh: Histogram,
  tolerance_percent: u32,
  as_block: Bool,
  limit: u16?,
  marker: u16?,
) -> Drift {
  claim never panics
  claim terminates
  claim result is not :could_be_better(_)

  table.check_drift(fresh, tolerance_percent, false, as_block, limit, marker)
}

pub proof fn design_sample_suits_its_table(
  sample: Histogram,
  bits: Bits,
  reserved: [u16],
  cap: Cap?,
  tolerance_percent: u32,
  compare: Bool,
  as_block: Bool,
) {
  claim if design(sample, bits, reserved, cap) returns table {
    table.check_drift(sample, tolerance_percent, compare, as_block) is :suits
  }

  if design(sample, bits, reserved, cap) returns table {
    tables.design_sample_is_within_the_limit(table, sample, reserved, cap)
    if table.constraints is some(known) {
      designer.counts_decide_the_design(sample, table.rounded_part(sample), bits, known)
    }
  }
}

pub proof fn new_design_has_the_error_that_was_told(
  sample: Histogram,
  bits: Bits,
  reserved: [u16],
  cap: Cap?,
  fresh: Histogram,
  tolerance_percent: u32,
  as_block: Bool,
  limit: u16?,
  marker: u16?,
) {
  spec is_block = as_block or limit is not none or marker is not none
  claim if design(sample, bits, reserved, cap) returns table
      and table.check_drift(fresh, tolerance_percent, true, as_block, limit, marker)
        is :could_be_better(mean) {
    rounded = if is_block { table.rounded_part(fresh, limit, marker) } else { fresh }
    identical(design(rounded, bits, reserved, cap).sample_fit.mean_squared_error(), mean)
  }
}

pub proof fn drift_check_takes_its_markers_out(
  table: Table,
  fresh: Histogram,
  readings: Histogram,
  tolerance_percent: u32,
  compare: Bool,
  as_block: Bool,
  limit: u16?,
  marker: u16,
) {
  require every value: u16 {
    readings.count(value) == if value == marker { 0 } else { fresh.count(value) }
  }

  claim if table.check_drift(fresh, tolerance_percent, compare, as_block, limit, marker) returns a
      and table.check_drift(readings, tolerance_percent, compare, true, limit) returns b {
    identical(a, b)
  }

  tables.same_readings_fit_alike(table, limit, marker, fresh, readings, none)
  if table.constraints is some(known) {
    designer.counts_decide_the_design(
      table.rounded_part(fresh, limit, marker),
      table.rounded_part(readings, limit),
      table.bits,
      known,
    )
  }
}

pub proof fn adding_markers_never_changes_the_drift(
  table: Table,
  fresh: Histogram,
  more: Histogram,
  tolerance_percent: u32,
  compare: Bool,
  as_block: Bool,
  limit: u16?,
  marker: u16,
) {
  require every value: u16 { value == marker or more.count(value) == fresh.count(value) }

  claim if table.check_drift(fresh, tolerance_percent, compare, as_block, limit, marker) returns a
      and table.check_drift(more, tolerance_percent, compare, as_block, limit, marker) returns b {
    identical(a, b)
  }

  tables.same_readings_fit_alike(table, limit, marker, fresh, more, marker)
  if table.constraints is some(known) {
    designer.counts_decide_the_design(
      table.rounded_part(fresh, limit, marker),
      table.rounded_part(more, limit, marker),
      table.bits,
      known,
    )
  }
}

pub proof fn order_and_repeats_make_no_difference(
  sample: Histogram,
  bits: Bits,
  reserved: [u16],
  others: [u16],
  cap: Cap?,
) {
  require every value: u16 { reserved.has(value) == others.has(value) }

  claim if design(sample, bits, reserved, cap) returns table {
    identical(design(sample, bits, others, cap), table)
  }

  constraints.members_decide(reserved, others, cap)
}

pub proof fn saved_table_loads_as_the_same_table(table: Table) {
  claim Table.from_bytes(table.to_bytes()) == table
}

pub fn changed_byte_is_refused(table: Table, at: Size, byte: u8) -> Bool {
  require table.to_bytes().get(at) is some(saved) and byte != saved

  claim result

  var bytes = table.to_bytes()
  proof portable.changed_byte_is_no_table(table, bytes, at, byte)
  bytes[at] = byte
  _ = Table.from_bytes(bytes) catch _ { return true }
  false
}

pub proof fn equal_tables_work_alike(a: Table, b: Table, value: u16) {
  require a == b

  claim a.bits == b.bits and a.max_error == b.max_error and a.sample_fit == b.sample_fit
  claim a.levels() == b.levels() and a.encode(value) == b.encode(value)
}

pub proof fn equal_tables_say_the_same_about_drift(
  a: Table,
  b: Table,
  fresh: Histogram,
  tolerance_percent: u32,
  compare: Bool,
  as_block: Bool,
  limit: u16?,
  marker: u16?,
) {
  require a == b

  claim if a.check_drift(fresh, tolerance_percent, compare, as_block, limit, marker) returns first
      and b.check_drift(fresh, tolerance_percent, compare, as_block, limit, marker) returns second {
    identical(first, second)
  }

  tables.equal_tables_fit_alike(a, b, fresh, marker)
  if a.constraints is some(known) {
    designer.counts_decide_the_design(
      a.rounded_part(fresh, limit, marker),
      b.rounded_part(fresh, limit, marker),
      a.bits,
      known,
    )
  }
}

// `is_held` says whether any of the block's values is the marker.
spec fn is_outlier(table: Table, value: u16, limit: u16, marker: u16?, is_held: Bool) -> Bool {
  level = table.round(value)
  (Int(level) - value).abs() > limit
    or (is_held and value == marker and not table.levels().has(value))
    or (value != marker and level == marker)
    or (is_held and marker is some(held) and min(value, level) < held < max(value, level))
}

pub proof fn packed_block_opens_and_reads_back(
  table: Table,
  values: List<u16>,
  limit: u16,
  marker: u16?,
) {
  require values.size < 1 << 32

  spec is_held = marker is some(value) and values.has(value)
  spec block = table.open_block(table.pack_block(values, limit, marker))
  claim block.count == values.size and block.limit == limit and block.marker == marker
  claim block.outlier_count
    == values.count(value => is_outlier(table, value, limit, marker, is_held))
  claim every i, value in values {
    block.values()[i]
      == if is_outlier(table, value, limit, marker, is_held) { value } else { table.round(value) }
  }

  blocks.packing_finds_these_outliers(
    table,
    limit,
    marker,
    values,
    value => is_outlier(table, value, limit, marker, is_held),
  )
}

pub proof fn block_keeps_each_value_within_its_limit(
  table: Table,
  values: List<u16>,
  limit: u16,
  marker: u16?,
) {
  require values.size < 1 << 32

  spec decoded = table.open_block(table.pack_block(values, limit, marker)).read_all()
  claim every i, value in values { (Int(decoded[i]) - value).abs() <= limit }

  packed_block_opens_and_reads_back(table, values, limit, marker)
}

pub proof fn block_tells_its_marker_from_readings(
  table: Table,
  values: List<u16>,
  limit: u16,
  marker: u16,
) {
  require values.size < 1 << 32

  spec decoded = table.open_block(table.pack_block(values, limit, marker)).read_all()
  claim every i, value in values { (decoded[i] == marker) == (value == marker) }

  packed_block_opens_and_reads_back(table, values, limit, marker)
}

// A reading comes back as it would with no marker, unless it would then be the marker, or put the
// block out of order.
pub proof fn marker_leaves_readings_alone(
  table: Table,
  values: List<u16>,
  limit: u16,
  marker: u16,
  i: Size,
) {
  require values.size < 1 << 32, i < values.size, values[i] != marker

  spec marked = table.open_block(table.pack_block(values, limit, marker)).read_all()[i]
  spec plain = table.open_block(table.pack_block(values, limit)).read_all()[i]
  spec crosses = plain < marker < values[i] or values[i] < marker < plain
  claim marked
    == if plain == marker or (crosses and values.has(marker)) { values[i] } else { plain }

  packed_block_opens_and_reads_back(table, values, limit, marker)
  packed_block_opens_and_reads_back(table, values, limit, none)
}

pub proof fn block_keeps_reserved_values(
  table: Table,
  sample: Histogram,
  reserved: [u16],
  cap: Cap?,
  values: List<u16>,
  limit: u16,
  marker: u16?,
) {
  require values.size < 1 << 32, meets_constraints(table, sample, reserved, cap)

  spec decoded = table.open_block(table.pack_block(values, limit, marker)).read_all()
  claim every i, value in values {
    if reserved.has(value) { decoded[i] == value }
  }

  packed_block_opens_and_reads_back(table, values, limit, marker)
}

pub proof fn block_keeps_the_order(
  table: Table,
  values: List<u16>,
  limit: u16,
  marker: u16?,
  i: Size,
  j: Size,
) {
  require values.size < 1 << 32, i < values.size, j < values.size, values[i] <= values[j]

  spec decoded = table.open_block(table.pack_block(values, limit, marker)).read_all()
  claim decoded[i] <= decoded[j]

  packed_block_opens_and_reads_back(table, values, limit, marker)
  value_comes_back_as_its_nearest_level(table, values[i])
  value_comes_back_as_its_nearest_level(table, values[j])
}

// Another program may have written these bytes.
pub proof fn block_that_opens_is_what_its_values_pack_as(table: Table, bytes: [u8]) {
  claim if table.open_block(bytes) returns block {
    table.pack_block(block.read_all(), block.limit, block.marker) == bytes
  }

  if table.open_block(bytes) returns block {
    blocks.values_decide_the_bytes(
      table,
      block.limit,
      block.marker,
      block.values(),
      bytes,
      table.pack_block(block.read_all(), block.limit, block.marker),
    )
  }
}

pub proof fn decoded_values_pack_to_the_same_block(
  table: Table,
  values: List<u16>,
  limit: u16,
  marker: u16?,
) {
  require values.size < 1 << 32

  spec bytes = table.pack_block(values, limit, marker)
  claim table.pack_block(table.open_block(bytes).read_all(), limit, marker) == bytes

  block_that_opens_is_what_its_values_pack_as(table, bytes)
}

pub proof fn same_levels_read_the_same(
  a: Table,
  b: Table,
  values: List<u16>,
  limit: u16,
  marker: u16?,
) {
  require values.size < 1 << 32, a.bits == b.bits, a.levels() == b.levels()

  spec bytes = a.pack_block(values, limit, marker)
  claim b.open_block(bytes).read_all() == a.open_block(bytes).read_all()

  blocks.levels_decide_the_block(a, b, limit, marker, values, bytes)
}

pub proof fn block_is_small(table: Table, values: [u16], limit: u16, marker: u16?) {
  require values.size < 1 << 32

  spec is_held = marker is some(value) and values.has(value)
  spec overhead = if marker is none { 28 } else { 30 }
  spec outlier_count = values.count(value => is_outlier(table, value, limit, marker, is_held))
  claim table.pack_block(values, limit, marker).size
    == overhead + min(table.pack(values).size + 6 * outlier_count, 2 * values.size)

  blocks.packing_finds_these_outliers(
    table,
    limit,
    marker,
    values,
    value => is_outlier(table, value, limit, marker, is_held),
  )
}

pub fn changed_block_is_refused(
  table: Table,
  other: Table,
  values: [u16],
  limit: u16,
  marker: u16?,
  at: Size,
  byte: u8,
) -> Bool {
  claim if succeeds { result }

  var bytes = table.pack_block(values, limit, marker)
  if at >= bytes.size or bytes[at] == byte { return true }
  proof blocks.changed_byte_is_noticed(bytes, at, byte)
  bytes[at] = byte
  _ = other.open_block(bytes) catch problem { return problem is not :wrong_table }
  false
}

// So a block that has been cut short or added to is refused.
pub proof fn no_block_starts_with_another(a: Table, b: Table, bytes: [u8], size: Size) {
  require size < bytes.size

  claim not (a.open_block(bytes) returns _ and b.open_block(bytes[..size]) returns _)
}
