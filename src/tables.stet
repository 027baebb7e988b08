// A finished table, and how well it fits a sample.

import ./blocks { Block, BlockFull, OpenError }
import ./codebook { Codebook }
import ./constraints { Cap, Constraints }
import ./designer { meets_constraints }
import ./division { floats_were_exact, floats_were_wrong }
import ./drift { Drift }
import ./fits { Fit, LimitedFit }
import ./histogram { Histogram, tally_has_the_different_values }
import ./packing { Bits }
import ./portable { LoadError }

pub type Table {
  pub readonly bits: Bits,
  internal readonly codebook: Codebook,

  // The cap that it was designed under, if there was one.
  pub readonly max_error: u16?,

  // How it does on the sample that it was designed for.
  pub readonly sample_fit: Fit,

  // Its reserved values, and its cap with any span. A table that was saved as version 1 doesn't
  // know them, and has none here.
  pub readonly constraints: Constraints?,
} where codebook.levels.size <= 1 << bits
  // `from_bytes` refuses anything else.
  claim @sample_fit.count > 0 and @sample_fit.is_possible()
  claim if @max_error is some(cap) { @sample_fit.worst_error <= cap }
  claim if @constraints is some(known) {
    known.cap?.max_error == @max_error and known.hold_for(@codebook)
  }

pub Table is Equal

internal fn Table.new(
  bits: Bits,
  take codebook: Codebook,
  max_error: u16?,
  sample_fit: Fit,
  take constraints: Constraints?,
) -> Table {
  require codebook.levels.size <= 1 << bits

  proved require sample_fit.count > 0 and sample_fit.is_possible()
  proved require if max_error is some(cap) { sample_fit.worst_error <= cap }
  proved require if constraints is some(known) {
    known.cap?.max_error == max_error and known.hold_for(codebook)
  }

  Table { bits, codebook, max_error, sample_fit, constraints }
}

// The bytes are the same on every machine, and include what the drift check needs.
pub fn Table.to_bytes(self) -> List<u8> { portable.save(self) }

pub fn Table.from_bytes(bytes: [u8]) -> Table fails LoadError {
  claim never panics
  claim if succeeds { portable.is_saved_as(result, bytes) }
  claim (fails :not_a_table) == not bytes.starts_with("CMPD")

  // A newer program's table is never taken for a damaged one.
  claim (fails :unknown_version(_))
    == (bytes.starts_with("CMPD") and bytes.size > 4 and bytes[4] != 1 and bytes[4] != 2)
  claim if fails :unknown_version(found) { bytes.get(4) == found }

  portable.load(bytes)
}

// The values that the codes stand for, in rising order.
pub fn Table.levels(self) -> [u16] { @codebook.levels }

// Returns the code of the nearest level, or of the lower of two that are equally near.
pub fn Table.encode(self, value: u16) -> u16 { @codebook.encode(value) }

// Returns none for a code that the table doesn't use.
pub fn Table.decode(self, code: u16) -> u16? { @codebook.decode(code) }

// Returns what a value comes back as, once it's been encoded and decoded.
pub fn Table.round(self, value: u16) -> u16 { @codebook.round(value) }

// The limit that a block has if it isn't given one.
internal fn Table.default_limit(self) -> u16 { @max_error else u16.max_value() }

// The squared error from rounding the whole sample.
pub spec fn Table.total_error(self, sample: Histogram) -> Int { @codebook.total_error(sample) }

// Measures the errors from rounding all that a histogram has counted.
pub fn Table.fit(self, histogram: Histogram) -> Fit {
  claim never panics
  claim terminates
  claim result.is_of(@codebook, histogram) and 0 <= result.squared_error <= 1 << 78

  fits.measure(@codebook, histogram)
}

// Returns the part of a batch that isn't the marker, and is within the limit of its nearest level.
// The limit has the same default as a block's.
pub fn Table.rounded_part(
  self,
  batch: Histogram,
  limit: u16? = none,
  marker: u16? = none,
) -> Histogram {
  spec chosen = limit else @max_error else 65_535
  claim never panics
  claim terminates
  claim every value: u16 {
    result.count(value)
      == if value != marker and @codebook.error(value) <= chosen { batch.count(value) } else { 0 }
  }

  most = limit else @default_limit()
  batch.filter(value => value != marker and (Int(@round(value)) - value).abs() <= most)
}

pub proof fn equal_tables_fit_alike(a: Table, b: Table, batch: Histogram, marker: u16?) {
  require a == b

  spec sample = if marker is some(value) { batch.without(value) } else { batch }
  claim a.total_error(sample) == b.total_error(sample)
  claim a.fit(sample) == b.fit(sample)
  claim every value: u16 { a.codebook.error(value) == b.codebook.error(value) }
  claim every limit: u16 {
    fits.count_beyond_limit(a.codebook, limit, sample)
        == fits.count_beyond_limit(b.codebook, limit, sample)
      and fits.error_within_limit(a.codebook, limit, sample)
        == fits.error_within_limit(b.codebook, limit, sample)
  }
}

// Two batches with the same readings agree on all that a block's drift check goes by.
pub proof fn same_readings_fit_alike(
  table: Table,
  limit: u16?,
  marker: u16,
  a: Histogram,
  b: Histogram,
  marker_of_b: u16?,
) {
  require every value: u16 {
    (if value == marker { 0 } else { a.count(value) })
      == if value == marker_of_b { 0 } else { b.count(value) }
  }

  spec first = a.without(marker)
  spec second = if marker_of_b is some(value) { b.without(value) } else { b }
  spec (codebook, chosen) = (table.codebook, limit else table.default_limit())
  claim first.total == second.total and first.different_values() == second.different_values()
  claim fits.count_beyond_limit(codebook, chosen, first)
    == fits.count_beyond_limit(codebook, chosen, second)
  claim fits.error_within_limit(codebook, chosen, first)
    == fits.error_within_limit(codebook, chosen, second)

  histogram.counts_decide_the_rest(first, second)
}

pub proof fn design_sample_has_no_outliers(
  table: Table,
  sample: Histogram,
  reserved: [u16],
  cap: Cap?,
) {
  require meets_constraints(table, sample, reserved, cap), table.max_error == cap?.max_error

  spec limit = table.default_limit()
  claim fits.count_beyond_limit(table.codebook, limit, sample) == 0
  claim fits.error_within_limit(table.codebook, limit, sample) == table.total_error(sample)

  prove every value: u16 {
    sample.count(value) == 0 or table.codebook.error(value) <= limit
  }
}

// Says whether fresh data still suits the table. It doesn't if a value misses the cap, or if its
// mean squared error is more than `tolerance_percent` above the design sample's. The default lets
// that double, which is about what half a bit is worth.
//
// Otherwise a large enough batch is compared with a new design under the same constraints, as
// README.md says. That takes as long as the design does, and `compare: false` leaves it out.
//
// With `as_block`, a limit or a marker, the data is judged as a block, with any markers taken out.
// Up to 1% of its values may then be beyond the limit, which defaults as it does for packing, and
// those count as having no error. The new design is for the rest, which `rounded_part` gives.
pub fn Table.check_drift(
  self,
  fresh: Histogram,
  tolerance_percent: u32 = 100,
  compare: Bool = true,
  as_block: Bool = false,
  limit: u16? = none,
  marker: u16? = none,
) -> Drift {
  spec is_block = as_block or limit is not none or marker is not none
  spec batch = if marker is some(value) { fresh.without(value) } else { fresh }
  spec chosen = limit else @max_error else 65_535
  spec count_beyond = fits.count_beyond_limit(@codebook, chosen, batch)
  spec has_too_many = is_block and 100 * count_beyond > batch.total
  spec misses_cap = not is_block
    and @max_error is some(cap)
    and any value: u16 { batch.count(value) > 0 and @codebook.error(value) > cap }
  spec squared_error = if is_block {
    fits.error_within_limit(@codebook, chosen, batch)
  } else {
    @codebook.total_error(batch)
  }

  spec rounded = if is_block { @rounded_part(fresh, limit, marker) } else { batch }
  spec has_grown = 100 * squared_error * @sample_fit.count
    > (100 + tolerance_percent) * @sample_fit.squared_error * batch.total
  spec is_compared = compare
    and not (has_too_many or misses_cap or has_grown)
    and batch.total >= 1000
    and batch.total >= 30 * min(1 << @bits, batch.different_values())
    and squared_error > batch.total

  // It can only panic as `design` can, and not at all with `compare: false`.
  claim never panics except [floats_were_wrong]
  claim before floats_were_wrong() { compare and not floats_were_exact() }
  claim terminates
  claim (result is :too_many_outliers(_)) == has_too_many
  claim (result is :over_cap(_)) == misses_cap
  claim (result is :error_grew(_)) == (has_grown and not (has_too_many or misses_cap))
  claim if result is :too_many_outliers(count) { count == count_beyond }
  claim if result is :over_cap(worst) { worst == @fit(batch).worst_error }
  claim if result is :error_grew(mean) {
    if is_block {
      identical(
        mean,
        fits.measure_within(@codebook, chosen, batch.tally(), proof_only(batch)).fit
          .mean_squared_error(),
      )
    } else {
      identical(mean, @fit(batch).mean_squared_error())
    }
  }

  // Only a limit that's above the cap can have the new design refused.
  claim if is_compared and chosen <= (@max_error else 65_535) and @constraints is some(known) {
    designer.design(rounded, @bits, known) returns _
  }

  claim if is_compared
      and @constraints is some(known)
      and designer.design(rounded, @bits, known) returns redesigned {
    (result is :could_be_better(_)) == (squared_error > 16 * redesigned.total_error(rounded))
      and if result is :could_be_better(mean) {
        identical(mean, redesigned.sample_fit.mean_squared_error())
      }
  } else {
    (result is :suits) == not (has_too_many or misses_cap or has_grown)
  }

  // Data that's compared never suits when the same bits could store what's rounded far better.
  // - That the pass in floats is exact is only tested.
  claim if result is :suits
      and is_compared
      and floats_were_exact()
      and @constraints is some(known) {
    every other: Table {
      if other.levels().size <= 1 << @bits
          and meets_constraints(other, rounded, known.reserved, known.cap) {
        squared_error <= 16 * other.total_error(rounded)
      }
    }
  }

  is_for_block = as_block or limit is not none or marker is not none
  unmarked = marker.map(value => fresh.without(value))
  readings = unmarked else fresh
  LimitedFit { fit, beyond_limit } = if is_for_block {
    fits.measure_within(
      @codebook,
      limit else @default_limit(),
      readings.tally(),
      proof_only(readings),
    )
  } else {
    LimitedFit { fit: @fit(readings), beyond_limit: 0 }
  }

  if drift.are_too_many(beyond_limit, fit.count) { return :too_many_outliers(beyond_limit) }
  max_error = if is_for_block { none } else { @max_error }
  verdict = drift.judge(@sample_fit, fit, max_error, tolerance_percent)
  if verdict is not :suits or not compare { return verdict }
  constraints = @constraints else return :suits
  if not drift.is_worth_comparing(fit) { return :suits }
  tally = readings.tally()
  proof tally_has_the_different_values(tally, readings)
  if not drift.fills_the_levels(tally, fit.count, @bits) { return :suits }
  proof designer.constraints_give_allowed_errors(rounded, constraints.reserved, constraints)
  redesigned = {
    if is_for_block {
      designer.design(@rounded_part(fresh, limit, marker), @bits, constraints)
    } else {
      designer.design_from(tally, @bits, constraints, proof_only(readings))
    }
  } catch _ {
    // A limit above the cap lets through values that may need more levels than there are.
    if limit is not none { return :suits }
    panic("this table meets the constraints for what it rounds, so a design can")
  }

  drift.compare(fit, redesigned.sample_fit)
}

// `unused_code` has the index of the first value whose code isn't in the table.
pub type UnpackError = wrong_size | unused_code(Int)

pub UnpackError is Shown {
  fn text(self) -> Text {
    match self {
      :wrong_size => "the packed data is the wrong size for the values that were asked for"
      :unused_code(index) => "value {index} has a code that isn't in the table"
    }
  }
}

// Returns how many bytes `count` values take when they're packed.
pub fn Table.packed_size(self, count: Size) -> Int { packing.packed_size(count, @bits) }

// Whether `packed` is just the values' codes, laid out as README.md says.
pub spec fn Table.packs_as(self, values: [u16], packed: [u8]) -> Bool {
  packed.size == (values.size * @bits).ceil_div(8)
    and packing.is_packed(values.map(value => @encode(value)), @bits, packed, 8 * packed.size)
}

pub fn Table.pack(self, values: [u16]) -> List<u8> {
  claim never panics
  claim @packs_as(values, result)

  var packed = List.filled(@packed_size(values.size), u8(0))
  @pack_into(values, edit packed)
  packed
}

// Like `pack`, but overwrites a buffer of the caller's.
pub fn Table.pack_into(self, values: [u16], edit packed: [u8]) {
  require packed.size == @packed_size(values.size)

  claim never panics
  claim @packs_as(values, packed)

  packing.pack(@codebook, @bits, values, edit packed)
}

// The level of the code at an index of packed data, or none if the table doesn't use that code.
pub spec fn Table.level_at(self, packed: [u8], index: Int) -> u16? {
  require index >= 0

  @decode(packing.code_in(packed, @bits, index))
}

// Whether this is the first thing that's wrong with data that should hold `count` values.
pub spec fn Table.is_first_fault(self, problem: UnpackError, packed: [u8], count: Size) -> Bool {
  match problem {
    :wrong_size => packed.size != @packed_size(count)
    :unused_code(index) => packed.size == @packed_size(count)
      and 0 <= index < count
      and @level_at(packed, index) is none
      and every i in 0..index { @level_at(packed, i) is not none }
  }
}

// Packed data doesn't say how many values it holds, so the caller has to.
pub fn Table.unpack(self, packed: [u8], count: Size) -> List<u16> fails UnpackError {
  claim never panics
  claim if succeeds {
    packed.size == @packed_size(count)
      and result.size == count
      and every i, value in result { @level_at(packed, i) == value }
  }

  claim if fails problem { @is_first_fault(problem, packed, count) }

  // This comes first, so that a wrong count can't fill the caller's memory.
  if packed.size != @packed_size(count) { fail :wrong_size }
  var values = List.filled(count, u16(0))
  @unpack_into(packed, edit values)
  values
}

// Like `unpack`, but overwrites a buffer of the caller's. After `unused_code`, it's partly written.
pub fn Table.unpack_into(self, packed: [u8], edit values: [u16]) fails UnpackError {
  claim never panics
  claim if succeeds {
    packed.size == @packed_size(values.size)
      and every i, value in values { @level_at(packed, i) == value }
  }

  claim if fails problem { @is_first_fault(problem, packed, values.size) }

  if packed.size != @packed_size(values.size) { fail :wrong_size }
  if packing.unpack(@codebook, @bits, packed, edit values) is some(index) {
    fail :unused_code(index)
  }
}

// Decodes one value, without unpacking the rest.
pub fn Table.value_at(self, packed: [u8], index: Size) -> u16 fails UnpackError {
  claim never panics
  claim succeeds
    == ((index + 1) * @bits <= packed.size * 8 and @level_at(packed, index) is not none)
  claim if succeeds { @level_at(packed, index) == result }
  claim (fails :wrong_size) == ((index + 1) * @bits > packed.size * 8)
  claim if fails :unused_code(at) { at == index }

  if (index + 1) * @bits > packed.size * 8 { fail :wrong_size }
  @decode(packing.code_at(packed, @bits, index)) else fail :unused_code(index)
}

// Returns portable bytes from which no value comes back further off than the limit. That defaults
// to the table's cap, or to 65,535 if it has none. A marker, such as the number that stands for a
// missing reading, comes back exactly, and no other value comes back as it.
pub fn Table.pack_block(self, values: [u16], limit: u16? = none, marker: u16? = none) -> List<u8>
    fails BlockFull {
  spec chosen = limit else @max_error else 65_535
  claim never panics
  claim terminates
  claim fails == (values.size > 4_294_967_295)
  claim if succeeds { blocks.is_block_of(self, chosen, marker, values, result) }

  blocks.pack(self, limit else @default_limit(), marker, values)
}

// Checks all of a block, which any table with the same width and levels may have packed.
pub fn Table.open_block(self, bytes: [u8]) -> Block fails OpenError {
  claim never panics
  claim terminates

  // It accepts just what packing could have written.
  claim if succeeds {
    blocks.is_block_of(self, result.limit, result.marker, result.values(), bytes)
  }

  claim every values: List<u16> {
    if blocks.is_block_of(self, bytes.le16(6) else 0, blocks.marker_in(bytes), values, bytes) {
      succeeds
    }
  }

  claim (fails :not_a_block) == not bytes.starts_with("CMPB")
  claim (fails :unknown_version(_))
    == (bytes.starts_with("CMPB") and bytes.size > 4 and bytes[4] != 1 and bytes[4] != 2)
  claim if fails :unknown_version(found) { bytes.get(4) == found }
  claim (fails :wrong_table) == (blocks.is_intact(bytes) and not blocks.is_for(self, bytes))

  blocks.open(self, bytes)
}
