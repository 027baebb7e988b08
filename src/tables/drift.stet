// Decides whether a table does as well as it was designed to, and nearly as well as a new one.
part of tables

import ../designer { meets_constraints }
import ../division { floats_were_exact, floats_were_wrong }
import ../fits { LimitedFit }
import ../histogram { Count, Tally, tally_has_the_different_values }

// `over_cap` has the fresh data's worst error, and `error_grew` its mean squared error.
// `could_be_better` has the mean squared error that a new design gives it.
// `too_many_outliers` has their number, and is only for data that's judged as a block.
pub type Drift =
  | suits
  | over_cap(u16)
  | error_grew(F64)
  | could_be_better(F64)
  | too_many_outliers(Count)

pub Drift is Shown {
  fn text(self) -> Text {
    match self {
      :suits => "the data still suits the table"
      :over_cap(worst) => "a value is off by {worst}, which is over the cap"
      :error_grew(mean) => "the mean squared error has grown to {shown(mean)}"
      :could_be_better(mean) => "a new table would cut the mean squared error to {shown(mean)}"
      :too_many_outliers(count) => "over 1% of the values are outliers: {count}"
    }
  }
}

// Two places could hide all of a small error.
fn shown(mean: F64) -> Text {
  if mean < 1.0 { mean.without_exponent() } else { mean.to_fixed(2) }
}

// Returns the part of a batch that isn't the marker, and is within the limit of its nearest level.
// The limit has the same default as a block's.
pub fn Table.rounded_part(
  self,
  batch: Histogram,
  limit: u16? = none,
  marker: u16? = none,
) -> Histogram {
  spec chosen = limit else @max_error else 65_535
  claim never panics
  claim terminates
  claim every value: u16 {
    result.count(value)
      == if value != marker and @codebook.error(value) <= chosen { batch.count(value) } else { 0 }
  }

  most = limit else @default_limit()
  batch.filter(value => value != marker and (Int(@round(value)) - value).abs() <= most)
}

// Says whether fresh data still suits the table. It doesn't if a value misses the cap, or if its
// mean squared error is more than `tolerance_percent` above the design sample's. The default lets
// that double, which is about what half a bit is worth.
//
// Otherwise a large enough batch is compared with a new design under the same constraints, as
// README.md says. That takes as long as the design does, and `compare: false` leaves it out.
//
// With `as_block`, a limit or a marker, the data is judged as a block, with any markers taken out.
// Up to 1% of its values may then be beyond the limit, which defaults as it does for packing, and
// those count as having no error. The new design is for the rest, which `rounded_part` gives.
pub fn Table.check_drift(
  self,
  fresh: Histogram,
  tolerance_percent: u32 = 100,
  compare: Bool = true,
  as_block: Bool = false,
  limit: u16? = none,
  marker: u16? = none,
) -> Drift {
  spec is_block = as_block or limit is not none or marker is not none
  spec readings = if marker is some(value) { fresh.without(value) } else { fresh }
  spec chosen = limit else @max_error else 65_535
  spec beyond_limit = fits.count_beyond_limit(@codebook, chosen, readings)
  spec has_too_many = is_block and 100 * beyond_limit > readings.total
  spec misses_cap = not is_block
    and @max_error is some(cap)
    and any value: u16 { readings.count(value) > 0 and @codebook.error(value) > cap }
  spec squared_error = if is_block {
    fits.error_within_limit(@codebook, chosen, readings)
  } else {
    @codebook.total_error(readings)
  }

  spec rounded = if is_block { @rounded_part(fresh, limit, marker) } else { readings }
  spec has_grown = 100 * squared_error * @sample_fit.count
    > (100 + tolerance_percent) * @sample_fit.squared_error * readings.total
  spec is_compared = compare
    and not (has_too_many or misses_cap or has_grown)
    and readings.total >= 1000
    and readings.total >= 30 * min(1 << @bits, readings.different_values())
    and squared_error > readings.total

  // It can only panic as `design` can, and not at all with `compare: false`.
  claim never panics except [floats_were_wrong]
  claim before floats_were_wrong() { compare and not floats_were_exact() }
  claim terminates
  claim (result is :too_many_outliers(_)) == has_too_many
  claim (result is :over_cap(_)) == misses_cap
  claim (result is :error_grew(_)) == (has_grown and not (has_too_many or misses_cap))
  claim if result is :too_many_outliers(count) { count == beyond_limit }
  claim if result is :over_cap(worst) { worst == @fit(readings).worst_error }
  claim if result is :error_grew(mean) {
    if is_block {
      identical(
        mean,
        fits.measure_within(@codebook, chosen, readings.tally(), proof_only(readings)).fit
          .mean_squared_error(),
      )
    } else {
      identical(mean, @fit(readings).mean_squared_error())
    }
  }

  // Only a limit that's above the cap can have the new design refused.
  claim if is_compared and chosen <= (@max_error else 65_535) and @constraints is some(known) {
    designer.design(rounded, @bits, known) returns _
  }

  claim if is_compared
      and @constraints is some(known)
      and designer.design(rounded, @bits, known) returns redesigned {
    (result is :could_be_better(_)) == (squared_error > 16 * redesigned.total_error(rounded))
      and if result is :could_be_better(mean) {
        identical(mean, redesigned.sample_fit.mean_squared_error())
      }
  } else {
    (result is :suits) == not (has_too_many or misses_cap or has_grown)
  }

  // Data that's compared never suits when the same bits could store what's rounded far better.
  // - That the pass in floats is exact is only tested.
  claim if result is :suits
      and is_compared
      and floats_were_exact()
      and @constraints is some(known) {
    every other: Table {
      if other.levels().size <= 1 << @bits
          and meets_constraints(other, rounded, known.reserved, known.cap) {
        squared_error <= 16 * other.total_error(rounded)
      }
    }
  }

  if as_block or limit is not none or marker is not none {
    @check_as_block(fresh, tolerance_percent, compare, limit, marker)
  } else {
    @check_as_bare_data(fresh, tolerance_percent, compare)
  }
}

// Bare data rounds every reading, so each one is held to the cap.
fn Table.check_as_bare_data(
  self,
  readings: Histogram,
  tolerance_percent: u32,
  compare: Bool,
) -> Drift {
  fit = @fit(readings)
  if @max_error is some(cap) and fit.worst_error > cap { return :over_cap(fit.worst_error) }
  if has_grown(@sample_fit, fit, tolerance_percent) { return :error_grew(fit.mean_squared_error()) }
  if not compare or not is_worth_comparing(fit) { return :suits }
  constraints = @constraints else return :suits
  tally = readings.tally()
  proof tally_has_the_different_values(tally, readings)
  if not fills_the_levels(tally, fit.count, @bits) { return :suits }
  proof designer.constraints_give_allowed_errors(readings, constraints.reserved, constraints)
  redesigned = designer.design_from(tally, @bits, constraints, proof_only(readings)) catch _ {
    panic("this table meets the constraints for these readings, so a design can")
  }

  compare_fits(fit, redesigned.sample_fit)
}

// A block keeps the readings that are beyond its limit exactly, so the cap doesn't apply to them.
fn Table.check_as_block(
  self,
  fresh: Histogram,
  tolerance_percent: u32,
  compare: Bool,
  limit: u16?,
  marker: u16?,
) -> Drift {
  // In two steps, so that `fresh` isn't copied when there's no marker.
  unmarked = marker.map(value => fresh.without(value))
  readings = unmarked else fresh
  tally = readings.tally()
  LimitedFit { fit, beyond_limit } =
    fits.measure_within(@codebook, limit else @default_limit(), tally, proof_only(readings))
  if are_too_many(beyond_limit, fit.count) { return :too_many_outliers(beyond_limit) }
  if has_grown(@sample_fit, fit, tolerance_percent) { return :error_grew(fit.mean_squared_error()) }
  if not compare or not is_worth_comparing(fit) { return :suits }
  constraints = @constraints else return :suits
  proof tally_has_the_different_values(tally, readings)
  if not fills_the_levels(tally, fit.count, @bits) { return :suits }
  rounded = @rounded_part(fresh, limit, marker)
  proof designer.constraints_give_allowed_errors(rounded, constraints.reserved, constraints)
  prove rounded.total > 0
  redesigned = designer.design(rounded, @bits, constraints) catch _ {
    // Only a limit above the cap lets through readings that need more levels than there are.
    prove limit is some(named) and @max_error is some(cap) and named > cap
    return :suits
  }

  compare_fits(fit, redesigned.sample_fit)
}

// Whether more than 1% of the readings are beyond the limit.
fn are_too_many(beyond_limit: Count, total: Count) -> Bool { 100 * beyond_limit > total }

// Compares the two mean squared errors exactly.
fn has_grown(designed: Fit, fresh: Fit, tolerance_percent: u32) -> Bool {
  require designed.count > 0

  proved require designed.is_possible() and 0 <= fresh.squared_error <= 1 << 78

  claim never panics
  claim result
    == (100 * fresh.squared_error * designed.count
      > (100 + tolerance_percent) * designed.squared_error * fresh.count)

  scale = i128(fresh.count) * (100 + Int(tolerance_percent))

  // The mean's whole part and its remainder are scaled separately, so that neither overflows.
  (mean, rest) = (designed.squared_error / designed.count, designed.squared_error % designed.count)
  prove 0 <= mean <= 1 << 32 and 0 <= scale <= 1 << 79
  allowed = mean * scale + rest * scale / designed.count
  100 * fresh.squared_error > allowed
}

// A design fits a small batch's accidents, so it would beat a table that's right for the source.
const min_readings = 1000
const min_readings_per_level = 30

// Whether there's enough data to judge by, and enough error to be worth cutting.
fn is_worth_comparing(fresh: Fit) -> Bool {
  fresh.count >= min_readings and fresh.squared_error > fresh.count
}

// Whether there's enough data for each level that a new design could give it.
fn fills_the_levels(fresh: Tally, count: Count, bits: Bits) -> Bool {
  count >= min_readings_per_level * min(1 << bits, fresh.values.size)
}

// This is about what two bits are worth.
const max_error_ratio = 16

fn compare_fits(current: Fit, redesigned: Fit) -> Drift {
  if current.squared_error <= max_error_ratio * redesigned.squared_error { return :suits }
  :could_be_better(redesigned.mean_squared_error())
}
