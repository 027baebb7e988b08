// Stores lopsided sixteen-bit data in a few bits for each value.

pub module

import ./src/blocks
import ./src/constraints
import ./src/designer { meets_constraints }
import ./src/division { floats_were_exact, floats_were_wrong }
import ./src/fits
import ./src/histogram
import ./src/packing
import ./src/portable
import ./src/tables

pub type OutOfRange = blocks.OutOfRange

pub type Histogram = histogram.Histogram
pub type HistogramFull = histogram.HistogramFull
pub type Count = histogram.Count

pub type Cap = constraints.Cap
pub type Span = constraints.Span
pub type Constraints = constraints.Constraints
pub type DesignError = designer.DesignError

pub type Table = tables.Table
pub type Bits = packing.Bits
pub type Fit = fits.Fit
pub type UnpackError = tables.UnpackError
pub type Drift = tables.Drift
pub type LoadError = portable.LoadError

pub type Block = blocks.Block
pub type BlockFull = blocks.BlockFull
pub type OpenError = blocks.OpenError

// Returns the table of at most 2^bits levels that rounds the sample with the least squared error,
// of those that keep each reserved value exact and stay within the cap.
pub fn design(sample: Histogram, bits: Bits, reserved: [u16] = [], cap: Cap? = none) -> Table
    fails DesignError {
  claim if succeeds {
    result.bits == bits
      and result.max_error == cap?.max_error
      and result.sample_fit == result.fit(sample)
  }

  // Each reserved value comes back exactly, and none that the cap covers is further off than that.
  claim if succeeds { meets_constraints(result, sample, reserved, cap) }

  // No table with as many levels has less error under the same constraints.
  // - That the pass in floats is exact is only tested.
  claim if succeeds and floats_were_exact() {
    every other: Table {
      if other.levels().size <= 1 << bits and meets_constraints(other, sample, reserved, cap) {
        result.total_error(sample) <= other.total_error(sample)
      }
    }
  }

  // A request is refused only if its sample is empty, or no table could meet it.
  claim (fails :empty_sample) == (sample.total == 0)
  claim if fails :too_few_bits(needed) {
    needed > 1 << bits and every other: Table {
      if meets_constraints(other, sample, reserved, cap) { other.levels().size >= needed }
    }
  }

  // That many levels are enough.
  claim if fails :too_few_bits(needed) {
    any other: Table {
      meets_constraints(other, sample, reserved, cap) and other.levels().size == needed
    }
  }

  // Every call ends, and it can only panic if the pass in floats has given a wrong answer.
  claim never panics except [floats_were_wrong]
  claim terminates
  claim before floats_were_wrong() { not floats_were_exact() }

  wanted = Constraints.new(reserved, cap)
  proof designer.constraints_give_allowed_errors(sample, reserved, wanted)
  designer.design(sample, bits, wanted)
}

// Shifts a signed value into the unsigned range, which keeps order and distances.
pub fn from_signed(value: i16) -> u16 {
  claim result == value + 32_768 and to_signed(result) == value

  u16(Int(value) + 32_768)
}

pub fn to_signed(value: u16) -> i16 { i16(Int(value) - 32_768) }
