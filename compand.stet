// Stores lopsided sixteen-bit data in a few bits for each value.

pub module

import ./src/designer
import ./src/drift
import ./src/histogram
import ./src/packing
import ./src/portable
import ./src/tables

pub type Histogram = histogram.Histogram
pub type HistogramFull = histogram.HistogramFull
pub type Count = histogram.Count

pub type Cap = designer.Cap
pub type Span = designer.Span
pub type DesignError = designer.DesignError

pub type Table = tables.Table
pub type Bits = packing.Bits
pub type Fit = tables.Fit
pub type UnpackError = tables.UnpackError
pub type Drift = drift.Drift
pub type LoadError = portable.LoadError

// Returns the table of at most 2^bits levels that rounds the sample with the least squared error,
// of those that keep each reserved value exact and stay within the cap.
pub fn design(sample: Histogram, bits: Bits, reserved: [u16] = [], cap: Cap? = none) -> Table
    fails DesignError {
  claim if succeeds { result.bits == bits }
  claim if succeeds {
    every value in reserved { result.round(value) == value }
  }

  claim if succeeds and cap is some(limit) { designer.meets_cap(result, sample, limit) }

  designer.design(sample, bits, reserved, cap)
}

// Shifts a signed value into the unsigned range, which keeps order and distances.
pub fn from_signed(value: i16) -> u16 {
  claim result == value + 32_768 and to_signed(result) == value

  u16(Int(value) + 32_768)
}

pub fn to_signed(value: u16) -> i16 { i16(Int(value) - 32_768) }
