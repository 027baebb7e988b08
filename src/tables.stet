// A finished table, and how well it fits a sample.

import ./codebook { Codebook }
import ./histogram { Count, Histogram, value_count }

pub type Bits = Int where 1 <= it <= 16

pub type Table {
  pub readonly bits: Bits,
  codebook: Codebook,

  // The cap that it was designed under, if there was one.
  pub readonly max_error: u16?,

  // How it does on the sample that it was designed for.
  pub readonly sample_fit: Fit,
} where codebook.levels.size <= 1 << bits

pub Table is Equal

// The errors from rounding `count` values.
pub data Fit { count: Count, squared_error: i128, worst_error: u16 }

// Returns 0 if there were no values.
pub fn Fit.mean_squared_error(self) -> F64 {
  if @count == 0 { 0.0 } else { F64(@squared_error) / F64(@count) }
}

internal fn Table.new(
  bits: Bits,
  take codebook: Codebook,
  max_error: u16?,
  sample_fit: Fit,
) -> Table {
  require codebook.levels.size <= 1 << bits

  Table { bits, codebook, max_error, sample_fit }
}

// The values that the codes stand for, in rising order.
pub fn Table.levels(self) -> [u16] { @codebook.levels }

// Returns the code of the nearest level, or of the lower of two that are equally near.
pub fn Table.encode(self, value: u16) -> u16 { @codebook.encode(value) }

// Returns none for a code that the table doesn't use.
pub fn Table.decode(self, code: u16) -> u16? { @codebook.decode(code) }

// Returns what a value comes back as, once it's been encoded and decoded.
pub fn Table.round(self, value: u16) -> u16 { @codebook.round(value) }

// Measures the errors from rounding all that a histogram has counted.
pub fn Table.fit(self, histogram: Histogram) -> Fit { measure(@codebook, histogram) }

internal fn measure(codebook: Codebook, histogram: Histogram) -> Fit {
  var fit = Fit { count: histogram.total, squared_error: 0, worst_error: 0 }
  for value in 0..value_count {
    count = histogram.count(u16(value))
    if count == 0 { continue }
    error = (value - codebook.round(u16(value))).abs()
    fit.squared_error += i128(count) * (error * error)
    fit.worst_error = max(fit.worst_error, u16(error))
  }

  fit
}
