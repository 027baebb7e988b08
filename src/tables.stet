// A finished table, and what it does with one value. Its larger jobs each have a part in tables/.

part tables/bare_data, tables/block_calls, tables/drift, proofs/drift

import ./codebook { Codebook }
import ./constraints { Constraints }
import ./fits { Fit }
import ./histogram { Histogram }
import ./packing { Bits }
import ./portable { LoadError }

pub type Table {
  pub readonly bits: Bits,
  internal readonly codebook: Codebook,

  // The cap that it was designed under, if there was one. `constraints` has it too, but a version 1
  // table has a cap without those, so this is the one to go by.
  pub readonly max_error: u16?,

  // How it does on the sample that it was designed for.
  pub readonly sample_fit: Fit,

  // Its reserved values, and its cap with any span. A table that was saved as version 1 doesn't
  // know them, and has none here.
  pub readonly constraints: Constraints?,
} where codebook.levels.size <= 1 << bits
  // `from_bytes` refuses anything else.
  claim @sample_fit.count > 0 and @sample_fit.is_possible()
  claim if @max_error is some(cap) { @sample_fit.worst_error <= cap }
  claim if @constraints is some(known) {
    known.cap?.max_error == @max_error and known.hold_for(@codebook)
  }

pub Table is Equal

internal fn Table.new(
  bits: Bits,
  take codebook: Codebook,
  max_error: u16?,
  sample_fit: Fit,
  take constraints: Constraints?,
) -> Table {
  require codebook.levels.size <= 1 << bits

  proved require sample_fit.count > 0 and sample_fit.is_possible()
  proved require if max_error is some(cap) { sample_fit.worst_error <= cap }
  proved require if constraints is some(known) {
    known.cap?.max_error == max_error and known.hold_for(codebook)
  }

  Table { bits, codebook, max_error, sample_fit, constraints }
}

// The bytes are the same on every machine, and include what the drift check needs.
pub fn Table.to_bytes(self) -> List<u8> { portable.save(self) }

pub fn Table.from_bytes(bytes: [u8]) -> Table fails LoadError {
  claim never panics
  claim if succeeds { portable.is_saved_as(result, bytes) }
  claim (fails :not_a_table) == not bytes.starts_with("CMPD")

  // A newer program's table is never taken for a damaged one.
  claim (fails :unknown_version(_))
    == (bytes.starts_with("CMPD") and bytes.size > 4 and bytes[4] != 1 and bytes[4] != 2)
  claim if fails :unknown_version(found) { bytes.get(4) == found }

  portable.load(bytes)
}

// The values that the codes stand for, in rising order.
pub fn Table.levels(self) -> [u16] { @codebook.levels }

// Returns the code of the nearest level, or of the lower of two that are equally near.
pub fn Table.encode(self, value: u16) -> u16 { @codebook.encode(value) }

// Returns none for a code that the table doesn't use.
pub fn Table.decode(self, code: u16) -> u16? { @codebook.decode(code) }

// Returns what a value comes back as, once it's been encoded and decoded.
pub fn Table.round(self, value: u16) -> u16 { @codebook.round(value) }

// The squared error from rounding the whole sample.
pub spec fn Table.total_error(self, sample: Histogram) -> Int { @codebook.total_error(sample) }

// Measures the errors from rounding all that a histogram has counted.
pub fn Table.fit(self, histogram: Histogram) -> Fit {
  claim never panics
  claim terminates
  claim result.is_of(@codebook, histogram) and 0 <= result.squared_error <= 1 << 78

  fits.measure(@codebook, histogram)
}
