// Decides whether a table still does as well as it was designed to.

import ./tables { Fit }

// `over_cap` has the fresh data's worst error, and `error_grew` its mean squared error.
pub type Drift = suits | over_cap(u16) | error_grew(F64)

pub Drift is Shown {
  fn text(self) -> Text {
    match self {
      :suits => "the data still suits the table"
      :over_cap(worst) => "a value is off by {worst}, which is over the cap"
      :error_grew(mean) => {
        // Two places could hide all of a small error.
        shown = if mean < 1.0 { mean.without_exponent() } else { mean.to_fixed(2) }
        "the mean squared error has grown to {shown}"
      }
    }
  }
}

pub fn judge(designed: Fit, fresh: Fit, max_error: u16?, tolerance_percent: u32) -> Drift {
  proved require designed.is_possible() and 0 <= fresh.squared_error <= 1 << 78

  claim (result is :over_cap(_)) == (max_error is some(cap) and fresh.worst_error > cap)

  if max_error is some(cap) and fresh.worst_error > cap { return :over_cap(fresh.worst_error) }
  if has_grown(designed, fresh, tolerance_percent) {
    return :error_grew(fresh.mean_squared_error())
  }

  :suits
}

// Compares the two mean squared errors exactly.
fn has_grown(designed: Fit, fresh: Fit, tolerance_percent: u32) -> Bool {
  require designed.count > 0

  proved require designed.is_possible() and 0 <= fresh.squared_error <= 1 << 78

  claim never panics
  claim result
    == (100 * fresh.squared_error * designed.count
      > (100 + tolerance_percent) * designed.squared_error * fresh.count)

  scale = i128(fresh.count) * (100 + Int(tolerance_percent))

  // The mean's whole part and its remainder are scaled separately, so that neither overflows.
  (mean, rest) = (designed.squared_error / designed.count, designed.squared_error % designed.count)
  prove 0 <= mean <= 1 << 32 and 0 <= scale <= 1 << 79
  allowed = mean * scale + rest * scale / designed.count
  100 * fresh.squared_error > allowed
}
