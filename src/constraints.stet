// What a caller asks of a table, besides the least error.

import ./codebook { Codebook, rises }

// A limit on the error of each value in the sample. Fresh data will have other values too, so the
// limit can also cover a whole span.
pub data Cap { max_error: u16, covering: Span? = none }

// The values from `low` to `high`, including both.
pub data Span { low: u16, high: u16 } where low <= high

// The reserved values rise, so that their order and repeats in a request make no difference.
pub type Constraints { pub readonly reserved: List<u16>, pub readonly cap: Cap? }
  claim rises(@reserved)

pub fn Constraints.new(reserved: [u16], cap: Cap?) -> Constraints {
  claim never panics
  claim result.cap == cap and every value: u16 { result.reserved.has(value) == reserved.has(value) }
  claim if rises(reserved) { result.reserved == reserved }

  var rising = reserved.sorted()
  rising.dedup()
  Constraints { reserved: rising, cap }
}

pub proof fn members_decide(a: [u16], b: [u16], cap: Cap?) {
  require every value: u16 { a.has(value) == b.has(value) }

  claim identical(Constraints.new(a, cap), Constraints.new(b, cap))

  same_members_sorted(
    Constraints.new(a, cap).reserved,
    Constraints.new(b, cap).reserved,
    (x, y) => x < y,
  )
}

// This leaves out the cap on a sample's own values, so it holds whatever the sample is.
internal spec fn Constraints.hold_for(self, codebook: Codebook) -> Bool {
  (every value in @reserved { codebook.error(value) == 0 })
    and if @cap is some(cap) and cap.covering is some(span) {
      every value: u16 {
        if span.low <= value <= span.high { codebook.error(value) <= cap.max_error }
      }
    }
}

internal fn Constraints.are_met_by(self, codebook: Codebook) -> Bool {
  claim never panics
  claim result == @hold_for(codebook)

  if @cap is some(cap) and cap.covering is some(span) {
    if not covers(codebook, span, cap.max_error) { return false }
  }

  @reserved.all(value => codebook.round(value) == value)
}

// A span's worst error is at one of its ends or midway between two levels, so only those are tried.
fn covers(codebook: Codebook, span: Span, max_error: u16) -> Bool {
  claim never panics
  claim result == every value: u16 {
    if span.low <= value <= span.high { codebook.error(value) <= max_error }
  }

  levels = codebook.levels
  for code in codebook.encode(span.low)..codebook.encode(span.high) {
    spec middle = u16((Int(levels[code]) + levels[code + 1]) / 2)
    prove span.low <= middle <= span.high
    prove codebook.error(middle) == (levels[code + 1] - levels[code]) / 2
    if (levels[code + 1] - levels[code]) / 2 > max_error { return false }
  }

  prove codebook.error(span.low) == (Int(codebook.round(span.low)) - span.low).abs()
  prove codebook.error(span.high) == (Int(codebook.round(span.high)) - span.high).abs()
  [span.low, span.high].all(end => (Int(codebook.round(end)) - end).abs() <= max_error)
}
