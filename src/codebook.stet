// Rounds values to the nearest of a rising list of levels. A value's code is its level's position.

import ./histogram { value_count }

pub type Codebook {
  pub readonly levels: List<u16>,

  // Every value's code, so that encoding is one lookup.
  pub readonly codes: List<u16>,
} where codes.size == value_count
  claim rises(@levels)
  claim every value in 0..value_count { is_code_for(@levels, @codes[value], value) }

// Returns none unless there's at least one level, and each is above the one before.
pub fn Codebook.of(levels: [u16]) -> Codebook? {
  claim (result is not none) == (levels.size > 0 and rises(levels))
  claim if result is some(codebook) { codebook.levels == levels }

  if levels.is_empty() { return none }
  for i in 1..levels.size {
    invariant rises(levels[..i])

    if levels[i - 1] >= levels[i] { return none }
  }

  var codes = List.filled(value_count, u16(0)), code = 0
  for value in 0..value_count {
    invariant code < max(value, 1) and is_code_for(levels, code, value - 1)

    if code + 1 < levels.size and 2 * value > Int(levels[code]) + levels[code + 1] { code += 1 }
    codes[value] = u16(code)
  }

  Codebook { levels, codes }
}

pub fn Codebook.encode(self, value: u16) -> u16 { @codes[value] }

pub fn Codebook.decode(self, code: u16) -> u16? { @levels.get(code) }

// Returns the nearest level, or the lower of two that are equally near.
pub fn Codebook.round(self, value: u16) -> u16 {
  claim never panics
  claim @decode(@encode(value)) == result
  claim every level in @levels { (Int(result) - value).abs() <= (Int(level) - value).abs() }

  @levels[@encode(value)]
}

pub spec fn rises(levels: [u16]) -> Bool {
  every j in 0..levels.size {
    every i in 0..j { levels[i] < levels[j] }
  }
}

// Whether the value is past the midpoint below the code's level, and not past the one above it.
pub spec fn is_code_for(levels: [u16], code: Int, value: Int) -> Bool {
  0 <= code < levels.size
    and (code == 0 or levels[code - 1] + levels[code] < 2 * value)
    and (code == levels.size - 1 or 2 * value <= levels[code] + levels[code + 1])
}
