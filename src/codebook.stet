// Rounds values to the nearest of a rising list of levels. A value's code is its level's position.

import cpu/simd512
import ./histogram { value_count }
import ./shuffles { Shuffles, row_size }

// The index has an entry for each block of this many values.
const block_size = 16
const block_count = value_count / block_size

pub type Codebook {
  pub readonly levels: List<u16>,

  // An entry's high half is the code of the block's first value. Its low half has a bit for each of
  // the block's values, which is set if the next value has the next code.
  index: List<u32>,

  // A quicker way to convert in bulk, if there are few enough levels.
  shuffles: Box<Shuffles>?,
} where index.size == block_count
  tested claim rises(@levels)
  tested claim every value in 0..value_count {
    is_code_for(@levels, code_in(@index[value / block_size], value % block_size), value)
  }

pub Codebook is Equal

// Returns none unless there's at least one level, and each is above the one before.
pub fn Codebook.of(levels: [u16]) -> Codebook? {
  claim (result is not none) == (levels.size > 0 and rises(levels))
  claim if result is some(codebook) { codebook.levels == levels }

  if levels.is_empty() { return none }
  for i in 1..levels.size {
    invariant rises(levels[..i])

    if levels[i - 1] >= levels[i] { return none }
  }

  var index = List.filled(block_count, u32(0))
  for code in 0..levels.size - 1 {
    last = (Int(levels[code]) + levels[code + 1]) / 2
    index[last / block_size] |= u32(1) << (last % block_size)
  }

  var first_code = 0
  for edit entry in index {
    steps = entry.count_ones()
    entry |= u32(first_code) << 16
    first_code += steps
  }

  Codebook { levels, index, shuffles: Shuffles.of(levels).map(small => Box.of(small)) }
}

inline fn code_in(entry: u32, place: Int) -> u16 {
  require 0 <= place < block_size

  u16.wrap((entry >> 16) + u32((entry & ((u32(1) << place) - 1)).count_ones()))
}

pub fn Codebook.encode(self, value: u16) -> u16 {
  code_in(@index[value / block_size], value % block_size)
}

pub fn Codebook.encode_all(self, values: [u16], edit codes: [u16]) {
  require codes.size == values.size

  var done = 0
  if @shuffles is some(small) {
    done = values.size - values.size % row_size
    small.encode(values[..done], edit codes[..done])
  }

  if done < values.size { look_up_codes(@index, values[done..], edit codes[done..]) }
}

const batch_size = 256

// The entries are fetched first, so that vectors can do the rest.
simd fn look_up_codes(index: [u32], values: [u16], edit codes: [u16]) {
  require index.size == block_count, codes.size == values.size

  simd512.enable()
  var entries = [u32(0); batch_size]
  for at in 0..values.size by batch_size {
    size = min(batch_size, values.size - at)
    from = values[at..][..size]
    edit to = codes[at..][..size]
    for line in 0..batch_size by 32 { values.prefetch(at + line + 1024) }
    for k in 0..size { entries[k] = index[from[k] / block_size] }
    for k in 0..size { to[k] = code_in(entries[k], from[k] % block_size) }
  }
}

// Replaces each code with its level, which it has to have.
pub fn Codebook.decode_all(self, edit codes: [u16]) {
  var done = codes.size - codes.size % row_size
  if @shuffles is some(small) {
    small.decode(edit codes[..done])
  } else {
    look_up_levels(@levels, edit codes[..done])
  }

  for edit code in codes[done..] { code = @levels[code] }
}

// Storing four levels at a time is quicker than storing each.
simd fn look_up_levels(levels: [u16], edit codes: [u16]) {
  var fours = [u64(0); row_size / 4]
  for number in 0..codes.size / row_size {
    edit row = codes.chunk(number, row_size)
    for four in 0..row_size / 4 {
      var word = u64(0)
      for k in 0..4 { word |= u64(levels[row[4 * four + k]]) << (16 * k) }
      fours[four] = word
    }

    for k in 0..row_size { row[k] = u16.wrap(fours[k / 4] >> (k % 4 * 16)) }
  }
}

pub fn Codebook.decode(self, code: u16) -> u16? { @levels.get(code) }

// Returns the nearest level, or the lower of two that are equally near.
pub fn Codebook.round(self, value: u16) -> u16 {
  claim never panics
  claim @decode(@encode(value)) == result
  claim every level in @levels { (Int(result) - value).abs() <= (Int(level) - value).abs() }

  @levels[@encode(value)]
}

pub spec fn rises(levels: [u16]) -> Bool {
  every j in 0..levels.size {
    every i in 0..j { levels[i] < levels[j] }
  }
}

// Whether the value is past the midpoint below the code's level, and not past the one above it.
pub spec fn is_code_for(levels: [u16], code: Int, value: Int) -> Bool {
  0 <= code < levels.size
    and (code == 0 or levels[code - 1] + levels[code] < 2 * value)
    and (code == levels.size - 1 or 2 * value <= levels[code] + levels[code + 1])
}
