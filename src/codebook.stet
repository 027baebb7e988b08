// Rounds values to the nearest of a rising list of levels. A value's code is its level's position.

import cpu/simd512
import ./histogram { Histogram, value_count }
import ./shuffles { Shuffles, row_size }

// The index has an entry for each bucket of this many values.
const bucket_size = 16
const bucket_count = value_count / bucket_size

pub type Codebook {
  pub readonly levels: List<u16>,

  // An entry's high half is the code of the bucket's first value. Its low half has a bit for each
  // of the bucket's values, which is set if the next value has the next code.
  index: List<u32>,

  // A quicker way to convert in bulk, if there are few enough levels.
  shuffles: Box<Shuffles>?,
} where index.size == bucket_count
  claim rises(@levels)
  claim every value in 0..value_count {
    is_code_for(@levels, code_in(@index[value / bucket_size], value % bucket_size), value)
  }
  claim if @shuffles is some(small) { small.is_for(@levels) }

// The levels decide all that a codebook does.
pub Codebook is Equal {
  fn equals(self, other: Codebook) -> Bool { @levels == other.levels }
}

// Returns none unless there's at least one level, and each is above the one before.
pub fn Codebook.of(levels: [u16]) -> Codebook? {
  claim (result is not none) == (levels.size > 0 and rises(levels))
  claim if result is some(codebook) { codebook.levels == levels }

  if levels.is_empty() { return none }
  for i in 1..levels.size {
    if levels[i - 1] >= levels[i] { return none }
  }

  shuffles = Shuffles.of(levels).map(small => Box.of(small))
  Codebook { levels, index: index_of(levels), shuffles }
}

fn index_of(levels: [u16]) -> List<u32> {
  proved require levels.size > 0 and rises(levels)

  claim result.size == bucket_count
  claim every value in 0..value_count {
    is_code_for(levels, code_in(result[value / bucket_size], value % bucket_size), value)
  }

  var index = steps_of(levels), first_code = 0
  spec steps = index
  for bucket in 0..bucket_count {
    invariant index.size == bucket_count and first_code <= bucket * bucket_size

    // Counting the bits of the buckets before this one has reached its first value's code.
    invariant is_code_for(levels, first_code, bucket * bucket_size)
    invariant every later in bucket..bucket_count { index[later] == steps[later] }
    invariant every value in 0..bucket * bucket_size {
      is_code_for(levels, code_in(index[value / bucket_size], value % bucket_size), value)
    }

    entry = index[bucket]
    proof steps_give_codes(levels, steps, bucket, first_code, bucket_size)
    proof halves_are_apart(entry, u16(first_code))
    index[bucket] = entry | (u32(first_code) << 16)
    prove every place in 0..bucket_size {
      is_code_for(levels, code_in(index[bucket], place), bucket * bucket_size + place)
    }

    first_code += steps_before(entry, bucket_size)
  }

  index
}

// Returns the low halves of the index.
fn steps_of(levels: [u16]) -> List<u32> {
  proved require levels.size > 0

  claim has_steps(result, levels, levels.size - 1)

  var index = List.filled(bucket_count, u32(0))
  for code in 0..levels.size - 1 {
    invariant has_steps(index, levels, code)

    last = (Int(levels[code]) + levels[code + 1]) / 2
    index[last / bucket_size] |= u32(1) << (last % bucket_size)
  }

  index
}

inline fn code_in(entry: u32, place: Int) -> u16 {
  require 0 <= place < bucket_size

  u16.wrap((entry >> 16) + u32(steps_before(entry, place)))
}

inline fn steps_before(entry: u32, place: Int) -> Int {
  require 0 <= place <= bucket_size

  (entry & ((u32(1) << place) - 1)).count_ones()
}

pub fn Codebook.encode(self, value: u16) -> u16 {
  code_in(@index[value / bucket_size], value % bucket_size)
}

pub fn Codebook.encode_all(self, values: [u16], edit codes: [u16]) {
  require codes.size == values.size

  claim never panics
  claim every i, value in values { codes[i] == @encode(value) }

  var done = 0
  if @shuffles is some(small) {
    done = values.size - values.size % row_size
    small.encode(values[..done], edit codes[..done])
    prove every i in 0..done { codes[i] == @encode(values[i]) } by {
      shuffles.search_finds_the_code(small, @levels, values[i], @encode(values[i]))
    }
  }

  if done < values.size { look_up_codes(@index, values[done..], edit codes[done..]) }
}

// How many entries `look_up_codes` fetches at a time.
const fetch_size = 256

// The entries are fetched first, so that vectors can do the rest.
simd fn look_up_codes(index: [u32], values: [u16], edit codes: [u16]) {
  require index.size == bucket_count, codes.size == values.size

  claim never panics
  claim every i, value in values {
    codes[i] == code_in(index[value / bucket_size], value % bucket_size)
  }

  simd512.enable()
  var entries = [u32(0); fetch_size]
  for at in 0..values.size by fetch_size {
    size = min(fetch_size, values.size - at)
    from = values[at..][..size]
    edit to = codes[at..][..size]
    for line in 0..fetch_size by 32 { values.prefetch(at + line + 1024) }
    for k in 0..size { entries[k] = index[from[k] / bucket_size] }
    for k in 0..size { to[k] = code_in(entries[k], from[k] % bucket_size) }
  }
}

// Replaces each code with its level, which it has to have.
pub fn Codebook.decode_all(self, edit codes: [u16]) {
  proved require every code in codes { code < @levels.size }

  claim never panics
  claim every i, code in old codes { codes[i] == @levels[code] }

  var done = codes.size - codes.size % row_size
  if @shuffles is some(small) {
    small.decode(edit codes[..done])
  } else {
    look_up_levels(@levels, edit codes[..done])
  }

  for edit code in codes[done..] { code = @levels[code] }
}

// Storing four levels at a time is quicker than storing each.
simd fn look_up_levels(levels: [u16], edit codes: [u16]) {
  proved require codes.size % row_size == 0 and every code in codes { code < levels.size }

  claim never panics
  claim every i, code in old codes { codes[i] == levels[code] }

  var fours = [u64(0); row_size / 4]
  for number in 0..codes.size / row_size {
    invariant every i, code in old codes {
      codes[i] == if i < number * row_size { levels[code] } else { code }
    }

    edit row = codes.chunk(number, row_size)
    for four in 0..row_size / 4 {
      invariant every k in 0..4 * four { u16.wrap(fours[k / 4] >> (k % 4 * 16)) == levels[row[k]] }

      var word = u64(0)
      for k in 0..4 { word |= u64(levels[row[4 * four + k]]) << (16 * k) }
      fours[four] = word
    }

    for k in 0..row_size { row[k] = u16.wrap(fours[k / 4] >> (k % 4 * 16)) }
  }
}

pub fn Codebook.decode(self, code: u16) -> u16? { @levels.get(code) }

// Returns the nearest level, or the lower of two that are equally near.
pub fn Codebook.round(self, value: u16) -> u16 {
  claim never panics
  claim @decode(@encode(value)) == result
  claim every level in @levels { (Int(result) - value).abs() <= (Int(level) - value).abs() }

  @levels[@encode(value)]
}

pub spec fn Codebook.error(self, value: u16) -> Int {
  claim 0 <= result < value_count

  (Int(@round(value)) - value).abs()
}

pub spec fn Codebook.squared_error(self, value: u16) -> Int {
  claim 0 <= result < 1 << 32

  @error(value) * @error(value)
}

pub spec fn Codebook.total_error(self, sample: Histogram) -> Int {
  sample.sum(value => @squared_error(value))
}

pub spec fn rises(levels: [u16]) -> Bool {
  every j in 0..levels.size {
    every i in 0..j { levels[i] < levels[j] }
  }
}

pub proof fn rising_values_are_few(values: [u16]) {
  require rises(values)

  claim values.size <= value_count and if values.last() is some(last) { values.size <= last + 1 }

  if values.size > 0 { rising_values_are_few(values[..values.size - 1]) }
}

// Whether the value is past the midpoint below the code's level, and not past the one above it.
pub spec fn is_code_for(levels: [u16], code: Int, value: Int) -> Bool {
  0 <= code < levels.size
    and (code == 0 or levels[code - 1] + levels[code] < 2 * value)
    and (code == levels.size - 1 or 2 * value <= levels[code] + levels[code + 1])
}

// Whether the index has just the bits for the last value of each code below `count`.
spec fn has_steps(index: [u32], levels: [u16], count: Int) -> Bool {
  index.size == bucket_count
    and 0 <= count < levels.size
    and (every entry in index { entry < 1 << 16 })
    and every value in 0..value_count {
      has_bit(index[value / bucket_size], value % bucket_size)
        == any code in 0..count { (levels[code] + levels[code + 1]) / 2 == value }
    }
}

// Within a bucket, each set bit moves on to the next code just where the next level gets nearer.
proof fn steps_give_codes(levels: [u16], index: [u32], bucket: Int, first_code: Int, last: Int) {
  require rises(levels), has_steps(index, levels, levels.size - 1)
  require 0 <= bucket < bucket_count, 0 <= last <= bucket_size
  require is_code_for(levels, first_code, bucket * bucket_size)

  claim every place in 0..=last {
    is_code_for(
      levels,
      first_code + steps_before(index[bucket], place),
      bucket * bucket_size + place,
    )
  }

  if last > 0 {
    steps_give_codes(levels, index, bucket, first_code, last - 1)
    one_more_step(index[bucket], last - 1)
    spec value = bucket * bucket_size + last - 1
    spec code = first_code + steps_before(index[bucket], last - 1)
    prove has_bit(index[value / bucket_size], value % bucket_size)
      == (code + 1 < levels.size and (levels[code] + levels[code + 1]) / 2 == value)
    prove is_code_for(levels, first_code + steps_before(index[bucket], last), value + 1)
  }
}

proof fn one_more_step(entry: u32, place: Int) {
  require 0 <= place < bucket_size

  claim steps_before(entry, place + 1)
    == steps_before(entry, place) + Int(has_bit(entry, place)) by bits
}

proof fn halves_are_apart(steps: u32, code: u16) {
  require steps < 1 << 16

  claim steps_before(steps, bucket_size) <= bucket_size by bits
  claim (steps | (u32(code) << 16)) >> 16 == code by bits
  claim every place in 0..16 {
    steps_before(steps | (u32(code) << 16), place) == steps_before(steps, place)
  } by bits
}
