import random

test "values go to the nearest level, and ties go down" {
  codebook = Codebook.of([10, 20, 21, 65_535]) else panic("the levels rise")
  values: List<u16> = [0, 15, 16, 20, 21, 32_778, 32_779, 65_535]
  expect values.map(value => codebook.encode(value)) == [0, 0, 1, 1, 2, 2, 3, 3]
  expect codebook.round(16) == 20
  expect codebook.decode(3) == 65_535 and codebook.decode(4) is none
}

test "every value can be a level" {
  levels = List.filled_by(value_count, value => u16(value))
  expect Codebook.of(levels) is some(codebook)
    and levels.map(level => codebook.encode(level)) == levels
}

test "levels have to rise" {
  expect Codebook.of([]) is none
  expect Codebook.of([1, 2, 2]) is none
  expect Codebook.of([2, 1]) is none
}

fn random_codebook(edit rng: random.Rng, size: Int) -> Codebook {
  widest_gap = 1 + rng.below(value_count / size)
  var level = rng.below(value_count - size * widest_gap + 1) - 1, levels = List<u16>()
  for _ in 0..size {
    level += rng.between(1, widest_gap)
    levels.push(u16(level))
  }

  Codebook.of(levels) else panic("the levels rise")
}

// These sizes are at the ends of each depth of search, and of the shuffles' reach.
test "every value gets the code that a walk along the levels finds, alone or in bulk" {
  size = each(1, 2, 3, 16, 17, 32, 33, 64, 65, 128, 129, 255, 256, 257, 5000, value_count)
  var rng = random.new(size), codes = List.filled(value_count, u16(0)), code = 0
  codebook = random_codebook(edit rng, size)
  levels = codebook.levels
  codebook.encode_all(List.filled_by(value_count, value => u16(value)), edit codes)
  var decoded = copy codes
  codebook.decode_all(edit decoded)
  for value in 0..value_count {
    if code + 1 < size and 2 * value > Int(levels[code]) + levels[code + 1] { code += 1 }
    expect codes[value] == code and decoded[value] == levels[code]
    expect codebook.encode(u16(value)) == code
  }
}
