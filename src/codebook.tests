test "values go to the nearest level, and ties go down" {
  codebook = Codebook.of([10, 20, 21, 65_535]) else panic("the levels rise")
  values: List<u16> = [0, 15, 16, 20, 21, 32_778, 32_779, 65_535]
  expect values.map(value => codebook.encode(value)) == [0, 0, 1, 1, 2, 2, 3, 3]
  expect codebook.round(16) == 20
  expect codebook.decode(3) == 65_535 and codebook.decode(4) is none
}

test "every value can be a level" {
  levels = List.filled_by(value_count, value => u16(value))
  expect Codebook.of(levels) is some(codebook)
    and levels.map(level => codebook.encode(level)) == levels
}

test "levels have to rise" {
  expect Codebook.of([]) is none
  expect Codebook.of([1, 2, 2]) is none
  expect Codebook.of([2, 1]) is none
}
