test "the order and repeats of reserved values are dropped" {
  expect Constraints.new([9, 0, 9, 65_535, 0], none).reserved == [0, 9, 65_535]
}

// This tries every set of levels, span and cap among eight values.
test "constraints are met just when a look at each value says so" {
  base = each(0, 65_528)
  world = List.filled_by(8, i => u16(base + i))
  for choice in 1..1 << 8 {
    levels = world.filter(value => (choice >> (value - base)) & 1 == 1)
    codebook = Codebook.of(levels) else panic("the levels rise")
    for first, low in world {
      expect Constraints.new([levels[0], low], none).are_met_by(codebook) == levels.has(low)
      for last in first..8 {
        for max_error in 0..8 {
          cap = Cap { max_error: u16(max_error), covering: Span { low, high: world[last] } }
          is_met = world[first..last + 1].all(value => {
            levels.any(level => (Int(level) - value).abs() <= max_error)
          })

          expect Constraints.new([], cap).are_met_by(codebook) == is_met
        }
      }
    }
  }
}
