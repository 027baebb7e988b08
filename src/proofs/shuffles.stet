// Describes one lane's search, and shows that it ends at the value's code.
part of shuffles

spec fn byte_at(table: [Row; 4], place: Int) -> u8 {
  require 0 <= place < max_levels

  table[place / row_size][place % row_size]
}

spec fn Halves.at(self, place: Int) -> u16 {
  require 0 <= place < max_levels

  joined(byte_at(@low, place), byte_at(@high, place))
}

spec fn joined(low: u8, high: u8) -> u16 { u16(low) | (u16(high) <<% 8) }

// The parts of a table that `look_up` can search.
spec fn is_part(first: Int, count: Int) -> Bool {
  (count is 16 | 32 | 64 | 128 and (first == 0 or first == count)) or (first == 0 and count == 256)
}

// The last value whose code is below this one.
spec fn bound_below(levels: [u16], code: Int) -> Int {
  if 0 < code < levels.size { (levels[code - 1] + levels[code]) / 2 } else { 65_535 }
}

pub spec fn Shuffles.is_for(self, levels: [u16]) -> Bool {
  levels.size <= 1 << @depth
    and (every code in 0..levels.size { @levels.at(code) == levels[code] })
    and every code in 1..1 << @depth {
      @bounds.at(node_below(code, @depth)) ^ signs == bound_below(levels, code)
    }
}

spec fn is_at_root(value: u16, low: u8, high: u8, node: u8) -> Bool {
  low == u8.wrap(value ^ signs) and high == u8.wrap((value ^ signs) >> 8) and node == 1
}

spec fn child_of(bounds: Halves, node: u8, low: u8, high: u8) -> u8 {
  is_above = exceeds(high, byte_at(bounds.high, node))
    or (high == byte_at(bounds.high, node) and exceeds(low, byte_at(bounds.low, node)))
  u8.wrap(2 * node + Int(is_above))
}

spec fn node_after(bounds: Halves, low: u8, high: u8, steps: Int) -> u8 {
  claim if 0 <= steps < 8 { 1 << steps <= result < 2 << steps }

  if steps <= 0 {
    1
  } else {
    child_of(bounds, node_after(bounds, low, high, steps - 1), low, high)
  }
}

spec fn have_descended(
  bounds: Halves,
  rows: Int,
  lows: [Row; batch_rows],
  highs: [Row; batch_rows],
  nodes: [Row; batch_rows],
  steps: Int,
) -> Bool {
  rows <= batch_rows and every row in 0..rows {
    every k in 0..row_size {
      nodes[row][k] == node_after(bounds, lows[row][k], highs[row][k], steps)
    }
  }
}

spec fn Shuffles.node_of(self, value: u16, steps: Int) -> u8 {
  node_after(@bounds, u8.wrap(value ^ signs), u8.wrap((value ^ signs) >> 8), steps)
}

pub spec fn Shuffles.code_of(self, value: u16) -> u8 {
  @node_of(value, @depth) & u8((1 << @depth) - 1)
}

pub proof fn search_finds_the_code(shuffles: Shuffles, levels: [u16], value: u16, code: Int) {
  require shuffles.is_for(levels), rises(levels), is_code_for(levels, code, value)

  claim shuffles.code_of(value) == code

  search_stays_above_the_leaf(shuffles, levels, value, code, shuffles.depth)
}

proof fn search_stays_above_the_leaf(
  shuffles: Shuffles,
  levels: [u16],
  value: u16,
  code: Int,
  steps: Int,
) {
  require shuffles.is_for(levels), rises(levels), is_code_for(levels, code, value)
  require 0 <= steps <= shuffles.depth

  claim shuffles.node_of(value, steps) == u8.wrap(ancestor(code, shuffles.depth, steps))

  spec depth = shuffles.depth
  if steps > 0 {
    search_stays_above_the_leaf(shuffles, levels, value, code, steps - 1)
    spec node = shuffles.node_of(value, steps - 1)
    split_picks_the_child(code, depth, steps - 1)
    halves_compare_as_wholes(
      value,
      byte_at(shuffles.bounds.low, node),
      byte_at(shuffles.bounds.high, node),
    )
  }
}

// The node that's so many steps down the path from the root to a code's leaf.
spec fn ancestor(code: Int, depth: Int, steps: Int) -> Int {
  require 0 <= steps <= depth <= 8

  (code + (1 << depth)) >> (depth - steps)
}

// The first code under that node's second child.
spec fn split_under(code: Int, depth: Int, steps: Int) -> Int {
  require 0 <= steps < depth <= 8

  ((2 * ancestor(code, depth, steps) + 1) << (depth - steps - 1)) - (1 << depth)
}

proof fn split_picks_the_child(code: Int, depth: Int, steps: Int) {
  require 0 <= steps < depth <= 8, 0 <= code < 1 << depth

  spec split = split_under(code, depth, steps)
  claim 0 < split < 1 << depth
  claim node_below(split, depth) == ancestor(code, depth, steps) by bits
  claim ancestor(code, depth, steps + 1) == 2 * ancestor(code, depth, steps) + Int(code >= split)
}

proof fn nodes_differ(a: Int, b: Int, depth: Int) {
  require 0 <= depth <= 8, 0 < a < 1 << depth, 0 < b < 1 << depth

  claim a == b or node_below(a, depth) != node_below(b, depth) by bits
}

proof fn halves_compare_as_wholes(value: u16, low: u8, high: u8) {
  spec flipped = value ^ signs
  claim (value > joined(low, high) ^ signs)
    == (exceeds(u8.wrap(flipped >> 8), high)
      or (u8.wrap(flipped >> 8) == high and exceeds(u8.wrap(flipped), low))) by bits
}
