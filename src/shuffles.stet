// Encodes and decodes 64 values at a time, for a table of up to 256 levels.
//
// A vector can look up each of its bytes in another vector. So codes are bytes here, and a
// sixteen-bit number is looked up as two halves.

part proofs/shuffles

import cpu/simd512
import ./codebook { is_code_for, rises }

pub const row_size = 64
const max_levels = 256

type Row = [u8; row_size]

// The low and the high bytes of 256 numbers.
data Halves { low: [Row; 4], high: [Row; 4] }

fn Halves.of(numbers: [u16; max_levels]) -> Halves {
  claim every i in 0..max_levels { result.at(i) == numbers[i] }

  var halves = Halves { low: [[0; row_size]; 4], high: [[0; row_size]; 4] }
  for page in 0..4 {
    for k in 0..row_size {
      halves.low[page][k] = u8.wrap(numbers[page * row_size + k])
      halves.high[page][k] = u8(numbers[page * row_size + k] >> 8)
    }
  }

  halves
}

pub type Shuffles {
  // How many bits the highest code has.
  depth: Int where 0 <= it <= 8,
  levels: Halves,

  // A binary search tree of the last value that has each code. Node n's children are 2n and 2n + 1,
  // and the root is 1. Each has its `signs` flipped.
  bounds: Halves,
}

// Returns none if there are too many levels.
pub fn Shuffles.of(levels: [u16]) -> Shuffles? {
  require levels.size > 0

  claim never panics
  claim if result is some(shuffles) { shuffles.is_for(levels) }

  if levels.size > max_levels { return none }
  depth = u64(levels.size - 1).bit_width()
  var padded = [u16(0); max_levels], bounds = [u16.max_value(); max_levels]
  padded[..levels.size].copy_from(levels)
  for code in 1..levels.size {
    invariant every each in 1..1 << depth {
      bounds[node_below(each, depth)] == bound_below(levels[..code], each)
    }

    prove every each in 1..1 << depth {
      each == code or node_below(each, depth) != node_below(code, depth)
    } by {
      nodes_differ(each, code, depth)
    }

    bounds[node_below(code, depth)] = u16((Int(levels[code - 1]) + levels[code]) / 2)
  }

  for edit bound in bounds { bound ^= signs }
  Shuffles { depth, levels: Halves.of(padded), bounds: Halves.of(bounds) }
}

// The bound below a code is at the node where that code's leaf parts from the one before.
inline fn node_below(code: Int, depth: Int) -> Int {
  require 0 <= depth <= 8, 0 < code < 1 << depth

  claim 0 < result < max_levels

  place = u64(code + (1 << depth))
  Int(place >> (place.trailing_zeros() + 1))
}

// Vectors compare signed bytes most quickly, so a search flips the top bit of each half.
const signs: u16 = 0x8080

inline fn exceeds(a: u8, b: u8) -> Bool { i8.wrap(a) > i8.wrap(b) }

// Each step of a search waits for the last, so this many rows take their steps side by side.
const batch_rows = 8

pub simd fn Shuffles.encode(self, values: [u16], edit codes: [u16]) {
  require codes.size == values.size, values.size % row_size == 0

  claim never panics
  claim every i in 0..values.size { codes[i] == @code_of(values[i]) }

  simd512.enable()
  var lows = [[u8(0); row_size]; batch_rows], highs = [[u8(0); row_size]; batch_rows]
  var nodes = [[u8(0); row_size]; batch_rows]
  leaves = u8((1 << @depth) - 1)
  for at in 0..values.size by batch_rows * row_size {
    invariant every i in 0..at { codes[i] == @code_of(values[i]) }

    rows = min(batch_rows, (values.size - at) / row_size)
    for row in 0..rows {
      invariant every done in 0..row {
        every k in 0..row_size {
          is_at_root(
            values[at + done * row_size + k],
            lows[done][k],
            highs[done][k],
            nodes[done][k],
          )
        }
      }

      from = values[at + row * row_size..][..row_size]
      values.prefetch(at + row * row_size + 1024)
      values.prefetch(at + row * row_size + 1056)
      for k in 0..row_size {
        value = from[k] ^ signs
        (lows[row][k], highs[row][k], nodes[row][k]) = (u8.wrap(value), u8(value >> 8), 1)
      }
    }

    for _steps in 0..min(@depth, 4) {
      invariant have_descended(@bounds, rows, lows, highs, nodes, _steps)

      descend(@bounds, 0, 16, rows, lows, highs, edit nodes)
    }

    if @depth > 4 { descend(@bounds, 16, 16, rows, lows, highs, edit nodes) }
    if @depth > 5 { descend(@bounds, 32, 32, rows, lows, highs, edit nodes) }
    if @depth > 6 { descend(@bounds, 64, 64, rows, lows, highs, edit nodes) }
    if @depth > 7 { descend(@bounds, 128, 128, rows, lows, highs, edit nodes) }
    prove have_descended(@bounds, rows, lows, highs, nodes, @depth)
    for row in 0..rows {
      invariant every i in 0..at + row * row_size { codes[i] == @code_of(values[i]) }

      prove every k in 0..row_size {
        nodes[row][k] & leaves == @code_of(values[at + row * row_size + k])
      }

      edit to = codes[at + row * row_size..][..row_size]
      for k in 0..row_size { to[k] = nodes[row][k] & leaves }
    }
  }
}

// Takes each value from its node, which is one of `count` from `first` on, to one of its children.
inline fn descend(
  bounds: Halves,
  first: Int,
  count: Int,
  rows: Int,
  lows: [Row; batch_rows],
  highs: [Row; batch_rows],
  edit nodes: [Row; batch_rows],
) {
  proved require is_part(first, count) and 0 <= rows <= batch_rows

  claim never panics
  claim every steps in 0..8 {
    if have_descended(bounds, rows, lows, highs, old nodes, steps)
        and first <= 1 << steps
        and 2 << steps <= first + count {
      have_descended(bounds, rows, lows, highs, nodes, steps + 1)
    }
  }

  var row = 0
  while row < rows {
    invariant 0 <= row <= rows and every later in row..rows { nodes[later] == (old nodes)[later] }

    var node = [u8(0); row_size]
    for k in 0..row_size { node[k] = nodes[row][k] }
    low = look_up(bounds.low, first, count, node)
    high = look_up(bounds.high, first, count, node)
    for k in 0..row_size {
      is_above = exceeds(highs[row][k], high[k])
        | ((highs[row][k] == high[k]) & exceeds(lows[row][k], low[k]))

      // A leaf of the deepest tree loses its top bit, which isn't part of its code.
      nodes[row][k] = node[k] +% node[k] +% (if is_above { u8(1) } else { 0 })
    }

    row += 1
  }
}

// Replaces each code with its level, which it has to have.
pub simd fn Shuffles.decode(self, edit codes: [u16]) {
  require codes.size % row_size == 0

  claim never panics
  claim every i, code in old codes {
    if code < 1 << @depth { codes[i] == @levels.at(code) }
  }

  simd512.enable()
  match @depth {
    0..=4 => decode_rows(@levels, 16, edit codes)
    5 => decode_rows(@levels, 32, edit codes)
    6 => decode_rows(@levels, 64, edit codes)
    7 => decode_rows(@levels, 128, edit codes)
    else => decode_rows(@levels, 256, edit codes)
  }
}

inline fn decode_rows(levels: Halves, count: Int, edit codes: [u16]) {
  proved require is_part(0, count) and codes.size % row_size == 0

  claim every i, code in old codes {
    if code < count { codes[i] == levels.at(code) }
  }

  for number in 0..codes.size / row_size {
    invariant every i, code in old codes {
      if i >= number * row_size {
        codes[i] == code
      } else {
        code >= count or codes[i] == levels.at(code)
      }
    }

    edit row = codes.chunk(number, row_size)
    var narrow = [u8(0); row_size]
    for k in 0..row_size { narrow[k] = u8.wrap(row[k]) }
    low = look_up(levels.low, 0, count, narrow)
    high = look_up(levels.high, 0, count, narrow)
    for k in 0..row_size { row[k] = u16(low[k]) | (u16(high[k]) << 8) }
  }
}

// Each place is one of `count` from `first` on. That's a constant, a power of two and at least 16,
// and `first` is a multiple of it. A smaller table takes fewer instructions.
inline fn look_up(table: [Row; 4], first: Int, count: Int, places: Row) -> Row {
  proved require is_part(first, count)

  claim never panics
  claim every k in 0..row_size {
    if first <= places[k] < first + count { result[k] == byte_at(table, places[k]) }
  }

  (page, offset) = (first / row_size, first % row_size)
  var found = [u8(0); row_size]
  if count == 16 {
    var part = [u8(0); 16]
    for k in 0..16 { part[k] = table[page][offset + k] }
    for k in 0..row_size { found[k] = part[places[k] & 15] }
  } else if count == 32 {
    var part = [u8(0); 32]
    for k in 0..32 { part[k] = table[page][offset + k] }
    for k in 0..row_size { found[k] = part[places[k] & 31] }
  } else {
    for k in 0..row_size { found[k] = table[page][places[k] & 63] }
    for next in page + 1..page + count / row_size {
      invariant every k in 0..row_size {
        if first <= places[k] < next * row_size { found[k] == byte_at(table, places[k]) }
      }

      for k in 0..row_size {
        found[k] = if places[k] >= u8(next * row_size) {
          table[next][places[k] & 63]
        } else {
          found[k]
        }
      }
    }
  }

  found
}
