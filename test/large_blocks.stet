// Makes a million short reads in a block with five million outliers. That would take hours if each
// read looked through them.
import compand { Histogram, Table, design }
import random

fn main() {
  table = design(Histogram.of([100, 1000]), 1)
  values = List.filled_by(20_000_000, i => if i % 4 == 0 { u16(2000 + i % 60_001) } else { 90 })
  expected = values.map(value => if value == 90 { u16(100) } else { value })
  check(table, table.pack_block(values, 10), expected)

  // The other outliers would round across this marker.
  check(table, table.pack_block(values, marker: 2000), expected)

  // And they would all round to this one.
  check(table, table.pack_block(values, marker: 1000), expected)
}

fn check(table: Table, bytes: [u8], expected: [u16]) {
  block = table.open_block(bytes)
  if block.outlier_count != 5_000_000 or block.read_all() != expected { panic("the whole block") }
  var rng = random.new(1)
  for _ in 0..1_000_000 {
    start = rng.below(expected.size - 5)
    if block.read_run(start, 5) != expected[start..start + 5] { panic("the run from {start}") }
  }
}
