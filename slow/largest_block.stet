// Packs, opens and reads the largest blocks that there can be. It needs about 18 GB of memory.
import compand { BlockFull, Histogram, Table, design }

const most = (1 << 32) - 1

// The levels are 0 and 1,000. A limit of 400 leaves few outliers, and one of 10 leaves most.
fn value_for(index: Int) -> u16 {
  if index % 1000 == 0 or index == most - 1 { 5000 } else { u16(index % 400) }
}

fn check(table: Table, values: [u16], limit: u16, marker: u16?) {
  // A value above the marker would round across it or onto it, to 0.
  least_outlier = max(marker else (limit + 1), 1)
  bytes = table.pack_block(values, limit, marker)
  block = table.open_block(bytes)
  var buffer = List.filled(100_003, u16(0)), outlier_count = 0
  for start in 0..most by 100_003 {
    edit run = buffer[..min(100_003, most - start)]
    block.read_into(start, edit run)
    for i, decoded in run {
      value = values[start + i]
      outlier_count += Int(value >= least_outlier)
      if decoded != (if value >= least_outlier { value } else { 0 }) {
        panic("a value came back wrong")
      }
    }
  }

  if block.count != most or block.outlier_count != outlier_count { panic("a count is wrong") }
  if block.value_at(most - 1) != 5000 { panic("the last value is wrong") }
  if bytes.size > 32 + min(table.packed_size(most) + 6 * outlier_count, 2 * most) {
    panic("the block is too large")
  }
}

fn main() {
  table = design(Histogram.of([0, 1000]), 3)
  values = List.filled_by(most + 1, value_for)
  for limit in [u16(400), 10] {
    check(table, values[..most], limit, none)
    check(table, values[..most], limit, limit - 2)
  }

  check(table, values[..most], 400, 0)
  _ = table.pack_block(values) catch BlockFull(_) { return }
  panic("one value too many was packed")
}
