// Times blocks with few outliers and with many, and with a marker, beside bare packed data.
import compand { Bits, Histogram, Table, design }
import random

const limit = 2000

// Ordinary values are within the limit of this table's levels, and the others are far from them.
fn table_of(bits: Bits) -> Table {
  design(Histogram.of(List.filled_by(4096, i => u16(i))), bits)
}

fn series(size: Size, outlier_percent: F64) -> List<u16> {
  var rng = random.new(1)
  List.filled_by(size, _ => {
    u16(rng.below(4096) + if rng.chance(outlier_percent / 100.0) { 30_000 } else { 0 })
  })
}

// Returns the seconds that the fastest round took.
fn fastest<E>(work: fn() fails E) -> F64 fails E {
  var least = 1h
  for _ in 0..50 {
    start = Clock.monotonic()
    work()
    least = min(least, Clock.monotonic() - start)
  }

  least.float_seconds()
}

const series_size = 1 << 20

fn rate<E>(work: fn() fails E) -> Text fails E {
  (F64(series_size) / fastest(work) / 1e6).to_fixed(0).pad_start(6)
}

fn time_bulk(bits: Bits) {
  table = table_of(bits)
  ordinary = series(series_size, 0.0)
  var bytes = List<u8>(), decoded = List.filled(series_size, u16(0))
  bare_packing = rate(() => { bytes = table.pack(ordinary) })
  unpacking = rate(() => table.unpack_into(bytes, edit decoded))
  Console.print("{bits} bits, bare: pack {bare_packing}, unpack {unpacking}")
  for percent in [0.02, 1.0, 5.0, 50.0] {
    time_block(table, series(series_size, percent), none, "{percent}% outliers")
  }

  // This marker is just past the ordinary values, and within the limit of a level.
  for percent in [0.0, 0.02, 5.0, 50.0] {
    values = series(series_size, percent).map(value => min(value, 4096))
    time_block(table, values, 4096, "{percent}%  markers")
  }
}

fn time_block(table: Table, values: [u16], marker: u16?, label: Str) {
  var bytes = List<u8>(), decoded = List.filled(series_size, u16(0))
  packing = rate(() => { bytes = table.pack_block(values, limit, marker) })
  opening = rate(() => {
    if table.open_block(bytes).count != series_size { panic("the count is wrong") }
  })

  block = table.open_block(bytes)
  reading = rate(() => block.read_into(0, edit decoded))
  if table.pack_block(decoded, limit, marker) != bytes { panic("a value came back wrong") }
  Console.print("{label.pad_start(16)}: pack {packing}, open {opening}, read {reading}")
}

fn time_short_reads() {
  table = table_of(8)
  block = table.open_block(table.pack_block(series(100_000_000, 10.0), limit))
  var rng = random.new(2), run = [u16(0); 16], sum = 0
  seconds = fastest(() => {
    for _ in 0..10_000 {
      block.read_into(rng.below(block.count - run.size), edit run)
      sum += run[0]
    }
  })

  Console.print("\n{block.count} values, {block.outlier_count} outliers, checksum {sum}")
  Console.print("16 values from a random index take {(seconds * 1e5).to_fixed(0)} ns")
}

fn time_small_blocks() {
  for bits in [8, 16] {
    table = design(Histogram.of(List.filled_by(1 << 16, i => u16(i))), bits)
    seconds = fastest(() => {
      for value in 0..100 {
        if table.open_block(table.pack_block([u16(value)])).count != 1 {
          panic("the count is wrong")
        }
      }
    })

    Console.print("One value packs and opens in {(seconds * 1e7).to_fixed(0)} ns at {bits} bits")
  }
}

fn main() {
  Console.print("Millions of values a second")
  for bits in [4, 8, 12] { time_bulk(bits) }
  time_short_reads()
  time_small_blocks()
}
