// Times the designer on the largest histograms, and the packers on a long series.
import compand { Cap, Histogram, design }
import random

const series_size = 1 << 20
const rounds = 50

type Shape = even | falling | spiky | heaviest

// Each has all 65,536 values.
fn histogram_of(shape: Shape) -> Histogram {
  var histogram = Histogram.new(), rng = random.new(1)
  for value in 0..1 << 16 {
    count = match shape {
      :even => 100
      :falling => 1 + rng.below(1 + 1_000_000 / (1 + value))
      :spiky => 1 << rng.below(30)
      :heaviest => 1 << 30
    }

    histogram.add_count(u16(value), count)
  }

  histogram
}

fn time_designs() {
  for shape in Shape.all {
    histogram = histogram_of(shape)
    for is_constrained in [false, true] {
      var line = "{shape.name}{if is_constrained { ", constrained" } else { "" }}".pad_end(22)
      for bits in 1..=16 {
        start = Clock.monotonic()
        table = if is_constrained {
          design(histogram, bits, [0], Cap { max_error: u16(50_000 >> bits) })
        } else {
          design(histogram, bits)
        }

        line.add("{(Clock.monotonic() - start).ms()}".pad_start(5))
        if table.levels().size != 1 << bits { panic("a level is missing") }
      }

      Console.print(line)
    }
  }
}

// Returns millions of values a second, in the fastest round.
fn rate<E>(work: fn() fails E) -> Text fails E {
  var fastest = 1h
  for _ in 0..rounds {
    start = Clock.monotonic()
    work()
    fastest = min(fastest, Clock.monotonic() - start)
  }

  (F64(series_size) / fastest.float_seconds() / 1e6).to_fixed(0).pad_start(6)
}

fn time_packers() {
  var rng = random.new(2)
  values = List.filled_by(series_size, _ => u16(rng.below(2 << rng.below(16))))
  var histogram = Histogram.new()
  Console.print("count {rate(() => histogram.add(values))}")

  for bits in 1..=16 {
    table = design(histogram, bits)
    var packed = table.pack(values), decoded = List.filled(series_size, u16(0))
    packing = rate(() => table.pack_into(values, edit packed))
    unpacking = rate(() => table.unpack_into(packed, edit decoded))
    if decoded != values.map(value => table.round(value)) { panic("a value came back wrong") }
    Console.print("{"{bits}".pad_start(2)} bits: pack {packing}, unpack {unpacking}")
  }
}

fn main() {
  Console.print("Milliseconds to design a table of 1 to 16 bits")
  time_designs()
  Console.print("\nMillions of values a second")
  time_packers()
}
