# compand
A Stet package that stores lopsided sixteen-bit data in 1 to 16 bits for each value. It counts a sample, places the rounding levels where they give the least squared error, and returns a table that packs and unpacks in bulk, saves as portable bytes, and says when fresh data has drifted.

Add it with `stet add PATH/TO/THIS/FOLDER local/compand`.

```stet
import local/compand { Cap, Histogram, Table, design }

fn main() {
  readings: List<u16> = [0, 3, 4, 5, 4, 90, 94, 4000]

  // Two bits each, with 0 kept exact, and no reading off by more than 10.
  table = design(Histogram.of(readings), 2, reserved: [0], cap: Cap { max_error: 10 })
  packed = table.pack(readings)  // 2 bytes

  loaded = Table.from_bytes(table.to_bytes())
  Console.print("{loaded.unpack(packed, readings.size)}")  // [0, 4, 4, 4, 4, 92, 92, 4000]

  drift = loaded.check_drift(Histogram.of([4, 700]))
  Console.print("{drift}")  // a value is off by 608, which is over the cap
}
```

demo/main.stet is a fuller example. Build and run it with `stet run demo/main.stet`.

## Calls
| Call | What it does |
|-|-|
| `Histogram.of(values)`, `Histogram.new()` | Starts a histogram. `add(values)`, `add_count(value, count)` and `merge(other)` add to it, up to 2^46 values in all. |
| `design(sample, bits, reserved: [], cap: none)` | Returns the best `Table` of at most 2^bits levels. It fails with `:empty_sample`, or with `:too_few_bits(levels)`, which says how many levels the constraints need. |
| `table.pack(values)`, `table.unpack(packed, count)` | Convert in bulk. Packed data has no header or checksum, so keep the count yourself. `unpack` fails with `:wrong_size` or `:unused_code(index)`. |
| `table.pack_into(values, edit packed)`, `table.unpack_into(packed, edit values)` | Do the same in your own buffers. `table.packed_size(count)` gives the bytes needed. |
| `table.value_at(packed, index)` | Decodes one value of packed data. |
| `table.encode(value)`, `table.decode(code)`, `table.round(value)` | Convert one value. `table.levels()` lists what the codes stand for. |
| `table.to_bytes()`, `Table.from_bytes(bytes)` | Save and load a table. |
| `table.fit(histogram)`, `table.sample_fit` | Give the count, squared error and worst error of any data, or of the design sample. |
| `table.check_drift(fresh, tolerance_percent: 100)` | Returns `:over_cap(worst)` if a value misses the cap, `:error_grew(mean)` if the mean squared error is more than that much above the design sample's, and otherwise `:suits`. |
| `from_signed(value)`, `to_signed(value)` | Convert i16 data such as audio, as in `audio.map(compand.from_signed)`. |

**A cap covers the values in the sample.** To cover others too, name a span: `Cap { max_error: 500, covering: Span { low: 0, high: 4095 } }`.

**Design from a large sample,** with a few thousand values for each level. A table fits a small sample's accidents, so it does worse on more data from the same source, and the drift check will say so.

## What's proved
For every table, designed or loaded (proved.stet):
- Encoding and then decoding a value gives its nearest level, and the code fits the width.
- A larger input never decodes to a smaller output.
- Encoding a decoded value gives the same code again.

No bytes can make `from_bytes` panic, and the drift check's comparison of two mean errors is exact.

## What's checked on every call
Before `design` returns, it checks that each reserved value comes back exactly, and that each value that the cap covers is within it. It would panic if one weren't.

## What's only tested
- **That no other division has less error,** and that `design` refuses only constraints that can't be met. Small samples are compared with every division and every table, and samples of 1,000 different values with the textbook dynamic program. Those that span all 65,536 values are compared with a formula, or with their mirror image. The pass in floats is compared with the one in integers, and the search that guesses prices with one that doesn't, cut for cut.
- **That the bulk packers agree with `encode` and `decode`,** which is what carries the proved rules over to packed bytes. They're compared with a bit-by-bit packer at every width, and their codes with a walk along the levels for every value.
- That a saved table loads unchanged, and a damaged one is refused.
- Counting a sample, and measuring the errors that the drift check compares.

## Speed
The design is exact. It takes a few passes over the sample's different values, however many levels there are (src/division.stet). A pass uses vectors of floats while those hold its totals exactly, and otherwise 128-bit integers, which are several times slower. The change comes when the sample's size times its variance nears 2^52, or its size passes 2^34.

These times are for one core of a recent EPYC, with AVX-512. The package starts no threads, so run your channels in parallel if you want more.

- bench/archive.stet takes an archive of 1,024 channels and 275 million values through its whole life in 0.9 s, or 1.3 s with only AVX2.
- bench/main.stet designs a table for all 65,536 values in 1 to 6 ms, or up to about 0.1 s in integers. It counts 2.7 billion values a second, and converts this many billion:

| Levels | Pack | Unpack | Pack, AVX2 | Unpack, AVX2 |
|-|-|-|-|-|
| Up to 16 | 6 to 10 | 20 | 3.5 to 4.5 | 10 |
| Up to 256 | 4 to 5 | 18 to 22 | 1.5 to 3 | 2 to 8 |
| More | 3 | 3.5 | 1.6 | 3 |

Build either one as in `stet build bench/main.stet -o tmp/bench`.

A table takes about 17 KB, and 2 bytes for each level. A histogram of up to 32,768 values just keeps them, so `count(value)` has to look through them all, in up to about 0.7 microseconds. A larger histogram, or one that's been given an `add_count`, has a count for every value, in 512 KB.

## Formats
In packed data, code `i` starts at bit `i × bits`, lowest bit first, and the last byte is padded with zeros. A code is the position of the value's nearest level, or of the lower one in a tie.

A saved table's numbers are unsigned and little-endian.

| Offset | Bytes | Field |
|-|-|-|
| 0 | 4 | `CMPD` |
| 4 | 1 | The format's version, 1 |
| 5 | 1 | The bits in a code |
| 6 | 2 | The design sample's worst error |
| 8 | 4 | The number of levels, n |
| 12 | 4 | The cap, or 0xffffffff for none |
| 16 | 8 | The design sample's size |
| 24 | 16 | The design sample's total squared error |
| 40 | 2n | The levels, in rising order |
| 40 + 2n | 4 | The CRC-32, as in zlib, of all that's before it |
