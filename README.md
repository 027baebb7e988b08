# compand
compand is a Stet package that stores lopsided sixteen-bit data, such as response times, audio or sensor readings, in 1 to 16 bits for each value. It saves that space by rounding each value to the nearest of a few **levels**. You give it a sample, and it designs a **table** of the levels that round the sample with the least squared error. Later, a **drift check** tells you when fresh data no longer suits that table.

## Getting started
In your own project, which `stet new DIR tool empty` creates, add the package with `stet add PATH/TO/THIS/FOLDER local/compand`. Save this program as src/main.stet, and run it with `stet run src/main.stet`.

```stet
import local/compand { Cap, Histogram, Table, design }

fn main() {
  // Design a table of 2 bits. It keeps 0 exact, and moves no value of the sample by more than 10.
  sample = Histogram.of([0, 3, 4, 5, 4, 90, 94, 4000])
  table = design(sample, 2, reserved: [0], cap: Cap { max_error: 10 })
  Console.print("Levels: {table.levels()}")

  // Store the table, and a block of readings. Both are bytes that you can write anywhere.
  readings: List<u16> = [5, 0, 700, 95, 4003]
  saved_table = table.to_bytes()
  saved_block = table.pack_block(readings)

  // Read them back. No level is within 10 of 700, so the block has kept it exactly.
  loaded = Table.from_bytes(saved_table)
  Console.print("Read back: {loaded.open_block(saved_block).read_all()}")

  // Check whether new data still suits the table.
  Console.print("Monday: {loaded.check_drift(Histogram.of([4, 91, 0]), as_block: true)}")
  Console.print("Tuesday: {loaded.check_drift(Histogram.of([4, 700, 800]), as_block: true)}")
}
```

It prints this:

```text
Levels: [0, 4, 92, 4000]
Read back: [4, 0, 700, 92, 4000]
Monday: the data still suits the table
Tuesday: over 1% of the values are outliers: 2
```

demo/main.stet is a larger example, with bare data. Run it from this folder with `stet run demo/main.stet`.

## Blocks or bare data?
**Choose blocks unless you have a reason not to.** A block holds any data within an error limit, because it keeps exactly the values that are too far from a level. It knows how many values it has, notices damage or the wrong table, and can keep a marker for a missing reading apart from real ones. It costs about 30 bytes, and 6 more for each value that it keeps exactly.

**Choose bare data when you need a fixed size, the fewest bytes or the fastest packing.** It's only the values' codes, so you keep the count and guard against damage yourself. It rounds every value however far that moves it, so the table above would give back 700 as 92.

## Limits to know about
- **A small sample makes a poor table,** since the design fits its accidents. Use a few thousand values for each level, or tens of thousands if the data has a very long tail.
- **For signed data, reserved values, spans and markers go through `from_signed` as well.** To reserve silence in audio, write `reserved: [from_signed(0)]`. A plain 0 would reserve −32,768.
- **A reserved value's neighbors round to it,** as they do to any level, so the table above gives back 1 as 0. If the value has a meaning of its own, such as a cache hit, name it as a block's marker. Or reserve the value on each side of it too, as the demo does, which takes a level for each.
- **A design takes markers for readings,** so they can pull a level toward them, or take one for themselves. Leave them out of its sample.
- **A marker among the readings, or on a busy level, can make a block as large as the values were,** while the drift check says that the data suits. A marker of 0 or 65,535 that isn't a level costs only the values that are the marker.
- **At 1 or 2 bits, data that all comes back as one number can suit, however large the batch.** At any width it can if the batch is too small to compare with a new design, so `merge` small batches first.

## What's proved and what's only tested
The compiler proves these for every input. The claims are in compand.stet, in proved.stet and at the top of each function in src/.

- **Designing.** A table keeps its reserved values and its cap, whatever the order and repeats of those values. A design is refused only if its sample is empty or no table could meet its constraints, and the number of levels in a refusal is exact. Every design ends.
- **Bare data.** Each value comes back as its nearest level, a larger input never decodes to a smaller output, and packing decoded values again gives the same codes. No other value comes back as one that's reserved along with its neighbors. Reads refuse just what's described below, and no data can make them panic.
- **Blocks.** Each value comes back as described below. So none is further off than the limit, reserved values are exact, one block stays in order, and a value comes back as the marker just when it was the marker. A block opens with its table, and any part of it reads as that part of the whole. Opening accepts only the bytes that packing the decoded values would write, and gives the first reason for a refusal. Packing, opening and reading always end, and can't panic.
- **Stored bytes.** All three formats are as laid out below. A saved table loads as the same table, with the same answers about drift. Loading accepts only that layout, and no bytes can make it panic. A table or a block with any one byte changed is refused, and so is a block that's been cut short or added to.
- **Counting and drift.** Counts, fits and rounded parts are exact. The drift check gives the answer that its rules call for, and adding the markers that it names never changes that. When it reports a better table, designing that table succeeds, with just the error that it gave. A table's own sample suits it when no limit or marker is named. Every check ends, and one with `compare: false` can't panic.

**That a design has the least error rests on one step that's only tested.** The step is the pass in floats (src/sweep.stet), which searches for where to divide the sample. *If that pass is right,* it's proved that no table of the same width and constraints has less squared error, and that no design or drift check panics. It's then also proved that when a batch suits after being compared with a new design, no such table could cut the squared error of its rounded values to under a sixteenth.

The tests compare that pass, cut for cut, with a proved pass in integers, which takes over for very heavy samples. They also compare whole designs with every division, every table, the textbook dynamic program, a formula and their mirror image. Every design checks on each call that the passes' answers are consistent, and panics if they aren't, but that wouldn't notice every division that isn't the best.

These are only tested too:
- Guessing prices, which speeds up the search, doesn't change which of several equally good tables is chosen.
- A mean squared error is right as a float, and the drift check's answers and some of the failures print as they should.
- A short read stays quick in a huge block (test/large_blocks.stet). slow/largest_block.stet tries the largest block, and is run by hand, since it needs about 18 GB.

Most lemmas are in src/proofs/, and a few short ones are beside the code that they're about. For why a design has the least error, start with src/proofs/prices.stet.

## Counting and designing
Values are u16s. `from_signed(value)` and `to_signed(value)` convert from and to i16.

| Call | What it does |
|-|-|
| `Histogram.of(values)`, `Histogram.new()` | Start a histogram. `add(values)`, `add_count(value, count)` and `merge(other)` add to it. Past 2^46 values they fail with `HistogramFull`, and leave it as it was. Two histograms are equal just when their counts are. |
| `design(sample, bits, reserved: [], cap: none)` | Returns the best `Table` of at most 2^bits levels. It fails with `:empty_sample`, or with `:too_few_bits(levels)`, which has the fewest levels that could meet the constraints. |
| `table.encode(value)`, `table.decode(code)`, `table.round(value)` | Convert one value. Its **code** is the position in `table.levels()` of its nearest level, or of the lower one in a tie. |
| `table.constraints` | Has the `reserved` values, in rising order, and the `cap` with any span. It's none for a table that was saved as version 1. |
| `table.fit(histogram)`, `table.sample_fit` | Give the count, squared error and worst error of any data, or of the design sample. |
| `table.to_bytes()`, `Table.from_bytes(bytes)` | Save and load a table. Loading fails with `:not_a_table` if the bytes don't begin with `CMPD`, with `:unknown_version(found)`, or else with `:damaged`. |

A **reserved** value is always a level. A **cap** is the furthest that a value of the sample may be from its nearest level. It covers no other values, unless you name a **span** of them, as in `Cap { max_error: 500, covering: Span { low: 0, high: 4095 } }`. Without one, fresh data with a long tail will usually miss the cap somewhere, however large the sample was.

## Bare data
| Call | What it does |
|-|-|
| `table.pack(values)` | Returns the values' codes, in `table.packed_size(count)` bytes. |
| `table.unpack(packed, count)` | Returns each code's level. It fails with `:wrong_size`, or with `:unused_code(index)` for the first code that has no level. A wrong count that needs as many bytes isn't noticed. |
| `table.pack_into(values, edit packed)`, `table.unpack_into(packed, edit values)` | Do the same in your own buffers, whatever those held. `pack_into` panics unless `packed` is exactly the packed size. `unpack_into` may have changed your buffer before it fails with `:unused_code`. |
| `table.value_at(packed, index)` | Decodes one value. It fails with `:wrong_size` past the last byte, or with `:unused_code(index)`. Keep the index below your count, since padding reads as a code. |

## Blocks
| Call | What it does |
|-|-|
| `table.pack_block(values, limit: none, marker: none)` | Returns a block's bytes. It fails with `BlockFull` for more than 2^32 − 1 values. |
| `table.open_block(bytes)` | Checks the whole block, and returns a `Block`, which borrows the bytes and the table. Any table with the same width and levels will do. |
| `block.count`, `block.limit`, `block.marker`, `block.outlier_count` | Describe the block. `marker` is the one that it was packed with, even if no value was that, or none. |
| `block.read_all()` | Returns every value. |
| `block.value_at(index)`, `block.read_run(start, count)`, `block.read_into(start, edit values)` | Read one value, a run, or a run that fills your own buffer. If that isn't all within the block, they fail with `OutOfRange`, and leave your buffer as it was. |

A block's **limit** is from 0 to 65,535. It defaults to the table's cap, or to 65,535 if there's none. Its **marker** is a number that you use for something other than a reading, such as a missing one.

An **outlier** comes back exactly, and every other value comes back as its nearest level. A value is an outlier if any of these is true:
- It's further than the limit from its nearest level.
- It's the marker, and the marker isn't a level.
- It isn't the marker, but its nearest level is.
- It would round to the other side of the marker, and some value in the block is the marker. With the levels 100 and 1,000, no cap and the marker 9,999, `[9998, 9999, 10000]` reads as `[1000, 9999, 10000]`.

Order holds within one block. Between two it may not, if their limits differ or either has a marker.

`open_block` fails with the first of these that applies:
1. `:not_a_block`, if the bytes don't begin with `CMPB`.
2. `:unknown_version(found)`, if the version isn't 1 or 2.
3. `:damaged`, if the length or the checksum is wrong.
4. `:wrong_table`, if the table has another width, or another checksum of its levels. Other levels are missed about once in 2^64.
5. `:damaged`, for anything else that packing couldn't have written.

The checksum of a block or a saved table misses damage to several bytes about once in 2^32. These odds are for accidents, since anyone can forge a checksum.

## The drift check
`table.check_drift(fresh, tolerance_percent: 100, compare: true, as_block: false, limit: none, marker: none)` judges a histogram of fresh data, which is called a **batch**.

It judges the batch as bare data by default. If you store blocks, name the limit and the marker that you pack with, or pass `as_block: true` if you name neither. Naming either has the batch judged as a block, even with `as_block: false`. For a block:
- The limit defaults as it does for packing, and may be above or below the cap.
- The markers are taken out first, so they count toward nothing.
- A value that's beyond the limit counts toward the batch's size and its different values, but has no error.

The answer is the first of these that applies:
1. `:over_cap(worst)`, for bare data only, if any value is further than the cap from its nearest level, even one that the cap didn't cover. It has the batch's worst error.
2. `:too_many_outliers(count)`, for a block only, if more than 1% of the values are beyond the limit. It counts just those, and not the outliers that a marker adds to a block. A design for the whole batch may need more bits.
3. `:error_grew(mean)`, if the mean squared error is more than `tolerance_percent` above the design sample's. The default lets it double.
4. `:could_be_better(mean)`, if a new design would do far better, as it does when data has shrunk onto a few levels. The mean is the new design's. All of these have to hold, whatever the tolerance:
   - `compare` is true, and the table wasn't saved as version 1.
   - The batch has at least 1,000 values.
   - It has at least 30 values for each of the 2^bits codes, or for each different value in it, whichever asks for fewer.
   - The table's mean squared error on it is more than 1.
   - The new design isn't refused, which only a limit above the cap can cause.
   - The table's squared error is more than 16 times the new design's.
5. `:suits`.

The new design has the table's width and constraints. For bare data it's for the whole batch. For a block it's for the batch's **rounded part**, which is the values that are within the limit and aren't the marker. To make it yourself, take `known` from `table.constraints`, and call `design(fresh, table.bits, known.reserved, known.cap)`. For a block, pass `table.rounded_part(fresh, limit, marker)` in place of `fresh`.

## Formats
All numbers are unsigned and little-endian.

### Bare data
Code `i` starts at bit `i × bits`, lowest bit first, and the last byte is padded with zeros.

### A saved table
| Offset | Bytes | Field |
|-|-|-|
| 0 | 4 | `CMPD` |
| 4 | 1 | The format's version, 2 |
| 5 | 1 | The bits in a code |
| 6 | 2 | The design sample's worst error |
| 8 | 4 | The number of levels, n |
| 12 | 4 | The cap, or 0xffffffff for none |
| 16 | 8 | The design sample's size |
| 24 | 16 | The design sample's total squared error |
| 40 | 2n | The levels, in rising order |
| 40 + 2n | 4 | The number of reserved values, r |
| 44 + 2n | 2 | The low end of the cap's span, or 0xffff for no span |
| 46 + 2n | 2 | The high end of the cap's span, or 0 for no span |
| 48 + 2n | 2r | The reserved values, in rising order, each once |
| 48 + 2n + 2r | 4 | The CRC-32, as in zlib, of all that's before it |

Even with the right checksum, a table is `:damaged` if a reserved value isn't a level, if a value in the span misses the cap, or if there's a span and no cap.

Version 1 has a 1 at offset 4, and its checksum straight after the levels. Such a table loads with its cap but without its constraints, and saves as the same bytes.

### A block
| Offset | Bytes | Field |
|-|-|-|
| 0 | 4 | `CMPB` |
| 4 | 1 | The format's version: 1 with no marker, or 2 with one |
| 5 | 1 | The bits in a code, from 1 to 16 |
| 6 | 2 | The limit |
| 8 | 4 | The number of values, n |
| 12 | 4 | The number of outliers, k |
| 16 | 8 | The CRC-64, as in xz, of the table's levels, in rising order and 2 bytes each |
| 24 | m | The marker. m is 2 in version 2, and 0 in version 1 |
| 24 + m | b | The body |
| 24 + m + b | 4 | The CRC-32, as in zlib, of all that's before it |

Bare data of n values takes p bytes, which is n × bits / 8, rounded up. If p + 6k is less than 2n, the body is *coded*:

| Offset in the body | Bytes | Field |
|-|-|-|
| 0 | p | All the values as bare data, where an outlier has its nearest level's code too |
| p | 4k | The outliers' indexes, from 0 and in rising order |
| p + 4k | 2k | The outliers' values, in the same order |

Otherwise the body is *raw*: 2n bytes, with what each value comes back as. So each is a level or an outlier. A whole block takes 28 + m bytes, plus the smaller of p + 6k and 2n.

## Speed and memory
On one core, a design for all 65,536 values takes a few milliseconds. It takes up to about 0.1 s in integers, which it uses once the sample's size times its variance nears 2^52, or its size passes 2^34. Bare data is packed and unpacked at billions of values a second, and blocks are packed at about half of that speed, or less with many outliers. A drift check costs up to one design, unless you pass `compare: false`. The package starts no threads. bench/README.md has the measurements.

A table takes about 17 KB, and 2 bytes for each level and each reserved value. A histogram of up to 32,768 values just keeps them, so `count(value)` has to look through them all. A larger one, or one that's been given an `add_count`, has a count for every value, in 512 KB.
