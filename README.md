# compand
A Stet package that stores lopsided sixteen-bit data in 1 to 16 bits for each value. It counts a sample, places the rounding levels where they give the least squared error, and returns a table that packs and unpacks in bulk, saves as portable bytes, and says when fresh data has drifted. A table also packs blocks, which hold any data within an error limit.

Add it with `stet add PATH/TO/THIS/FOLDER local/compand`.

```stet
import local/compand { Cap, Histogram, Table, design }

fn main() {
  readings: List<u16> = [0, 3, 4, 5, 4, 90, 94, 4000]

  // Two bits each, with 0 kept exact, and no reading off by more than 10.
  table = design(Histogram.of(readings), 2, reserved: [0], cap: Cap { max_error: 10 })
  packed = table.pack(readings)  // 2 bytes

  loaded = Table.from_bytes(table.to_bytes())
  Console.print("{loaded.unpack(packed, readings.size)}")  // [0, 4, 4, 4, 4, 92, 92, 4000]

  drift = loaded.check_drift(Histogram.of([4, 700]))
  Console.print("{drift}")  // a value is off by 608, which is over the cap
}
```

demo/main.stet is a fuller example. Build and run it with `stet run demo/main.stet`.

## Calls
| Call | What it does |
|-|-|
| `Histogram.of(values)`, `Histogram.new()` | Starts a histogram. `add(values)`, `add_count(value, count)` and `merge(other)` add to it, up to 2^46 values in all. |
| `design(sample, bits, reserved: [], cap: none)` | Returns the best `Table` of at most 2^bits levels. It fails with `:empty_sample`, or with `:too_few_bits(levels)`, which says how many levels the constraints need. |
| `table.pack(values)`, `table.unpack(packed, count)` | Convert in bulk. Packed data has no header or checksum, so keep the count yourself. `unpack` fails with `:wrong_size` or `:unused_code(index)`. |
| `table.pack_into(values, edit packed)`, `table.unpack_into(packed, edit values)` | Do the same in your own buffers. `packed` has to be exactly `table.packed_size(count)` bytes, so slice a longer one. Otherwise `pack_into` panics, and `unpack_into` fails with `:wrong_size`. |
| `table.value_at(packed, index)` | Decodes one value of packed data. Keep the index below your count, since padding reads as a code. |
| `table.encode(value)`, `table.decode(code)`, `table.round(value)` | Convert one value. `table.levels()` lists what the codes stand for. |
| `table.pack_block(values, limit: none, marker: none)`, `table.open_block(bytes)` | Pack values within an error limit, and check such bytes so that they can be read. See Blocks. |
| `table.constraints` | Has the table's `reserved` values, in rising order, and its `cap` with any span. It's none for a version 1 table, whose constraints aren't known. |
| `table.to_bytes()`, `Table.from_bytes(bytes)` | Save and load a table, with its reserved values, cap and span. |
| `table.fit(histogram)`, `table.sample_fit` | Give the count, squared error and worst error of any data, or of the design sample. |
| `table.check_drift(fresh, tolerance_percent: 100, compare: true, as_block: false, limit: none, marker: none)` | Returns `:over_cap(worst)` if a value misses the cap, `:error_grew(mean)` if the mean squared error is more than that much above the design sample's, `:could_be_better(mean)` if a new design would do far better, and otherwise `:suits`. With `as_block`, a limit or a marker, `:too_many_outliers(count)` takes the place of `:over_cap`. See Blocks. |
| `table.rounded_part(batch, limit: none, marker: none)` | Returns a histogram of the batch's values that aren't the marker, and are within the limit of their nearest level. The limit defaults as a block's does. |
| `from_signed(value)`, `to_signed(value)` | Convert i16 data such as audio, as in `audio.map(compand.from_signed)`. |

**A cap covers the values in the sample.** Fresh data with a long tail will usually have a value that misses it, however large the sample was, and the drift check then says `:over_cap`. To cover others too, pack blocks, or name a span: `Cap { max_error: 500, covering: Span { low: 0, high: 4095 } }`.

**In bare data, a reserved value's neighbors round to it,** as they do to any level. With the table above, a reading of 1 or 2 comes back as 0. If the value has a meaning of its own, such as a cache hit, prevent that in one of two ways:
- Reserve the value on each side of it too, as in `reserved: [0, 1]` or `reserved: [9998, 9999, 10_000]`. Each takes a level. The demo does this.
- Pack blocks, and name it as their marker. Each reading that would have rounded to it then takes up to 6 bytes more. A block with no marker rounds them as bare data does, within its limit.

**Design from a large sample,** with a few thousand values for each level, or tens of thousands if its tail is very long. A table fits a small sample's accidents, so it does worse on more data from the same source, and the drift check will say so.

**The drift check also compares the table with a new design** for the fresh data, at the same width and with the same reserved values, cap and span. That notices data that has shrunk onto a few levels. Where the answer would be `:suits`, it's `:could_be_better(mean)`, with the new design's mean squared error, just when all of these hold:
1. The fresh data has at least 1,000 values.
2. It has at least 30 values for each of the 2^bits codes, or for each different value in it, whichever asks for fewer.
3. The table's mean squared error on it is more than 1.
4. The table's squared error on it is more than 16 times the new design's.

**A smaller batch is never judged this way,** even if it all comes back as one number, so `merge` small batches first. The tolerance has no bearing on the comparison. A table that was saved as version 1 is never compared, since its constraints aren't known.

**Comparing costs up to one design for each check.** For 10,000 values at 2 to 8 bits, that takes a check from about 5 microseconds to between 0.1 and 0.3 ms, or up to 2 ms if the cap's span has all 65,536 values. Speed has the times for the largest samples. `compare: false` leaves the comparison out.

## Blocks
A block is portable bytes that hold up to 2^32 − 1 values, with their count and a checksum. No value comes back further off than its **limit**, which can be anything from 0 to 65,535. It defaults to the table's cap, or to 65,535 if there's none. A value that's further than the limit from its nearest level is an **outlier**, and comes back exactly. A marker can add to the outliers, as below. Every other value comes back as its nearest level.

With the table above:

```stet
bytes = table.pack_block([5, 700, 95])
block = table.open_block(bytes)
Console.print("{block.read_all()}, {block.outlier_count} outlier")  // [4, 700, 92], 1 outlier
```

A block takes 28 bytes, or 30 with a marker, plus the smaller of its packed size with 6 bytes for each outlier, and 2 bytes for each value.

| Call | What it does |
|-|-|
| `table.pack_block(values, limit: none, marker: none)` | Returns the bytes. It fails with `BlockFull` if there are too many values. |
| `table.open_block(bytes)` | Checks the whole block, and returns a `Block`, which borrows the bytes and the table. Any table with the same width and levels will do. |
| `block.count`, `block.limit`, `block.marker`, `block.outlier_count` | Describe the block. `marker` is the one that it was packed with, even if no value was that, or none. |
| `block.read_all()` | Returns every value. |
| `block.value_at(index)`, `block.read_run(start, count)`, `block.read_into(start, edit values)` | Read one value, a run, or a run that fills your own buffer. They fail with `OutOfRange` if that isn't all within the block. |

**To keep the number that stands for a missing reading, name it as the block's marker,** as in `table.pack_block(values, marker: 65_535)`. It comes back exactly, whatever the limit, and no other value comes back as it. Each value that's the marker counts once as an outlier, unless the marker is one of the table's levels, as a reserved value is. Then it's the readings whose nearest level is the marker that are outliers, whether or not any value in the block is the marker.

**A block stays in order, marker included.** So where some value is the marker, a reading that would round to the other side of it is an outlier too. With the levels 100 and 1,000, no cap and the marker 9,999, `[9998, 9999, 10000]` reads as `[1000, 9999, 10000]`, with 2 outliers. That never happens with the marker 0 or 65,535. Apart from these and those that would round to the marker, each reading comes back as it would with no marker.

**Leave markers out of a design's sample,** as in `Histogram.of(values.filter(value => value != 9999))`. A design takes them for readings, so they can pull a level toward them, or take one for themselves.

`open_block` fails with the first of these that applies:
1. `:not_a_block`, if the bytes don't begin with `CMPB`.
2. `:unknown_version(found)`.
3. `:damaged`, if the length or the checksum is wrong.
4. `:wrong_table`.
5. `:damaged`, for anything else that packing couldn't have written.

**Tables are told apart by their widths and a 64-bit checksum of their levels.** Another width is always noticed, and other levels are missed about once in 2^64. The block's own checksum notices any one changed byte, and misses wider damage about once in 2^32. Those odds are for accidents, since anyone can forge a checksum.

**To check drift for data that you keep in blocks, name the limit and the marker that you pack with,** as in `table.check_drift(fresh, limit: 10, marker: 65_535)`, or pass `as_block: true` if you name neither. Any of the three judges the batch as a block. The limit may be above or below the cap, and defaults as it does for packing.
1. The markers are taken out first, so they count toward nothing.
2. The check's outliers are just the readings beyond the limit, and not those that a marker adds to a block. If they're more than 1% of the readings, the answer is `:too_many_outliers(count)`. It's never `:over_cap`.
3. Otherwise the rules for `:error_grew` and `:could_be_better` apply. Each outlier counts toward the batch's size and its different values, with no error under this table.
4. The new design is for the batch's **rounded part**, which is the readings within the limit. The mean that you're told is that design's, on that part. If it would be refused, which takes a limit above the cap, there's no better table to report.

To act on `:could_be_better`, take `known` from `table.constraints`, and call `design(fresh, table.bits, known.reserved, known.cap)`. For a block, pass `table.rounded_part(fresh, limit, marker)` in place of `fresh`. After `:too_many_outliers`, a design for all of the readings may need more bits.

## What's proved
One step of a design is only tested. That's the **pass in floats**, which searches for where to divide the sample, and is used for all but very heavy samples (see Speed). A rule that begins *If the pass in floats is right* depends on it. The rest of the design is proved, including the pass in integers that takes over for those samples.

**Designing** (compand.stet):
- Each reserved value comes back exactly, and each value in the sample or the cap's span comes back within the cap.
- A request is refused only if its sample is empty, or no table of that width could meet its constraints. The number of levels in `:too_few_bits` is enough for a table to meet them, and no fewer would be.
- The order and repeats of the reserved values make no difference to the table.
- Every call ends.
- *If the pass in floats is right,* no table of that width has less squared error on the sample under the same constraints, and the call doesn't panic.

**Packing,** for every table, designed or loaded, at every width and length (proved.stet, src/tables.stet):
- A value comes back as its nearest level, whether by `encode` and `decode`, or by `pack` and then `unpack` or `value_at`.
- A larger input never decodes to a smaller output.
- If a value and those on each side of it are reserved, no other value unpacks as it.
- Packing decoded values again gives the same codes, and the same bytes if they came from `pack`.
- Packed data has the layout under Formats. `unpack` refuses just the wrong size or an unused code, and names the first such code. `value_at` refuses just an unused code or one that's past the last byte, and says which. No data can make either panic.
- `pack_into` and `unpack_into` give the same answers as `pack` and `unpack`, whatever their buffers held. But `pack_into` panics if its buffer is the wrong size, and `unpack_into` may have changed yours before it fails with `:unused_code`.

**Saving** (proved.stet, src/portable.stet):
- A saved table has the layout under Formats, and loads as the same table, with the same answers about drift.
- `from_bytes` accepts only that layout, in version 1 or 2, with the right checksum and with levels that meet the constraints saved with them. No bytes can make it panic. It says `:not_a_table` just when they don't begin with `CMPD`, `:unknown_version` just when another version follows that, and `:damaged` for the rest that it refuses.
- A saved table with any one byte changed is refused. Wider damage is left to the checksum, which misses about one random change in 2^32.

**Blocks,** for every table, limit, marker and length (proved.stet, src/tables.stet, src/blocks.stet):
- Packing refuses only more than 2^32 − 1 values. A block has the size above, and the layout under Formats.
- It opens with its table, and tells the right count, limit, marker and number of outliers. It reads the same with any table of the same width and levels.
- An outlier comes back exactly, and any other value as its nearest level. So none is further off than the limit, and reserved values come back exactly.
- Within one block, a larger input never decodes to a smaller output. Between two blocks it can, if their limits differ or either has a marker.
- A value comes back as the marker just when it was the marker.
- A reading that would round to the marker comes back exactly, and so does one that would round across it if some value in the block is the marker. Every other reading comes back as it would with no marker.
- Packing all of a block's decoded values with the same table, limit and marker gives the same bytes. That holds of any bytes that open, so opening accepts only what packing could have written.
- A refusal gives the first reason that applies, where `:wrong_table` means another width or another checksum of the levels.
- A block that's been cut short or added to, or has any one byte changed, is refused. Wider damage is left to the checksum.
- Any part of a block reads as that part of the whole. A read is refused just when it goes outside the block, and then leaves your buffer as it was.
- Packing, opening and reading always end, and can't panic.

**Counting and drift** (proved.stet, src/histogram.stet, src/tables.stet, src/outliers.stet):
- A histogram's counts and total are exact, however it's built. It refuses only what would take it past 2^46 values, and then stays as it was. Two are equal just when their counts are.
- A fit has the data's exact size, squared error and worst error.
- A rounded part has the batch's count of each value that isn't the marker and is within the limit, and nothing else.
- With no `as_block`, limit or marker, the drift check says `:over_cap` just when a fresh value misses the cap, and `:error_grew` just when none does and the mean squared error is beyond the tolerance, which by default lets it double. Each reports the same error as `table.fit(fresh)`.
- If neither applies, it says `:could_be_better` just when the four conditions under Calls hold, and never with `compare: false` or for a version 1 table. Designing for the fresh data under the same constraints then succeeds, and has just the error that it gave.
- With any of those three, it follows the four rules under Blocks, and gives the exact number of outliers. When it reports a new design, designing for the rounded part succeeds, with just the error that it gave.
- With a marker, the answer is the one for a block of the batch with its markers taken out, so adding markers never changes it.
- A table's own design sample always suits it when no limit or marker is named, with or without `as_block`.
- Every check ends, and one with `compare: false` can't panic.
- *If the pass in floats is right,* no check panics.
- *If the pass in floats is right,* `:suits` after a comparison means that no table with the same width and constraints could cut the squared error to under a sixteenth. A batch is compared only if it meets conditions 1 to 3. For a block, both errors and the constraints are for the rounded part.

The lemmas are in src/proofs/. For why the design has the least error, start with prices.stet there.

## What's checked on every call
`design` checks that the cuts from each pass divide the sample into ranges that can meet the constraints, and that the passes' errors are consistent with their prices. It's proved that either check can fail only after a wrong answer from the pass in floats, and `design` then panics, as does a drift check that compares. They wouldn't notice every division that's allowed but isn't the best.

## What's only tested
- **That the pass in floats is exact** (src/sweep.stet). It's compared with the proved pass in integers, cut for cut: on random samples and their thinned copies, on all 65,536 values, where a total is too large to be exact, and on both sides of its limits on size, variance and price. Whole designs are also compared with every division, every table, the textbook dynamic program, a formula and their mirror image.
- That guessing prices doesn't change which of several equally good tables is chosen.
- A fit's mean squared error as a float, and how the drift check prints its answers.
- That a short read stays quick in a huge block (test/large_blocks.stet). slow/largest_block.stet tries 2^32 − 1 values, and is run by hand, since it needs about 18 GB.

## Speed
The design is exact. It takes a few passes over the sample's different values, however many levels there are (src/division.stet). A pass uses vectors of floats while those hold its totals exactly, and otherwise 128-bit integers, which are several times slower. The change comes when the sample's size times its variance nears 2^52, or its size passes 2^34.

These times are for one core of a recent EPYC, with AVX-512. The package starts no threads, so run your channels in parallel if you want more.

- bench/archive.stet takes an archive of 1,024 channels and 275 million values through its whole life in 0.9 s, or 1.3 s with only AVX2. Its drift checks use `compare: false`.
- bench/main.stet designs a table for all 65,536 values in 1 to 6 ms, or up to about 0.1 s in integers. It counts 2.7 billion values a second, and converts this many billion:

| Levels | Pack | Unpack | Pack, AVX2 | Unpack, AVX2 |
|-|-|-|-|-|
| Up to 16 | 6 to 10 | 20 | 3.5 to 4.5 | 10 |
| Up to 256 | 4 to 5 | 18 to 22 | 1.5 to 3 | 2 to 8 |
| More | 3 | 3.5 | 1.6 | 3 |

bench/blocks.stet was timed on one core of a slower and noisy Xeon, with AVX-512, so it has rows for bare packed data to compare with. These are billions of values a second, in blocks of a million:

| Bits | Outliers | Pack | Open | Read | Pack, AVX2 | Read, AVX2 |
|-|-|-|-|-|-|-|
| 4 | Bare | 4.0 | | 10 | 1.9 | 6.2 |
| 4 | 0.02% | 2.4 | 150 | 10 | 1.2 | 6.0 |
| 4 | 5% | 1.2 | 6.2 | 5.7 | 0.8 | 4.5 |
| 4 | 50% | 0.9 | 2.6 | 6.2 | 0.6 | 5.4 |
| 8 | Bare | 2.4 | | 8.2 | 0.7 | 1.2 |
| 8 | 0.02% | 1.6 | 75 | 7.9 | 0.4 | 1.2 |
| 8 | 5% | 1.0 | 5.9 | 5.0 | 0.4 | 1.1 |
| 8 | 50% | 0.8 | 1.7 | 6.2 | 0.2 | 5.8 |
| 12 | Bare | 1.7 | | 2.9 | 1.2 | 2.3 |
| 12 | 0.02% | 0.9 | 40 | 3.0 | 0.7 | 2.4 |
| 12 | 5% | 0.6 | 5.7 | 2.4 | 0.5 | 1.9 |
| 12 | 50% | 0.6 | 1.0 | 6.1 | 0.5 | 5.8 |

Beside a block with as many outliers and no marker, one with a marker packs up to about 15% more slowly, opens up to about 20% more slowly, and reads as quickly.

If a table has unused codes, opening has to look for them, which adds about the time of a read. A short read finds its outliers by a binary search: 16 values from a random place among 100 million, with 10 million outliers, take about 1 microsecond. Packing and opening each take the checksum of the levels, which is about 9 microseconds if there are 65,536. Judged as a block, a drift check of 10,000 values takes about 20 microseconds more, and finding the rounded part for a comparison adds about 40. Taking the markers out of a histogram that has a count for every value adds up to about 0.2 ms.

Build any of them as in `stet build bench/main.stet -o tmp/bench`.

A table takes about 17 KB, and 2 bytes for each level and each reserved value. A histogram of up to 32,768 values just keeps them, so `count(value)` has to look through them all, in up to about 0.7 microseconds. A larger histogram, or one that's been given an `add_count`, has a count for every value, in 512 KB.

## Formats
In packed data, code `i` starts at bit `i × bits`, lowest bit first, and the last byte is padded with zeros. A code is the position of the value's nearest level, or of the lower one in a tie.

A saved table's numbers are unsigned and little-endian.

| Offset | Bytes | Field |
|-|-|-|
| 0 | 4 | `CMPD` |
| 4 | 1 | The format's version, 2 |
| 5 | 1 | The bits in a code |
| 6 | 2 | The design sample's worst error |
| 8 | 4 | The number of levels, n |
| 12 | 4 | The cap, or 0xffffffff for none |
| 16 | 8 | The design sample's size |
| 24 | 16 | The design sample's total squared error |
| 40 | 2n | The levels, in rising order |
| 40 + 2n | 4 | The number of reserved values, r |
| 44 + 2n | 2 | The low end of the cap's span, or 0xffff for no span |
| 46 + 2n | 2 | The high end of the cap's span, or 0 for no span |
| 48 + 2n | 2r | The reserved values, in rising order, each once |
| 48 + 2n + 2r | 4 | The CRC-32, as in zlib, of all that's before it |

Bytes are `:damaged` if a reserved value isn't a level, if a value in the span misses the cap, or if there's a span and no cap.

Version 1 has a 1 at offset 4, and its checksum straight after the levels. Such a table still loads, and saves as the same bytes.

A block's numbers are unsigned and little-endian too.

| Offset | Bytes | Field |
|-|-|-|
| 0 | 4 | `CMPB` |
| 4 | 1 | The format's version: 1 with no marker, or 2 with one |
| 5 | 1 | The bits in a code, from 1 to 16 |
| 6 | 2 | The limit |
| 8 | 4 | The number of values, n |
| 12 | 4 | The number of outliers, k |
| 16 | 8 | The CRC-64, as in xz, of the table's levels, in rising order and 2 bytes each |
| 24 | m | The marker. m is 2 in version 2, and 0 in version 1 |
| 24 + m | b | The body |
| 24 + m + b | 4 | The CRC-32, as in zlib, of all that's before it |

Packed data of n values takes p bytes, which is n × bits / 8, rounded up. If p + 6k is less than 2n, the body is *coded*:

| Offset in the body | Bytes | Field |
|-|-|-|
| 0 | p | All the values as packed data, where an outlier has its nearest level's code too |
| p | 4k | The outliers' indexes, from 0 and in rising order |
| p + 4k | 2k | The outliers' values, in the same order |

Otherwise the body is *raw*: 2n bytes, with what each value comes back as. So each is a level or an outlier.

The outliers that a marker adds are counted and stored like any others.
