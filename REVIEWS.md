# Reviews

## 2027-01-08, at 9089e70
**No bug found.** I called the package from a program of my own. The first three trials were built both with and without AVX-512.

- **Designs:** about 100,000, against a separate exact solver. They had up to 65,536 different values, many ties, counts on both sides of the floats' limits and up to 2^46, reserved values, tight caps and spans. Every error and every refusal agreed. The slowest took 0.2 s.
- **Bytes:** about 5,700 saved tables, and 57,000 series packed bare and as blocks, against a packer written from README.md's layouts. Markers were on, beside and between levels. Blocks that were cut short or doubled were refused. Of 520,000 with a changed bit and a mended checksum, none opened unless packing could have written it.
- **Drift:** about 23,000 checks against README.md's rules, with and without `as_block`.
- **The largest input:** counting, packing and unpacking 2^32 + 77 values, and a marked block of 2^32 − 1.
- README.md's examples, the blocks in the marker ticket's cases, and every cut and one-byte change of a saved table.

### For the owner to decide
Each of these follows README.md or NOTES.md, but could hurt a user. N is the 1-bit design for 1,000 each of 90, 110, 990 and 1,010, and A is the same with a cap of 10.

1. **A new design can turn real readings into gaps.** Design 4 bits for 100 to 1,099, once each. Add 20 markers of 9,999 to that data, and the drift check says `:error_grew`. A new design for that batch makes 9,999 a level. With `marker: 9999`, [9999, 6000] then reads as [9999, 9999] with no warning, where the old table gave [9999, 1069]. Likewise, with 200 markers of 0 in the sample, a reading of 40 comes back as 0. Should a marker that's a level be kept apart too, or should README.md say to leave markers out of a sample?
2. **One marker changes other readings, and can make a block 16 times as large.** This is the open question in NOTES.md, and departs from the ticket. Under N with the marker 9,999, 100,000 readings of 10,000 take 12,530 bytes. Make one of them the marker, and they take 200,030, where the ticket allows 12,538. A milder case is 0 to 16,383 under its own 4-bit design, which goes from 8,222 bytes to 9,704. The order that this buys holds only within a block: [9999, 10000] reads as it is, but [10001] reads as [1000]. Is it worth that cost?
3. **The drift check takes markers for readings,** even with `as_block`. N's own sample plus one 65,535 gives `:error_grew`, with a mean of 1,041,031.30, though a marked block would store it with a mean just under 100. Should the check take a marker?
4. **With `as_block`, a few outliers can hide a flat line.** Design 4 bits for 0 to 4,095, once each, with a cap of 128. A batch with 100 each of 96 to 159 all comes back as 128, and gives `:could_be_better(1.5)`. Add one each of 5,000, 6,000 and so on to 20,000, which is 0.25% of the batch, and it gives `:suits`, since the new design is refused. Should that design leave the outliers out?

Earlier tickets settled these, and they're still so:
- Bare data doesn't notice a wrong count. Under N, three packed values of 990 unpack with a count of 5 as [1000, 1000, 1000, 100, 100].
- Bare data can miss the cap without warning. Under A, 65,535 comes back as 1,000.
- A flat line suits a table if the batch is small or the table is version 1. Under N, 499 of 90 and 500 of 110 give `:suits`.
- Spare levels bunch at a span's low end. The 4-bit design for ten 5s, with a cap of 4,000 covering 0 to 4,095, has the levels 0 to 13, 2,009 and 4,050.

## 2027-01-08, a second review, at b800a9d
**No bug found.** I added the package to a project of my own with `stet add`, and tried what the first review didn't.

- **Other targets:** 3,000 requests gave the same refusals, saved tables, packed data, blocks and drift messages in plain, `--dev`, `--min` and release builds, in JavaScript and in Wasm. It builds for aarch64, which I couldn't run.
- **Upgrades:** about 2,000 tables from the first version (7c6cbbb) have the same levels as today's, load, save as the same bytes and unpack their old data. As many blocks from before markers (3b80d34) have the same bytes and read the same.
- **A search for slow designs:** about 57,000, each made by changing the slowest so far in its run. They had periodic and geometric counts, up to every level reserved, caps and spans. The slowest took 0.24 s. Every table and refusal matched a copy of the package with its pass in floats turned off.
- **Forged tables:** of 99,500 with a changed bit and a mended checksum, the 31,000 that loaded all saved as the same bytes, packed blocks and checked drift with no panic.
- **A marker's speed,** when it's absent from a million values or is just the last, at five widths from 1 to 16: packing and opening each stayed under 3 ms. The machine was too noisy to check README.md's percentages.
- Histograms added to and merged, also with themselves, across the sizes where they change form. Reads at the ends of Int, 64 tasks sharing a table and a block, and the demo.

### For the owner to decide
These follow README.md or NOTES.md too, and go on from the list above.

5. **Real readings come back as a reserved value, even in the demo.** It reserves 0 because that means a cache hit, and then prints a 55 ms response coming back as 0. Its 10,031 cache hits become 18,546. A block with `marker: 0` gives the same, since 0 is a level. So reserving a marker turns its protection off, as in item 1. Should a reserved value be kept apart from its neighbors, or should the demo use a marker, and README.md warn of this?
6. **At 1 or 2 bits, a flat line can suit however large the batch is.** So few levels often can't cut the error to a sixteenth. Under N, 10,000 each of 90 to 110 all come back as 100, and give `:suits`, with a mean squared error of 36.67 against a new design's 9.29. Under the 2-bit design for 0 to 4,095, take 1,000 each of 462 to 562 and another 1,000 each of 487 to 537. They all come back as 512, and give `:suits`, with 637.5 against 53.38. Should the ratio depend on the width?
7. **The drift check can't be told a block's limit.** Under N with `limit: 10`, its own sample takes 528 bytes. With 1,000 each of 89, 111, 989 and 1,011, every value is an outlier and the block takes 8,028, more than the values did. `as_block` says `:suits`, since it assumes the default limit. Should the check take a limit, as well as item 3's marker?
8. **For signed data, a reserved value has to be converted too,** and README.md doesn't say so. Design 2 bits for −1,000 to 999 through `from_signed`, with `reserved: [0]` for silence. That spends one of the four levels on −32,768. It takes `from_signed(0)` to reserve silence, and the same goes for a marker or a span.
