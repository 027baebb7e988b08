# Reviews

## 2027-01-08, at 9089e70
**No bug found.** I called the package from a program of my own. The first three trials were built both with and without AVX-512.

- **Designs:** about 100,000, against a separate exact solver. They had up to 65,536 different values, many ties, counts on both sides of the floats' limits and up to 2^46, reserved values, tight caps and spans. Every error and every refusal agreed. The slowest took 0.2 s.
- **Bytes:** about 5,700 saved tables, and 57,000 series packed bare and as blocks, against a packer written from README.md's layouts. Markers were on, beside and between levels. Blocks that were cut short or doubled were refused. Of 520,000 with a changed bit and a mended checksum, none opened unless packing could have written it.
- **Drift:** about 23,000 checks against README.md's rules, with and without `as_block`.
- **The largest input:** counting, packing and unpacking 2^32 + 77 values, and a marked block of 2^32 − 1.
- README.md's examples, the blocks in the marker ticket's cases, and every cut and one-byte change of a saved table.

### For the owner to decide
Each of these follows README.md or NOTES.md, but could hurt a user. N is the 1-bit design for 1,000 each of 90, 110, 990 and 1,010, and A is the same with a cap of 10.

1. **A new design can turn real readings into gaps.** Design 4 bits for 100 to 1,099, once each. Add 20 markers of 9,999 to that data, and the drift check says `:error_grew`. A new design for that batch makes 9,999 a level. With `marker: 9999`, [9999, 6000] then reads as [9999, 9999] with no warning, where the old table gave [9999, 1069]. Likewise, with 200 markers of 0 in the sample, a reading of 40 comes back as 0. Should a marker that's a level be kept apart too, or should README.md say to leave markers out of a sample?
2. **One marker changes other readings, and can make a block 16 times as large.** This is the open question in NOTES.md, and departs from the ticket. Under N with the marker 9,999, 100,000 readings of 10,000 take 12,530 bytes. Make one of them the marker, and they take 200,030, where the ticket allows 12,538. A milder case is 0 to 16,383 under its own 4-bit design, which goes from 8,222 bytes to 9,704. The order that this buys holds only within a block: [9999, 10000] reads as it is, but [10001] reads as [1000]. Is it worth that cost?
3. **The drift check takes markers for readings,** even with `as_block`. N's own sample plus one 65,535 gives `:error_grew`, with a mean of 1,041,031.30, though a marked block would store it with a mean just under 100. Should the check take a marker?
4. **With `as_block`, a few outliers can hide a flat line.** Design 4 bits for 0 to 4,095, once each, with a cap of 128. A batch with 100 each of 96 to 159 all comes back as 128, and gives `:could_be_better(1.5)`. Add one each of 5,000, 6,000 and so on to 20,000, which is 0.25% of the batch, and it gives `:suits`, since the new design is refused. Should that design leave the outliers out?

Earlier tickets settled these, and they're still so:
- Bare data doesn't notice a wrong count. Under N, three packed values of 990 unpack with a count of 5 as [1000, 1000, 1000, 100, 100].
- Bare data can miss the cap without warning. Under A, 65,535 comes back as 1,000.
- A flat line suits a table if the batch is small or the table is version 1. Under N, 499 of 90 and 500 of 110 give `:suits`.
- Spare levels bunch at a span's low end. The 4-bit design for ten 5s, with a cap of 4,000 covering 0 to 4,095, has the levels 0 to 13, 2,009 and 4,050.
