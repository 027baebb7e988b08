# Benchmarks
Build any of these from the project's top, as in `stet build bench/main.stet -o tmp/bench`.

## Designing and bare data
These times are for one core of a recent EPYC, with AVX-512.

- bench/archive.stet takes an archive of 1,024 channels and 275 million values through its whole life in 0.9 s, or 1.3 s with only AVX2. Its drift checks use `compare: false`.
- bench/main.stet designs a table for all 65,536 values in 1 to 6 ms, or up to about 0.1 s in integers. It counts 2.7 billion values a second, and converts this many billion:

| Levels | Pack | Unpack | Pack, AVX2 | Unpack, AVX2 |
|-|-|-|-|-|
| Up to 16 | 6 to 10 | 20 | 3.5 to 4.5 | 10 |
| Up to 256 | 4 to 5 | 18 to 22 | 1.5 to 3 | 2 to 8 |
| More | 3 | 3.5 | 1.6 | 3 |

## Blocks
bench/blocks.stet was timed on one core of a slower and noisy Xeon, with AVX-512, so it has rows for bare packed data to compare with. These are billions of values a second, in blocks of a million:

| Bits | Outliers | Pack | Open | Read | Pack, AVX2 | Read, AVX2 |
|-|-|-|-|-|-|-|
| 4 | Bare | 4.0 | | 10 | 1.9 | 6.2 |
| 4 | 0.02% | 2.4 | 150 | 10 | 1.2 | 6.0 |
| 4 | 5% | 1.2 | 6.2 | 5.7 | 0.8 | 4.5 |
| 4 | 50% | 0.9 | 2.6 | 6.2 | 0.6 | 5.4 |
| 8 | Bare | 2.4 | | 8.2 | 0.7 | 1.2 |
| 8 | 0.02% | 1.6 | 75 | 7.9 | 0.4 | 1.2 |
| 8 | 5% | 1.0 | 5.9 | 5.0 | 0.4 | 1.1 |
| 8 | 50% | 0.8 | 1.7 | 6.2 | 0.2 | 5.8 |
| 12 | Bare | 1.7 | | 2.9 | 1.2 | 2.3 |
| 12 | 0.02% | 0.9 | 40 | 3.0 | 0.7 | 2.4 |
| 12 | 5% | 0.6 | 5.7 | 2.4 | 0.5 | 1.9 |
| 12 | 50% | 0.6 | 1.0 | 6.1 | 0.5 | 5.8 |

Beside a block with as many outliers and no marker, one with a marker packs up to about 15% more slowly, opens up to about 20% more slowly, and reads as quickly.

If a table has unused codes, opening has to look for them, which adds about the time of a read. A short read finds its outliers by a binary search: 16 values from a random place among 100 million, with 10 million outliers, take about 1 microsecond. Packing and opening each take the checksum of the levels, which is about 9 microseconds if there are 65,536.

## The drift check
For 10,000 values at 2 to 8 bits, a check takes about 5 microseconds with `compare: false`. Comparing takes that to between 0.1 and 0.3 ms, or up to 2 ms if the cap's span has all 65,536 values.

Judged as a block, such a check takes about 20 microseconds more, and finding the rounded part for a comparison adds up to about 40. Taking the markers out of a histogram that has a count for every value adds up to about 0.2 ms.
