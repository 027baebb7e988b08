# Notes

## Rules that must always hold
1. No other division of my sample into as many consecutive ranges has less squared error under the same constraints.
2. A value that I reserved comes back exactly, from bare data or a block.
3. No value that my cap covers comes back further off than the cap, and I'm refused only if no table could do that.
4. A larger input never decodes to a smaller output, in bare data or within one block, marker included.
5. Packing decoded values again gives the same codes. For a block with the same table, limit and marker, it gives the same bytes.
6. A table that I saved loads as the same table, with the same answers about drift.
7. A block that I packed always opens with its table, and any part of it reads as that part of the whole.
8. A damaged table or block is refused.
9. No value comes back from a block further off than its limit, whatever the data.
10. A value comes back from a block as the marker just when it was the marker.
11. A table's own design sample always suits it, when I name no limit or marker.
12. When I'm told that a new table would do better, designing one under the same constraints succeeds, and has just the error that I was told. For a block, that design is for the rounded part.
13. Adding markers to a batch never changes the answer of a drift check that names them.

## Other rules
- Levels are whole numbers, and the least error is the least with whole levels.
- A reserved value takes one level, whether or not it's in the sample.
- If there are fewer values to keep than codes, each is kept exactly, and the spare codes are unused.
- Levels that neither the sample nor the cap needs aren't spread over a span, and may be bunched at its low end.
- The same sample and constraints always give the same table, even where several are equally good.
- Tables are equal only if their reserved values and spans are too, whatever the order and repeats of those values. So one that was saved as version 1 never equals a new design.
- Unpacking bare data ignores its padding.
- A block whose width isn't from 1 to 16 has no right length, so it's damaged, and not for another table.
- An empty batch suits any table. If a table kept its sample exactly, any error is drift.
- `:could_be_better` prints as "a new table would cut the mean squared error to 1.50". There and in `:error_grew`, a mean has two places, or is given in full if it's below 1.
- `:too_many_outliers` prints as "over 1% of the values are outliers: 101".
