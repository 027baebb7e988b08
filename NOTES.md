# Notes

## Open questions
- **Does the cap cover values that the sample didn't have?** The spec measures error on the sample, so by default it doesn't. A caller can name a span of values that it has to cover as well. Without one, fresh data with a long tail usually misses the cap, and can miss it many times over. The alternative is to cover every value by default, which refuses any cap below about 32,768 / 2^bits.
- **When does data "no longer suit" a table?** Taken to mean that the table does worse than it was designed to: a value misses the cap, or the mean squared error has grown by more than a tolerance. Data that a new table would serve better, but that this one serves as well as ever, still suits it, even if it has shrunk until it all rounds to one level. The alternative is to compare with a new design, which costs a design for each check, and needs the reserved values and the span to be saved with the table.
- **Should a wrong count be noticed?** Packed data holds no count, and unpacking ignores the padding bits. So a count that's wrong but needs as many bytes drops the last values or makes some up, and `value_at` reads padding as a code. Refusing padding that isn't zero would catch most dropped values. Made-up ones need the count in the data.
- **Are the values signed?** Taken as unsigned. Signed ones are shifted by 32,768, which keeps their order and their errors.
- **How small is a "small bit width"?** Every width from 1 to 16 works.

## Rules that must always hold
1. No other division of my sample into as many consecutive ranges has less squared error under the same constraints.
2. A value that I reserved comes back exactly.
3. No value that my cap covers comes back further off than the cap, and I'm refused only if no table could do that.
4. A larger input never decodes to a smaller output.
5. Packing decoded values again gives the same codes.
6. A table that I saved loads as the same table, and a damaged one is refused.

## Other rules
- Levels are whole numbers, and the least error is the least with whole levels.
- A reserved value takes one level, whether or not it's in the sample, and its neighbors may round to it too.
- If there are fewer values to keep than codes, each is kept exactly, and the spare codes are unused.
- Levels that neither the sample nor the cap needs aren't spread over a span, and may be bunched at its low end.
- The same sample and constraints always give the same table, even where several are equally good.
- An empty fresh sample suits any table. If a table kept its sample exactly, any error is drift.
- The drift check holds every fresh value to the cap, even one that the cap didn't cover.
