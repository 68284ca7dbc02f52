# Notes

## Open questions
- Does `Weights.new` have to be quick for long, slanted slivers, or for curved cells with thousands
  of corners? The spec asks for speed only of transfers. Such cells get the right weights, in a time
  that grows as a square (README.md, Speed). The alternative is an index that doesn't use upright
  boxes, and a clipper that walks both outlines once.

## Rules that must always hold
1. No rain is lost or made up: what's delivered plus what's reported as unmapped is exactly the
   source total.
2. A masked cell receives nothing.
3. If no source amount is negative, no cell's result is, and nor is the unmapped amount.
4. Every cell gets the same whole number at any thread count.
5. Rain lands where it fell: a source cell's amount is split by shared area, across the map's seam
   too, and a cell that only touches it gets none.
6. Nothing is reported as unmapped from an unmasked source cell that unmasked cells cover completely,
   whatever the amounts.
7. Each cell gets the number that's worked out by hand from the true areas. A cut's exact value is
   the amount times the fraction of the source cell's true area that has been shared out so far. It's
   rounded to the nearest unit, and a half away from zero. This holds for amounts up to 10^12 either
   side of zero, except that a cut within a hundredth of a unit of a half, but not on it, may go
   either way.

## Other rules
- A source cell is cut in the order of the destination cells' numbers, with the unmapped part last.
  So renumbering the destination cells can move a unit between them.
- Destination cells may overlap. If a source cell's shared areas add up to more than its own area,
  they're scaled down together.
- A cell is refused if it has no area, is wider than the map, circles the map as a polar cap would,
  or has an edge exactly half as wide as the map. A mesh holds at most 2^32 cells.
- Only a transfer's final totals have to fit in 64 bits. If several cells' don't, the failure names
  the first.
