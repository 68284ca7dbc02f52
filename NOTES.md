# Notes

## Open questions
- **Should rain that falls on a masked cell go to its unmasked neighbors?** SPEC.md only says that
  masked cells receive nothing. Here it's reported as unmapped, so a coast doesn't get the land's rain.
- **Should a destination mesh whose cells overlap be refused?** Here it isn't, since rounding a real
  grid's corners can leave slivers of overlap. If a source cell's shared areas add up to more than its
  own area, they're scaled down together, so no rain is made up.

## Rules that must always hold
1. No rain is lost or made up: what's delivered plus what's reported as unmapped is exactly the
   source total.
2. A masked cell receives nothing.
3. If no source amount is negative, no cell's result is, and nor is the unmapped amount.
4. Every cell gets the same whole number at any thread count.
5. Rain lands where it fell: a source cell's amount is split by shared area, across the map's seam
   too, and a cell that only touches it gets none.
6. Nothing is reported as unmapped from an unmasked source cell that unmasked cells cover completely.

## Other rules
- A source cell is cut in the order of the destination cells' numbers, with the unmapped part last.
  Each cut is rounded to the nearest unit, and a half away from zero. So renumbering the destination
  cells can move a unit between them.
- A cell is refused if it has no area, is wider than the map, circles the map as a polar cap would,
  or has an edge exactly half as wide as the map. A mesh holds at most 2^32 cells.
- Only a transfer's final totals have to fit in 64 bits. If several cells' don't, the failure names
  the first.
