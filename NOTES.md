# Notes

## Open questions
None.

## Rules that must always hold
1. No rain is lost or made up: what's delivered plus what's reported as unmapped is exactly the
   source total, with any outlets.
2. A masked cell receives nothing, even if it's an outlet. That part stays unmapped, and the call
   isn't refused, since a river table made for another coastline shouldn't stop a run.
3. If no source amount is negative, no cell's result is, and nor is the unmapped amount.
4. Every cell gets the same total, mean and coverage at any thread count, with any outlets.
5. Rain lands where it fell: a source cell's amount is split by shared area, across the map's seam
   too, and a cell that only touches it gets none. Only its unmapped part can go elsewhere: whole,
   to the unmasked cell that the call gives as its outlet. That part is then not reported as unmapped.
6. Nothing is reported as unmapped from an unmasked source cell that unmasked cells cover completely,
   whatever the amounts.
7. Each cell gets the number that's worked out by hand from the true areas, plus what it gets as an
   outlet. A cut's exact value is the amount times the fraction of the source cell's true area that
   has been shared out so far. It's rounded to the nearest unit, and a half away from zero. This
   holds for amounts up to 10^12 either side of zero, except that a cut within a hundredth of a unit
   of a half, but not on it, may go either way.
8. A mean is never below the least, or above the greatest, value of the counting cells that overlap
   its cell, for any 64-bit values. So an even field arrives exactly even. A source cell *counts*
   unless it's masked, or marked as missing in that call.
9. A masked cell never gets a mean, and a masked or missing source cell's value changes nothing.
10. An unmasked cell has a mean just when it shares some area with a counting cell, however little,
    and its reported coverage is no less than the call's least coverage.
11. A mean is weighted by the true areas shared with counting cells. A coverage is their sum, in
    millionths of the cell, and stops at 1,000,000. Both are rounded as a cut is. For a mean, that
    holds for values up to 10^9 either side of zero, where the coverage is at least 10,000.
12. A program that imports the package can be proved and released, whichever of its calls it makes.
    So a function with a `proved require` is `internal`, never `pub`: for a `pub` one, even in a
    private module, every importer that reaches it has to prove it again, with all that it rests on.

## Other rules
- A source cell is cut in the order of the destination cells' numbers, with the unmapped part last.
  So renumbering the destination cells can move a unit between them.
- Destination cells may overlap. If a source cell's shared areas add up to more than its own area,
  they're scaled down together.
- A cell is refused if it has no area, is wider than the map, circles the map as a polar cap would,
  or has an edge exactly half as wide as the map. A mesh holds at most 2^32 cells.
- Only a transfer's final totals have to fit in 64 bits. If several cells' don't, the failure names
  the first. A total that wouldn't fit without outlets is no failure if it fits with them.
- A transfer reports a wrong number of amounts or outlets first, then an outlet that no destination
  cell has, and then a total that doesn't fit.
- If a call for means gives marks, it needs one for each source cell, masked or not. An empty list
  doesn't stand for "nothing is missing".
- If a call for means has both a wrong size and a bad least coverage, it fails for the size.
- Weights needn't be quick for slanted slivers, or for cells with many corners.
