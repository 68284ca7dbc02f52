# Notes

## Open questions
None.

## Rules that must always hold
1. No rain is lost or made up: what's delivered plus what's reported as unmapped is exactly the
   source total, with any outlets.
2. A masked cell receives nothing, and never gets a mean. If it's an outlet, the part stays unmapped
   and the call isn't refused, since a river table made for another coastline shouldn't stop a run.
3. If no source amount is negative, no cell's result is, and nor is the unmapped amount.
4. Every cell gets the same total, mean and coverage at any thread count, with any outlets.
5. Rain lands where it fell. A source cell's amount is split by the true shared areas, across the
   map's seam too, and a cell that only touches it gets none. A cut's exact value is the amount times
   the fraction of the source cell that has been shared out so far. It's rounded to the nearest unit,
   and a half away from zero. That rounding holds for amounts up to 10^12 either side of zero, except
   that a cut within a hundredth of a unit of a half, but not on it, may go either way. Only the
   unmapped part can go elsewhere: whole, to the unmasked cell that the call gives as its outlet. It's
   then not reported as unmapped.
6. Nothing is reported as unmapped from an unmasked source cell that unmasked cells cover completely,
   whatever the amounts.
7. A mean is weighted by the true areas shared with the source cells that *count*, which are those
   that are neither masked nor marked as missing in that call. No other cell's value changes anything.
   A coverage is the sum of those areas, in millionths of the cell, and stops at 1,000,000. Both are
   rounded as a cut is. For a mean, that holds for values up to 10^9 either side of zero, where the
   coverage is at least 10,000.
8. A mean is never below the least, or above the greatest, value of the counting cells that overlap
   its cell, for any 64-bit values. So an even field arrives exactly even.
9. An unmasked cell has a mean just when it shares some area with a counting cell, however little,
   and its reported coverage is no less than the call's least coverage.
10. A program that imports the package can be proved and released, whichever of its calls it makes.
    So a function with a `proved require` is `internal`, never `pub`: for a `pub` one, even in a
    private module, every importer that reaches it has to prove it again, with all that it rests on.

## Other rules
- A cell is refused if it has no area, is wider than the map, circles the map as a polar cap would,
  or has an edge exactly half as wide as the map. A mesh holds at most 2^32 cells.
- A call with several faults reports a wrong size first. A transfer then reports an outlet that no
  destination cell has, then a cell's total that doesn't fit, and last the unmapped total.
- A total that wouldn't fit in 64 bits without outlets is no failure if it fits with them.
- Masked source cells need marks for means too, and an empty list doesn't stand for "nothing is
  missing".
