# regrid

Moves rain, or any other amount, between two climate grids without losing any. SPEC.md describes it.
