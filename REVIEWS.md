# Reviews

## 2027-01-08, at 4350c86: no bug found
Everything was tried through a separate program that imports the package.

- **About 20,000 random pairs of meshes,** of up to a few thousand cells, against a newly written
  clipper that uses exact fractions. They had maps from 3 to 10^9 wide, cells across the seam or as
  wide as the map, slivers, duplicates, masks, bad cells, shuffled numbers, and x near ±2^63. Areas,
  refusals, listed weights, transfers, unmapped parts, outlets, means and coverages were all within
  README.md's limits, with cuts on exact halves and with the largest amounts. Each pair ran twice,
  with and without AVX-512 and on different thread counts from 1 to 8, and gave the same output.
- **Grids of up to 1.5 million cells,** in both directions: numbered by rows, by columns or in no
  order, with very unequal units for x and y, with a rotated pole, and against just three cells.
  Totals, outlets and even fields were exact, and no set of weights took over about 2 s.
- **README.md's examples,** the demo, empty meshes, and 16 transfers at once on one set of weights.

### For the owner to decide
README.md or NOTES.md allows each of these, but they could hurt a user. Times are on 4 cores. In the
small cases, the map is 360 wide, and "a to b" is a rectangle from x = a to x = b.

1. **One cell with many corners takes minutes against a fine grid.** From a round region of 8,000
   corners that covers three tenths of the map, to 1,521,263 quadrilaterals, `Weights.new` took 280 s
   and `MeanWeights.new` 62 s. With 360 corners, they took 11 s and 2 s. README.md's example for
   8,000 corners is "a second", so a user wouldn't expect this. Slanted slivers are slow as it says:
   32,000 in each mesh took 34 s.
2. **A repeated sea cell takes the rain that fell on land, without warning.** Some ocean grids repeat
   a column at the seam. The source cell is 0 to 20, with 1,000 and outlet 1. Destination cells of
   0 to 10 and 100 to 110 receive 500 and 500. Add 360 to 370, a copy of the first, and they receive
   500, 0 and 500. The total is kept, but the river's mouth gets nothing.
3. **An outlet that's masked is ignored, without warning.** This is NOTES.md's open question. In
   README.md's first example, outlets none and 2 give 33, 667 and 0, with 300 unmapped, just as if
   there were no outlets. The ticket for outlets says that such a part is no longer unmapped.
4. **A rectangle that's wider than half the map becomes the other side of the map, without warning.**
   A source cell of 0 to 200, given by four corners, sends all its rain to the cell 200 to 360, and
   none to 0 to 100 or 100 to 200.
5. **Small amounts favor the same cell at every step.** An amount of 1 over four equal cells always
   gives 0, 1, 0 and 0. So in too coarse a unit, a long drizzle all lands in one place.

## 2027-01-08, at 332a0b8: one bug
This review looked where the one above didn't: at shipping a program that uses the package, at the
grids that real models use, and at every cell's answer on large meshes.

### Bug: a program that adds the package and makes a transfer can't be released
**Input.** Follow README.md in a new project, with its first example as src/main.stet:

    stet new app tool && cd app
    rm src/main.tests src/rules.stet test/run.sh
    stet add PATH/TO/THIS/FOLDER climate/regrid
    stet release

**The right answer** is a program in out/main that prints `[33, 667, 0] and 300 unmapped`. SPEC.md
asks for a package that other programs import, and `stet release` is how they're shipped.

**What it did.** After about 85 s, it exited with 1 and built nothing:

    release: FAILED: 3 claims aren't proved (deps/climate.regrid/batches.stet:127,
    deps/climate.regrid/mesh.stet:198, deps/climate.regrid/shares.stet:43).

- The program's own `stet prove --thorough` fails on the same three, so its CI would fail too.
- These didn't help: `--fresh`, `--thorough`, running `stet prove deps` first, copying in this
  package's proofs/found/, and marking the package as `trusted`.
- A program that calls `Weights.new` and `list`, and makes no transfer, fails too, at gathers.stet:273
  and mesh.stet:198. README.md's example for means is released.
- The same example is released with the package as it was at a732772, and fails from 1017c85, after
  its proofs were strengthened.
- This project's own checks don't show it. `stet release` passes here, for the package and for
  demo/main.stet. So does `stet prove deps` in the new project, with all 289 claims, so nothing
  suggests that a claim is false. `stet run` and `stet build` work there, and give the right answers.

### What else was tried, with no wrong answer
- **All 121 pairs of 11 kinds of grid,** of up to about 80,000 cells, against a new clipper that uses
  exact fractions. They were latitude-longitude, reduced Gaussian, cubed-sphere, icosahedral triangles
  and their hexagons, HEALPix, a refined quadtree, zonal bands, meridional bands, tripolar with
  repeated columns, and shapes that recur after about 255 others. Areas, refusals, listed weights,
  transfers, outlets, unmapped parts, means and coverages all matched, with masks and with cuts on
  halves. Usual, `--no-avx512` and `--dev` builds gave the same output, on 1 to 64 threads.
- **72 million cells to 43 million, and back,** which fills the largest batches and sections. Every
  cell's total with outlets, mean and coverage was the one that's known from the grids' pattern.
- **24 sets of weights built at once,** inside a caller's parallel loop, and 300 runs under CPU and
  memory limits. 131 of those were stopped part way, and the rest were exact.
- **12,000 rounds of building and dropping meshes and weights.** Memory rose to 50 MB in the first
  4,500 or so, and then stayed between 47 and 57 MB.
