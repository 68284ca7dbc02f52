# regrid

This Stet package moves rain, or any other amount, from one climate grid to another without losing
any. You give it two meshes of convex cells on a map that wraps east to west, such as an atmosphere's
and an ocean's. It finds their overlaps once, on all cores, and each transfer then takes a few
milliseconds for a million cells. It also carries means, for fields such as temperatures that aren't
totals.

**It's proved** that what's delivered plus what's reported as unmapped is exactly the source total,
that a masked cell receives nothing, and that no result is negative if no amount is. It's also proved
that a mean stays between the least and the greatest of the values behind it.

**It's only tested** that the overlaps match the true areas, so that rain lands in the right place,
that a valid call never panics, and that the number of threads changes no result.
[What's proved](#whats-proved) and [What's only tested](#whats-only-tested) have the details.

## Your first transfer
These commands make a project, and add the package to it. Give the path of the folder that has this
README.

```sh
stet new rain tool empty
cd rain
stet add PATH/TO/THIS/FOLDER climate/regrid
```

Replace src/main.stet with this program. It moves the rain in two cells of air to a sea of three
cells, on a map that's 360 wide.

```stet
import climate/regrid { Mesh, Point, Weights }

fn band(west: Int, east: Int) -> List<Point> {
  [(west, 0), (east, 0), (east, 10), (west, 10)].map(((x, y)) => Point { x, y })
}

fn main() {
  var air = Mesh.new(360), sea = Mesh.new(360)
  air.add_cell(band(350, 20))  // This one crosses the seam.
  air.add_cell(band(20, 50))
  sea.add_cell(band(340, 360))
  sea.add_cell(band(0, 40))
  sea.add_masked_cell()  // Land.

  weights = Weights.new(air, sea)  // Keep these, and use them at every step.
  transfer = weights.transfer([100, 900])
  Console.print("{transfer.received} and {transfer.unmapped} unmapped")
}
```

Then `stet run` prints what each sea cell received:

```text
[33, 667, 0] and 300 unmapped
```

The third sea cell is *masked*, so it receives nothing. The 300 fell from x = 40 to 50, where there's
no sea, so it's *unmapped*. For real grids, use `stet release` and run out/main, since `stet run`
doesn't optimize.

For a larger example, which draws a storm on an ocean of hexagons, run
`stet build demo/main.stet -o tmp/demo && tmp/demo` in this package's folder.

## The calls
| Call | What it does |
|-|-|
| `Mesh.new(width)` | Starts a mesh on a map where x and x + width are the same place. |
| `mesh.add_cell(corners)` | Adds a convex cell, or fails with a `CellError`. Cells are numbered from 0. |
| `mesh.add_masked_cell()` | Adds a cell that has a number, and takes no part in transfers or means. |
| `mesh.size()`, `mesh.is_masked(cell)` | Say how many cells there are, and whether one is masked. |
| `mesh.twice_area(cell)` | Returns twice a cell's exact area on the flat map, so 81 for 40.5, or none if it's masked. |
| `Weights.new(source, destination)` | Finds the shared areas. It fails if the maps' widths differ. |
| `weights.transfer(amounts, outlets)` | Returns each destination cell's total, and the unmapped total. The outlets are optional. It fails if there isn't one amount, and one entry if outlets are given, for each source cell, if an outlet isn't a destination cell's number, or if a final total doesn't fit in 64 bits. |
| `weights.unmapped_part(cell, amount)` | Says how much of one source cell's amount is unmapped without outlets, so that you can give it to a land model. |
| `weights.list()` | Lists each overlapping pair, with its fraction of the source cell. |
| `MeanWeights.new(source, destination)` | Finds the shared areas for means. It fails if the maps' widths differ. |
| `mean_weights.means(values, missing, least_coverage)` | Returns each destination cell's mean and coverage. The last two arguments are optional. It fails if there isn't one value, and one mark if any are given, for each source cell, or if the least coverage is outside 0 to 1,000,000. |

A call panics if it's asked about a cell that doesn't exist, or given a width outside 1 to 10^9.
Weights don't follow a mesh that grows, so find them again after you add a cell.

## Describing your data
- **Coordinates are integers,** such as millionths of a degree. The width can be up to 10^9, y can
  be up to 10^9 either side of 0, and x can be anything.
- **Areas are those on the flat map.** For true areas on a globe, make y proportional to the sine of
  the latitude, as demo/grids.stet does.
- **Each edge takes the shorter way around the map,** so 350 to 20 and -10 to 20 are the same edge.
  For a cell that spans half the map or more, add corners along its edges. Otherwise a rectangle from
  0 to 200 is taken as the other side of the map, from 200 to 360, and nothing warns you. Corners may
  go in either direction, and may repeat.
- **Amounts are totals,** such as grams in a cell, and not depths or rates per area. They may be
  negative. Each share is rounded by less than one unit, and the same way at every step, so an
  amount of 1 over four equal cells always goes to the second. Choose a unit that's small beside a
  typical amount. To turn a depth into a total without overflowing on the way, use
  `depth.mul_div(twice_area, 2 * unit, :half_even)`, where `unit` is your unit of area as measured on
  the map.
- **An amount is unmapped** if it's in a masked source cell, or falls where there's no unmasked
  destination cell. An outlet can take it instead.
- **Cells of one mesh shouldn't overlap.** If they do, nothing is lost or made up, but the area
  counts for each of them. To find such pairs, look in `Weights.new(mesh, mesh).list()` for a source
  that differs from its destination.
- **Add a repeated cell as a masked cell,** such as the column that many ocean grids repeat at the
  seam. Otherwise the copy takes a share of its own, and nothing warns you:
  - **The unmapped part shrinks first,** so the copy takes rain that should go to an outlet or
    a land model. Say that a source cell from x = 0 to 20 has 1,000, and only 0 to 10 is sea. That sea
    cell and the outlet should get 500 each. With a copy at 360 to 370, the sea cell and its copy get
    500 each, and the outlet gets nothing.
  - **Then the other cells get less.** Once the shared areas add up to more than the source cell,
    they're scaled down together. If 10 to 20 is a sea cell too, it gets a third, and not a half.
  - **Once the copy is masked,** outlets have to name the cell that you kept. In a source mesh, give
    the copy an amount of 0, or that amount is reported as unmapped.

## Working out a transfer by hand
Take the destination cells that overlap a source cell, in the order of their numbers. After each
comes a *cut*: the amount times the fraction of the source cell's true area that has been shared out
so far. Round each cut to the nearest unit, and a half away from zero. A cell receives its cut minus
the one before, and what's left after the last is unmapped. For example, if two cells cover a sixth
and five sixths, an amount of 3 is cut at 0.5 and 3, so they receive 1 and 2. Renumbering the cells
can move a unit: in the other order, the cuts are at 2.5 and 3, and the larger cell receives all 3.

A transfer gives exactly those numbers, within two limits:
- **A cut that's within a hundredth of a unit of a half,** but not on it, may go either way.
- **The amount is at most 10^12** either side of zero. Larger ones are accepted, and nothing is lost,
  but the rounding of the weights begins to show. At the largest amounts, near 2^63, a cut can be
  about 3 units from its exact value.

## Sending unmapped rain to an outlet
Rain that falls on land can go to an *outlet*, such as the sea cell at a river's mouth. Give the
transfer an entry for each source cell: the number of a destination cell, or none. Add these lines to
the end of the first example's `main`:

```stet
outlets: List<Int?> = [none, 1]  // The second cell's land drains to sea cell 1.
drained = weights.transfer([100, 900], outlets)
Console.print("{drained.received} and {drained.unmapped} unmapped")
```
```text
[33, 967, 0] and 0 unmapped
```

- **Each amount is split as usual.** Then its unmapped part, of either sign and whatever made it
  unmapped, goes whole to its outlet, on top of what that cell receives anyway.
- **Outlets are for that call alone.** They can be anywhere, and many source cells may share one.
- **A part stays unmapped if it has no outlet, or if its outlet is masked,** since a masked cell never
  receives anything. To find such outlets in your table, use `mesh.is_masked`.
- **A number that no destination cell has fails** with `unknown_outlet`, even if there's no rain to
  send. The failure names the first source cell that has one. A wrong number of entries fails with
  `wrong_size`, and an empty list doesn't stand for "no outlets".

## Bringing a temperature back
A temperature isn't a total to be split, so each destination cell gets a mean of the source cells that
overlap it. This is a whole src/main.stet too.

```stet
import climate/regrid { MeanWeights, Mesh, Point }

fn band(west: Int, east: Int) -> List<Point> {
  [(west, 0), (east, 0), (east, 10), (west, 10)].map(((x, y)) => Point { x, y })
}

fn main() {
  var sea = Mesh.new(360), air = Mesh.new(360)
  sea.add_cell(band(350, 20))
  sea.add_cell(band(20, 50))
  sea.add_masked_cell()  // Land.
  air.add_cell(band(340, 360))  // Half of this one is over land.
  air.add_cell(band(0, 40))

  weights = MeanWeights.new(sea, air)  // Keep these, and use them at every step.
  millikelvin = [280_000, 290_000, -999]
  summer = weights.means(millikelvin)
  winter = weights.means(millikelvin, missing: [true, false, false])  // The first cell is iced over.
  for mean in summer + winter {
    temperature = if mean.value is some(value) { "{value} mK" } else { "no mean" }
    Console.print("{temperature}, coverage {mean.coverage}")
  }
}
```
```text
280000 mK, coverage 500000
285000 mK, coverage 1000000
no mean, coverage 0
290000 mK, coverage 500000
```

- **A source cell counts** unless it's masked, or its mark in `missing` is true for that call.
- **A cell's `value`** is the mean of the counting cells that overlap it, weighted by their true
  shared areas. Its uncovered part is left out. It's none if the cell is masked, or shares no area
  with a counting cell.
- **Its `coverage`** is how much of it the counting cells cover, in millionths. A cell whose reported
  coverage is below `least_coverage` has no mean, and still reports its coverage. By default that's
  0, and the thinnest overlap gives a mean.
- **If cells of one mesh overlap,** each source cell counts with all the area that it shares, and
  coverage stops at 1,000,000. Destination cells don't affect each other.
- **Every 64-bit value is accepted.** A mean is always from the least to the greatest of the values
  behind it, so an even field arrives exactly even.

Means and coverages are rounded to the nearest whole number, and a half away from zero. One that's
within a hundredth of a half, but not on it, may go either way. For a mean, that holds for values up
to 10^9 either side of zero, where the coverage is at least 10,000. Beyond that, a mean is off from
its exact value by less than

    0.51 + spread × corners / (coverage × 10^21)

Here *spread* is the greatest of the values behind it minus the least, *corners* adds up the corners
of both cells for each of their overlaps, and *coverage* isn't rounded. So a rectangle over ten
hexagons, with any 64-bit values, is within 0.52 at a coverage of 10,000, and within 2.4 at a
coverage of 1.

## What's proved
These hold for all meshes, amounts, outlets and values, and are about the tuned code that really runs.
They take the weights as given, so they don't show that rain lands in the right place. That and two
other limits are under [Where the proofs stop](#where-the-proofs-stop). The claims are on the calls
of `Mesh`, `Weights` and `MeanWeights`, and in proved.stet, shares.stet and cuts.stet.

- **Nothing is lost or made up.** What's delivered plus what's unmapped is exactly the source total.
- **A masked cell receives nothing,** even if it's an outlet. Without outlets, a masked source cell's
  amount changes nothing that any cell receives.
- **A cell is masked only if it was added as masked.** A cell that `add_cell` refuses leaves the mesh
  as it was.
- **The answers of `unmapped_part` add up** to the unmapped total of a transfer without outlets.
- **If no amount is negative,** no cell's result is, and nor is the unmapped total.
- **Each cell gets just its shares, and what it gets as an outlet.** Each amount is cut where its
  weights say, and each cut is rounded to the nearest unit, with a half away from zero. Each share is
  added to its cell once, even if a total overflows along the way. ledger.stet states the rule.
- **A share is less than one unit from the amount times its stored weight,** which is more precise
  than the fraction that `list` shows. Opposite amounts have opposite shares, and working one out
  never overflows.
- **Outlets move just the unmapped parts.** Each part that has an unmasked outlet is added to that
  cell once, and taken off the unmapped total. outlets.stet states the rule. If every source cell has
  an unmasked outlet, nothing is unmapped.
- **A transfer fails just for a wrong size, an outlet that doesn't exist, or a final total that doesn't
  fit.** It names the first source cell with such an outlet, or the first destination cell with such
  a total. If no amount is negative and the source total fits, so does every final total.
- **`Weights.new` fails only if the widths differ.**

These are about means:

- **A mean is never below the least, or above the greatest,** value of the counting cells that have
  a weight for its cell. If all the counting cells have one value, every mean is that value.
- **A masked cell has no mean, coverage or area,** and a masked or missing source cell's value
  changes no mean or coverage.
- **A cell has a mean just when** a counting cell has a weight for it, and its reported coverage is
  no less than the least coverage.
- **Each mean and coverage is worked out exactly from the weights,** and then rounded to the nearest
  whole number. A mean within 1/256 of a half goes away from zero, and coverage stops at 1,000,000.
- **`means` fails only for a wrong size, or a least coverage that's out of range,** and
  `MeanWeights.new` only if the widths differ.

### Where the proofs stop
- **That the weights match the true areas is only tested.** Weights that missed an overlap, or had
  the wrong size for one, would keep every rule above. Its rain would then be unmapped or go to
  another cell, and a mean would be off or missing. So getting the numbers that you'd work out by
  hand is proved only in part: for amounts up to 10^12, a cut is rounded as it is by hand *if* its
  stored fraction is no less than the true one, and at most 10^-14 more. That "if" is only tested.
- **That a valid call never panics is only tested.** The rules above are about calls that end without
  a panic. Indexes and arithmetic that aren't proved safe are checked at run time. The sums that may
  wrap in a transfer are proved not to, or to be noticed and done again in 128 bits.
- **That threads and vector instructions change no result is assumed.** Stet promises both, and the
  scripts below try them.

## What's only tested
The tests and the scripts in test/ check these, and no proof covers them:

- That the weights match the shared areas, that a source cell is cut in the order of the destination
  cells' numbers, and that cells which only touch get no weight. Random meshes are compared with a
  slow clipper that uses exact fractions.
- That nothing is unmapped from a cell that's fully covered.
- That whole transfers give the numbers that you'd work out by hand from the true areas, and that the
  largest amounts are cut within 3 units. The tests choose amounts that put cuts on halves, on random
  meshes and on cells with 100,000 pieces.
- That every result, weight and refusal is the same as that of a plain version in plain.tests, to the
  last bit, whichever clipper measured a cell. test/coupled.sh checks a whole coupled run against
  digests from before any tuning, with and without AVX-512.
- That `list` agrees with transfers.
- That `twice_area` is right, and that means and coverages follow the true areas within the limits
  above. Random meshes are compared with the slow clipper, and one mean has 300,000 pieces.
- That results don't depend on the threads, or on AVX-512. Each of these scripts builds its program
  with and without AVX-512, and sets `STET_CORES` to 1, 2, 3 and 8. test/grids.sh runs million-cell
  grids. test/awkward.sh runs shuffled meshes, totals that overflow along the way or in many places at
  once, and a mesh of 34 million cells. test/means.sh takes means on the coupled run's grids, where
  just the cells that overlap the sea have to get one. test/outlets.sh tries outlets, including masked
  ones, unknown ones and ones that overflow.
- That `add_cell` accepts valid cells and refuses the rest, such as those that aren't convex, and that
  it stores the shape that it's given, with just the corners where it turns.
- That a program which adds the package can be proved and released. test/released.sh releases the
  examples above, and programs that make other calls, each in a new project with no saved proofs.
  test/every_call.sh does the same for one that makes every call. Such a program has none of the
  package's claims to prove, unless its own rest on them, and the script tries it both ways.

## Speed
These times are from 1,036,800 rectangles (a quarter of a degree) to 1,520,640 hexagons, on a Xeon
with AVX-512:

| | 1 core | 4 cores |
|-|-:|-:|
| `Weights.new` | 0.18 s | 0.07 s |
| `transfer` | 5 ms | 2 ms |
| `transfer` with outlets, if three tenths is land | 16 ms | 5 ms |

With 16 times the cells, 4 cores take 1.2 s and 43 ms. A coupled run on those grids, with three
meshes, three sets of weights and 800 transfers, spends about 2 s in the package. Its meshes take
5 MB and its weights 17 MB. Without AVX-512, transfers take about half as long again.

- **Number cells along rows,** and the same way in both meshes. If they're numbered differently or in
  no order, or a source cell has hundreds of pieces, weights keep 24 bytes for each overlap, and a
  transfer can take eight times as long.
- **Regular grids are cheapest.** Shapes and cuts that repeat are stored once, which leaves about 2
  bytes for each overlap above. If two grids never meet in the same way twice, it's about 9 bytes,
  weights take two to three times as long, and transfers take half as long again.
- **Stretches of zeros cost less,** since they're read but not split.
- **Outlets take memory only during their call,** from 16 to 32 bytes for each part that's sent. Weights
  keep a bit for each destination cell, to know which outlets are masked.
- **Slanted slivers make `Weights.new` slow,** in a time that grows as the square of their number. It
  clips every pair of cells whose upright bounding boxes overlap, so two meshes of 8,000 long, slanted
  slivers take over a second.
- **A cell with many corners can take far longer,** since for each such pair, it tries each edge of one
  against each edge of the other. So the time grows as the cell's corners, times the number of the
  other mesh's cells in its bounding box, times the corners that each of those has. Corners along a
  straight edge don't count. Two cells with 8,000 corners each take a second, but just one against a
  fine grid can take minutes. One thread does all of a source cell, so more cores don't help.

These times are on 4 cores, between 1,440 by 720 equal rectangles (a quarter of a degree) and one
round region that's 160 degrees across, and so has 409,600 of them in its bounding box:

| The region's corners | 8 | 360 | 2,000 |
|-|-:|-:|-:|
| `Weights.new`, from the region to the grid | 0.1 to 0.2 s | 3.5 to 5.5 s | 20 to 30 s |
| `Weights.new`, from the grid to the region | 0.02 s | 0.15 s | 0.7 s |
| `MeanWeights.new`, from the region to the grid | 0.01 s | 0.15 s | 0.7 s |
| `MeanWeights.new`, from the grid to the region | 0.05 s | 0.4 s | 2.5 s |

The corners make no difference to a transfer's time, which is a millisecond from that region.

Means have weights of their own, so a program that takes none pays nothing for them. These figures
are from the coupled run's 1,520,640 hexagons, three tenths of which are land:

| To | 1,036,800 rectangles | 16,200 rectangles (two degrees) |
|-|-:|-:|
| `MeanWeights.new`, on 1 and 4 cores | 0.7 s and 0.18 s | 0.25 s and 0.07 s |
| `means`, on 1 and 4 cores | 55 ms and 14 ms | 8 ms and 2 ms |
| The weights' memory | 19 MB | 6 MB |
| The same, if the grids' pattern never repeats | 77 MB | 24 MB |
| Each result's memory | 18 MB | 0.3 MB |

Missing cells and large values make little difference. Threads share out the destination cells, so
a mesh of only a few cells can't use them all. The cells that make `Weights.new` slow do the same to
`MeanWeights.new`.

`STET_CORES` limits the threads. To time your own machine, run
`stet build bench/main.stet -o tmp/bench && tmp/bench`, or the same with bench/coupled.stet,
bench/outlets.stet or bench/means.stet.

## Changing the package
DESIGN.md says how the code fits together and what to read first, and NOTES.md has the rules that
must always hold. To check a change, run `stet prove --thorough` and then
`stet test --thorough --scripts`.
