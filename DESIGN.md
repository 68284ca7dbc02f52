# How the package works
This is for someone who's going to change the code. README.md says what the package does, and
NOTES.md has the rules that a change must keep.

## What to read first
1. regrid.stet lists the types that an importer gets.
2. shares.stet says how one amount is cut into whole shares.
3. ledger.stet and outlets.stet say what a transfer has to give, with no thought for speed. They never
   run: the fast code is proved to match them.
4. weights.stet finds the weights, and transfers.stet uses them. The rest of the code for transfers is
   there to make those two fast.

## The words
**Cutting one source cell.** Its *neighbors* are the other mesh's cells whose bounds overlap its own.
The area that it shares with one is a *piece*. The pieces' running total gives the *cuts*, which are
fractions of the cell, and an *overlap* is a destination cell with its cut. A *span* is what lies
between two cuts, and a *share* is that much of an amount. What's after the last cut is the cell's
*unmapped part*, which a call may send to an *outlet*.

**Cells are taken in consecutive numbers,** in these units:

| Unit | What it is | What it's for |
|-|-|-|
| Page | 16 cells of any mesh | They're stored together, and their overlaps are found together. |
| Cluster | Cells of one page that lie close together | They're one box in the index, and are looked up at once. |
| Strip | 8 source cells | One vector splits their amounts, with a cell in each *lane*. |
| Run | Up to 32 strips | Their shares fit in one *table*, in a core's fastest cache. |
| Batch | About a 64th of the source cells | One thread finds their weights, which it packs into runs. |
| Group | 8 destination cells | One vector adds to their totals. |
| Block | A power of two of destination cells, in whole groups | One thread *fills* it with its totals, so no two threads write to one cell. |

**Weights join batches to blocks.** A *route* is all that one batch gives to one block.

    Weights
      for each batch: its strips, cuts, gathers and layers
      for each block: a route from each batch that reaches it
        deliveries: what one run gives to the block
          gathers: what one group takes from that run's table
            layers: where in the table each of the group's cells finds one more share
        links: one source cell's share for one destination cell

A *link* is the slow and general way. It's for a strip that has hundreds of pieces in a cell, or whose
overlaps are scattered over many groups or blocks.

## Finding weights
`Weights.new` indexes the destination's clusters. Then a thread takes a batch, and for each page a
`Finder` looks up each cell's neighbors, measures its pieces and turns them into cuts. A `Packer` takes
those a strip at a time, and makes the batch and its routes.

## A transfer
1. `check_arguments` refuses a wrong size or an unknown outlet.
2. If there are outlets, a thread *drains* each batch. Each unmapped part that has somewhere to go
   becomes an *inflow*, and the batch's *drainage* lists those by their blocks.
3. A thread fills each block. For each delivery, it *splits* the run's amounts into the table, and
   the gathers add those shares to their groups. It adds each route's links, and last the inflows. If a
   total overflows along the way, the block is filled again in 128 bits, by the functions whose names
   end in `_wide`.

## Means
Means use the same search and the same measuring, from the destination's side, and none of the
packing. A thread finds the weights of a *section* of destination cells. Each cell has a *cover*, with a
*patch* for each of its pieces.

## The files
| Job | Files |
|-|-|
| Meshes | geometry.stet has points, and mesh.stet checks and stores cells. |
| Neighbors | boxes.stet is a tree of boxes, and neighbors.stet searches a mesh with it. |
| Areas | pieces.stet measures a cell, by clip.stet or the quicker rectangles.stet. |
| Cuts | finder.stet finds them, by the arithmetic in cuts.stet, and memo.stet remembers recent ones. overlaps.stet holds them for a page. |
| Packing | packing.stet makes what's in batches.stet, strips.stet and gathers.stet, which also have the loops that a transfer runs. repeats.stet stores a repeated sequence once. |
| Weights | weights.stet has the type. transfers.stet, drainage.stet and listing.stet are parts of its module. |
| Means | means.stet has their weights, and cover.stet works out one cell's mean. |
| Proofs | ledger.stet and outlets.stet state the rules, plans.stet says what a gather should pick up, and proved.stet has the claims that span several calls. proofs/ has the terms and lemmas for the files with the same names. |

A module's own tests are in the .tests file with its name. true_cuts.tests and true_means.tests compare
whole calls with the exact fractions of model.tests, and like_plain.tests compares them with the
untuned version in plain.tests. Their helpers are in shapes.tests, samples.tests and
test/support/helpers.stet. The scripts in test/ build and run the programs in bench/ and stress/, and
release others that import the package.

Keep the spec functions and the slow models apart from the code that they check, however alike they
look. Otherwise one slip would change both.
