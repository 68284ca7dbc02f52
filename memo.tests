import random

// Stands in for the clipper, with cuts that depend on all that real ones do.
fn made_up_overlaps(shape: Size, neighbors: [Neighbor]) -> List<Overlap> {
  var overlaps = List<Overlap>(), cut = neighbors.size + shape
  for neighbor in neighbors {
    cut = 7 * cut + 3 * neighbor.shape + 5 * neighbor.offset.x + neighbor.offset.y
    if overlaps.last()?.cell == neighbor.cell { overlaps.pop() }
    if cut % 4 != 0 { overlaps.push(Overlap { cell: neighbor.cell, cut }) }
  }

  overlaps
}

test "a memo saves work and changes no cut, even when hashes collide or it fills up" {
  var rng = random.new(1), memo = Memo.new(), divided = 0, resets = 0
  for _ in 0..300_000 {
    var cell: u32 = 0, overlaps = List<Overlap>()
    shape = rng.below(2)

    // Adding 1024 to a shape changes the hash just as adding 1 to an offset does.
    neighbors = List.filled_by(rng.between(1, 2), _ => {
      cell += u32(rng.below(9))
      offset = Corner { x: i32(rng.below(2)), y: i32(rng.below(2)) }
      Neighbor { cell, shape: 1024 * rng.below(2), offset }
    })

    size = memo.known.size
    memo.recall(shape, neighbors, edit overlaps, (found, edit all) => {
      all.append(made_up_overlaps(shape, found))
      divided += 1
    })

    expect overlaps == made_up_overlaps(shape, neighbors)
    resets += Int(memo.known.size < size)
  }

  expect divided < 150_000 and resets > 0
}

// Each neighbor is given as its shape and its offset east.
fn neighbors_of(pairs: [(Int, Int)]) -> List<Neighbor> {
  List.filled_by(pairs.size, i => {
    Neighbor { cell: u32(i), shape: pairs[i].0, offset: Corner { x: i32(pairs[i].1), y: 0 } }
  })
}

test "neighbors with the same hash are told apart by their shapes, offsets or number alone" {
  (first, second) = each(
    (neighbors_of([(1, 0), (0, 0)]), neighbors_of([(0, 0), (5, 0)])),
    (neighbors_of([(0, 1), (0, 0)]), neighbors_of([(0, 0), (0, 5)])),
    (neighbors_of([(0, 0), (0, 0)]), neighbors_of([(0, 0)])),
  )

  var memo = Memo.new(), hashes = Set<List<u64>>()
  for neighbors in [first, first, second] {
    var overlaps = List<Overlap>()
    memo.recall(0, neighbors, edit overlaps, (found, edit all) => {
      all.append(made_up_overlaps(0, found))
    })

    expect overlaps == made_up_overlaps(0, neighbors)
    hashes.add(memo.entries.map(entry => entry.hash))
  }

  // If the hash changes, these cases have to change with it.
  expect hashes.size == 1
}
