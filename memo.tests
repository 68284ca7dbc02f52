import random

// Stands in for the clipper, with cuts that depend on all that real ones do.
fn made_up_overlaps(shape: Size, neighbors: [Neighbor]) -> List<Overlap> {
  var overlaps = List<Overlap>(), cut = 1 + shape
  for neighbor in neighbors {
    cut = 7 * cut + 3 * neighbor.shape + 5 * neighbor.offset.x + neighbor.offset.y
    if overlaps.last()?.cell == neighbor.cell { overlaps.pop() }
    if cut % 4 != 0 { overlaps.push(Overlap { cell: neighbor.cell, cut }) }
  }

  overlaps
}

test "a memo saves work and changes no cut, even when hashes collide or it fills up" {
  var rng = random.new(1), memo = Memo.new(), divided = 0, resets = 0
  for _ in 0..300_000 {
    var cell: u32 = 0, overlaps = List<Overlap>()
    shape = rng.below(2)

    // Adding 1024 to a shape changes the hash just as adding 1 to an offset does.
    neighbors = List.filled_by(rng.between(1, 2), _ => {
      cell += u32(rng.below(9))
      offset = Corner { x: i32(rng.below(2)), y: i32(rng.below(2)) }
      Neighbor { cell, shape: 1024 * rng.below(2), offset }
    })

    size = memo.known.size
    memo.recall(shape, neighbors, edit overlaps, (found, edit all) => {
      all.append(made_up_overlaps(shape, found))
      divided += 1
    })

    expect overlaps == made_up_overlaps(shape, neighbors)
    resets += Int(memo.known.size < size)
  }

  expect divided < 150_000 and resets > 0
}
