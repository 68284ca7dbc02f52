import random { Rng }

// Returns a box on a map of this width. One in eight is nowhere.
fn random_box(edit rng: Rng, width: Int) -> Bounds {
  if rng.below(8) == 0 { return Bounds.around([]) }
  size = max(width >> rng.below(6), 1)
  (x, y) = (rng.below(width), rng.between(-width, width - size))
  Bounds.around([
    Corner { x: i32(x + rng.between(1, size)), y: i32(y) },
    Corner { x: i32(x), y: i32(y + rng.between(1, size)) },
  ])
}

fn overlaps(box: Bounds, other: Bounds, shift: Int) -> Bool {
  max(Int(box.west), Int(other.west) + shift) < min(Int(box.east), Int(other.east) + shift)
    and max(box.south, other.south) < min(box.north, other.north)
}

test "the tree finds the same boxes as looking at each one" (seed: u64) {
  var rng = random.new(seed), found = List<u32>()
  for count in [0, 1, 2, 16, 18, 19, 300] {
    width = if rng.chance(0.5) { 12 } else { max_extent }
    boxes = List.filled_by(count, _ => random_box(edit rng, width))
    tree = BoxTree.new(boxes)
    box = random_box(edit rng, width)
    for shift in [-width, 0, width] {
      tree.find(box, shift, edit found)
      numbers = List.filled_by(count, number => u32(number))
      expect found.sorted() == numbers.filter(number => overlaps(box, boxes[number], shift))
    }
  }
}
