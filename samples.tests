// Random meshes, amounts and outlets, for the tests of whole transfers and means.
import random { Rng }
import ./geometry { Point }
import ./shapes {
  Cells, hexagon_grid, moved_east, pick, random_polygon, rectangle, rectangle_grid, subdivided,
}

pub fn random_width(edit rng: Rng) -> Int { pick(edit rng, [3, 5, 8, 360, 1_000_000_000]) }

// Returns cells that may overlap, leave gaps, cross the seam or be masked.
pub fn scattered_cells(edit rng: Rng, width: Int) -> Cells {
  List.filled_by(rng.between(1, 6), _ => {
    if rng.below(5) == 0 { return List<Point>() }
    size = (width - 1) / 2
    moved_east(random_polygon(edit rng, size, size), rng.between(-width, width))
  })
}

// Returns a cell that may be as wide as the map, with corners along its edges.
pub fn wide_cell(edit rng: Rng, width: Int) -> List<Point> {
  zoom = rng.between(3, 5)
  size = width / zoom
  polygon = if rng.chance(0.3) {
    rectangle(0, -rng.between(0, size), size - rng.below(2), rng.between(1, size))
  } else {
    random_polygon(edit rng, size, size)
  }

  moved_east(subdivided(polygon, zoom), rng.below(width))
}

// Returns a grid that may be coarse or fine, and may be masked in places, shuffled or doubled.
pub fn random_grid(edit rng: Rng, width: Int) -> Cells {
  (columns, rows) = (3 + (rng.below(58) >> rng.below(4)), rng.between(1, 6))
  offset = if rng.chance(0.5) { 0 } else { rng.between(-width, width) }
  grid = if rng.chance(0.5) {
    rectangle_grid(width, columns, rows)
  } else {
    hexagon_grid(width, columns, rows)
  }

  var cells = grid.map(cell => moved_east(cell, offset))
  for _ in 0..rng.below(3) {
    start = rng.below(cells.size)
    for edit cell in cells[start..min(start + rng.below(40), cells.size)] { cell.clear() }
  }

  if rng.chance(0.3) {
    for edit cell in cells { cell.reverse() }
  }

  if rng.chance(0.2) { rng.shuffle(edit cells) }
  if rng.chance(0.2) { cells.append(scattered_cells(edit rng, width)) }
  if rng.chance(0.1) { cells + cells } else { cells }
}

// Returns amounts of all sizes whose total fits in an Int.
pub fn random_amounts(edit rng: Rng, count: Int, has_negatives: Bool) -> List<Int> {
  List.filled_by(count, _ => {
    amount = rng.below(Int.max_value() / count) >> rng.below(63)
    if has_negatives and rng.chance(0.5) { -amount } else { amount }
  })
}

// Returns amounts of either sign with up to this many bits, and stretches of zeros among them.
pub fn patchy_amounts(edit rng: Rng, count: Int, bits: Int) -> List<Int> {
  stretch = rng.between(1, 300)
  List.filled_by(count, cell => {
    if cell / stretch % 3 == 1 { return 0 }
    size = rng.below(Int.max_value()) >> (63 - bits)
    if rng.chance(0.5) { size } else { -1 - size }
  })
}

// Returns outlets that may be masked, and are shared by many source cells or by few. Some have
// none.
pub fn random_outlets(edit rng: Rng, source_size: Int, destination_size: Int) -> List<Int?> {
  choices =
    List.filled_by(1 + (rng.below(source_size) >> rng.below(8)), _ => rng.below(destination_size))
  List.filled_by(source_size, _ => if rng.chance(0.2) { none } else { rng.choice(choices) })
}
