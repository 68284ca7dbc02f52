import random
import ./geometry { Point, max_extent }
import ./shapes { mesh_of, pick, points, random_tiling, rectangle }
import ./shares { whole }

fn cuts(width: Int, cell: List<Point>, others: [List<Point>]) -> List<(Int, Int)> {
  mesh = mesh_of(width, others)
  var finder = Finder.new()
  finder.find(mesh_of(width, [cell]), 0, mesh, Index.new(mesh))
  finder.overlaps.of(0).map(overlap => (Int(overlap.cell), Int(overlap.cut)))
}

test "overlaps are in the mesh's order, and leave out masked, touching and distant cells" {
  others = [
    rectangle(4, 0, 20, 8),
    [],
    rectangle(0, 8, 8, 9),
    rectangle(0, 0, 2, 8),
    rectangle(90, 0, 99, 8),
  ]

  expect cuts(360, rectangle(0, 0, 8, 8), others) == [(0, whole / 2), (3, whole / 4 * 3)]
}

test "cells overlap across the seam, whichever one crosses it" {
  expect cuts(360, rectangle(358, 0, 2, 1), [rectangle(0, 0, 9, 1)]) == [(0, whole / 2)]
  expect cuts(360, rectangle(0, 0, 8, 1), [rectangle(358, 0, 2, 1)]) == [(0, whole / 4)]
}

test "two wide cells that overlap at both ends have one overlap" {
  first = points([(0, 0), (4, 0), (8, 0), (8, 1), (4, 1), (0, 1)])
  second = points([(7, 0), (9, 0), (13, 0), (13, 1), (9, 1), (7, 1)])
  expect cuts(10, first, [second]) == [(0, whole / 2)]
}

test "cells that lie on top of each other share equally" {
  copies = each(2, 4, 64)
  cell = rectangle(0, 0, 7, 3)
  expected = List.filled_by(copies, i => (i, whole / copies * (i + 1)))
  expect cuts(360, cell, List.filled(copies, cell)) == expected
}

test "a cell that's covered is cut right to its end" (seed: u64) {
  var rng = random.new(seed)
  step = pick(edit rng, [1, 7, 12_500_000])
  tiles = random_tiling(edit rng, 5, 4 * step)
  for cell in random_tiling(edit rng, 4, 5 * step) {
    expect cuts(80 * step, cell, tiles).last()?.1 == whole
  }
}

test "many copies of the largest cell share it equally" {
  m = max_extent
  south = points([(0, -m), (m / 3, -m), (m / 3 * 2, -m), (m, -m)])
  cell = south + south.reversed().map(point => Point { ..point, y: m })
  expected = List.filled_by(1024, i => (i, whole / 1024 * (i + 1)))
  expect cuts(m, cell, List.filled(1024, cell)) == expected
}
