import random
import ./geometry { Point, max_extent }
import ./shapes { mesh_of, points, rectangle }
import ./test/support/helpers { band, delivered }

test "the weights are the fractions of each source cell that the destination cells cover" {
  source = mesh_of(360, [rectangle(0, 0, 8, 8), [], rectangle(358, 0, 0, 8)])
  destination = mesh_of(360, [rectangle(2, 0, 9, 4), rectangle(359, 0, 2, 8), []])
  expect Weights(source, destination).list() == [
    Weight { source: 0, destination: 0, fraction: 0.375 },
    Weight { source: 0, destination: 1, fraction: 0.25 },
    Weight { source: 2, destination: 1, fraction: 0.5 },
  ]
}

test "meshes on different maps are refused" {
  expect Weights(Mesh.new(360), Mesh.new(720)) fails DifferentWidths {
    source: 360,
    destination: 720,
  }
}

// A row of cells that are 2 wide, and that goes all the way around the map.
fn ring(count: Int, offset: Int) -> Mesh {
  mesh_of(
    2 * count,
    List.filled_by(count, i => rectangle(2 * i + offset, 0, 2 * i + offset + 2, 1)),
  )
}

test "weights reach across blocks and batches" {
  count = each(cells_per_block, 2 * cells_per_block + 1)
  expected = List.filled_by(count, source => {
    [source, (source + 1) % count].sorted()
      .map(cell => { Weight { source, destination: cell, fraction: 0.5 } })
  })

  expect Weights(ring(count, 1), ring(count, 0)).list() == expected.flatten()
}

test "rain on a masked cell, off the mesh or from a masked cell is unmapped" {
  source = mesh_of(360, [rectangle(0, 0, 8, 8), rectangle(90, 0, 99, 8), []])
  weights = Weights(source, mesh_of(360, [rectangle(0, 0, 6, 8), []]))
  expect weights.transfer([100, 7, 1000]) == Transfer { received: [75, 0], unmapped: 1032 }
  expect [0, 1, 2].map(cell => weights.unmapped_part(cell, 100)) == [25, 100, 100]
}

test "either mesh may be empty" {
  (empty, one) = (Mesh.new(360), mesh_of(360, [rectangle(0, 0, 8, 8)]))
  expect Weights(empty, empty).transfer([]) == Transfer { received: [], unmapped: 0 }
  expect Weights(empty, one).transfer([]) == Transfer { received: [0], unmapped: 0 }
  expect Weights(one, empty).transfer([5]) == Transfer { received: [], unmapped: 5 }
}

test "a transfer needs one amount for each source cell" {
  expect Weights(ring(4, 0), ring(4, 1)).transfer(List.filled(each(0, 3, 5), 1)) fails :wrong_size(
    4
  )
}

test "a transfer reaches across blocks" {
  count = 2 * cells_per_block + 1
  transfer = Weights(ring(count, 1), ring(count, 0)).transfer(List.filled_by(count, i => 2 * i))
  expect transfer.received == List.filled_by(count, i => i + (i - 1).floor_mod(count))
  expect transfer.unmapped == 0
}

test "a transfer fails only if a final total is too large" {
  (most, least) = (Int.max_value(), Int.min_value())
  source = mesh_of(360, List.filled_by(3, i => rectangle(i, 0, i + 1, 1)))
  into_one = Weights(source, mesh_of(360, [[], rectangle(0, 0, 3, 1)]))
  expect into_one.transfer([most, most, least]).received == [0, most - 1]
  expect into_one.transfer([least, least + 1, most]).received == [0, least]
  expect into_one.transfer([most, 1, 0]) fails :cell_overflow(1)
  expect into_one.transfer([least, 0, -1]) fails :cell_overflow(1)

  into_none = Weights(source, Mesh.new(360))
  expect into_none.transfer([most, most, least]).unmapped == most - 1
  expect into_none.transfer([most, 1, 0]) fails :unmapped_overflow

  // The source total needn't fit.
  expect Weights(source, source).transfer([most, most, most]).received == [most, most, most]
}

// Transfers an amount from a mesh of one cell.
fn split(amount: Int, cell: List<Point>, destination: [List<Point>], width: Int = 360) -> Transfer {
  Weights(mesh_of(width, [cell]), mesh_of(width, destination)).transfer([amount])
}

test "a cut on a half goes away from zero" {
  (cell, parts) = (band(0, 6), [band(0, 1), band(1, 6)])
  expect split(3, cell, parts) == delivered([1, 2])
  expect split(-3, cell, parts) == delivered([-1, -2])
  expect split(999_999_999_999, cell, parts) == delivered([166_666_666_667, 833_333_333_332])
}

test "a cut on a half goes away from zero beside a masked cell" {
  expect split(3, band(0, 6), [band(0, 1), []]) == Transfer { received: [1, 0], unmapped: 2 }
}

test "a cut on a half goes away from zero across the seam" {
  parts = List.filled_by(10, i => band(355 + i, 356 + i))
  expect split(25, band(355, 5), parts) == delivered([3, 2, 3, 2, 3, 2, 3, 2, 3, 2])
}

test "a cut on a half goes away from zero in a triangle" {
  parts = [points([(0, 0), (5, 0), (1, 7)]), points([(5, 0), (6, 0), (1, 7)])]
  expect split(9, points([(0, 0), (6, 0), (1, 7)]), parts) == delivered([8, 1])
}

test "a cut on a half goes away from zero among cells that overlap" {
  expect split(3, band(0, 6), [band(0, 6), band(0, 4), band(0, 2)]) == delivered([2, 1, 0])
}

test "renumbering the destination cells can move a unit" {
  expect split(3, band(0, 6), [band(0, 1), band(1, 6)]) == delivered([1, 2])
  expect split(3, band(0, 6), [band(1, 6), band(0, 1)]) == delivered([3, 0])
}

test "a small amount goes to the same cell in every call" {
  weights = Weights(mesh_of(360, [band(0, 40)]), mesh_of(360, bands(4, 10)))
  for _ in 0..2 { expect weights.transfer([1]) == delivered([0, 1, 0, 0]) }
}

test "a cut that's only near a half goes to the nearest unit" {
  (cell, parts) = (band(0, 1001), [band(0, 500), band(500, 1001)])
  expect split(900, cell, parts, width: 3600) == delivered([450, 450])
  expect split(101, cell, parts, width: 3600) == delivered([50, 51])
}

// Returns `count` rows of `count` squares.
fn squares(count: Int, side: Int) -> Mesh {
  cells = List.filled_by(count * count, i => {
    (x, y) = (i % count * side, i / count * side)
    rectangle(x, y, x + side, y + side)
  })

  mesh_of(3600, cells)
}

test "from whole degrees to tenths, every cell gets what the rule gives" {
  var rng = random.new(1)
  amounts = List.filled_by(100, _ => rng.below(1_000_000_000))
  expected = List.filled_by(10_000, i => {
    (column, row) = (i % 100, i / 100)
    amount = amounts[row / 10 * 10 + column / 10]
    earlier = row % 10 * 10 + column % 10
    (amount * (earlier + 1) + 50) / 100 - (amount * earlier + 50) / 100
  })

  expect Weights(squares(10, 10), squares(100, 1)).transfer(amounts) == delivered(expected)
}

test "even the thinnest overlap is listed with a positive fraction" {
  m = max_extent
  cell = rectangle(0, -m, 300_000_000, 0)
  needle = points([(200_000_000, -1), (200_000_001, m), (200_000_000, m)])
  listed =
    Weights(mesh_of(m, [cell]), mesh_of(m, [rectangle(0, -m, 100_000_000, 0), needle])).list()
  expect listed.size == 2 and 0.0 < listed[1].fraction < 1e-18
}

test "an overlap is listed even if it's smaller than the rounding of its area" {
  n = 300_000_000
  cell = points([(0, 0), (n, 0), (n, n + 1)])

  // Its first corner is 1 / n inside the cell.
  needle = points([(1, 1), (0, 5), (0, 4)])
  expect Weights(mesh_of(max_extent, [cell]), mesh_of(max_extent, [needle])).list().size == 1
}

// Returns a row of equal cells.
fn bands(count: Int, size: Int) -> List<List<Point>> {
  List.filled_by(count, i => band(i * size, (i + 1) * size))
}

// These fill a run's table, or are too many for a strip and become links.
fn each_piece_count() -> Int { each(3, 100, 255, 256, 257) }

test "cells with many pieces are split evenly, beside a dry stretch" {
  pieces = each_piece_count()
  weights = Weights(mesh_of(36_000, bands(41, pieces)), mesh_of(36_000, bands(41 * pieces - 1, 1)))
  depths = List.filled_by(41, cell => if 7 < cell < 33 { 0 } else { cell })
  transfer = weights.transfer(depths.map(depth => depth * pieces))
  expect transfer.received == List.filled_by(41 * pieces - 1, cell => depths[cell / pieces])
  expect transfer.unmapped == 40
}

test "totals of many pieces may overflow along the way" {
  pieces = each_piece_count()
  count = 2 * pieces
  source = mesh_of(3600, List.filled(2 * count + 17, band(0, pieces)))
  weights = Weights(source, mesh_of(3600, bands(pieces, 1)))

  most = Int.max_value()
  excess = List.filled(count, most) + List.filled(16, 0) + [5 * pieces]
  expect weights.transfer(excess + List.filled(count, -most)) == delivered(List.filled(pieces, 5))
  expect weights.transfer(excess + List.filled(count, 0)) fails :cell_overflow(0)
}

// Returns bands of latitude that go around the map, with a corner at every tenth of a degree.
fn zones(count: Int, height: Int) -> Mesh {
  cells = List.filled_by(count, row => {
    south = List.filled_by(3601, x => Point { x, y: row * height })
    south + south.reversed().map(corner => Point { ..corner, y: corner.y + height })
  })

  mesh_of(3600, cells)
}

// Clipping by every corner would take minutes, so the usual time limit is part of this test.
test "corners along their edges don't make bands of latitude slow" {
  transfer = Weights(zones(480, 3), zones(720, 2)).transfer(List.filled(480, 3))
  expect transfer == delivered(List.filled(720, 2))
}
