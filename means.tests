import ./geometry { Point, max_extent }
import ./shapes { mesh_of, points, rectangle }
import ./test/support/helpers { band }
import ./weights { Transfer, Weights }

fn between(from: [List<Point>], to: [List<Point>], width: Int = 360) -> MeanWeights {
  MeanWeights(mesh_of(width, from), mesh_of(width, to))
}

fn mean(value: Int?, coverage: Int) -> Mean { Mean { value, coverage } }

fn sea() -> Mesh { mesh_of(360, [band(350, 20), band(20, 50)]) }

fn air() -> Mesh {
  mesh_of(360, [band(340, 360), band(0, 40), [], band(50, 60)])
}

const from_the_sea = [mean(280, 500_000), mean(285, 1_000_000), mean(none, 0), mean(none, 0)]

test "a mean leaves out what's uncovered, and a masked or touching cell has none" {
  expect MeanWeights(sea(), air()).means([280, 290]) == from_the_sea
  transfer = Weights(sea(), air()).transfer([100, 900])
  expect transfer == Transfer { received: [33, 667, 0, 0], unmapped: 300 }
}

test "a cell below the least coverage has no mean, and still reports its coverage" {
  weights = MeanWeights(sea(), air())
  expect weights.means([280, 290], least_coverage: 500_000) == from_the_sea
  expect weights.means([280, 290], least_coverage: each(500_001, 1_000_000))
    == [mean(none, 500_000), mean(285, 1_000_000), mean(none, 0), mean(none, 0)]
}

test "the least coverage is compared with the rounded coverage" {
  two_thirds = between([band(0, 20)], [band(0, 30)])
  expect two_thirds.means([5], least_coverage: 666_667) == [mean(5, 666_667)]
}

test "a least coverage outside 0 to 1,000,000 is refused" {
  least_coverage = each(-1, 1_000_001, Int.min_value(), Int.max_value())
  expect MeanWeights(sea(), air())
    .means([280, 290], none, least_coverage) fails :least_coverage_out_of_range
}

test "a wrong number of values or marks is refused, and the failure says how many are needed" {
  weights = MeanWeights(sea(), air())
  count = each(0, 1, 3)
  expect weights.means(List.filled(count, 280)) fails :wrong_size(2)
  expect weights.means([280, 290], List.filled(count, false)) fails :wrong_size(2)
  expect "{MeanError.wrong_size(2)}".ends_with("each of the 2 source cells")
}

test "meshes on different maps have no means" {
  expect MeanWeights(Mesh.new(360), Mesh.new(720)) fails DifferentWidths {
    source: 360,
    destination: 720,
  }
}

test "a cell is missing for one call alone" {
  weights = MeanWeights(sea(), air())
  expect weights.means([280, 290], missing: [true, false])
    == [mean(none, 0), mean(290, 500_000), mean(none, 0), mean(none, 0)]
  expect weights.means([280, 290]) == from_the_sea
  expect weights.means([280, 290], missing: [false, false]) == from_the_sea
}

test "halves go away from zero, and the largest values arrive as they are" {
  (least, most) = (Int.min_value(), Int.max_value())
  (first, second, expected) =
    each((3, 0, 1), (0, 3, 3), (2, -1, -1), (most, most, most), (least, least, least))
  expect between([band(0, 10), band(10, 60)], [band(0, 60)]).means([first, second])
    == [mean(expected, 1_000_000)]
}

test "source cells that overlap count in full, and destination cells don't affect each other" {
  weights = between([band(0, 20), band(10, 20)], [band(0, 20), band(0, 40), band(10, 20)])
  expect weights.means([100, 400])
    == [mean(200, 1_000_000), mean(200, 750_000), mean(250, 1_000_000)]
}

test "triangles across the seam are weighted by their true areas" {
  weights = between(
    [points([(355, 0), (4, 0), (355, 9)]), points([(4, 0), (4, 9), (355, 9)]), []],
    [rectangle(355, 0, 358, 9), rectangle(358, 0, 7, 9)],
  )
  expect weights.means([1000, 7000, -999]) == [mean(2000, 1_000_000), mean(5000, 666_667)]
}

test "a speck in a vast cell gives a mean, unless some coverage is asked for" {
  m = max_extent
  weights = between([rectangle(0, 0, 1, 1)], [rectangle(0, -m, 400_000_000, m)], m)
  expect weights.means([7]) == [mean(7, 0)]
  expect weights.means([7], least_coverage: 1) == [mean(none, 0)]
}

test "an overlap that's far below rounding gives a mean, and a gap as thin gives none" {
  // The long edge passes within 10^-8 of each sliver's tip. One crosses it, and one falls short.
  n = 400_000_000
  vast = points([(0, 0), (n, 0), (n, n + 1)])
  crossing = points([(1, 1), (1, n), (0, n)])
  short = points([(n - 1, n), (n - 1, 2 * n), (n - 2, 2 * n)])
  weights = between([crossing, short], [vast], max_extent)
  expect weights.means([7, 9]) == [mean(7, 0)]
  expect weights.means([7, 9], missing: [true, false]) == [mean(none, 0)]
}

test "either mesh may be empty, for means too" {
  expect between([], []).means([]) == []
  expect between([band(0, 9)], []).means([5]) == []
  expect between([], [band(0, 9)]).means([]) == [mean(none, 0)]
}

test "a coverage on a half goes up, though the areas or the weights behind it were rounded" {
  // A fan of slivers covers a square that's half a millionth of the cell.
  n = each(1..30)
  var fan = List.filled_by(n, y => points([(-2 * n, 0), (n, y), (n, y + 1)]))
  fan.push(points([(-2 * n, 0), (n, n), (-2 * n, n)]))
  weights = between(fan, [rectangle(0, 0, 2000 * n, 1000 * n)], 360_000)
  expect weights.means(fan.map(_ => 7)) == [mean(7, 1)]

  thirds = [0, 1, 2].map(x => rectangle(x, 0, x + 1, 1))
  expect between(thirds, [rectangle(0, 0, 6000, 1000)], 36_000).means([4, 5, 6]) == [mean(5, 1)]
}
