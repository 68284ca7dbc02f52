import random
import ./geometry { Point }
import ./mesh { Mesh }
import ./samples { random_amounts, random_outlets, random_width, scattered_cells }
import ./shapes { mesh_of }
import ./test/support/helpers { band, delivered }
import ./weights { Transfer, TransferError, Weights }

fn between(from: [List<Point>], to: [List<Point>]) -> Weights {
  Weights(mesh_of(360, from), mesh_of(360, to))
}

// A third of the second source cell is over land, and nothing overlaps the last destination cell.
fn coast() -> Weights {
  between([band(350, 20), band(20, 50)], [band(340, 360), band(0, 40), [], band(50, 60)])
}

const without_outlets = Transfer { received: [33, 667, 0, 0], unmapped: 300 }

test "an unmapped part goes to its outlet, in that call alone" {
  weights = coast()
  expect weights.transfer([100, 900], outlets: [none, 3]) == delivered([33, 667, 0, 300])
  expect weights.transfer([100, 900]) == without_outlets
  expect weights.unmapped_part(1, 900) == 300
}

test "an outlet keeps what it receives anyway" {
  expect coast().transfer([100, 900], outlets: [none, 1]) == delivered([33, 967, 0, 0])
}

test "a cell that's all over the sea sends nothing, and a part with no outlet stays unmapped" {
  expect coast().transfer([100, 900], outlets: [3, none]) == without_outlets
}

test "negative amounts go to their outlets too" {
  expect coast().transfer([-100, -900], outlets: [none, 0]) == delivered([-333, -667, 0, 0])
}

test "parts that are off the mesh or from a masked cell go to outlets, which may be shared" {
  weights =
    between([band(0, 60), band(100, 120), band(120, 140), []], [band(0, 10), band(200, 210)])
  expect weights.transfer([3, 40, 500, 6000], outlets: [1, 1, none, 0])
    == Transfer { received: [6001, 42], unmapped: 500 }
}

test "a part whose outlet is masked stays unmapped" {
  expect coast().transfer([100, 900], outlets: [2, 2]) == without_outlets
}

test "a repeated sea cell takes rain from the outlet or the cell next door, unless it's masked" {
  (air, sea, repeat, outlet) = (band(0, 20), band(0, 10), band(360, 370), band(100, 110))
  expect between([air], [sea, outlet, repeat]).transfer([1000], [1]) == delivered([500, 0, 500])
  expect between([air], [sea, outlet, []]).transfer([1000], [1]) == delivered([500, 500, 0])

  next_door = band(10, 20)
  expect between([air], [sea, next_door, repeat]).transfer([1000]) == delivered([333, 334, 333])
  expect between([air], [sea, next_door, []]).transfer([1000]) == delivered([500, 500, 0])
}

test "outlets need one entry for each source cell" {
  outlets: List<Int?> = List.filled(each(0, 1, 3), each(none, 0, 4))
  expect coast().transfer([100, 900], outlets) fails :wrong_size(2)
  expect coast().transfer([100], outlets: [4, 4]) fails :wrong_size(2)
  expect "{TransferError.wrong_size(2)}".contains("each of the 2 source cells")
}

test "the first outlet that doesn't exist is named, even if there's no rain" {
  amounts = each([100, 900], [0, 0])
  expect coast().transfer(amounts, outlets: [4, -1]) fails :unknown_outlet(0)
  expect coast().transfer(amounts, outlets: [0, -1]) fails :unknown_outlet(1)

  far = each(1 << 32, Int.max_value(), Int.min_value())
  expect coast().transfer(amounts, outlets: [none, far]) fails :unknown_outlet(1)
}

test "either mesh may be empty, with outlets" {
  (empty, one) = (Mesh.new(360), mesh_of(360, [band(0, 10)]))
  expect Weights(empty, one).transfer([], outlets: []) == delivered([0])
  expect Weights(one, empty).transfer([5], outlets: [none]).unmapped == 5
  expect Weights(one, empty).transfer([5], outlets: [0]) fails :unknown_outlet(0)
}

const most = Int.max_value()

test "only the final totals have to fit, with outlets" {
  weights = between([band(0, 10), band(100, 110), band(110, 120)], [band(0, 10), band(200, 210)])
  expect weights.transfer([0, most, most]) fails :unmapped_overflow
  expect weights.transfer([0, most, most], outlets: [none, 0, 1]) == delivered([most, most])
  expect weights.transfer([0, most, most], outlets: [none, 1, 1]) fails :cell_overflow(1)
  expect weights.transfer([most, 1, -1], outlets: [none, 0, 0]) == delivered([most, 0])
  expect weights.transfer([0, most, most], outlets: [2, 1, 1]) fails :unknown_outlet(0)
}

test "an outlet can bring a cell's total back in range, or take the unmapped total out of it" {
  weights = between([band(0, 10), band(0, 10), [], [], []], [band(0, 10)])
  outlets: List<Int?> = [none, none, 0, none, none]
  expect weights.transfer([most, 1, -1, 0, 0]) fails :cell_overflow(0)
  expect weights.transfer([most, 1, -1, 0, 0], outlets) == delivered([most])

  expect weights.transfer([0, 0, -1, most, 1]).unmapped == most
  expect weights.transfer([0, 0, -1, most, 1], outlets) fails :unmapped_overflow
}

test "with any outlets, nothing is lost, masked cells get nothing, and no cell loses rain" (
  seed: u64,
  has_negatives: Bool,
) {
  var rng = random.new(seed)
  width = random_width(edit rng)
  (from, to) = (scattered_cells(edit rng, width), scattered_cells(edit rng, width))
  weights = Weights.new(mesh_of(width, from), mesh_of(width, to))
  amounts = random_amounts(edit rng, from.size, has_negatives)
  outlets = random_outlets(edit rng, from.size, to.size)
  (before, after) = (weights.transfer(amounts), weights.transfer(amounts, outlets))

  expect after.received.sum() + after.unmapped == amounts.sum()
  expect has_negatives or 0 <= after.unmapped <= before.unmapped
  for cell, corners in to {
    expect not corners.is_empty() or after.received[cell] == 0
    expect outlets.has(cell) or after.received[cell] == before.received[cell]
    expect has_negatives or after.received[cell] >= before.received[cell]
  }

  expect weights.transfer(amounts, List<Int?>.filled(from.size, none)) == before
}
