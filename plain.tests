// The package as it would be written with no thought for speed. The real one has to give the same
// answers, down to the last bit of every cut.
//
// The two share the tree of boxes, the general clipper and the rounding of a share, which are each
// checked by themselves.
import ./boxes { Bounds, BoxTree }
import ./clip { Estimate, shared_area }
import ./geometry { Corner, Point, max_extent, twice_area }
import ./mesh { CellError }
import ./shares { Span, whole }
import ./weights { Transfer, TransferError, Weight }

// Returns the corners where a cell's outline turns, in one piece and counterclockwise.
pub fn laid_out(corners: [Point], width: Int) -> List<Corner> fails CellError {
  if corners.is_empty() { fail :no_area }
  var outline = List<Point>(), x = 0
  for i, corner in corners {
    if not -max_extent <= corner.y <= max_extent { fail :y_out_of_range }
    next = corners[(i + 1) % corners.size]
    step = (next.x.floor_mod(width) - corner.x.floor_mod(width)).floor_mod(width)
    if 2 * step == width { fail :ambiguous_edge }
    if step != 0 or next.y != corner.y { outline.push(Point { x, y: corner.y }) }
    x += if 2 * step < width { step } else { step - width }
  }

  if x != 0 { fail :circles_the_map }
  west = outline.map(point => point.x).min() else fail :no_area
  if outline.any(point => point.x - west > width) { fail :too_wide }
  if is_clockwise(outline) { outline.reverse() }

  offset = (corners[0].x.floor_mod(width) + west).floor_mod(width) - west
  turning_points(outline).map(point => Corner { x: i32(point.x + offset), y: i32(point.y) })
}

fn turning_points(outline: [Point]) -> List<Point> {
  var kept = List<Point>()
  for i, point in outline {
    (before, after) = (outline[(i - 1).floor_mod(outline.size)], outline[(i + 1) % outline.size])
    if point.minus(before).cross(after.minus(point)) != 0 { kept.push(point) }
  }

  kept
}

fn is_clockwise(outline: [Point]) -> Bool fails CellError {
  edges = List.filled_by(outline.size, i => outline[(i + 1) % outline.size].minus(outline[i]))
  bends = List.filled_by(edges.size, i => (edges[i], edges[(i + 1) % edges.size]))
  turns_left = bends.any(((a, b)) => a.cross(b) > 0)
  turns_right = bends.any(((a, b)) => a.cross(b) < 0)
  half_turns = bends.count(((a, b)) => ((a.y, a.x) > (0, 0)) != ((b.y, b.x) > (0, 0)))
  if not turns_left and not turns_right { fail :no_area }
  if (turns_left and turns_right) or half_turns != 2 { fail :not_convex }
  turns_right
}

// A part of a source cell's amount. It's unmapped if it has no destination.
data Part { source: Int, destination: Int?, span: Span }

pub type PlainWeights { is_masked: List<Bool>, parts: List<Part> }

// A cell with no corners is masked.
pub fn PlainWeights.new(width: Int, from: [List<Point>], to: [List<Point>]) -> PlainWeights {
  others = to.map(cell => if cell.is_empty() { List<Corner>() } else { laid_out(cell, width) })
  tree = BoxTree.new(others.map(corners => Bounds.around(corners)))
  var parts = List<Part>()
  for source, cell in from {
    var last_cut = 0
    if not cell.is_empty() {
      for destination, cut in cuts_of(laid_out(cell, width), others, tree, width) {
        parts.push(Part { source, destination, span: Span { from: last_cut, to: cut } })
        last_cut = cut
      }
    }

    parts.push(Part { source, destination: none, span: Span { from: last_cut, to: whole } })
  }

  PlainWeights { is_masked: to.map(cell => cell.is_empty()), parts }
}

// Returns the cut after each cell that overlaps this one, in the order of their numbers.
fn cuts_of(corners: [Corner], others: [List<Corner>], tree: BoxTree, width: Int) -> Map<Int, Int> {
  places = 94 - u64(twice_area(corners)).bit_width()
  var pieces = List<(Int, Estimate)>(), found = List<u32>()
  for shift in [-width, 0, width] {
    tree.find(Bounds.around(corners), shift, edit found)
    for cell in found {
      area = shared_area(corners, others[cell], Point { x: shift, y: 0 }, places)
      if area.high > 0 { pieces.push((Int(cell), area)) }
    }
  }

  total = max(i128(twice_area(corners)) << places, pieces.sum(piece => piece.1.low))
  var cuts = Map<Int, Int>(), running: i128 = 0
  for (cell, area) in pieces.sorted_by(piece => piece.0) {
    running = min(running + area.high, total)
    cuts[cell] = Int(running.mul_div(whole, total, :ceiling) else panic("it's at most whole"))
  }

  cuts
}

pub fn PlainWeights.transfer(self, amounts: [Int], outlets: [Int?]? = none) -> Transfer
    fails TransferError {
  var open_outlets = List<Int?>.filled(amounts.size, none)
  for source, outlet in outlets else [] {
    cell = outlet else continue
    is_masked = @is_masked.get(cell) else fail :unknown_outlet(source)
    if not is_masked { open_outlets[source] = cell }
  }

  var totals = List.filled(@is_masked.size, i128(0)), unmapped: i128 = 0
  for part in @parts {
    share = part.span.share_of(amounts[part.source])
    destination = part.destination else open_outlets[part.source]
    if destination is some(cell) { totals[cell] += share } else { unmapped += share }
  }

  var received = List<Int>()
  for cell, total in totals { received.push(Int.of(total) else fail :cell_overflow(cell)) }
  Transfer { received, unmapped: Int.of(unmapped) else fail :unmapped_overflow }
}

// Returns what would be unmapped of this amount, for each source cell.
pub fn PlainWeights.unmapped_parts(self, amount: Int) -> List<Int> {
  @parts.filter(part => part.destination is none).map(part => part.span.share_of(amount))
}

pub fn PlainWeights.list(self) -> List<Weight> {
  @parts.filter_map(part => {
    fraction = F64(max(part.span.to - part.span.from, 1)) / F64(whole)
    Weight { source: part.source, destination: try part.destination, fraction }
  })
}
