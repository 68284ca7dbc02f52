// Lists the pairs of cells that overlap, for a user to look at.
part of weights

// The fraction of a source cell's amount that a destination cell receives.
pub data Weight { source: Int, destination: Int, fraction: F64 }

// Lists a weight for each pair of unmasked cells that overlap, by source and then by destination.
// They're for looking at: transfers use integers that are more precise.
pub fn Weights.list(self) -> List<Weight> {
  var all = List<Weight>()
  for block, routes in @blocks {
    for route in routes {
      @batches[route.batch].each_link(route, block * (1 << @block_bits), link => {
        // An overlap can be so thin that both its cuts round to the same place. It still has an
        // area.
        fraction = F64(max(link.span.to - link.span.from, 1)) / F64(whole)
        all.push(Weight { source: link.source, destination: link.destination, fraction })
      })
    }
  }

  all.sort_by_int(weight => weight.source)
  all
}
