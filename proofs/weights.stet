// The terms for what weights hold, and for how their batches were found.
part of weights

spec fn can_be_followed(blocks: [List<Route>], batches: [Batch], bits: BlockBits) -> Bool {
  every block, routes in blocks {
    every route in routes {
      route.batch < batches.size and batches[route.batch].has_route(route, block << bits, 1 << bits)
    }
  }
}

spec fn all_routed(blocks: [List<Route>], query: Query) -> Int {
  blocks.sum(routes => routed(routes, query))
}

spec fn are_found(divisions: [Division], first: Int, source: Mesh, destination: Mesh) -> Bool {
  every i, division in divisions {
    division.source == first + i and is_well_found(division, source, destination)
  }
}

// Where a batch begins, if each begins where the one before ends.
spec fn start_of(batches: [Batch], number: Int) -> Int {
  if not 0 < number <= batches.size { return 0 }
  batches[number - 1].first_cell + batches[number - 1].strips.size * lanes
}

spec fn are_end_to_end(batches: [Batch], size: Int) -> Bool {
  start_of(batches, batches.size) == size
    and every number, batch in batches { batch.first_cell == start_of(batches, number) }
}

spec fn Packed.is_batch(
  self,
  number: Int,
  layout: Layout,
  source: Mesh,
  destination: Mesh,
) -> Bool {
  (start, bits) = (number * layout.batch_size, layout.block_bits)
  @divisions.size == min(layout.batch_size, source.size().round_up(lanes) - start)
    and are_found(@divisions, start, source, destination)
    and @batch.first_cell == start
    and @batch.strips.size * lanes == @divisions.size
    and @batch.has_unmapped_spans(@divisions, 0)
    and @routes.size == layout.block_count
    and (every block, route in @routes {
      route.batch == number and @batch.has_route(route, block << bits, 1 << bits)
    })
    and every query: Query { routed(@routes, query) == due(@divisions, query) }
}
