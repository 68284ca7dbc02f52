// The weights of a batch of consecutive source cells.
//
// Destination cells are grouped in blocks, each of which one thread adds up. So a batch has a route
// to each block that it reaches. A strip that reaches two blocks is split once for each.
part proofs/batches

import ./gathers { Gather, Layer, add_shares, add_shares_wide, gathered }
import ./ledger { Division, Query, last_cut, no_cell, share }
import ./plans {
  Run, dry_plans_give_nothing, unmapped_from_strips, unmapped_parts_are_counted,
  split_plans_are_read,
}
import ./shares { Span, whole }
import ./strips {
  Cuts, ShareTable, Strip, StripNumber, StripSet, ends_in_zeros, has_shares, is_run, lanes,
  max_rows, max_strips, nonzero_strips, split, unmapped_in, unmapped_start, unmapped_total,
}

pub data Batch {
  first_cell: Size,
  strips: List<Strip>,
  cuts: List<Cuts>,
  gathers: List<Gather>,
  layers: List<Layer>,
}

// All that one batch delivers to one block.
pub data Route { batch: Size, deliveries: List<Delivery> = [], links: List<Link> = [] }

// What a run delivers to one block.
pub data Delivery {
  first_strip: u32,
  first_gather: u32,
  end_gather: u32,
  // The strips that gathers begin at.
  first_strips: StripSet = 0,
  // The strips that have an unmapped part. Only one of a run's deliveries lists them.
  unmapped_strips: StripSet = 0,
  strip_count: u8,
  // No gather reads further than this past its first strip.
  reach: StripNumber = 0,
  // What the numbers above lead to, so that proofs needn't look in the batch's growing lists.
  run: ProofOnly<Run>,
  gathers: ProofOnly<List<Gather>> = proof_only([]),
}

// The part of one source cell's amount that goes to one destination cell. Links are for the cells
// that don't suit strips: those with hundreds of pieces, and those that are numbered in no order.
pub data Link { span: Span, source: u32, destination: u32 }

pub spec fn Link.answer(self, query: Query) -> Int {
  if @destination == query.cell { share(query.amounts, @source, @span.from, @span.to) } else { 0 }
}

pub spec fn Delivery.answer(self, query: Query) -> Int {
  counts_unmapped = query.cell == no_cell and @unmapped_strips != 0
  @gathers.sum(gather => gather.plan.answer(query))
    + if counts_unmapped {
      unmapped_from_strips(@run.strips, @run.first_source, query.amounts)
    } else {
      0
    }
}

pub spec fn Route.answer(self, query: Query) -> Int {
  @deliveries.sum(delivery => delivery.answer(query)) + @links.sum(link => link.answer(query))
}

// Whether a delivery's sets and reach are true of its run, for the block with these cells.
pub spec fn Delivery.is_sound(self, start: Int, size: Int) -> Bool {
  is_run(@run.strips)
    and (@unmapped_strips == 0 or every number, strip in @run.strips {
      strip.unmapped_lanes == 0 or has_bit32(@unmapped_strips, number)
    })
    and every gather in @gathers {
      gather.fits(@run, start, size)
        and has_bit32(@first_strips, gather.first_strip)
        and gather.plan.last_strip <= gather.first_strip + @reach
    }
}

pub spec fn Delivery.is_stored_in(
  self,
  first_cell: Int,
  strips: [Strip],
  gathers: [Gather],
) -> Bool {
  @run.first_source == first_cell + @first_strip * lanes
    and @first_strip + @strip_count <= strips.size
    and strips[@first_strip..@first_strip + @strip_count] == @run.strips
    and @first_gather <= @end_gather <= gathers.size
    and gathers[@first_gather..@end_gather] == @gathers
}

pub spec fn Batch.is_complete(self) -> Bool {
  (every strip in @strips { strip.is_stored_in(@cuts) })
    and every gather in @gathers { gather.is_stored_in(@layers) }
}

// Whether a route leads only to the block with these cells.
pub spec fn Route.is_sound(self, start: Int, size: Int) -> Bool {
  (every link in @links { start <= link.destination < start + size })
    and every delivery in @deliveries { delivery.is_sound(start, size) }
}

pub spec fn Route.is_stored_in(self, first_cell: Int, strips: [Strip], gathers: [Gather]) -> Bool {
  every delivery in @deliveries { delivery.is_stored_in(first_cell, strips, gathers) }
}

pub spec fn routed(routes: [Route], query: Query) -> Int {
  routes.sum(route => route.answer(query))
}

// Whether a route can be followed in this batch, and leads only to the block with these cells.
pub spec fn Batch.has_route(self, route: Route, start: Int, size: Int) -> Bool {
  @is_complete()
    and route.is_sound(start, size)
    and route.is_stored_in(@first_cell, @strips, @gathers)
}

// Adds a route's shares to its block's cells, the first of which is number `start`. It returns
// what's unmapped, or none if a total didn't fit in an Int along the way.
internal fn Batch.deliver(
  self,
  route: Route,
  amounts: [Int],
  start: Size,
  size: ProofOnly<Int>,
  edit table: ShareTable,
  edit cells: [Int],
) -> i128? {
  proved require @has_route(route, start, size), ends_in_zeros(table)
  claim ends_in_zeros(table)
  claim if result is some(unmapped) {
    unmapped == route.answer(Query { amounts, cell: no_cell }) and every i, total in cells {
      total == (old cells)[i] + route.answer(Query { amounts, cell: start + i })
    }
  }

  var unmapped: i128 = 0
  for done, delivery in route.deliveries {
    invariant every i, total in cells {
      total
        == (old cells)[i] + delivered(route.deliveries[..done], Query { amounts, cell: start + i })
    }

    chosen = @split_for(delivery, amounts, proof_only(start), size, edit table, edit unmapped)
    if chosen == 0 { continue }
    (gathers, strips) = (@gathers[delivery.first_gather..], @strips_of(delivery))
    count = delivery.end_gather - delivery.first_gather
    if not add_shares(gathers, count, @layers, strips, chosen, table, edit cells) { return none }
  }

  if add_links(route.links, amounts, start, edit cells) { unmapped } else { none }
}

// How many links ahead to ask for memory.
const links_ahead = 128

// Returns false if a total doesn't fit in an Int.
fn add_links(links: [Link], amounts: [Int], start: Size, edit cells: [Int]) -> Bool {
  claim if result {
    every at, total in cells {
      total == (old cells)[at] + linked(links, Query { amounts, cell: start + at })
    }
  }

  for i, link in links {
    invariant every at, total in cells {
      total == (old cells)[at] + linked(links[..i], Query { amounts, cell: start + at })
    }

    links.prefetch(i + links_ahead)
    cells.prefetch(link.destination - start + links_ahead)  // A coarse cell's links are in order.
    edit cell = cells[link.destination - start]
    cell = cell.checked_add(link.span.share_of(amounts[link.source])) else return false
  }

  true
}

// Like `deliver`, but slower, and with totals that are too wide to overflow.
internal fn Batch.deliver_wide(
  self,
  route: Route,
  amounts: [Int],
  start: Size,
  size: ProofOnly<Int>,
  edit table: ShareTable,
  edit totals: [i128],
) -> i128 {
  proved require @has_route(route, start, size), ends_in_zeros(table)
  claim ends_in_zeros(table)
  claim result == route.answer(Query { amounts, cell: no_cell })
  claim every i, total in totals {
    total == (old totals)[i] + route.answer(Query { amounts, cell: start + i })
  }

  var unmapped: i128 = 0
  for done, delivery in route.deliveries {
    invariant every i, total in totals {
      total
        == (old totals)[i] + delivered(route.deliveries[..done], Query { amounts, cell: start + i })
    }

    chosen = @split_for(delivery, amounts, proof_only(start), size, edit table, edit unmapped)
    add_shares_wide(
      @gathers_of(delivery),
      @layers,
      @strips_of(delivery),
      chosen,
      table,
      edit totals,
    )
  }

  add_links_wide(route.links, amounts, start, edit totals)
  unmapped
}

fn add_links_wide(links: [Link], amounts: [Int], start: Size, edit totals: [i128]) {
  claim every at, total in totals {
    total == (old totals)[at] + linked(links, Query { amounts, cell: start + at })
  }

  for i, link in links {
    invariant every at, total in totals {
      total == (old totals)[at] + linked(links[..i], Query { amounts, cell: start + at })
    }

    totals[link.destination - start] += link.span.share_of(amounts[link.source])
  }
}

// Fills in the table for a delivery's gathers, and adds up what's unmapped. It leaves out gathers
// whose amounts are all 0, and returns the strips that the others begin at.
fn Batch.split_for(
  self,
  delivery: Delivery,
  amounts: [Int],
  start: ProofOnly<Size>,
  size: ProofOnly<Int>,
  edit table: ShareTable,
  edit unmapped: i128,
) -> StripSet {
  proved require @is_complete(), ends_in_zeros(table), delivery.is_sound(start, size)
  proved require delivery.is_stored_in(@first_cell, @strips, @gathers)
  claim ends_in_zeros(table), delivery.is_ready(result, table, amounts, start)
  claim unmapped == old unmapped + delivery.answer(Query { amounts, cell: no_cell })

  own = amounts[@first_cell + Int(delivery.first_strip) * lanes..]
  if own.size >= Int(delivery.strip_count) * lanes {
    return @split_whole_strips(
      delivery,
      own,
      proof_only(amounts),
      start,
      size,
      edit table,
      edit unmapped,
    )
  }

  // A mesh's last strip may be short.
  var padded = [0; max_strips * lanes]
  padded[..own.size].copy_from(own)
  @split_whole_strips(delivery, padded, proof_only(amounts), start, size, edit table, edit unmapped)
}

// A strip takes 8 bytes, and a cache line has 64.
const strips_per_line = 8

// Does the work of `split_for`, given amounts for the run that fill its last strip.
fn Batch.split_whole_strips(
  self,
  delivery: Delivery,
  own: [Int],
  amounts: ProofOnly<List<Int>>,
  start: ProofOnly<Size>,
  size: ProofOnly<Int>,
  edit table: ShareTable,
  edit unmapped: i128,
) -> StripSet {
  proved require @is_complete(), ends_in_zeros(table), delivery.is_sound(start, size)
  proved require delivery.is_stored_in(@first_cell, @strips, @gathers),
    delivery.run.has_amounts(own, amounts)
  claim ends_in_zeros(table), delivery.is_ready(result, table, amounts, start)
  claim unmapped == old unmapped + delivery.answer(Query { amounts, cell: no_cell })

  strips = @strips_of(delivery)

  // Transfers mostly wait for memory, so this asks for the next run's strips, a cache line at a
  // time. They follow these in the batch's list, and a prefetch may go past the end of a slice. It
  // starts one line in, since the run before asked for the first along with this run's strips.
  for next_run in max_strips + strips_per_line..=2 * max_strips by strips_per_line {
    strips.prefetch(next_run)
  }

  nonzero = nonzero_strips(own[..strips.size * lanes])
  chosen = with_earlier(nonzero, delivery.reach) & delivery.first_strips
  counted = delivery.unmapped_strips & nonzero
  needed = with_later(chosen, delivery.reach, strips.size) | counted
  split(strips, needed, @cuts, own, edit table)
  if counted != 0 { unmapped += unmapped_total(strips, counted, table) }

  // A chosen gather's strips are all `needed`, and those of any other have no rain.
  prove every gather in delivery.gathers {
    is_split_or_dry(gather, delivery.run, chosen, table, own)
  }

  proof gathers_are_ready(delivery, chosen, table, own, amounts, start, size)
  proof if delivery.unmapped_strips != 0 {
    unmapped_parts_are_counted(delivery.run, counted, table, own, amounts, max_strips)
  }

  prove if counted == 0 { unmapped_in(table, strips, counted, max_strips) == 0 }
  chosen
}

// Adds the strips that are up to `reach` before one in the set.
inline fn with_earlier(set: StripSet, reach: StripNumber) -> StripSet {
  claim every i in 0..max_strips {
    every j in i..i + reach + 1 { not has_bit32(set, j) or has_bit32(result, i) }
  }

  var wider = set
  for step in 0..reach {
    invariant every i in 0..max_strips {
      every j in i..i + step + 1 { not has_bit32(set, j) or has_bit32(wider, i) }
    }

    wider |= wider >> 1
  }

  wider
}

// Adds those of the first `count` strips that are up to `reach` after one in the set.
inline fn with_later(set: StripSet, reach: StripNumber, count: Size) -> StripSet {
  require count <= max_strips
  claim every j in 0..count {
    every i in j - reach..j + 1 { not has_bit32(set, i) or has_bit32(result, j) }
  }

  var wider = set
  for step in 0..reach {
    invariant every j in 0..max_strips {
      every i in j - step..j + 1 { not has_bit32(set, i) or has_bit32(wider, j) }
    }

    wider |= wider <<% 1
  }

  wider & u32((1 << count) - 1)
}

fn Batch.strips_of(self, delivery: Delivery) -> [Strip] {
  @strips[delivery.first_strip..Int(delivery.first_strip) + delivery.strip_count]
}

fn Batch.gathers_of(self, delivery: Delivery) -> [Gather] {
  @gathers[delivery.first_gather..delivery.end_gather]
}

// The span of a strip's share, in a row from 0 to its `cut_count`.
fn Batch.span_of(self, strip: Strip, row: Int, lane: Int) -> Span {
  Span {
    from: if row == 0 { 0 } else { @cuts[strip.first_cuts + row - 1][lane] },
    to: if row == strip.cut_count { whole } else { @cuts[strip.first_cuts + row][lane] },
  }
}

// Whether each cell's unmapped part begins at its last cut. Its cells' divisions begin at `start`.
pub spec fn Batch.has_unmapped_spans(self, divisions: [Division], start: Size) -> Bool {
  @is_complete()
    and start + @strips.size * lanes <= divisions.size
    and every i in 0..@strips.size * lanes {
      unmapped_start(@strips, i) == last_cut(divisions[start + i])
    }
}

// The source cell after the batch's last strip, which may be past the end of the mesh.
pub fn Batch.end_cell(self) -> Int { @first_cell + @strips.size * lanes }

// Where a source cell's unmapped part lies, which is from its last cut to its end.
internal fn Batch.unmapped_span(self, source: Int) -> Span {
  require source >= @first_cell
  proved require @is_complete()
  claim result.from == unmapped_start(@strips, source - @first_cell), result.to == whole

  (strip, lane) = (@strips[(source - @first_cell) / lanes], (source - @first_cell) % lanes)
  if ((strip.unmapped_lanes >> lane) & 1) == 0 { return Span { from: whole, to: whole } }
  @span_of(strip, strip.cut_count, lane)
}

// Calls `visit` with a link for each of a route's overlaps, however it's stored. Each source
// cell's come in the order of their destinations.
pub fn Batch.each_link(self, route: Route, start: Int, visit: fn(Link)) {
  for link in route.links { visit(link) }

  var strip_of_row = [0; max_rows]
  for delivery in route.deliveries {
    strips = @strips_of(delivery)
    for i, strip in strips { strip_of_row[strip.first_row..strip.rest_row() + 1].fill(i) }
    for gather in @gathers_of(delivery) {
      gather.each_share(@layers, strips, (cell, place) => {
        (row, lane) = (place / lanes, place % lanes)
        number = strip_of_row[row]
        visit(Link {
          span: @span_of(strips[number], row - strips[number].first_row, lane),
          source: u32(@first_cell + (delivery.first_strip + number) * lanes + lane),
          destination: u32(start + cell),
        })
      })
    }
  }
}
