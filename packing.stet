// Packs the overlaps of consecutive source cells into a batch, a strip at a time.
part proofs/packing

import ./batches { Batch, Delivery, Link, Route, routed }
import ./gathers { BlockBits, Gather, Planned, Planner, planned_answer }
import ./ledger { Division, Query, are_consecutive, due, last_cut, no_cell }
import ./overlaps { Overlaps }
import ./plans { Run, unmapped_from_strips, unmapped_from_strip }
import ./repeats { Repeats, mix }
import ./shares { Overlap, Span, whole }
import ./strips {
  Cuts, Strip, cut_before, has_lanes_in_order, is_run, lanes, max_rows, max_strips, unmapped_start,
}

pub type Packer {
  pub readonly batch: Size,
  pub readonly first_cell: Size,
  pub readonly block_bits: BlockBits,
  // The block that counts what's unmapped from a run that reaches no block.
  home_block: Size,
  pub readonly routes: List<Route>,
  pub readonly strips: List<Strip> = [],
  cuts: List<Cuts> = [],
  gathers: List<Gather> = [],
  repeats: Repeats = Repeats.new(),
  planner: Planner,
  planned: List<Planned> = [],
  run_start: Size = 0,
  next_row: Size = 0,
}
  claim @run_start <= @strips.size and @planner.run == run_from(@first_cell, @strips, @run_start)
  claim is_run(@planner.run.strips),
    every strip in @planner.run.strips { strip.rest_row() < @next_row }
  claim every strip in @strips { strip.is_stored_in(@cuts) }
  claim every gather in @gathers { gather.is_stored_in(@planner.layers) }
  claim lead_to_their_blocks(@routes, @batch, @block_bits)
  claim are_stored(@routes, @first_cell, @strips, @gathers)

// The source cell that the next strip begins with.
pub spec fn Packer.next_cell(self) -> Int { @first_cell + @strips.size * lanes }

// What the strips so far give to the query's cell.
pub spec fn Packer.answer(self, query: Query) -> Int {
  routed(@routes, query) + @planner.answer(query) + unmapped_from_run(@planner.run, query)
}

pub fn Packer.new(
  batch: Size,
  first_cell: Size,
  block_count: Size,
  block_bits: BlockBits,
  home_block: Size,
) -> Packer {
  claim result.batch == batch, result.block_bits == block_bits, result.routes.size == block_count
  claim result.first_cell == first_cell, result.next_cell() == first_cell
  claim every query: Query { result.answer(query) == 0 }

  routes = List.filled(block_count, Route { batch })
  Packer { batch, first_cell, block_bits, home_block, planner: Planner.new(first_cell), routes }
}

// Adds the next strip, which begins with source cell `first`.
internal fn Packer.add_strip(edit self, overlaps: Overlaps, first: Size) {
  spec cells = overlaps.divisions(first, lanes)

  proved require first == @next_cell(), are_consecutive(cells, first)
  claim @next_cell() == first + lanes, @routes.size == (old @routes).size
  claim every query: Query {
    @answer(query) == (old self).answer(query) + due(cells, query)
  }

  claim (old @strips).is_prefix_of(@strips)
  claim every lane, cell in cells {
    unmapped_start(@strips, first - @first_cell + lane) == last_cut(cell)
  }

  (cut_count, unmapped_lanes, last_cuts) = survey(overlaps, first)
  all = overlaps.between(first, first + lanes - 1)
  if cut_count < max_rows and not is_scattered(all, @block_bits) {
    @make_room(u8(cut_count))
    add_rows(edit @cuts, overlaps, first, cut_count)
    strip = @end_strip(u8(cut_count), unmapped_lanes)
    proof unmapped_parts_match(strip, cells, first)
    plan_shares(edit @planner, overlaps, first, strip, u8(@strips.size - 1 - @run_start))
  } else {
    // The strip is then only there to split off what's unmapped.
    @make_room(1)
    @cuts.push(last_cuts)
    _strip = @end_strip(1, unmapped_lanes)
    proof unmapped_parts_match(_strip, cells, first)
    @add_links(overlaps, first)
  }

  prove every query: Query {
    due(cells, query)
      == given(cells, query)
        + if query.cell == no_cell { unmapped_from_cells(cells, query.amounts) } else { 0 }
  }
}

// Returns how many rows of cuts a strip needs, the lanes that have an unmapped part, and where
// those parts begin.
inline fn survey(overlaps: Overlaps, first: Size) -> (Size, u8, Cuts) {
  spec cells = overlaps.divisions(first, lanes)

  claim marks_unmapped(result.1, cells)
  claim every lane, cell in cells {
    cuts_needed(cell) <= result.0 and result.2[lane] == last_cut(cell)
  }

  var cut_count = 0, unmapped_lanes: u8 = 0
  var last_cuts: Cuts = [0; lanes]
  for lane in 0..lanes {
    invariant every k in 0..lanes {
      has_bit(unmapped_lanes, k) == (k < lane and last_cut(cells[k]) < whole)
    }

    own = overlaps.of(first + lane)
    last_cuts[lane] = own.last()?.cut else 0
    unmapped_lanes |= u8(last_cuts[lane] < whole) << lane
    cut_count = max(cut_count, count_cuts(own))
  }

  (cut_count, unmapped_lanes, last_cuts)
}

// Returns how many cuts a cell with these overlaps needs. There's one after each, except that if
// nothing is unmapped, the last overlap takes the rest of the amount.
inline fn count_cuts(overlaps: [Overlap]) -> Size {
  claim result == cuts_needed(Division { source: 0, overlaps })

  overlaps.size - Int(overlaps.last()?.cut == whole)
}

// The limits for `is_scattered` are rules of thumb. They choose between gathers and links, which
// give the same totals, so they only affect time and memory.
//
// A sample this small is quick, and keeps the limit on its groups to 32, which 64 bits can count.
const sample_size = 128

// With fewer shares than this for each group, over half of a gather's lanes would be idle.
const least_shares_per_group = lanes / 2

// A strip is split again for each block that it reaches, but a link's share is worked out just
// once. This leaves room for a strip in an ordered mesh, which may lie where a few blocks meet.
const max_blocks_reached = 4

// Whether a strip's overlaps are spread over too many groups or blocks for gathers to be worth it.
// Each group or block sets one of 64 bits, so a count may come out low.
fn is_scattered(overlaps: [Overlap], block_bits: Int) -> Bool {
  sample = overlaps.first_items(sample_size)
  var groups: u64 = 0, blocks: u64 = 0
  for overlap in sample {
    groups |= 1 << (mix(0, overlap.cell / lanes) >> 58)
    blocks |= 1 << ((overlap.cell >> block_bits) % 64)
  }

  // A group for each cell is always allowed, since the run's other strips may fill those gathers.
  max_groups = max(lanes, sample.size / least_shares_per_group)
  groups.count_ones() > max_groups or blocks.count_ones() > max_blocks_reached
}

// Ends the run if it has no room for a strip with this many rows of cuts.
fn Packer.make_room(edit self, cut_count: u8) {
  claim @has_room(cut_count), @routes.size == (old @routes).size
  claim every query: Query { @answer(query) == (old self).answer(query) }

  if @strips.size - @run_start == max_strips or @next_row + cut_count >= max_rows { @end_run() }
}

// Appends a strip's rows of cuts.
fn add_rows(edit cuts: List<Cuts>, overlaps: Overlaps, first: Size, count: Size) {
  spec cells = overlaps.divisions(first, lanes)
  spec start = (old cuts).size

  proved require are_consecutive(cells, first)
  proved require every cell in cells { cuts_needed(cell) <= count }
  claim cuts.size == start + count, (old cuts).is_prefix_of(cuts)
  claim has_cuts(cuts[start..], cells), has_lanes_in_order(cuts[start..])

  cuts.grow_by(count, [0; lanes])
  fill_rows(edit cuts[cuts.size - count..], overlaps, first)
}

inline fn fill_rows(edit rows: [Cuts], overlaps: Overlaps, first: Size) {
  spec cells = overlaps.divisions(first, lanes)

  claim has_cuts(rows, cells)

  for lane in 0..lanes {
    own = overlaps.of(first + lane)
    fill_lane(edit rows, lane, own[..count_cuts(own)])
  }
}

// Gives a lane the cuts of these overlaps, and then repeats the last.
inline fn fill_lane(edit rows: [Cuts], lane: Int, overlaps: [Overlap]) {
  require 0 <= lane < lanes, overlaps.size <= rows.size

  spec cell = Division { source: 0, overlaps }

  claim every row, cuts in rows {
    every k in 0..lanes {
      cuts[k]
        == if k == lane { cell.cut_before(min(row + 1, overlaps.size)) } else { (old rows)[row][k] }
    }
  }

  var cut = 0
  for row in 0..rows.size {
    if row < overlaps.size { cut = overlaps[row].cut }
    rows[row][lane] = cut
  }
}

// Makes a strip of the last rows of cuts, and adds it to the run.
fn Packer.end_strip(edit self, cut_count: u8, unmapped_lanes: u8) -> Strip {
  spec start = (old @cuts).size - cut_count

  proved require @has_room(cut_count), start >= 0, has_lanes_in_order(@cuts[start..])
  proved require every strip in @strips { strip.is_stored_in(@cuts[..start]) }
  claim @strips == old @strips + [result], @run_start < @strips.size
  claim result.cuts == (old @cuts)[start..],
    result.cut_count == cut_count,
    result.unmapped_lanes == unmapped_lanes
  claim every query: Query {
    own = if query.cell == no_cell {
      unmapped_from_strip(result, (old self).next_cell(), query.amounts)
    } else {
      0
    }

    @answer(query) == (old self).answer(query) + own
  }

  appended = u32(@cuts.size - cut_count)
  var hash: u64 = 0
  for row in @cuts[appended..] {
    var folded = 0
    for k, cut in row { folded ^= cut >> k }
    hash = mix(hash, folded)
  }

  spec cuts = @cuts[appended..]
  first_cuts = @repeats.share(edit @cuts, appended, hash)
  strip = Strip {
    first_cuts,
    cut_count,
    unmapped_lanes,
    first_row: u8(@next_row),
    cuts: proof_only(cuts),
  }

  @strips.push(strip)
  @planner.begin_strip(strip)
  @next_row = strip.rest_row() + 1
  strip
}

// Plans for each overlap's cell to receive its share of the run's latest strip.
fn plan_shares(edit planner: Planner, overlaps: Overlaps, first: Size, strip: Strip, number: u8) {
  spec cells = overlaps.divisions(first, lanes)

  proved require number == planner.run.strips.size - 1, planner.run.strips[number] == strip
  proved require first == planner.run.first_source + number * lanes
  proved require strip.cuts.size == strip.cut_count, has_cuts(strip.cuts, cells)
  claim every query: Query {
    planner.answer(query) == (old planner).answer(query) + given(cells, query)
  }

  for lane in 0..lanes {
    invariant every query: Query {
      planner.answer(query) == (old planner).answer(query) + given(cells[..lane], query)
    }

    own = overlaps.of(first + lane)
    count = count_cuts(own)
    spec cell = cells[lane]
    spec before = planner
    for i, overlap in own {
      invariant every query: Query {
        planner.answer(query) == before.answer(query) + cell.given(i, query)
      }

      row = if i < count { i } else { Int(strip.cut_count) }
      planner.add(overlap.cell, number, strip, row, lane)
    }
  }
}

fn Packer.add_links(edit self, overlaps: Overlaps, first: Size) {
  spec cells = overlaps.divisions(first, lanes)

  claim @routes.size == (old @routes).size
  claim every query: Query {
    routed(@routes, query) == routed(old @routes, query) + given(cells, query)
  }

  for lane in 0..lanes {
    invariant every query: Query {
      routed(@routes, query) == routed(old @routes, query) + given(cells[..lane], query)
    }

    var from = 0
    spec cell = cells[lane]
    spec before = @routes
    for i, overlap in overlaps.of(first + lane) {
      invariant from == cell.cut_before(i), @routes.size == (old @routes).size
      invariant every query: Query {
        routed(@routes, query) == routed(before, query) + cell.given(i, query)
      }

      span = Span { from, to: overlap.cut }
      @add_link(Link { span, source: u32(first + lane), destination: overlap.cell })
      from = overlap.cut
    }
  }
}

inline fn Packer.add_link(edit self, link: Link) {
  claim @routes.size == (old @routes).size
  claim every query: Query {
    routed(@routes, query) == routed(old @routes, query) + link.answer(query)
  }

  block = Int(link.destination) >> @block_bits
  @routes[block].links.push(link)
}

inline fn Packer.add_delivery(edit self, block: Size, delivery: Delivery) {
  proved require delivery.is_sound(block << @block_bits, 1 << @block_bits)
  proved require delivery.is_stored_in(@first_cell, @strips, @gathers)
  claim @routes.size == (old @routes).size
  claim every query: Query {
    routed(@routes, query) == routed(old @routes, query) + delivery.answer(query)
  }

  @routes[block].deliveries.push(delivery)
}

// Gives each block that the run reaches a delivery.
fn Packer.end_run(edit self) {
  claim @run_start == @strips.size, @next_row == 0, @routes.size == (old @routes).size
  claim every query: Query {
    routed(@routes, query) == (old self).answer(query) and @answer(query) == routed(@routes, query)
  }

  start = u32(@gathers.size)
  empty = Delivery {
    first_strip: u32(@run_start),
    strip_count: u8(@strips.size - @run_start),
    first_gather: start,
    end_gather: start,
    run: @planner.run,
  }

  first = Delivery { ..empty, unmapped_strips: unmapped_strips(@strips[@run_start..]) }
  proof if first.unmapped_strips == 0 {
    nothing_is_unmapped(first.run.strips, first.run.first_source)
  }

  @take_gathers()
  @add_deliveries(first, empty)
}

// Returns the strips that have an unmapped part.
fn unmapped_strips(strips: [Strip]) -> u32 {
  require strips.size <= max_strips
  claim every number, strip in strips { strip.unmapped_lanes == 0 or has_bit32(result, number) }

  var set: u32 = 0
  for i, strip in strips { set |= u32(strip.unmapped_lanes != 0) << i }
  set
}

// Has the planner finish the run, and appends its gathers.
fn Packer.take_gathers(edit self) {
  claim @run_start == @strips.size, @next_row == 0
  claim are_planned(@planned, @gathers, (old @gathers).size, (old @planner).run, @block_bits)
  claim every query: Query {
    planned_answer(@planned, query) == (old @planner).answer(query) and @planner.answer(query) == 0
  }

  @planner.end_run(@block_bits, edit @planned)
  for planned in @planned { @gathers.push(planned.gather) }
  (@run_start, @next_row) = (@strips.size, 0)
}

// Shares out the planned gathers among deliveries. Only the first counts what's unmapped, and the
// others start out `empty`.
fn Packer.add_deliveries(edit self, first: Delivery, empty: Delivery) {
  proved require empty == Delivery { ..first, unmapped_strips: 0 },
    first.gathers.is_empty(),
    first.first_strips == 0
  proved require first.is_sound(0, 0), first.is_stored_in(@first_cell, @strips, @gathers)
  proved require are_planned(@planned, @gathers, first.end_gather, first.run, @block_bits)
  claim @routes.size == (old @routes).size
  claim every query: Query {
    routed(@routes, query)
      == routed(old @routes, query) + first.answer(query) + planned_answer(@planned, query)
  }

  var delivery = first, block = @home_block
  for done in 0..@planned.size {
    invariant @routes.size == (old @routes).size
    invariant lead_to_their_blocks(@routes, @batch, @block_bits),
      are_stored(@routes, @first_cell, @strips, @gathers)
    invariant delivery.run == first.run, delivery.end_gather == first.end_gather + done
    invariant delivery.first_strips != 0 or delivery.gathers.is_empty()
    invariant delivery.is_sound(block << @block_bits, 1 << @block_bits)
    invariant delivery.is_stored_in(@first_cell, @strips, @gathers)
    invariant every query: Query {
      routed(@routes, query) + delivery.answer(query)
        == routed(old @routes, query)
          + first.answer(query)
          + planned_answer(@planned[..done], query)
    }

    planned = @planned[done]
    if planned.block != block and delivery.first_strips != 0 {
      @add_delivery(block, delivery)
      delivery = Delivery {
        ..empty,
        first_gather: delivery.end_gather,
        end_gather: delivery.end_gather,
      }
    }

    block = planned.block
    add_gather(edit delivery, planned, proof_only(@block_bits))
  }

  if (delivery.first_strips | delivery.unmapped_strips) != 0 { @add_delivery(block, delivery) }
}

inline fn add_gather(edit delivery: Delivery, planned: Planned, bits: ProofOnly<BlockBits>) {
  proved require planned.fits(delivery.run, bits),
    delivery.is_sound(planned.block << bits, 1 << bits)
  claim delivery.is_sound(planned.block << bits, 1 << bits), delivery.first_strips != 0
  claim delivery.gathers == (old delivery).gathers + [planned.gather]
  claim delivery.end_gather == (old delivery).end_gather + 1
  claim every query: Query {
    delivery.answer(query) == (old delivery).answer(query) + planned.gather.plan.answer(query)
  }

  delivery.end_gather += 1
  delivery.first_strips |= 1 << planned.gather.first_strip
  delivery.reach = max(delivery.reach, planned.reach)
  delivery.gathers = proof_only(delivery.gathers + [planned.gather])
}

// Returns the batch, and its route to each block.
pub fn Packer.finish(take self) -> (Batch, List<Route>) {
  claim result.0.first_cell == @first_cell, result.0.strips == @strips, result.0.is_complete()
  claim result.1.size == @routes.size
  claim every block, route in result.1 {
    route.batch == @batch and result.0.has_route(route, block << @block_bits, 1 << @block_bits)
  }

  claim every query: Query { routed(result.1, query) == @answer(query) }

  @end_run()
  for block, edit route in @routes { route.links.shrink_to_fit() }

  // Copies have no room to spare.
  batch = Batch {
    first_cell: @first_cell,
    strips: copy @strips[..],
    cuts: copy @cuts[..],
    gathers: copy @gathers[..],
    layers: copy @planner.layers[..],
  }

  (batch, take @routes)
}
