// The weights of a batch of consecutive source cells.
//
// Destination cells are grouped in blocks, each of which one thread adds up. So a batch keeps what
// it delivers to each block apart. A strip that reaches two blocks is split once for each.
import ./gathers { Gather, Layer, Planner, add_shares, each_slot, strips_beside }
import ./overlaps { Overlap, Overlaps }
import ./shares { Span, whole }
import ./strips {
  Cuts, ShareTable, Strip, StripSet, lanes, max_strips, nonzero_strips, split, table_rows,
  table_size, unmapped_total,
}

// A strip that's spread over more blocks than this is delivered by links.
const max_spread = 4

// The part of one source cell's amount that goes to one destination cell. Links are for the cells
// that don't suit strips: those with hundreds of pieces, and those that are numbered in no order.
pub data Link { span: Span, source: u32, destination: u32 }

// What a run delivers to one block. Only one of a run's deliveries has its `unmapped_strips`.
data Delivery {
  first_strip: u32,
  strip_count: u8,
  first_gather: u32,
  end_gather: u32,
  gathered_strips: StripSet = 0,
  unmapped_strips: StripSet = 0,
}

// All that a batch delivers to one block.
data Route { deliveries: List<Delivery> = [], links: List<Link> = [] }

pub type Batch {
  first_cell: Size,
  strips: List<Strip> = [],
  cuts: List<Cuts> = [],
  gathers: List<Gather> = [],
  layers: List<Layer> = [],
  routes: List<Route>,
}

// Adds the batch's shares to a block's cells, the first of which is number `start`. It returns
// what's unmapped, or none if a total didn't fit in an Int along the way.
pub fn Batch.deliver(
  self,
  block: Int,
  amounts: [Int],
  start: Int,
  edit table: ShareTable,
  edit cells: [Int],
) -> i128? {
  var unmapped: i128 = 0
  for delivery in @routes[block].deliveries {
    nonzero = @split_for(delivery, amounts, edit table, edit unmapped)
    if nonzero == 0 { continue }
    if not add_shares(
      @gathers_of(delivery),
      @layers,
      nonzero,
      table,
      u32(start / lanes),
      edit cells,
    ) {
      return none
    }
  }

  links = @routes[block].links
  for i, link in links {
    links.prefetch(i + 64)
    edit cell = cells[link.destination - start]
    cell = try cell.checked_add(link.span.share_of(amounts[link.source]))
  }

  unmapped
}

// Like `deliver`, but slower, and with totals that are too wide to overflow.
pub fn Batch.deliver_wide(
  self,
  block: Int,
  amounts: [Int],
  start: Int,
  edit table: ShareTable,
  edit totals: [i128],
) -> i128 {
  var unmapped: i128 = 0
  for delivery in @routes[block].deliveries {
    nonzero = @split_for(delivery, amounts, edit table, edit unmapped)
    for gather in @gathers_of(delivery) {
      if (gather.strips & nonzero) == 0 { continue }
      each_slot([gather], @layers, (cell, slot) => { totals[cell - start] += table[slot] })
    }
  }

  for link in @routes[block].links {
    totals[link.destination - start] += link.span.share_of(amounts[link.source])
  }

  unmapped
}

// Returns a delivery's strips that aren't all 0, and adds what's unmapped from them. It fills in
// the table for every gather that reads one.
fn Batch.split_for(
  self,
  delivery: Delivery,
  amounts: [Int],
  edit table: ShareTable,
  edit unmapped: i128,
) -> StripSet {
  own = amounts[@first_cell + Int(delivery.first_strip) * lanes..]
  size = Int(delivery.strip_count) * lanes
  if own.size >= size {
    return @split_whole_strips(delivery, own, edit table, edit unmapped)
  }

  // A mesh's last strip may be short.
  var padded = [0; max_strips * lanes]
  padded[..own.size].copy_from(own)
  @split_whole_strips(delivery, padded, edit table, edit unmapped)
}

fn Batch.split_whole_strips(
  self,
  delivery: Delivery,
  amounts: [Int],
  edit table: ShareTable,
  edit unmapped: i128,
) -> StripSet {
  strips = @strips_of(delivery)
  var needed = delivery.gathered_strips
  nonzero = nonzero_strips(amounts[..strips.size * lanes]) & (needed | delivery.unmapped_strips)
  if nonzero == 0 { return 0 }

  if (needed & ~nonzero) != 0 { needed = strips_beside(@gathers_of(delivery), nonzero) }
  counted = delivery.unmapped_strips & nonzero
  split(strips, needed | counted, @cuts, amounts, edit table)
  if counted != 0 { unmapped += unmapped_total(strips, counted, table) }
  nonzero
}

fn Batch.strips_of(self, delivery: Delivery) -> [Strip] {
  @strips[delivery.first_strip..Int(delivery.first_strip) + delivery.strip_count]
}

fn Batch.gathers_of(self, delivery: Delivery) -> [Gather] {
  @gathers[delivery.first_gather..delivery.end_gather]
}

// The span of a strip's share, in a row from 0 to its `cut_count`.
fn Batch.span_of(self, strip: Strip, row: Int, lane: Int) -> Span {
  Span {
    from: if row == 0 { 0 } else { @cuts[strip.first_cuts + row - 1][lane] },
    to: if row == strip.cut_count { whole } else { @cuts[strip.first_cuts + row][lane] },
  }
}

// The part of a source cell's amount that goes nowhere.
pub fn Batch.leftover(self, source: Int) -> Span {
  (strip, lane) = (@strips[(source - @first_cell) / lanes], source % lanes)
  if ((strip.unmapped_lanes >> lane) & 1) == 0 { return Span { from: whole, to: whole } }
  @span_of(strip, strip.cut_count, lane)
}

// Returns a link for each overlap, however it's stored, in no particular order.
pub fn Batch.links(self) -> List<Link> {
  var all = List<Link>(), strip_of_row = [0; table_rows]
  for route in @routes {
    all.extend(route.links)
    for delivery in route.deliveries {
      for i, strip in @strips_of(delivery) {
        strip_of_row[strip.first_row..strip.rest_row() + 1].fill(delivery.first_strip + i)
      }

      each_slot(@gathers_of(delivery), @layers, (cell, slot) => {
        (row, lane) = (Int(slot) / lanes, Int(slot) % lanes)
        strip = @strips[strip_of_row[row]]
        all.push(Link {
          span: @span_of(strip, row - strip.first_row, lane),
          source: u32(@first_cell + strip_of_row[row] * lanes + lane),
          destination: u32(cell),
        })
      })
    }
  }

  all
}

// Builds a batch, a strip at a time.
pub type Packer {
  batch: Batch,
  block_bits: Int where 3 <= it <= 32,
  // The block that counts what's unmapped from a run that reaches no block.
  home_block: Size,
  planner: Planner = Planner.new(),
  run_start: Size = 0,
  next_row: Size = 1,
}

pub fn Packer.new(
  first_cell: Size,
  block_count: Size,
  block_bits: Int,
  home_block: Size,
) -> Packer {
  Packer {
    batch: Batch { first_cell, routes: List.filled(block_count, Route {}) },
    block_bits,
    home_block,
  }
}

pub fn Packer.add_strip(edit self, overlaps: Overlaps) {
  var cut_count = 0, unmapped_lanes: u8 = 0, least = u32.max_value(), most: u32 = 0
  var last_cuts: Cuts = [0; lanes]
  for lane in 0..lanes {
    own = overlaps.of(lane)
    if own.last() is some(last) {
      last_cuts[lane] = last.cut
      (least, most) = (min(least, own[0].cell), max(most, last.cell))
    }

    // If nothing is unmapped, the last overlap takes the rest, and needs no cut.
    unmapped_lanes |= u8(last_cuts[lane] < whole) << lane
    cut_count = max(cut_count, own.size - Int(last_cuts[lane] == whole))
  }

  spread = (Int(most) >> @block_bits) - (Int(least) >> @block_bits) + 1
  if cut_count <= u8.max_value() and spread <= max_spread {
    @add_rows(overlaps, @begin_strip(u8(cut_count), unmapped_lanes))
  } else {
    // The strip is then only there to split off what's unmapped.
    @add_links(overlaps)
    _ = @begin_strip(1, unmapped_lanes)
    @batch.cuts.push(last_cuts)
  }
}

fn Packer.begin_strip(edit self, cut_count: u8, unmapped_lanes: u8) -> Strip {
  if @batch.strips.size - @run_start == max_strips or @next_row + cut_count >= table_rows {
    @end_run()
  }

  strip = Strip {
    first_cuts: u32(@batch.cuts.size),
    cut_count,
    unmapped_lanes,
    first_row: u16(@next_row),
  }

  @batch.strips.push(strip)
  @next_row = strip.rest_row() + 1
  strip
}

fn Packer.add_rows(edit self, overlaps: Overlaps, strip: Strip) {
  bit = u32(1) << (@batch.strips.size - 1 - @run_start)
  @batch.cuts.grow_by(strip.cut_count, [0; lanes])
  edit rows = @batch.cuts[strip.first_cuts..]
  for lane in 0..lanes {
    own = overlaps.of(lane)
    count = own.size - 1 + ((strip.unmapped_lanes >> lane) & 1)
    var cut = 0
    for row, overlap in own[..count] {
      cut = overlap.cut
      rows[row][lane] = cut
      @planner.add(overlap.cell, bit, u16((strip.first_row + row) * lanes + lane))
    }

    for edit row in rows[count..] { row[lane] = cut }
    if count < own.size {
      @planner.add(own[count].cell, bit, u16(strip.rest_row() * lanes + lane))
    }
  }
}

fn Packer.add_links(edit self, overlaps: Overlaps) {
  for lane in 0..lanes {
    source = @batch.first_cell + @batch.strips.size * lanes + lane
    var from = 0
    for overlap in overlaps.of(lane) {
      link = Link {
        span: Span { from, to: overlap.cut },
        source: u32(source),
        destination: overlap.cell,
      }

      @batch.routes[Int(overlap.cell) >> @block_bits].links.push(link)
      from = overlap.cut
    }
  }
}

// Gives each block that the run reaches a delivery.
fn Packer.end_run(edit self) {
  start = u32(@batch.gathers.size)
  @planner.finish(edit @batch.gathers, edit @batch.layers)
  var delivery = Delivery {
    first_strip: u32(@run_start),
    strip_count: u8(@batch.strips.size - @run_start),
    first_gather: start,
    end_gather: start,
  }

  for i, strip in @batch.strips[@run_start..] {
    delivery.unmapped_strips |= u32(strip.unmapped_lanes != 0) << i
  }

  var block = @home_block
  for i, gather in @batch.gathers[start..] {
    own_block = (Int(gather.group) * lanes) >> @block_bits
    if i > 0 and own_block != block {
      @batch.routes[block].deliveries.push(delivery)
      delivery = Delivery {
        ..delivery,
        first_gather: delivery.end_gather,
        gathered_strips: 0,
        unmapped_strips: 0,
      }
    }

    block = own_block
    delivery.end_gather += 1
    delivery.gathered_strips |= gather.strips
  }

  if (delivery.gathered_strips | delivery.unmapped_strips) != 0 {
    @batch.routes[block].deliveries.push(delivery)
  }

  (@run_start, @next_row) = (@batch.strips.size, 1)
}

pub fn Packer.finish(take self) -> Batch {
  @end_run()
  @batch.strips.shrink_to_fit()
  @batch.cuts.shrink_to_fit()
  @batch.gathers.shrink_to_fit()
  @batch.layers.shrink_to_fit()
  for edit route in @batch.routes { route.links.shrink_to_fit() }
  take @batch
}
