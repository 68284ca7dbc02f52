// Packs the overlaps of consecutive source cells into a batch, a strip at a time.
import ./batches { Batch, Delivery, Link, Route }
import ./gathers { BlockBits, Gather, Planned, Planner }
import ./overlaps { Overlap, Overlaps }
import ./plans { Run }
import ./repeats { Repeats, mix }
import ./shares { Span, whole }
import ./strips { Cuts, Strip, lanes, max_rows, max_strips }

pub type Packer {
  first_cell: Size,
  block_bits: BlockBits,
  // The block that counts what's unmapped from a run that reaches no block.
  home_block: Size,
  routes: List<Route>,
  strips: List<Strip> = [],
  cuts: List<Cuts> = [],
  gathers: List<Gather> = [],
  repeats: Repeats = Repeats.new(),
  planner: Planner,
  planned: List<Planned> = [],
  run_start: Size = 0,
  next_row: Size = 0,
}

pub fn Packer.new(
  batch: Size,
  first_cell: Size,
  block_count: Size,
  block_bits: BlockBits,
  home_block: Size,
) -> Packer {
  Packer {
    first_cell,
    block_bits,
    home_block,
    planner: Planner.new(first_cell),
    routes: List.filled(block_count, Route { batch }),
  }
}

// Adds the next strip, which begins with source cell `first`.
pub fn Packer.add_strip(edit self, overlaps: Overlaps, first: Size) {
  var cut_count = 0, unmapped_lanes: u8 = 0
  var last_cuts: Cuts = [0; lanes]
  for lane in 0..lanes {
    own = overlaps.of(first + lane)
    if own.last() is some(last) { last_cuts[lane] = last.cut }

    // If nothing is unmapped, the last overlap takes the rest, and needs no cut.
    unmapped_lanes |= u8(last_cuts[lane] < whole) << lane
    cut_count = max(cut_count, own.size - Int(last_cuts[lane] == whole))
  }

  all = overlaps.between(first, first + lanes - 1)
  if cut_count < max_rows and not is_scattered(all, @block_bits) {
    strip = @begin_strip(u8(cut_count), unmapped_lanes)
    @add_rows(overlaps, first, strip)
    @end_strip(strip)
  } else {
    // The strip is then only there to split off what's unmapped.
    strip = @begin_strip(1, unmapped_lanes)
    @cuts.push(last_cuts)
    @add_links(overlaps, first)
    @end_strip(strip)
  }
}

// Whether a strip's overlaps fall in so many groups that most lanes of its gathers would be idle,
// or in so many blocks that it would be split over and over. Both are counted roughly, from a
// sample.
fn is_scattered(overlaps: [Overlap], block_bits: Int) -> Bool {
  sample = overlaps.first_items(128)
  var groups: u64 = 0, blocks: u64 = 0
  for overlap in sample {
    groups |= 1 << (mix(0, overlap.cell / lanes) >> 58)
    blocks |= 1 << ((overlap.cell >> block_bits) % 64)
  }

  groups.count_ones() > max(lanes, sample.size / 4) or blocks.count_ones() > 4
}

fn Packer.begin_strip(edit self, cut_count: u8, unmapped_lanes: u8) -> Strip {
  if @strips.size - @run_start == max_strips or @next_row + cut_count >= max_rows { @end_run() }
  Strip {
    first_cuts: u32(@cuts.size),
    cut_count,
    unmapped_lanes,
    first_row: u8(@next_row),
    cuts: proof_only([]),
  }
}

fn Packer.end_strip(edit self, strip: Strip) {
  var hash: u64 = 0
  for row in @cuts[strip.first_cuts..] {
    var folded = 0
    for k, cut in row { folded ^= cut >> k }
    hash = mix(hash, folded)
  }

  @strips.push(Strip { ..strip, first_cuts: @repeats.share(edit @cuts, strip.first_cuts, hash) })
  @next_row = strip.rest_row() + 1
}

fn Packer.add_rows(edit self, overlaps: Overlaps, first: Size, strip: Strip) {
  number = u8(@strips.size - @run_start)
  @cuts.grow_by(strip.cut_count, [0; lanes])
  edit rows = @cuts[strip.first_cuts..]
  for lane in 0..lanes {
    own = overlaps.of(first + lane)
    count = own.size - 1 + ((strip.unmapped_lanes >> lane) & 1)
    var cut = 0
    for row, overlap in own[..count] {
      cut = overlap.cut
      rows[row][lane] = cut
      @planner.add(overlap.cell, number, strip, row, lane)
    }

    for edit row in rows[count..] { row[lane] = cut }
    if count < own.size {
      @planner.add(own[count].cell, number, strip, strip.cut_count, lane)
    }
  }
}

fn Packer.add_links(edit self, overlaps: Overlaps, first: Size) {
  for lane in 0..lanes {
    var from = 0
    for overlap in overlaps.of(first + lane) {
      span = Span { from, to: overlap.cut }
      edit route = @routes[Int(overlap.cell) >> @block_bits]
      route.links.push(Link { span, source: u32(first + lane), destination: overlap.cell })
      from = overlap.cut
    }
  }
}

// Gives each block that the run reaches a delivery.
fn Packer.end_run(edit self) {
  start = u32(@gathers.size)
  empty = Delivery {
    first_strip: u32(@run_start),
    strip_count: u8(@strips.size - @run_start),
    first_gather: start,
    end_gather: start,
    run: proof_only(Run { first_source: 0, strips: [] }),
  }

  var delivery = empty, block = @home_block
  for i, strip in @strips[@run_start..] {
    delivery.unmapped_strips |= u32(strip.unmapped_lanes != 0) << i
  }

  @planner.end_run(@block_bits, edit @planned)
  for planned in @planned {
    (own_block, gather, reach) = (planned.block, planned.gather, planned.reach)
    if own_block != block and delivery.first_strips != 0 {
      @routes[block].deliveries.push(delivery)
      delivery = Delivery {
        ..empty,
        first_gather: delivery.end_gather,
        end_gather: delivery.end_gather,
      }
    }

    block = own_block
    @gathers.push(gather)
    delivery.end_gather += 1
    delivery.first_strips |= 1 << gather.first_strip
    delivery.reach = max(delivery.reach, reach)
  }

  if (delivery.first_strips | delivery.unmapped_strips) != 0 {
    @routes[block].deliveries.push(delivery)
  }

  (@run_start, @next_row) = (@strips.size, 0)
}

// Returns the batch, and its route to each block.
pub fn Packer.finish(take self) -> (Batch, List<Route>) {
  @end_run()
  for edit route in @routes { route.links.shrink_to_fit() }

  // Copies have no room to spare.
  batch = Batch {
    first_cell: @first_cell,
    strips: copy @strips[..],
    cuts: copy @cuts[..],
    gathers: copy @gathers[..],
    layers: copy @planner.layers[..],
  }

  (batch, take @routes)
}
