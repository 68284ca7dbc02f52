// The weights of a batch of consecutive source cells.
//
// Destination cells are grouped in blocks, each of which one thread adds up. So a batch has a route
// to each block that it reaches. A strip that reaches two blocks is split once for each.
import ./gathers { Gather, Layer, add_shares, add_shares_wide }
import ./shares { Span, whole }
import ./strips {
  Cuts, ShareTable, Strip, StripNumber, StripSet, lanes, max_rows, max_strips, nonzero_strips,
  split, unmapped_total,
}

pub data Batch {
  first_cell: Size,
  strips: List<Strip>,
  cuts: List<Cuts>,
  gathers: List<Gather>,
  layers: List<Layer>,
}

// All that one batch delivers to one block.
pub data Route { batch: Size, deliveries: List<Delivery> = [], links: List<Link> = [] }

// What a run delivers to one block.
pub data Delivery {
  first_strip: u32,
  first_gather: u32,
  end_gather: u32,
  // The strips that gathers begin at.
  first_strips: StripSet = 0,
  // The strips that have an unmapped part. Only one of a run's deliveries lists them.
  unmapped_strips: StripSet = 0,
  strip_count: u8,
  // No gather reads further than this past its first strip.
  reach: StripNumber = 0,
}

// The part of one source cell's amount that goes to one destination cell. Links are for the cells
// that don't suit strips: those with hundreds of pieces, and those that are numbered in no order.
pub data Link { span: Span, source: u32, destination: u32 }

// Adds a route's shares to its block's cells, the first of which is number `start`. It returns
// what's unmapped, or none if a total didn't fit in an Int along the way.
pub fn Batch.deliver(
  self,
  route: Route,
  amounts: [Int],
  start: Int,
  edit table: ShareTable,
  edit cells: [Int],
) -> i128? {
  var unmapped: i128 = 0
  for delivery in route.deliveries {
    chosen = @split_for(delivery, amounts, edit table, edit unmapped)
    if chosen == 0 { continue }
    (gathers, strips) = (@gathers[delivery.first_gather..], @strips_of(delivery))
    count = delivery.end_gather - delivery.first_gather
    if not add_shares(gathers, count, @layers, strips, chosen, table, edit cells) { return none }
  }

  if add_links(route.links, amounts, start, edit cells) { unmapped } else { none }
}

// How many links ahead to ask for memory.
const links_ahead = 128

// Returns false if a total doesn't fit in an Int.
fn add_links(links: [Link], amounts: [Int], start: Size, edit cells: [Int]) -> Bool {
  for i, link in links {
    links.prefetch(i + links_ahead)
    cells.prefetch(link.destination - start + links_ahead)  // A coarse cell's links are in order.
    edit cell = cells[link.destination - start]
    cell = cell.checked_add(link.span.share_of(amounts[link.source])) else return false
  }

  true
}

// Like `deliver`, but slower, and with totals that are too wide to overflow.
pub fn Batch.deliver_wide(
  self,
  route: Route,
  amounts: [Int],
  start: Int,
  edit table: ShareTable,
  edit totals: [i128],
) -> i128 {
  var unmapped: i128 = 0
  for delivery in route.deliveries {
    chosen = @split_for(delivery, amounts, edit table, edit unmapped)
    add_shares_wide(
      @gathers_of(delivery),
      @layers,
      @strips_of(delivery),
      chosen,
      table,
      edit totals,
    )
  }

  for link in route.links {
    totals[link.destination - start] += link.span.share_of(amounts[link.source])
  }

  unmapped
}

// Fills in the table for a delivery's gathers, and adds up what's unmapped. It leaves out gathers
// whose amounts are all 0, and returns the strips that the others begin at.
fn Batch.split_for(
  self,
  delivery: Delivery,
  amounts: [Int],
  edit table: ShareTable,
  edit unmapped: i128,
) -> StripSet {
  own = amounts[@first_cell + Int(delivery.first_strip) * lanes..]
  if own.size >= Int(delivery.strip_count) * lanes {
    return @split_whole_strips(delivery, own, edit table, edit unmapped)
  }

  // A mesh's last strip may be short.
  var padded = [0; max_strips * lanes]
  padded[..own.size].copy_from(own)
  @split_whole_strips(delivery, padded, edit table, edit unmapped)
}

fn Batch.split_whole_strips(
  self,
  delivery: Delivery,
  amounts: [Int],
  edit table: ShareTable,
  edit unmapped: i128,
) -> StripSet {
  strips = @strips_of(delivery)
  for next_run in max_strips + 8..=2 * max_strips by 8 { strips.prefetch(next_run) }

  nonzero = nonzero_strips(amounts[..strips.size * lanes])
  var chosen = nonzero
  for _ in 0..delivery.reach { chosen |= chosen >> 1 }
  chosen &= delivery.first_strips

  var needed = u64(chosen)
  for _ in 0..delivery.reach { needed |= needed << 1 }
  counted = delivery.unmapped_strips & nonzero
  split(strips, u32(needed % (1 << strips.size)) | counted, @cuts, amounts, edit table)
  if counted != 0 { unmapped += unmapped_total(strips, counted, table) }
  chosen
}

fn Batch.strips_of(self, delivery: Delivery) -> [Strip] {
  @strips[delivery.first_strip..Int(delivery.first_strip) + delivery.strip_count]
}

fn Batch.gathers_of(self, delivery: Delivery) -> [Gather] {
  @gathers[delivery.first_gather..delivery.end_gather]
}

// The span of a strip's share, in a row from 0 to its `cut_count`.
fn Batch.span_of(self, strip: Strip, row: Int, lane: Int) -> Span {
  Span {
    from: if row == 0 { 0 } else { @cuts[strip.first_cuts + row - 1][lane] },
    to: if row == strip.cut_count { whole } else { @cuts[strip.first_cuts + row][lane] },
  }
}

// The part of a source cell's amount that goes nowhere.
pub fn Batch.leftover(self, source: Int) -> Span {
  (strip, lane) = (@strips[(source - @first_cell) / lanes], source % lanes)
  if ((strip.unmapped_lanes >> lane) & 1) == 0 { return Span { from: whole, to: whole } }
  @span_of(strip, strip.cut_count, lane)
}

// Calls `visit` with a link for each of a route's overlaps, however it's stored. Each source
// cell's come in the order of their destinations.
pub fn Batch.each_link(self, route: Route, start: Int, visit: fn(Link)) {
  for link in route.links { visit(link) }

  var strip_of_row = [0; max_rows]
  for delivery in route.deliveries {
    strips = @strips_of(delivery)
    for i, strip in strips { strip_of_row[strip.first_row..strip.rest_row() + 1].fill(i) }
    for gather in @gathers_of(delivery) {
      gather.each_share(@layers, strips, (cell, place) => {
        (row, lane) = (place / lanes, place % lanes)
        number = strip_of_row[row]
        visit(Link {
          span: @span_of(strips[number], row - strips[number].first_row, lane),
          source: u32(@first_cell + (delivery.first_strip + number) * lanes + lane),
          destination: u32(start + cell),
        })
      })
    }
  }
}
