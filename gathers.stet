// Adds a run's shares to eight destination cells at once, and plans which shares those are.
//
// Eight destination cells with consecutive numbers are a group.
part proofs/gathers

import cpu/simd
import cpu/simd512
import ./ledger { Query, share }
import ./plans { Plan, Run, Slot }
import ./repeats { Repeats, mix }
import ./strips {
  ShareTable, Strip, StripNumber, StripSet, cut_before, ends_in_zeros, lanes, max_shares,
}

// Where to find a share for each cell of a group, counting from the first share of some strip. So
// the same layers serve wherever two grids meet in the same way.
pub type Layer = [Offset; lanes]
type Offset = u16 where it <= max_shares

// From any strip, this leads to the zeros at the end of the table.
const no_share = max_shares

// What a group receives from a few strips. Its number counts from the start of its block.
pub data Gather {
  first_layer: u32,
  group: u16,
  first_strip: StripNumber,
  layer_count: u8,
  plan: ProofOnly<Plan>,
}

pub spec fn Gather.is_stored_in(self, layers: [Layer]) -> Bool {
  @first_layer + @layer_count <= layers.size
    and follows(layers[@first_layer..@first_layer + @layer_count], @plan)
}

// Whether a gather is for the group that its plan says, in the block with these cells.
pub spec fn Gather.fits(self, run: Run, start: Int, size: Int) -> Bool {
  @plan.fits(run)
    and @plan.first_strip == @first_strip
    and @plan.first_cell == start + @group * lanes
    and (@group + 1) * lanes <= size
}

pub spec fn Gather.begins_in(self, strips: [Strip]) -> Bool {
  @first_strip < strips.size and @plan.base == strips[@first_strip].first_row * lanes
}

// What the table has for a block's cell, if this gather begins at a chosen strip.
pub spec fn Gather.read(self, chosen: StripSet, table: [Int], cell: Int) -> Int {
  if has_bit32(chosen, @first_strip) and cell / lanes == @group {
    @plan.read(table, cell % lanes)
  } else {
    0
  }
}

pub spec fn gathered(gathers: [Gather], chosen: StripSet, table: [Int], cell: Int) -> Int {
  gathers.sum(gather => gather.read(chosen, table, cell))
}

pub const max_block_size = lanes << 16

// A block has 2^bits cells, which is a whole number of groups.
pub type BlockBits = Int where 3 <= it < 32 and 1 << it <= max_block_size

// Returns the block that a group is in, and its number there.
inline fn place_group(group: u32, block_bits: BlockBits) -> (Size, u16) {
  claim never panics
  claim group * lanes == (result.0 << block_bits) + result.1 * lanes
  claim (result.1 + 1) * lanes <= 1 << block_bits

  block = (Int(group) * lanes) >> block_bits
  (block, u16(group - (block << block_bits) / lanes))
}

fn Gather.layers_in(self, layers: [Layer]) -> [Layer] {
  layers[@first_layer..Int(@first_layer) + @layer_count]
}

// How many gathers ahead to ask for a group's memory, and for that of the gathers themselves.
const cells_ahead = 48
const gathers_ahead = 256

// Adds shares to a block's cells, for those of the first `count` gathers that begin at a `chosen`
// strip. It returns false if a total wrapped, and then the cells mean nothing.
internal simd fn add_shares(
  gathers: [Gather],
  count: Size,
  layers: [Layer],
  strips: [Strip],
  chosen: StripSet,
  table: ShareTable,
  edit cells: [Int],
) -> Bool {
  proved require count <= gathers.size, ends_in_zeros(table)
  proved require every gather in gathers[..count] {
    gather.is_stored_in(layers) and gather.begins_in(strips)
  }

  claim if result {
    every cell, total in cells {
      total == (old cells)[cell] + gathered(gathers[..count], chosen, table, cell)
    }
  }

  simd512.enable()
  simd.enable_gathers()

  for i in 0..count by 8 { gathers.prefetch(i + gathers_ahead) }

  var wrapped = [0; lanes]
  for i, gather in gathers[..count] {
    invariant if has_no_mark(wrapped) {
      every cell, total in cells {
        total == (old cells)[cell] + gathered(gathers[..i], chosen, table, cell)
      }
    }

    if i + cells_ahead < gathers.size {
      cells.prefetch(Int(gathers[i + cells_ahead].group) * lanes)
    }

    if ((chosen >> gather.first_strip) & 1) == 0 { continue }

    base = Int(strips[gather.first_strip].first_row) * lanes
    nearby = table[base..base + max_shares + 1]
    edit group = cells.chunk(gather.group, lanes)
    own = gather.layers_in(layers)

    // The commonest counts get loops that are unrolled.
    match own.size {
      2 => add_layers(own[..2], nearby, edit group, edit wrapped)
      3 => add_layers(own[..3], nearby, edit group, edit wrapped)
      else => add_layers(own, nearby, edit group, edit wrapped)
    }

    prove every k in 0..lanes { layered(own, nearby, 0, k) == gather.plan.read(table, k) } by {
      layers_read_their_plan(own, gather.plan, table, k, own.size)
    }
  }

  var negative: u8 = 0
  for k in 0..lanes {
    negative |= if wrapped[k] < 0 { u8(1) << k } else { 0 }
  }

  negative == 0
}

// Makes a lane of `wrapped` negative if its total wraps.
inline fn add_layers(
  layers: [Layer],
  nearby: [Int],
  edit group: [Int],
  edit wrapped: [Int; lanes],
) {
  require nearby.size == max_shares + 1, group.size == lanes
  claim if has_no_mark(wrapped) {
    has_no_mark(old wrapped)
      and every k in 0..lanes { group[k] == (old group)[k] + layered(layers, nearby, 0, k) }
  }

  var totals = [0; lanes]
  for k in 0..lanes { totals[k] = group[k] }
  for depth, layer in layers {
    invariant every k in 0..lanes {
      if wrapped[k] >= 0 {
        (old wrapped)[k] >= 0
          and totals[k] == (old group)[k] + layered(layers[..depth], nearby, 0, k)
      }
    }

    var shares = [0; lanes]
    for k in 0..lanes { shares[k] = nearby[layer[k]] }
    for k in 0..lanes {
      (totals[k], wrapped[k]) = marked_sum(totals[k], shares[k], wrapped[k])
    }
  }

  for k in 0..lanes { group[k] = totals[k] }
}

// Returns a sum that may wrap, and a mark that turns negative if it does.
inline fn marked_sum(a: Int, b: Int, mark: Int) -> (Int, Int) {
  claim (result.1 >= 0) == (mark >= 0 and result.0 == a + b)

  // A sum has wrapped if its sign differs from those of both its terms.
  sum = a +% b
  (sum, mark | ((sum ^ a) & (sum ^ b)))
}

// Like `add_shares`, but slower, and with totals that are too wide to overflow.
internal fn add_shares_wide(
  gathers: [Gather],
  layers: [Layer],
  strips: [Strip],
  chosen: StripSet,
  table: ShareTable,
  edit totals: [i128],
) {
  proved require ends_in_zeros(table)
  proved require every gather in gathers {
    gather.is_stored_in(layers) and gather.begins_in(strips)
  }

  claim every cell, total in totals {
    total == (old totals)[cell] + gathered(gathers, chosen, table, cell)
  }

  for i, gather in gathers {
    invariant every cell, total in totals {
      total == (old totals)[cell] + gathered(gathers[..i], chosen, table, cell)
    }

    if ((chosen >> gather.first_strip) & 1) == 0 { continue }

    base = Int(strips[gather.first_strip].first_row) * lanes
    own = gather.layers_in(layers)
    spec before = totals
    edit group = totals.chunk(gather.group, lanes)
    add_layers_wide(own, table, base, edit group)
    prove every k in 0..lanes { layered(own, table, base, k) == gather.plan.read(table, k) } by {
      layers_read_their_plan(own, gather.plan, table, k, own.size)
    }

    prove every cell, total in totals { total == before[cell] + gather.read(chosen, table, cell) }
  }
}

fn add_layers_wide(layers: [Layer], table: ShareTable, base: Size, edit group: [i128]) {
  require group.size == lanes
  claim every k in 0..lanes { group[k] == (old group)[k] + layered(layers, table, base, k) }

  for layer in layers {
    for k in 0..lanes { group[k] += table[base + layer[k]] }
  }
}

// Calls `visit` for each share, with its cell's place in the block and its own place in the table.
// The cells come in order.
pub inline fn Gather.each_share(self, layers: [Layer], strips: [Strip], visit: fn(Int, Int)) {
  base = Int(strips[@first_strip].first_row) * lanes
  for k in 0..lanes {
    for layer in @layers_in(layers) {
      if layer[k] != no_share { visit(Int(@group) * lanes + k, base + layer[k]) }
    }
  }
}

const max_layers = 8

// A gather that's being planned. Its group's number counts from the start of the mesh.
data Draft {
  group: u32,
  first_strip: StripNumber,
  last_strip: StripNumber,
  base: u16,
  depths: [u8; lanes] = [0; lanes],
  layers: [Layer; max_layers] = [[no_share; lanes]; max_layers],
  slots: ProofOnly<List<List<Slot>>> = proof_only([[], [], [], [], [], [], [], []]),
}

inline fn Draft.add(
  edit self,
  lane: Int,
  number: StripNumber,
  place: Int,
  slot: ProofOnly<Slot>,
  run: ProofOnly<Run>,
) {
  require 0 <= lane < lanes
  proved require @fits(run), slot.is_in(run), slot.place == place
  proved require slot.strip == number, number == run.strips.size - 1
  claim @fits(run)
  claim every query: Query {
    own = if query.cell == @group * lanes + lane { slot.share(query.amounts) } else { 0 }
    @plan().answer(query) == (old self).plan().answer(query) + own
  }

  @layers[@depths[lane]][lane] = u16(place - @base)
  @depths[lane] += 1
  @last_strip = number
  @slots = proof_only(@slots.with_item_at(lane, @slots[lane] + [slot]))
}

// Sorts shares into gathers, a run at a time. `latest` finds a group's draft by a hash. If it has
// lost track of one, or that one is full, the group just gets a second gather.
pub type Planner {
  pub readonly layers: List<Layer> = [],
  pub readonly run: ProofOnly<Run>,
  repeats: Repeats = Repeats.new(),
  drafts: List<Draft> = [],
  latest: [u16; 256] = [0; 256],
  order: List<Int> = [],
}
  claim @drafts.size <= 1 << 16
  claim every draft in @drafts { draft.fits(@run) }

pub fn Planner.new(first_source: Size) -> Planner {
  claim result.run == Run { first_source, strips: [] } and result.layers.is_empty()
  claim every query: Query { result.answer(query) == 0 }

  Planner { run: proof_only(Run { first_source, strips: [] }) }
}

// What the run's shares so far give to the query's cell.
pub spec fn Planner.answer(self, query: Query) -> Int {
  @drafts.sum(draft => draft.plan().answer(query))
}

// Tells proofs that the shares to come are this strip's.
pub inline fn Planner.begin_strip(edit self, strip: Strip) {
  claim @run == Run { ..old @run, strips: (old @run).strips + [strip] }
  claim every query: Query { @answer(query) == (old self).answer(query) }

  @run = proof_only(Run { ..@run, strips: @run.strips + [strip] })
}

// Plans for a cell to receive the share in this row and lane of the latest strip.
internal inline fn Planner.add(
  edit self,
  cell: u32,
  number: StripNumber,
  strip: Strip,
  row: Int,
  lane: Int,
) {
  spec source = (old @run).first_source + number * lanes + lane
  spec from = cut_before(strip.cuts, row, lane)
  spec to = cut_before(strip.cuts, row + 1, lane)

  proved require number == @run.strips.size - 1, @run.strips[number] == strip
  proved require 0 <= row <= strip.cut_count, 0 <= lane < lanes
  claim every query: Query {
    own = if query.cell == cell { share(query.amounts, source, from, to) } else { 0 }
    @answer(query) == (old self).answer(query) + own
  }

  at = @draft_for(cell, number, strip)
  place = (strip.first_row + row) * lanes + lane
  spec slot = Slot { place, strip: number, source, from, to }
  @drafts[at].add(cell % lanes, number, place, proof_only(slot), @run)
}

// Returns the position of a draft that has room for another of this cell's shares.
inline fn Planner.draft_for(edit self, cell: u32, number: StripNumber, strip: Strip) -> Size {
  proved require number == @run.strips.size - 1, @run.strips[number] == strip
  claim result < @drafts.size and @drafts[result].group == cell / lanes
  claim every query: Query { @answer(query) == (old self).answer(query) }

  group = cell / lanes
  hash = (group *% 0x9e37_79b9) >> 24
  at = Int(@latest[hash])
  if at < @drafts.size
      and @drafts[at].group == group
      and @drafts[at].depths[cell % lanes] < max_layers {
    return at
  }

  @latest[hash] = u16(@drafts.size)
  @drafts.push(Draft {
    group,
    first_strip: number,
    last_strip: number,
    base: u16(strip.first_row) * lanes,
  })

  @drafts.size - 1
}

// A finished gather, its block, and how far it reads past its first strip.
pub data Planned { gather: Gather, block: Size, reach: StripNumber }

pub spec fn Planned.fits(self, run: Run, block_bits: BlockBits) -> Bool {
  @gather.fits(run, @block << block_bits, 1 << block_bits)
    and @gather.plan.last_strip <= @gather.first_strip + @reach
}

pub spec fn planned_answer(planned: [Planned], query: Query) -> Int {
  planned.sum(each => each.gather.plan.answer(query))
}

// Replaces `planned` with the run's gathers, in the order of their groups.
pub fn Planner.end_run(edit self, block_bits: BlockBits, edit planned: List<Planned>) {
  claim (old @layers).is_prefix_of(@layers)
  claim @run
    == Run { first_source: (old @run).first_source + (old @run).strips.size * lanes, strips: [] }
  claim every each in planned {
    each.fits(old @run, block_bits) and each.gather.is_stored_in(@layers)
  }

  claim every query: Query {
    planned_answer(planned, query) == (old self).answer(query) and @answer(query) == 0
  }

  sort_drafts(@drafts, edit @order)
  planned.clear()
  for done, key in @order {
    invariant every query: Query {
      planned_answer(planned, query) == keyed_answer(@drafts, @order[..done], query)
    }

    draft = @drafts[key & 0xffff]
    (block, group) = place_group(draft.group, block_bits)
    (first_layer, layer_count) = draft.store(edit @layers, edit @repeats)
    gather = Gather {
      first_layer,
      group,
      first_strip: draft.first_strip,
      layer_count,
      plan: proof_only(draft.plan()),
    }

    planned.push(Planned { gather, block, reach: draft.last_strip - draft.first_strip })
  }

  @drafts.clear()
  @run = proof_only(Run { first_source: @run.first_source + @run.strips.size * lanes, strips: [] })
}

// Replaces `order` with a key for each draft, whose low 16 bits are its position.
inline fn sort_drafts(drafts: [Draft], edit order: List<Int>) {
  proved require drafts.size <= 1 << 16
  claim every key in order { key >= 0 }
  claim every query: Query {
    keyed_answer(drafts, order, query) == drafts.sum(draft => draft.plan().answer(query))
  }

  order.clear()
  for at, draft in drafts { order.push((Int(draft.group) << 16) + at) }

  order.sort()
}

// Adds the layers that a draft uses to a list, unless they're there already. It returns where they
// begin, and how many there are.
inline fn Draft.store(self, edit layers: List<Layer>, edit repeats: Repeats) -> (u32, u8) {
  proved require follows(@layers, @plan()),
    @slots.size == lanes,
    every k in 0..lanes { @depths[k] == @slots[k].size }
  claim (old layers).is_prefix_of(layers), result.0 + result.1 <= layers.size
  claim follows(layers[result.0..result.0 + result.1], @plan())

  var count: u8 = 0, hash: u64 = 0
  for depth in @depths { count = max(count, depth) }

  start = u32(layers.size)
  for depth, layer in @layers[..count] {
    invariant layers == old layers + @layers[..depth]

    layers.push(layer)
    var folded = 0
    for k, offset in layer { folded ^= Int(offset) << (7 * k) }
    hash = mix(hash, folded)
  }

  first = repeats.share(edit layers, start, hash)
  (first, count)
}
