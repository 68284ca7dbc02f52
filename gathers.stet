// Adds a run's shares to eight destination cells at once, and plans which shares those are.
import cpu/simd
import cpu/simd512
import ./strips { ShareTable, Slot, StripSet, lanes }

// Where to find a share for each cell of a group. A cell that has no more shares takes slot 0.
pub type Layer = [Slot; lanes]

// The layers that a group receives from some strips. Group g has the eight cells from `lanes * g`.
pub data Gather { group: u32, strips: StripSet, first_layer: u32, layer_count: u8 }

pub fn Gather.layers_in(self, layers: [Layer]) -> [Layer] {
  layers[@first_layer..Int(@first_layer) + @layer_count]
}

// Returns all the strips that are read by the gathers that read any of these.
pub fn strips_beside(gathers: [Gather], strips: StripSet) -> StripSet {
  var all: u32 = 0
  for gather in gathers { all |= gather.strips * u32((gather.strips & strips) != 0) }
  all
}

// Adds shares to cells, the first of which begins `first_group`, and skips each gather that has no
// `nonzero` strip. It returns false if a total wrapped, and then the cells mean nothing.
pub simd fn add_shares(
  gathers: [Gather],
  layers: [Layer],
  nonzero: StripSet,
  table: ShareTable,
  first_group: u32,
  edit cells: [Int],
) -> Bool {
  simd512.enable()
  simd.enable_gathers()

  // A sum has wrapped if its sign differs from those of both its terms.
  var wrapped = [0; lanes]
  for i, gather in gathers {
    gathers.prefetch(i + 128)
    if (gather.strips & nonzero) == 0 { continue }
    edit group = cells.chunk(Int(gather.group) - first_group, lanes)
    group.prefetch(320)
    var totals = [0; lanes]
    for k in 0..lanes { totals[k] = group[k] }
    layers.prefetch(Int(gather.first_layer) + 256)
    for layer in gather.layers_in(layers) {
      var shares = [0; lanes]
      for k in 0..lanes { shares[k] = table[layer[k]] }
      for k in 0..lanes {
        sum = totals[k] +% shares[k]
        wrapped[k] |= (sum ^ totals[k]) & (sum ^ shares[k])
        totals[k] = sum
      }
    }

    for k in 0..lanes { group[k] = totals[k] }
  }

  var negative: u8 = 0
  for k in 0..lanes {
    negative |= if wrapped[k] < 0 { u8(1) << k } else { 0 }
  }

  negative == 0
}

// Calls `visit` with the destination cell and the slot of each share.
pub inline fn each_slot(gathers: [Gather], layers: [Layer], visit: fn(Int, Slot)) {
  for gather in gathers {
    for layer in gather.layers_in(layers) {
      for k, slot in layer {
        if slot != 0 { visit(Int(gather.group) * lanes + k, slot) }
      }
    }
  }
}

const max_layers = 8

data Draft {
  group: u32,
  strips: StripSet = 0,
  depths: [u8; lanes] = [0; lanes],
  layers: [Layer; max_layers] = [[0; lanes]; max_layers],
}

// Sorts a run's shares into gathers. `latest` finds a group's draft by a hash. If it has lost track
// of one, or that one is full, the group just gets a second gather.
pub type Planner { drafts: List<Draft> = [], latest: [u16; 256] = [0; 256], order: List<Int> = [] }

pub fn Planner.new() -> Planner { Planner {} }

// Plans for a cell to receive the share that a strip puts in a slot.
pub inline fn Planner.add(edit self, cell: u32, strip: StripSet, slot: Slot) {
  (group, lane) = (cell / lanes, cell % lanes)
  hash = (group *% 0x9e37_79b9) >> 24
  var at = Int(@latest[hash])
  if at >= @drafts.size or @drafts[at].group != group or @drafts[at].depths[lane] >= max_layers {
    at = @drafts.size
    @latest[hash] = u16(at)
    @drafts.push(Draft { group })
  }

  edit draft = @drafts[at]
  draft.layers[draft.depths[lane]][lane] = slot
  draft.depths[lane] += 1
  draft.strips |= strip
}

// Appends the run's gathers, in the order of their groups, and is then ready for another run.
pub fn Planner.finish(edit self, edit gathers: List<Gather>, edit layers: List<Layer>) {
  for at, draft in @drafts { @order.push((Int(draft.group) << 16) + at) }
  @order.sort()
  for key in @order {
    draft = @drafts[key & 0xffff]
    var layer_count: u8 = 0
    for depth in draft.depths { layer_count = max(layer_count, depth) }
    first_layer = u32(layers.size)
    layers.extend(draft.layers[..layer_count])
    gathers.push(Gather { group: draft.group, strips: draft.strips, first_layer, layer_count })
  }

  @drafts.clear()
  @order.clear()
}
