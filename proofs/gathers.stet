// Why layers read just their plan's slots, and the terms that the planner's private claims use.
part of gathers

// Whether these layers lead to each of a plan's slots once, and otherwise to zeros.
spec fn follows(layers: [Layer], plan: Plan) -> Bool {
  every k in 0..lanes {
    slots = plan.slots_of(k)
    slots.size <= layers.size and every depth, layer in layers {
      layer[k] == if depth < slots.size { slots[depth].place - plan.base } else { no_share }
    }
  }
}

// What some layers lead to in one lane, counting from `base`.
spec fn layered(layers: [Layer], table: [Int], base: Int, lane: Int) -> Int {
  require 0 <= lane < lanes

  layers.sum(layer => table.get(base + layer[lane]) else 0)
}

proof fn layers_read_their_plan(layers: [Layer], plan: Plan, table: [Int], lane: Int, depth: Int) {
  require follows(layers, plan), ends_in_zeros(table), 0 <= lane < lanes, 0 <= depth <= layers.size
  decreases depth

  spec slots = plan.slots_of(lane)

  claim layered(layers[..depth], table, plan.base, lane)
    == slots[..min(depth, slots.size)].sum(slot => table.get(slot.place) else 0)

  if depth > 0 { layers_read_their_plan(layers, plan, table, lane, depth - 1) }
}

spec fn has_no_mark(wrapped: [Int; lanes]) -> Bool {
  every mark in wrapped { mark >= 0 }
}

spec fn Draft.plan(self) -> Plan {
  Plan {
    first_cell: @group * lanes,
    first_strip: @first_strip,
    last_strip: @last_strip,
    base: @base,
    slots: @slots,
  }
}

spec fn Draft.fits(self, run: Run) -> Bool {
  @plan().fits(run)
    and follows(@layers, @plan())
    and every k in 0..lanes { @depths[k] == @slots[k].size }
}

spec fn key_answer(drafts: [Draft], key: Int, query: Query) -> Int {
  if 0 <= key and key % (1 << 16) < drafts.size {
    drafts[key % (1 << 16)].plan().answer(query)
  } else {
    0
  }
}

spec fn keyed_answer(drafts: [Draft], keys: [Int], query: Query) -> Int {
  keys.sum(key => key_answer(drafts, key, query))
}
