// Remembers how recent cells were cut. Between two regular grids, a cell often has the same shape
// as an earlier one, and neighbors of the same shapes at the same offsets, so it has the same cuts.
import ./geometry { Corner }
import ./ledger { is_in_order }
import ./neighbors { Neighbor }
import ./overlaps { has_one_more_cell }
import ./repeats { mix }
import ./shares { Fraction, Overlap }

// A neighbor, and the cut after it. That's 0 if it shares no area.
data Known { shape: Size, offset: Corner, cut: Fraction }

// A cell is only written out the second time that its hash comes up, and until then `count` is 0.
data Entry { hash: u64 = 0, shape: Size = 0, start: u16 = 0, count: u8 = 0 }

const entry_bits = 9

pub type Memo {
  entries: [Entry; 1 << entry_bits] = [Entry {}; 1 << entry_bits],
  known: List<Known> = [],
}
  claim every entry in @entries {
    entry.start + entry.count <= @known.size
      and has_cuts_in_order(@known[entry.start..entry.start + entry.count])
  }

spec fn has_cuts_in_order(known: [Known]) -> Bool {
  every later in 0..known.size {
    every earlier in 0..later {
      known[later].cut == 0 or known[earlier].cut <= known[later].cut
    }
  }
}

pub fn Memo.new() -> Memo { Memo {} }

// Appends the overlaps of a cell that has this shape and these neighbors. If they aren't
// remembered, it has `divide` append them.
pub inline fn Memo.recall(
  edit self,
  shape: Size,
  neighbors: [Neighbor],
  edit overlaps: List<Overlap>,
  divide: fn([Neighbor], edit List<Overlap>),
) {
  claim has_one_more_cell(old overlaps, overlaps, neighbors)

  var sum = Int(shape), previous = -1, has_twins = false
  for neighbor in neighbors {
    sum = sum *% 5
      +% Int(neighbor.shape)
      +% Int(neighbor.offset.x) *% 1024
      +% (Int(neighbor.offset.y) << 32)
    has_twins |= neighbor.cell == previous
    previous = neighbor.cell
  }

  // A neighbor that's there twice has one cut, where two cells in those places would have two.
  if has_twins or neighbors.size > u8.max_value() { return divide(neighbors, edit overlaps) }

  hash = mix(0, sum)
  edit entry = @entries[hash >> (64 - entry_bits)]
  start = overlaps.size
  if entry.hash == hash and entry.shape == shape and entry.count == neighbors.size {
    if replay(@known[entry.start..Int(entry.start) + entry.count], neighbors, edit overlaps) {
      return
    }

    overlaps.truncate(start)
  }

  divide(neighbors, edit overlaps)
  if entry.hash != hash {
    entry = Entry { hash }
  } else if u16.of(@known.size) is some(first) {
    entry = Entry { hash, shape, start: first, count: u8(neighbors.size) }
    record(neighbors, overlaps[start..], edit @known)
  } else {
    self = Memo {}
  }
}

// Appends the known cuts, and returns whether they're really those of these neighbors.
inline fn replay(known: [Known], neighbors: [Neighbor], edit overlaps: List<Overlap>) -> Bool {
  proved require has_cuts_in_order(known)
  claim has_one_more_cell(old overlaps, overlaps, neighbors)

  for i, neighbor in neighbors {
    invariant every overlap in overlaps[(old overlaps).size..] {
      every later in i..known.size { known[later].cut == 0 or overlap.cut <= known[later].cut }
    }

    if known[i].shape != neighbor.shape or known[i].offset != neighbor.offset { return false }
    if known[i].cut > 0 {
      overlaps.push(Overlap { cell: neighbor.cell, cut: known[i].cut })
    }
  }

  true
}

fn record(neighbors: [Neighbor], overlaps: [Overlap], edit known: List<Known>) {
  spec start = (old known).size

  proved require is_in_order(overlaps)
  claim known.size == start + neighbors.size,
    (old known).is_prefix_of(known),
    has_cuts_in_order(known[start..])

  var next = 0
  for neighbor in neighbors {
    invariant every each in known[start..] {
      next >= overlaps.size or each.cut <= overlaps[next].cut
    }

    overlaps_it = overlaps.get(next)?.cell == neighbor.cell
    cut = if overlaps_it { overlaps[next].cut } else { 0 }
    known.push(Known { shape: neighbor.shape, offset: neighbor.offset, cut })
    next += Int(overlaps_it)
  }
}
