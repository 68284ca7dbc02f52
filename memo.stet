// Remembers how recent cells were cut. Between two regular grids, a cell often has the same shape
// as an earlier one, and neighbors of the same shapes at the same offsets, so it has the same cuts.
import ./geometry { Corner }
import ./neighbors { Neighbor }
import ./overlaps { Overlap }
import ./repeats { mix }
import ./shares { Fraction }

// A neighbor, and the cut after it. That's 0 if it shares no area.
data Known { shape: Size, offset: Corner, cut: Fraction }

// A cell is only written out the second time that its hash comes up, and until then `count` is 0.
data Entry { hash: u64 = 0, shape: Size = 0, start: u16 = 0, count: u8 = 0 }

const entry_bits = 9

pub type Memo {
  entries: [Entry; 1 << entry_bits] = [Entry {}; 1 << entry_bits],
  known: List<Known> = [],
}

pub fn Memo.new() -> Memo { Memo {} }

// Appends the overlaps of a cell that has this shape and these neighbors. If they aren't
// remembered, it has `divide` append them.
pub inline fn Memo.recall(
  edit self,
  shape: Size,
  neighbors: [Neighbor],
  edit overlaps: List<Overlap>,
  divide: fn(edit List<Overlap>),
) {
  var sum = Int(shape), previous = -1, has_twins = false
  for neighbor in neighbors {
    sum = sum *% 5
      +% Int(neighbor.shape)
      +% Int(neighbor.offset.x) *% 1024
      +% (Int(neighbor.offset.y) << 32)
    has_twins |= neighbor.cell == previous
    previous = neighbor.cell
  }

  // A neighbor that's there twice has one cut, where two cells in those places would have two.
  if has_twins or neighbors.size > u8.max_value() { return divide(edit overlaps) }

  hash = mix(0, sum)
  edit entry = @entries[hash >> (64 - entry_bits)]
  start = overlaps.size
  if entry.hash == hash and entry.shape == shape and entry.count == neighbors.size {
    if replay(@known[entry.start..Int(entry.start) + entry.count], neighbors, edit overlaps) {
      return
    }

    overlaps.truncate(start)
  }

  divide(edit overlaps)
  if entry.hash != hash {
    entry = Entry { hash }
  } else if u16.of(@known.size) is some(first) {
    entry = Entry { hash, shape, start: first, count: u8(neighbors.size) }
    record(neighbors, overlaps[start..], edit @known)
  } else {
    self = Memo {}
  }
}

// Appends the known cuts, and returns whether they're really those of these neighbors.
inline fn replay(known: [Known], neighbors: [Neighbor], edit overlaps: List<Overlap>) -> Bool {
  for i, neighbor in neighbors {
    if known[i].shape != neighbor.shape or known[i].offset != neighbor.offset { return false }
    if known[i].cut > 0 {
      overlaps.push(Overlap { cell: neighbor.cell, cut: known[i].cut })
    }
  }

  true
}

fn record(neighbors: [Neighbor], overlaps: [Overlap], edit known: List<Known>) {
  var next = 0
  for neighbor in neighbors {
    overlaps_it = overlaps.get(next)?.cell == neighbor.cell
    cut = if overlaps_it { overlaps[next].cut } else { 0 }
    known.push(Known { shape: neighbor.shape, offset: neighbor.offset, cut })
    next += Int(overlaps_it)
  }
}
