// A tree of bounding boxes, for finding those that overlap a given box.
//
// It's packed once, in the order of a space-filling curve. Unlike equal bins, it doesn't slow down
// when a mesh is far finer in one region than in the rest.
import masks
import parallel
import ./geometry { Corner, max_extent }

pub data Bounds { west: i32, south: i32, east: i32, north: i32 }

// The bounds of no points. They overlap nothing, and joining them to others changes nothing.
pub const nowhere = Bounds {
  west: i32.max_value(),
  south: i32.max_value(),
  east: i32.min_value(),
  north: i32.min_value(),
}

pub fn Bounds.around(corners: [Corner]) -> Bounds {
  var bounds = nowhere
  for corner in corners {
    bounds =
      bounds.join(Bounds { west: corner.x, south: corner.y, east: corner.x, north: corner.y })
  }

  bounds
}

pub fn Bounds.join(self, other: Bounds) -> Bounds {
  Bounds {
    west: min(@west, other.west),
    south: min(@south, other.south),
    east: max(@east, other.east),
    north: max(@north, other.north),
  }
}

pub fn Bounds.area(self) -> Int { (Int(@east) - @west) * (Int(@north) - @south) }

// Whether two boxes share some area.
pub fn Bounds.overlaps(self, other: Bounds) -> Bool {
  (@west < other.east) & (other.west < @east) & (@south < other.north) & (other.south < @north)
}

pub const fanout = 16

// The bounds of a node's children, side by side so that they're all tested at once.
pub data Node {
  west: [i32; fanout],
  south: [i32; fanout],
  east: [i32; fanout],
  north: [i32; fanout],
}

pub fn Node.of(children: [Bounds]) -> Node {
  var node = Node {
    west: [nowhere.west; fanout],
    south: [nowhere.south; fanout],
    east: [nowhere.east; fanout],
    north: [nowhere.north; fanout],
  }

  for k, child in children { node.set(k, child) }
  node
}

pub fn Node.set(edit self, k: Int, child: Bounds) {
  @west[k] = child.west
  @south[k] = child.south
  @east[k] = child.east
  @north[k] = child.north
}

// Returns a bit for each child that shares some area with the box.
pub inline fn Node.overlapping(self, box: Bounds) -> u16 {
  masks.bitmask_x16(k => {
    (@west[k] < box.east)
      & (box.west < @east[k])
      & (@south[k] < box.north)
      & (box.south < @north[k])
  })
}

// Child k of node n is number n * fanout + k in the level below, or a position in `numbers` below
// level 0. That list has the boxes' own numbers, in the order of the curve.
pub type BoxTree { levels: List<List<Node>>, numbers: List<u32>, bounds: Bounds }

data Placed { position: Int, number: u32 }

// Builds a tree of some boxes, which are numbered from 0. Any that are `nowhere` are left out.
pub fn BoxTree.new(boxes: [Bounds]) -> BoxTree {
  var order = List<Placed>()
  for number, box in boxes {
    if box != nowhere {
      order.push(Placed { position: curve_position(box), number: u32(number) })
    }
  }

  parallel.sort_by_int(edit order, placed => placed.position)

  var levels = List<List<Node>>(), children = parallel.map(order, placed => boxes[placed.number])
  while children.size > fanout {
    decreases children.size

    count = children.size.ceil_div(fanout)
    levels.push(parallel.filled_by(count, node => Node.of(children.chunk_up_to(node, fanout))))
    children = parallel.filled_by(count, node => join_all(children.chunk_up_to(node, fanout)))
  }

  levels.push([Node.of(children)])
  BoxTree { levels, numbers: order.map(placed => placed.number), bounds: join_all(children) }
}

fn join_all(boxes: [Bounds]) -> Bounds {
  var all = nowhere
  for box in boxes { all = all.join(box) }
  all
}

// Returns where a box's center is along the Z-order curve, which keeps most neighbors together.
fn curve_position(box: Bounds) -> Int {
  x = (Int(box.west) + box.east) / 2
  y = (Int(box.south) + box.north) / 2 + max_extent
  Int(spread_bits(u32(x)) | (spread_bits(u32(y)) << 1))
}

// Moves bit i to bit 2 * i.
fn spread_bits(n: u32) -> u64 {
  var bits = u64(n)
  bits = (bits | (bits << 16)) & 0x0000_ffff_0000_ffff
  bits = (bits | (bits << 8)) & 0x00ff_00ff_00ff_00ff
  bits = (bits | (bits << 4)) & 0x0f0f_0f0f_0f0f_0f0f
  bits = (bits | (bits << 2)) & 0x3333_3333_3333_3333
  (bits | (bits << 1)) & 0x5555_5555_5555_5555
}

// Replaces `found` with the numbers of the boxes that share some area with `box` once they're moved
// east by `shift`, in no particular order.
pub fn BoxTree.find(self, box: Bounds, shift: Int, edit found: List<u32>) {
  found.clear()

  // The part of the box that's outside the tree can't matter, and might not fit in 32 bits.
  west = max(Int(box.west) - shift, Int(@bounds.west))
  east = min(Int(box.east) - shift, Int(@bounds.east))
  if west >= east { return }
  @search(@levels.size - 1, 0, Bounds { ..box, west: i32(west), east: i32(east) }, edit found)
}

// allow(deep-input): A tree of 2^32 boxes has 8 levels.
simd fn BoxTree.search(self, level: Int, node: Int, box: Bounds, edit found: List<u32>) {
  decreases level

  var hits = u64(@levels[level][node].overlapping(box))
  while hits != 0 {
    child = node * fanout + masks.first_set_bit(hits)
    hits = masks.clear_first_set_bit(hits)
    if level == 0 {
      found.push(@numbers[child])
    } else {
      @search(level - 1, child, box, edit found)
    }
  }
}
